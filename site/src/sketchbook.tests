import ./rules/fixtures { points }

test "a harbor's ships share its tow, and each has her own route" {
  (middle, route) = (points([(1.0, 1.0), (5.0, 1.0)]), points([(9.0, 9.0)]))
  var book = Sketchbook()
  book.keep(3, "Wren", Sketch {}, Sketch { middle, route })
  expect book.sketch(3, "Wren") == Sketch { middle, route }
  expect book.sketch(3, "Corinthia") == Sketch { middle }
  expect book.sketch(4, "Wren") == Sketch {}
}

test "a tow from one tab and a route from another are both kept, whichever comes first" {
  (middle, route) = (points([(1.0, 1.0), (5.0, 1.0)]), points([(9.0, 9.0)]))
  sketches = [Sketch { middle }, Sketch { route }]
  var book = Sketchbook()
  for at in each([0, 1], [1, 0]) { book.keep(3, "Wren", Sketch {}, sketches[at]) }
  expect book.sketch(3, "Wren") == Sketch { middle, route }
}

test "erasing one harbor's lines leaves another's" {
  drawn = Sketch { route: points([(9.0, 9.0)]) }
  var book = Sketchbook()
  for number in [3, 4] { book.keep(number, "Wren", Sketch {}, drawn) }
  book.erase(3)
  expect book.sketch(3, "Wren") == Sketch {} and book.sketch(4, "Wren") == drawn
}
