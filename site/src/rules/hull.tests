fn names_under(corners: [(Int, Int)]) -> List<Text> {
  Hull { corners: corners.map(((x, y)) => Point { x, y }) }.squares().map(square => square.name())
}

test "a hull that overhangs a square by one unit is over it" {
  expect names_under([(70, 70), (180, 70), (180, 127), (70, 127)]) == ["B2", "B3"]
  expect names_under([(70, 70), (180, 70), (180, 129), (70, 129)]) == ["B2", "B3", "C2", "C3"]
}

test "a slanting hull isn't over the far corners of the box round it" {
  expect names_under([(20, 10), (180, 170), (170, 180), (10, 20)])
    == ["A1", "A2", "B1", "B2", "B3", "C2", "C3"]
}

test "a hull that's beyond the chart is over no squares" {
  expect names_under([(-300, -300), (-200, -300), (-200, -200)]) == []
  expect names_under([(3000, 3000), (3100, 3000), (3100, 3100)]) == []
}

// A diamond is every point within so many units across and down, so the answer is easy to work out.
test "a diamond is over just the squares within its reach" (across: u8, down: u8, size: u8) {
  (x, y, reach) = (Int(across), Int(down), Int(size) + 1)
  within_reach = grid.all_squares().filter(square => {
    box = square.bounds()
    (x - x.clamp(box.left, box.right)).abs() + (y - y.clamp(box.top, box.bottom)).abs() <= reach
  })

  expect names_under([(x, y - reach), (x + reach, y), (x, y + reach), (x - reach, y)])
    == within_reach.map(square => square.name())
}
