// A shape that has fewer than five corners repeats its last.
fn hull_of(corners: [(Int, Int)]) -> Hull {
  Hull {
    corners: List
      .filled_by(5, at => corners[min(at, corners.size - 1)])
      .map(((x, y)) => Point { x, y }),
  }
}

fn names_under(corners: [(Int, Int)]) -> List<Text> {
  squares_under([Move { from: hull_of(corners), to: hull_of(corners) }])
    .map(square => square.name())
}

test "a hull that overhangs a square by one unit is over it" {
  expect names_under([(70, 70), (180, 70), (180, 127), (70, 127)]) == ["B2", "B3"]
  expect names_under([(70, 70), (180, 70), (180, 129), (70, 129)]) == ["B2", "B3", "C2", "C3"]
}

test "a slanting hull isn't over the far corners of the box round it" {
  expect names_under([(20, 10), (180, 170), (170, 180), (10, 20)])
    == ["A1", "A2", "B1", "B2", "B3", "C2", "C3"]
}

test "a hull that's beyond the chart is over no squares" {
  expect names_under([(-300, -300), (-200, -300), (-200, -200)]) == []
  expect names_under([(3000, 3000), (3100, 3000), (3100, 3100)]) == []
}

// A diamond is every point within so many units across and down, so the answer is easy to work out.
test "a diamond is over just the squares within its reach" (across: u8, down: u8, size: u8) {
  (x, y, reach) = (Int(across), Int(down), Int(size) + 1)
  within_reach = grid.all_squares().filter(square => {
    box = square.bounds()
    (x - x.clamp(box.left, box.right)).abs() + (y - y.clamp(box.top, box.bottom)).abs() <= reach
  })

  expect names_under([(x, y - reach), (x + reach, y), (x, y + reach), (x - reach, y)])
    == within_reach.map(square => square.name())
}

test "each of the five corners counts" {
  expect names_under([(60, 70), (160, 60), (200, 96), (160, 130), (70, 130)])
    == ["A2", "A3", "B1", "B2", "B3", "B4", "C2", "C3"]
  expect names_under([(30, 96), (96, 30), (160, 96), (160, 160), (96, 200)]).has("D2")
}

// A diamond that moves due east covers every point within its reach of its center's track.
test "a moving diamond passes over just the squares within its reach" (
  across: u8,
  down: u8,
  size: u8,
  run: u8,
) {
  (x, y, reach) = (Int(across), Int(down), Int(size) + 1)
  within_reach = grid.all_squares().filter(square => {
    box = square.bounds()
    (x - x.clamp(box.left - run, box.right)).abs() + (y - y.clamp(box.top, box.bottom)).abs()
      <= reach
  })

  hulls = [x, x + run].map(east => hull_of([
    (east, y - reach),
    (east + reach, y),
    (east, y + reach),
    (east - reach, y),
  ]))
  expect squares_under([Move { from: hulls[0], to: hulls[1] }]) == within_reach
}
