import ./fixtures { collier, harbor_with, points, square, straight }

fn direct() -> List<Point> { [collier().berth] }

test "a ship comes in along a strip that's swept to her draft, and only once" {
  var game = Game(harbor_with([]))
  expect not game.sail(collier(), direct())
  _ = game.sweep(straight(1.0, 17.0, 5.5, 3), 7)
  expect game.fuel == 58 and game.stars() == 0
  expect game.sail(collier(), direct()) and game.is_won() and game.stars() == 3
  expect not game.sail(collier(), direct())
}

test "a strip that's a meter too shallow, or stops short of her bow, won't do" {
  var game = Game(harbor_with([]))
  _ = game.sweep(straight(1.0, 17.0, 5.5, 3), 6)
  _ = game.sweep(straight(1.0, 16.0, 5.5, 3), 7)
  expect not game.sail(collier(), direct())
}

test "a route has to end at the berth" {
  var game = Game(harbor_with([]))
  _ = game.sweep(straight(1.0, 17.0, 5.5, 3), 7)
  expect not game.sail(collier(), points([(12.0, 5.5)])) and not game.sail(collier(), [])
}

test "a snag saves the fuel for the rest of the tow" {
  var game = Game(harbor_with([("F7", 40)]))
  expect game.sweep(straight(1.0, 17.0, 5.5, 3), 7)?.snag == square("F7")
  expect game.fuel == 100 - 10 - 11
}

test "launches that can't set out cost nothing" {
  var game = Game(harbor_with([("F2", 0)]))
  expect game.sweep(straight(1.0, 17.0, 5.5, 3), 7) is none
  expect game.fuel == 100 and game.own_sweeps().is_empty()
}

test "the harbor master's sweeps are on the chart, and are free" {
  game = Game(Harbor { ..harbor_with([]), old_sweeps: [(straight(1.0, 5.0, 5.5, 3), 9)] })
  expect game.survey.chart.depth(square("F3")) == 9
  expect game.fuel == 100 and game.own_sweeps().is_empty()
}

test "two stars take a fifth of the fuel, and three take two fifths" {
  for (fuel, stars) in [(42, 1), (51, 1), (52, 2), (68, 2), (69, 3)] {
    var game = Game(Harbor { ..harbor_with([]), fuel: u16(fuel) })
    _ = game.sweep(straight(1.0, 17.0, 5.5, 3), 7)
    expect game.sail(collier(), direct()) and game.stars() == stars
  }
}
