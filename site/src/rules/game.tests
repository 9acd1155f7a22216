import ./fixtures { collier, harbor_with, points, square, straight }
import ./harbor { Charter }

fn direct() -> List<Point> { [collier().berth] }

test "a ship comes in along a strip that's swept to her draft, and only once" {
  var game = Game(harbor_with([]))
  expect not game.sail(collier(), direct())
  _ = game.sweep(TowOrder(straight(1.0, 17.0, 5.5, 3), 7))
  expect game.fuel == 58 and game.stars() == 0
  expect game.sail(collier(), direct()) and game.is_won() and game.stars() == 3
  expect not game.sail(collier(), direct())
}

test "a strip that's a meter too shallow, or stops short of her bow, won't do" {
  var game = Game(harbor_with([]))
  _ = game.sweep(TowOrder(straight(1.0, 17.0, 5.5, 3), 6))
  _ = game.sweep(TowOrder(straight(1.0, 16.0, 5.5, 3), 7))
  expect not game.sail(collier(), direct())
}

test "a route has to end at the berth" {
  var game = Game(harbor_with([]))
  _ = game.sweep(TowOrder(straight(1.0, 17.0, 5.5, 3), 7))
  expect not game.sail(collier(), points([(12.0, 5.5)])) and not game.sail(collier(), [])
}

test "a snag saves the fuel for the rest of the tow" {
  var game = Game(harbor_with([("F7", 40)]))
  expect game.sweep(TowOrder(straight(1.0, 17.0, 5.5, 3), 7))?.sweep.snag == square("F7")
  expect game.fuel == 100 - 10 - 11
}

test "launches that can't set out cost nothing" {
  var game = Game(harbor_with([("F2", 0)]))
  expect game.sweep(TowOrder(straight(1.0, 17.0, 5.5, 3), 7)) is none
  expect game.fuel == 100 and game.own_sweeps().is_empty()
}

test "the harbor master's sweeps are on the chart, and are free" {
  game = Game(Harbor { ..harbor_with([]), old_sweeps: [(straight(1.0, 5.0, 5.5, 3), 9)] })
  expect game.survey.chart.depth(square("F3")) == 9
  expect game.fuel == 100 and game.own_sweeps().is_empty()
}

fn wire_at(red: (F64, F64), green: (F64, F64)) -> Wire {
  ends = points([red, green])
  Wire { red: ends[0], green: ends[1] }
}

test "a clean pass leaves the wire where the launches finished, even if they stopped short" {
  var game = Game(harbor_with([("F13", 0)]))
  _ = game.sweep(TowOrder(straight(1.0, 6.0, 5.5, 3), 7))
  expect game.wire_down() == WireDown { wire: wire_at((6.0, 4.0), (6.0, 7.0)), depth: 7 }
  _ = game.sweep(TowOrder(straight(1.0, 17.0, 5.5, 3), 8))
  expect game.wire_down() == WireDown { wire: wire_at((11.75, 4.0), (11.75, 7.0)), depth: 8 }
}

test "the harbor master doesn't leave the wire down, and a snag hauls it in" {
  old_sweeps: List<(Courses, Meters)> = [(straight(1.0, 5.0, 5.5, 3), 7)]
  var game = Game(Harbor { ..harbor_with([("F12", 40)]), old_sweeps })
  expect game.wire_down() is none
  _ = game.sweep(TowOrder(straight(5.0, 9.0, 5.5, 3), 7))
  expect game.fuel == 100 - 18
  _ = game.sweep(TowOrder(straight(9.0, 17.0, 5.5, 3), 7))
  expect game.fuel == 100 - 18 - 5 and game.wire_down() is none
}

test "a tow that carries on and snags in its first step burns nothing, but hauls the wire in" {
  var game = Game(harbor_with([("F12", 40)]))
  _ = game.sweep(TowOrder(straight(5.0, 9.0, 5.5, 3), 7))
  expect game.sweep(TowOrder(straight(11.375, 17.0, 5.5, 3), 7))?.sweep.snag == square("F12")
  expect game.fuel == 100 - 18 and game.wire_down() is none
}

test "a tow that can't set out, and a ship that comes in, leave the wire alone" {
  var game = Game(harbor_with([("K2", 0)]))
  _ = game.sweep(TowOrder(straight(1.0, 17.0, 5.5, 3), 7))
  expect game.sweep(TowOrder(straight(1.0, 17.0, 10.5, 3), 8)) is none
    and game.sail(collier(), direct())
  expect game.wire_down() == WireDown { wire: wire_at((17.0, 4.0), (17.0, 7.0)), depth: 7 }
}

// Red finishes at (9, 4) and Green at (9, 8). Then each has its own course, of five squares.
test "a tow carries on at the same depth, if each launch is within three squares of its own end" {
  (red, green, depth, liters) = each(
    ((9.0, 4.0), (9.0, 8.0), 7, 10),
    ((9.0, 4.0), (9.0, 8.0), 6, 20),
    ((9.0, 4.0), (9.0, 8.0), 8, 20),
    ((6.0, 4.0), (12.0, 8.0), 7, 10),
    ((5.984375, 4.0), (9.0, 8.0), 7, 20),
    ((9.0, 4.0), (9.0, 11.015625), 7, 20),
    ((11.0, 6.0), (11.0, 10.0), 7, 10),
    ((11.25, 6.25), (11.25, 10.25), 7, 20),
    ((9.0, 8.0), (9.0, 4.0), 7, 20),
  )

  var game = Game(harbor_with([]))
  _ = game.sweep(TowOrder(straight(1.0, 9.0, 6.0, 4), 7))
  (reds, greens) = (points([red, (red.0 + 5.0, red.1)]), points([green, (green.0 + 5.0, green.1)]))
  _ = game.sweep(TowOrder(:separate(reds, greens), Meters(depth)))
  expect game.fuel == 74 - liters and game.own_sweeps().size == 2
}

test "carrying on from the middle of a square doesn't prove it" {
  var game = Game(harbor_with([]))
  _ = game.sweep(TowOrder(straight(1.0, 8.5, 5.5, 3), 7))
  _ = game.sweep(TowOrder(straight(8.5, 17.0, 5.5, 3), 7))
  expect game.fuel == 58
  expect ["F8", "F9", "F10"].map(name => game.survey.chart.depth(square(name))) == [7, 0, 7]
}

test "two stars take a fifth of the fuel, and three take two fifths" {
  for (fuel, stars) in [(42, 1), (51, 1), (52, 2), (68, 2), (69, 3)] {
    var game = Game(Harbor { ..harbor_with([]), fuel: u16(fuel) })
    _ = game.sweep(TowOrder(straight(1.0, 17.0, 5.5, 3), 7))
    expect game.sail(collier(), direct()) and game.stars() == stars
  }
}

// Her berth is 10.4 m deep, so the limit is 10 m. Her way in is swept to `depth`.
fn swept_charter(depth: Meters, fuel: u16 = 100) -> Game {
  charter = Charter { best_route: direct() }
  var game = Game(Harbor { ..harbor_with([("F16", 104)]), fuel, charter })
  _ = game.sweep(TowOrder(straight(1.0, 17.0, 5.5, 3), depth))
  game
}

test "a charter's stars go by her load, whatever fuel is left" {
  (load, stars) = each((10, 3), (9, 2), (8, 1), (6, 1))
  var game = swept_charter(10, fuel: each(u16(42), u16(1000)))
  expect game.delivery() is none and game.stars() == 0
  expect game.sail(collier(), direct(), load: Load(load)) and game.stars() == stars
  expect game.delivery() == Delivery { load: Load(load), limit: 10 }
  expect not game.sail(collier(), direct(), load: 10)
}

test "a charter's ship needs a load, and a route that's proved to it" {
  var game = swept_charter(9)
  expect not game.sail(collier(), direct()) and not game.sail(collier(), direct(), load: 10)
  expect game.sail(collier(), direct(), load: 9)
}

test "no other ship can be given a load, even if it's her own draft" {
  depth = each(Load(6), Load(7))
  var game = Game(harbor_with([]))
  _ = game.sweep(TowOrder(straight(1.0, 17.0, 5.5, 3), depth))
  expect not game.sail(collier(), direct(), load: depth)
}
