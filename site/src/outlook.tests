import ./rules/courses { Courses }
import ./rules/game { TowOrder }
import ./rules/grid { Point }
import ./rules/fixtures { collier, harbor_with, points, square, straight }
import ./rules/seabed { Decimeters }

fn chart_of(names: Str, depth: Meters) -> Chart {
  var chart = Chart()
  chart.record(names.words().list().map(square), depth)
  chart
}

test "a link needs the ship's draft all the way, and squares that meet at a corner aren't linked" {
  row = "F4 F5 F6 F7 F8 F9 F10 F11 F12 F13 F14 F15 F16"
  expect is_linked(chart_of(row, 7), collier())
  expect not is_linked(chart_of(row, 6), collier())
  expect not is_linked(chart_of(row.replace("F9", "G9"), 7), collier())
  expect is_linked(chart_of(row.replace("F9", "G8 G9 G10"), 7), collier())
}

test "only a rock that has been charted is warned of, and only at a depth that it would catch" {
  var game = Game(harbor_with([("F7", 55)]))
  steps = game.plan(TowOrder(straight(1.0, 17.0, 5.5, 3), 7)).steps
  expect charted_rock_ahead(game, steps, 7) is none
  _ = game.sweep(TowOrder(straight(1.0, 17.0, 5.5, 3), 7))
  expect charted_rock_ahead(game, steps, 6) == square("F7")
  expect charted_rock_ahead(game, steps, 5) is none
}

test "of several soundings, the shallowest is named, then the northernmost, then the westernmost" {
  (rocks, named) = each(
    ([("E7", 56), ("G12", 55)], "G12"),
    ([("G7", 55), ("E12", 55)], "E12"),
    ([("F12", 55), ("F7", 55)], "F7"),
    ([("D7", 20), ("F7", 60)], "F7"),
  )

  soundings = rocks.map(((name, _)) => square(name))
  game = Game(Harbor {
    ..harbor_with(rocks.map(((name, depth)) => (name, Decimeters(depth)))),
    soundings,
  })

  steps = game.plan(TowOrder(straight(17.0, 1.0, 5.5, 4), 6)).steps
  expect hazard_ahead(game, steps, 6) == some(:sounding(square(named)))
  expect hazard_ahead(game, steps, 5) is none
}

test "an empty tank loses the game only if the channel isn't finished" {
  for (depth, is_finished) in [(7, true), (6, false)] {
    var game = Game(harbor_with([]))
    for _ in 0..3 { _ = game.sweep(TowOrder(straight(1.0, 17.0, 5.5, 3), depth)) }
    expect game.fuel == 0 and is_lost(game) != is_finished
  }
}

// The tow burns 42 L at 6 m, which is too shallow for her. At 7 m it snags, and burns 21 L.
test "the fuel is out below 2 L while the wire is down, and otherwise below 12 L" {
  (depth, burned, left, is_out) =
    each((6, 42, 2, false), (6, 42, 1, true), (7, 21, 12, false), (7, 21, 11, true))
  var game = Game(Harbor { ..harbor_with([("F7", 65)]), fuel: u16(burned + left) })
  _ = game.sweep(TowOrder(straight(1.0, 17.0, 5.5, 3), Meters(depth)))
  expect game.fuel == left
    and (budget(game) is :out_of_fuel) == is_out
    and is_lost(game) == (left < 12)
}

// The last tow burns 14 L, and the one before it finishes the deeper ship's channel or doesn't.
test "with the wire down, the game is lost if any waiting ship needs it deeper" {
  (depth, has_channel, is_over) =
    each((7, false, false), (6, false, true), (5, true, false), (4, true, true))
  ends = points([(3.0, 12.5), (15.0, 12.5)])
  tender = Ship { ..collier(), name: "Tender", draft: 5, anchorage: ends[0], berth: ends[1] }
  var game = Game(Harbor { ..harbor_with([]), ships: [collier(), tender], fuel: 42 + 14 + 11 })
  _ = game.sweep(TowOrder(straight(1.0, 17.0, 5.5, 3), if has_channel { 7 } else { 3 }))
  _ = game.sweep(TowOrder(straight(1.0, 3.0, 12.5, 3), Meters(depth)))
  expect game.fuel == 11 and is_lost(game) == is_over
}

// A course that starts near (640, y), and heads east or stays put.
fn course_from(y: Int, drawn: (u8, u8, u8)) -> List<Point> {
  start = Point { x: 640 - drawn.0 % 8, y }
  [start, Point { x: start.x + drawn.1, y: y + Int(drawn.2) % 129 - 64 }]
}

test "1 L of running proves no square, so it can't win a game that's called lost" (
  red: (u8, u8, u8),
  green: (u8, u8, u8),
  length: u8,
) {
  wires = Courses.separate(course_from(640, red), course_from(640 + 2 * Int(length), green)).wires()
  plan = tow.plan(wires, harbor_with([]).seabed.coast(), 1, start: :carrying_on)
  expect wire.crossed_squares(plan.steps).is_empty()
}

test "2 L of running can prove a square" {
  plan = tow.plan(
    straight(10.0, 12.0, 5.5, 2).wires(),
    harbor_with([]).seabed.coast(),
    2,
    start: :carrying_on,
  )
  expect wire.crossed_squares(plan.steps) == [square("F11")]
}
