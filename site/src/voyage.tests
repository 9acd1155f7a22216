import ./rules/grid { Point }
import ./rules/hull
import ./rules/fixtures { points, square, straight }

// Pilchard Cove's anchorage is already swept as far as column 6.
fn outward(length: F64, depth: Meters) -> Order {
  y = F64(Voyage(1).game.harbor.ships[0].anchorage.y) / 64.0
  :sweep(:abreast(points([(4.0, y), (4.0 + length, y)]), 3), depth)
}

test "a report counts only the squares that a sweep has deepened" {
  voyage = Voyage(1, orders: [outward(4.0, 7), outward(4.0, 7), outward(5.0, 6)])
  expect voyage.reports.map(it => (it.gained, it.liters)) == [(6, 18), (0, 18), (3, 20)]
}

test "the same orders give the same game" {
  played = Voyage(1, orders: [outward(4.0, 7), outward(25.0, 7)])
  expect played.reports[1].sweep.snag is not none
  expect Voyage(1, orders: played.orders) == played
}

test "orders that break the rules are dropped" {
  berth = Voyage(1).game.harbor.ships[0].berth
  voyage = Voyage(1, orders: [:sail(0, [berth]), :sail(7, [berth]), :sweep(:abreast([], 3), 7)])
  expect voyage.orders.is_empty() and voyage.game.arrivals.is_empty()
}

test "Leviathan needs K16, which she clips between two of her positions" {
  ship = copy Voyage(6).game.harbor.ships[0]
  passage = ship.passage([Point { x: 813, y: 473 }, Point { x: 1109, y: 643 }, ship.berth])
  expect passage.squares().has(square("K16"))
  expect not hull.squares_under(passage.hulls.map(it => hull.Move { from: it, to: it }))
    .has(square("K16"))
}

test "a charter's ship comes in only by an order that gives a load she's proved for" {
  tow = points([(3.5, 14.5), (14.0, 6.0), (21.0, 6.0), (30.5, 14.5)])
  route = points([(14.0, 6.5), (21.0, 6.5), (30.5, 14.5)])
  var voyage = Voyage(301, orders: [:sweep(:abreast(tow, 4), 10)])
  expect not voyage.obey(:sail(0, route)) and not voyage.obey(:sail_laden(11, route))
  expect voyage.obey(:sail_laden(9, route)) and voyage.game.stars() == 2
  expect not voyage.obey(:sail_laden(10, route))
}

// Each tow runs along the first charter's row O. It starts up to four squares from where the last
// one ended and goes up to 14 either way, in half squares, at 5, 6 or 7 m.
type Tows = List<(u8, u8, u8)> where it.size <= 12

test "fuel goes as a plain model of carrying on says" (tows: Tows, is_low: Bool) {
  set_time_limit(120s)
  wasted = Order.sweep(straight(5.5, 29.5, 14.5, 4), 6)
  var voyage = Voyage(301, orders: List.filled(if is_low { 3 } else { 1 }, wasted))
  var fuel = if is_low { 66 } else { 182 }, end = 59
  var lying: (Int, Int)? = (6, 1)
  for (gap, length, setting) in tows {
    from = (end + Int(gap) % 17 - 8).clamp(11, 59)
    to = (from + Int(length) % 57 - 28).clamp(11, 59)
    (depth, way) = ([6, 6, 7, 5][setting % 4], if to > from { 1 } else { -1 })
    fee = if lying == some((depth, way)) and (from - end).abs() <= 6 { 0 } else { 10 }
    run = min((to - from).abs(), fuel - fee)

    courses = straight(F64(from) / 2.0, F64(to) / 2.0, 14.5, 4)
    expect voyage.obey(voyage.tow_order(courses, Meters(depth))) == (run > 0)
    if run <= 0 { continue }

    // The model knows nothing of rocks, so it's told how many quarter squares came before a snag.
    report = voyage.reports[voyage.reports.size - 1]
    is_clean = report.sweep.snag is none
    burned = fee + if is_clean { run } else { report.sweep.steps.size.ceil_div(2) }
    (fuel, end) = (fuel - burned, from + way * run)
    lying = if is_clean { (depth, way) } else { none }
    expect report.liters == burned and voyage.game.fuel == fuel
  }
}
