import ./rules/hull
import ./rules/fixtures { points, square }

// Pilchard Cove's anchorage is already swept as far as column 6.
fn outward(length: F64, depth: Meters) -> Order {
  y = F64(Voyage(1).game.harbor.ships[0].anchorage.y) / 64.0
  :sweep(:abreast(points([(4.0, y), (4.0 + length, y)]), 3), depth)
}

test "a report counts only the squares that a sweep has deepened" {
  voyage = Voyage(1, orders: [outward(4.0, 7), outward(4.0, 7), outward(5.0, 6)])
  expect voyage.reports.map(it => (it.gained, it.liters)) == [(6, 18), (0, 18), (3, 20)]
}

test "the same orders give the same game" {
  played = Voyage(1, orders: [outward(4.0, 7), outward(25.0, 7)])
  expect played.reports[1].sweep.snag is not none
  expect Voyage(1, orders: played.orders) == played
}

test "orders that break the rules are dropped" {
  berth = Voyage(1).game.harbor.ships[0].berth
  voyage = Voyage(1, orders: [:sail(0, [berth]), :sail(7, [berth]), :sweep(:abreast([], 3), 7)])
  expect voyage.orders.is_empty() and voyage.game.arrivals.is_empty()
}

test "Leviathan needs K16, which she clips between two of her positions" {
  ship = copy Voyage(6).game.harbor.ships[0]
  passage = ship.passage([Point { x: 813, y: 473 }, Point { x: 1109, y: 643 }, ship.berth])
  expect passage.squares().has(square("K16"))
  expect not hull.squares_under(passage.hulls.map(it => hull.Move { from: it, to: it }))
    .has(square("K16"))
}

test "a charter's ship comes in only by an order that gives a load she's proved for" {
  tow = points([(3.5, 14.5), (14.0, 6.0), (21.0, 6.0), (30.5, 14.5)])
  route = points([(14.0, 6.5), (21.0, 6.5), (30.5, 14.5)])
  var voyage = Voyage(301, orders: [:sweep(:abreast(tow, 4), 10)])
  expect not voyage.obey(:sail(0, route)) and not voyage.obey(:sail_laden(11, route))
  expect voyage.obey(:sail_laden(9, route)) and voyage.game.stars() == 2
  expect not voyage.obey(:sail_laden(10, route))
}
