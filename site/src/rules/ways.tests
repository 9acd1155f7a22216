import ./fixtures { collier, seabed_with, square }
import ./seabed { Decimeters, Peak }

// A wall that's 3 m down runs the length of column 10, apart from the squares that are named.
fn walled(others: [(Str, Decimeters)]) -> Waters {
  var peaks = seabed_with([]).peaks
  for it in grid.all_squares() {
    if it.column() == 9 { peaks[it.index] = Peak { depth: 30 } }
  }

  for (name, depth) in others { peaks[square(name).index] = Peak { depth } }
  Waters.true_to(Seabed { peaks })
}

test "the deepest way is through the deepest gap, however far off that is" {
  expect walled([]).deepest_way(collier()) == 2
  expect walled([("F10", 84), ("X10", 104)]).deepest_way(collier()) == 10
}

test "a gap that's exactly 10 m down is only good for 9 m" {
  expect walled([("F10", 100)]).deepest_way(collier()) == 9
  expect walled([("F10", 101)]).deepest_way(collier()) == 10
}

test "a way doesn't pass between two rocks that meet at a corner" {
  expect walled([("F10", 200), ("F11", 50)]).deepest_way(collier()) == 4
}

test "her anchorage and her berth are part of the way" {
  expect walled([("F10", 200), (each("F4", "F16"), 75)]).deepest_way(collier()) == 7
}

test "proved water is as deep as the shallowest square of its best way" {
  var chart = Chart()
  expect Waters.proved(chart).deepest_way(collier()) == 0
  chart.record(List.filled_by(13, at => square("F{at + 4}")), 6)
  chart.record(List.filled_by(13, at => square("G{at + 4}")), 9)
  expect Waters.proved(chart).deepest_way(collier()) == 6
  chart.record([square("F4"), square("F16")], 12)
  expect Waters.proved(chart).deepest_way(collier()) == 9
}
