import ./fixtures { square }
import ./grid { Point }

// A barge that's two squares long, in row B.
fn barge(stern: Int) -> Hull {
  outline = [(0, 80), (110, 80), (110, 96), (110, 112), (0, 112)]
  Hull { corners: outline.map(((x, y)) => Point { x: stern + x, y }) }
}

fn chart_of(depths: [(Str, Meters)]) -> Chart {
  var chart = Chart()
  for (name, depth) in depths { chart.record([square(name)], depth) }
  chart
}

const trip = Passage { draft: 7, hulls: [barge(8), barge(40), barge(72)] }

test "water that's proved to a ship's draft is deep enough" {
  expect trip.judge(chart_of([("B1", 7), ("B2", 9), ("B3", 7)])) == :certified
}

test "a square that's proved too shallow, or not at all, stops the certificate" {
  expect trip.judge(chart_of([("B1", 7), ("B2", 6)])) == :unproved([square("B2"), square("B3")])
}

test "a hull can't hang over the chart's edge" {
  edging = Passage { draft: 7, hulls: [barge(-1)] }
  expect edging.judge(chart_of([("B1", 7), ("B2", 7)])) == :off_chart
}

test "the water between two positions has to be proved too" {
  leap = Passage { draft: 7, hulls: [barge(8), barge(200)] }
  expect leap.judge(chart_of([("B1", 7), ("B2", 7), ("B4", 7), ("B5", 7)]))
    == :unproved([square("B3")])
}

test "a passage's greatest load is its shallowest square's, from 6 m to 12 m" {
  for (least, load) in [(5, none), (6, some(6)), (10, some(10)), (14, some(12))] {
    chart = chart_of([("B1", 15), ("B2", Meters(least)), ("B3", 15)])
    expect trip.greatest_load(chart).map(it => Int(it)) == load
  }
}

test "a passage that leaves the chart isn't proved for any load" {
  edging = Passage { draft: 7, hulls: [barge(-1)] }
  expect edging.greatest_load(chart_of([("B1", 7), ("B2", 7)])) is none
}
