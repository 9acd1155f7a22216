import ./fixtures { square }
import ./grid { Point }

// A barge that's two squares long, in row B.
fn barge(stern: Int) -> Hull {
  outline = [(0, 80), (110, 80), (110, 96), (110, 112), (0, 112)]
  Hull { corners: outline.map(((x, y)) => Point { x: stern + x, y }) }
}

fn chart_of(depths: [(Str, Meters)]) -> Chart {
  var chart = Chart()
  for (name, depth) in depths { chart.record([square(name)], depth) }
  chart
}

const trip = Passage { draft: 7, hulls: [barge(8), barge(40), barge(72)] }

test "water that's proved to a ship's draft is deep enough" {
  expect trip.judge(chart_of([("B1", 7), ("B2", 9), ("B3", 7)])) == :certified
}

test "a square that's proved too shallow, or not at all, stops the certificate" {
  expect trip.judge(chart_of([("B1", 7), ("B2", 6)])) == :unproved([square("B2"), square("B3")])
}

test "a hull can't hang over the chart's edge" {
  edging = Passage { draft: 7, hulls: [barge(-1)] }
  expect edging.judge(chart_of([("B1", 7), ("B2", 7)])) == :off_chart
}

test "the water between two positions has to be proved too" {
  leap = Passage { draft: 7, hulls: [barge(8), barge(200)] }
  expect leap.judge(chart_of([("B1", 7), ("B2", 7), ("B4", 7), ("B5", 7)]))
    == :unproved([square("B3")])
}
