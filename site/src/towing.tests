import ./rules/fixtures { eastward, seabed_with, square }
import ./rules/sweep

const bottom = seabed_with([("C6", 40)])

fn report_on(wires: [wire.Wire]) -> Report {
  steps = wire.steps_between(wires)
  made = sweep.run(bottom, steps, 7)
  Report { sweep: made, last_step: steps[made.steps.size], liters: 0, gained: 0 }
}

test "the V points back at the rock, whichever way the wire was towed" {
  for (wires, way) in [(eastward(1, 1, 9, 5), 1.0), (eastward(1, 1, 9, 5).reversed(), -1.0)] {
    bends = vee(report_on(wires), bottom, 1.0)?.bends() else panic("there's no snag")
    expect bends[1] == line.vector(352.0, 160.0)
    expect (bends[0].x - 352.0) * way > 64.0 and (bends[2].x - 352.0) * way > 64.0
    expect bends[0].y < 160.0 < bends[2].y
  }
}

test "a square is colored in only once the wire has left it behind" {
  towing = Towing(report_on(eastward(1, 1, 9, 5)))
  halfway = towing.tow_seconds() / 2.0
  expect towing.launches_at(halfway).red.place == line.vector(200.0, 64.0)
  expect ["B3", "B4"].map(name => towing.chart_at(Chart(), halfway).depth(square(name))) == [7, 0]
  expect ["B5", "B6"].map(name => towing.chart_at(Chart(), 9.0).depth(square(name))) == [7, 0]
}
