import ./fixtures { eastward, seabed_with, square }

fn Survey.sweep_east(edit self, top: Int, bottom: Int, depth: Meters) {
  _ = @sweep(wire.steps_between(eastward(0, top, 8, bottom)), depth)
}

fn Survey.row(self, row: Int) -> List<Int> {
  grid.all_squares().filter(it => it.row() == row and it.column() < 9).map(it => @chart.depth(it))
}

test "a square keeps its greatest depth, whichever sweep came first" {
  var survey = Survey(seabed_with([]))
  survey.sweep_east(0, 2, 6)
  survey.sweep_east(1, 3, 9)
  survey.sweep_east(2, 4, 4)
  expect List.filled_by(5, row => survey.row(row)[0]) == [6, 9, 9, 4, 0]
}

test "a sweep proves nothing beyond its snag, even in clear water beside the rock" {
  var survey = Survey(seabed_with([("A5", 65)]))
  survey.sweep_east(0, 3, 7)
  expect survey.row(0) == [7, 7, 7, 7, 0, 0, 0, 0, 0]
  expect survey.row(2) == [7, 7, 7, 7, 0, 0, 0, 0, 0]
}

test "a shallower wire can prove the water over a rock" {
  var survey = Survey(seabed_with([("A5", 65)]))
  survey.sweep_east(0, 3, 7)
  survey.sweep_east(0, 3, 6)
  expect survey.row(0) == [7, 7, 7, 7, 6, 6, 6, 6, 0]
}

test "a rock is charted once, however often it's snagged" {
  var survey = Survey(seabed_with([("A5", 65), ("A7", 10)]))
  survey.sweep_east(0, 3, 7)
  survey.sweep_east(0, 3, 8)
  expect survey.rocks() == [square("A5")]
}

test "two sweeps that each cross half of a square don't prove it" {
  var survey = Survey(seabed_with([]))
  for (top, bottom) in [(0, 96), (96, 192)] {
    wires = [0, 64].map(x => wire.Wire {
      red: grid.Point { x, y: top },
      green: grid.Point { x, y: bottom },
    })

    _ = survey.sweep(wire.steps_between(wires), 5)
  }

  expect ["A1", "B1", "C1"].map(name => survey.chart.depth(square(name))) == [5, 0, 5]
}
