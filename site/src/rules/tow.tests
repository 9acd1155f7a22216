import ./fixtures { eastward, seabed_with }

test "a tow costs ten liters, and one for each square that each launch runs" {
  tow = plan(eastward(1, 1, 8, 4), seabed_with([]).coast(), 24)
  expect tow.limit is none and tow.steps.size == 28
  expect cost(tow.steps, :setting) == 24
}

test "a tow ends where the fuel does" {
  tow = plan(eastward(1, 1, 8, 4), seabed_with([]).coast(), 16)
  expect tow.limit == :fuel and tow.steps.size == 12
  expect plan(eastward(1, 1, 8, 4), seabed_with([]).coast(), 10)
    == Tow { start: :setting, steps: [], limit: :fuel }
}

test "a tow that carries on pays only for its run, so the same fuel takes it further" {
  tow = plan(eastward(1, 1, 8, 4), seabed_with([]).coast(), 10, start: :carrying_on)
  expect tow.limit == :fuel and tow.steps.size == 20
  expect cost(tow.steps, :carrying_on) == 10
}

test "a tow ends before an islet that's between the launches" {
  tow = plan(eastward(1, 1, 8, 4), seabed_with([("C5", 0)]).coast(), 99)
  expect tow.limit == :land and tow.steps.size == 11
}

test "a tow ends before the chart's edge" {
  tow = plan(eastward(34, 1, 38, 4), seabed_with([]).coast(), 99)
  expect tow.limit == :land and tow.steps.size == 7
}

test "the wire reaches across eight squares and no more" {
  expect plan(eastward(1, 1, 3, 9), seabed_with([]).coast(), 99).limit is none
  expect plan(eastward(1, 1, 3, 10), seabed_with([]).coast(), 99)
    == Tow { start: :setting, steps: [], limit: :wire_length }
}

test "a plan gives no hidden rock away" {
  wires = eastward(1, 1, 8, 4)
  expect plan(wires, seabed_with([("C5", 1)]).coast(), 99)
    == plan(wires, seabed_with([]).coast(), 99)
}

// The islet is at a different place along the wire each time.
test "a wire at its longest doesn't pass over an islet, wherever that is between the launches" {
  row = each(1..=8)
  tow = plan(eastward(1, 1, 8, 9), seabed_with([("{grid.row_letter(row)}5", 0)]).coast(), 99)
  expect tow.limit == :land and tow.steps.size == 11
}
