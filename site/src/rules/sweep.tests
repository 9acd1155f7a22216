import ./fixtures { eastward, seabed_with, square }
import ./seabed { Peak }

const steps = wire.steps_between(eastward(1, 1, 9, 4))

test "a wire snags on the first rock that it meets" {
  swept = run(seabed_with([("B8", 20), ("D5", 60)]), steps, 7)
  expect swept.snag == square("D5") and swept.steps.size == 13
}

test "a wire passes over a rock that's deeper than it, but not one that's just as deep" {
  expect run(seabed_with([("C5", 71)]), steps, 7).snag is none
  expect run(seabed_with([("C5", 70)]), steps, 7).snag == square("C5")
}

test "a rock outside the strip doesn't catch the wire" {
  expect run(seabed_with([("A5", 20), ("E5", 20), ("C10", 20)]), steps, 7).steps == steps
}

// One step takes the wire from x = 272 to 288, and the rocks are at 280 and 288.
test "of two rocks that are in the same step, the wire snags on the one that it meets first" {
  (first, second) = each(("B5", "C5"), ("C5", "B5"))
  var seabed = seabed_with([(first, 60), (second, 60)])
  seabed.peaks[square(first).index].across = 3
  expect run(seabed, steps, 7).snag == square(first)
}

// A ledge runs down column 5, with each of its rocks at any spot.
test "a straight tow snags on the nearest rock of a ledge, from either side" (
  spots: [grid.SpotIndex; 3],
  is_westward: Bool,
) {
  var seabed = seabed_with([])
  ledge = ["B5", "C5", "D5"].map(square)
  for at, rock in ledge {
    seabed.peaks[rock.index] = Peak { depth: 60, across: spots[at] }
  }

  wires = if is_westward { eastward(1, 1, 9, 4).reversed() } else { eastward(1, 1, 9, 4) }
  snag = run(seabed, wire.steps_between(wires), 7).snag else panic("there's no snag")
  expect seabed.peaks[snag.index].across == if is_westward { spots.max() } else { spots.min() }
}
