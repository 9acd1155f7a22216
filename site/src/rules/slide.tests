import ./fixtures { square }

fn slide(corners: [(Int, Int)], east: Int, south: Int) -> Slide {
  tracks =
    corners.map(((x, y)) => Track { from: Point { x, y }, to: Point { x: x + east, y: y + south } })
  Slide { a: tracks[0], b: tracks[1], c: tracks[2] }
}

// The northwest corner of B2 is at (64, 64).
test "a corner that cuts across a square's corner passes over it, though it starts and ends clear" {
  expect slide([(62, 67), (20, 30), (30, 20)], 5, -5).passes_over(square("B2"))
  expect not slide([(61, 66), (20, 30), (30, 20)], 5, -5).passes_over(square("B2"))
}

test "a triangle that jumps right over a square passes over it" {
  expect slide([(0, 90), (10, 90), (0, 99)], 700, 0).passes_over(square("B6"))
}

test "running along a square's side counts, and running a unit away from it doesn't" {
  expect slide([(0, 64), (200, 64), (0, 20)], 6, 0).passes_over(square("B2"))
  expect not slide([(0, 63), (200, 63), (0, 20)], 6, 0).passes_over(square("B2"))
}

// This side swings about (96, 63). B2 is inside the shape that's wrapped round its two positions.
test "a side that swings doesn't pass over the water beside its pivot" {
  swing = Slide {
    a: Track { from: Point { x: -104, y: 60 }, to: Point { x: -104, y: 66 } },
    b: Track { from: Point { x: 296, y: 66 }, to: Point { x: 296, y: 60 } },
    c: Track { from: Point { x: 96, y: 0 }, to: Point { x: 96, y: 0 } },
  }

  expect ["B1", "B2", "B3", "B4"].map(name => swing.passes_over(square(name)))
    == [true, false, true, true]
}
