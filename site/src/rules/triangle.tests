const box = Rectangle { left: 0, top: 0, right: 10, bottom: 10 }

fn meets_box(a: (Offset, Offset), b: (Offset, Offset), c: (Offset, Offset)) -> Bool {
  corners = [a, b, c].map(((x, y)) => Vertex { x, y })
  Triangle { a: corners[0], b: corners[1], c: corners[2] }.meets(box)
}

test "a triangle meets a rectangle that's inside it, or that it's inside" {
  expect meets_box((-50, -20), (50, -20), (0, 90)) and meets_box((2, 2), (2, 4), (4, 2))
}

test "touching a corner counts, and missing it by a fraction of a unit doesn't" {
  expect meets_box((-40, 60), (60, -40), (90, 90))
  expect not meets_box((-40, 60), (61, -40), (90, 90))
}

test "a flat triangle has only its edges, and they stop at its corners" {
  expect meets_box((-5, 20), (20, -5), (20, -5))
  expect not meets_box((11, 11), (20, 20), (30, 30)) and not meets_box((-5, 4), (4, -5), (4, -5))
}
