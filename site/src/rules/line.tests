import ./fixtures { points }

test "a line is divided evenly round its corners, and past a point that's repeated" {
  corner = points([(0.0, 0.0), (3.0, 0.0), (3.0, 0.0), (3.0, 3.0)])
  expect divide(corner, 3).map(nearest_point)
    == points([(0.0, 0.0), (2.0, 0.0), (3.0, 1.0), (3.0, 3.0)])
}

test "a line with no length has no poses" {
  expect poses_along([], 8.0, 32.0).is_empty()
  expect poses_along(points([(2.0, 2.0), (2.0, 2.0)]), 8.0, 32.0).is_empty()
}

test "poses run from end to end of any line, and never jump or snap round" (drawn: List<(u8, u8)>) {
  line = drawn.map(((x, y)) => Point { x, y })
  poses = with_swings(poses_along(line, 8.0, 32.0))
  if length(line) == 0.0 { return }

  expect nearest_point(poses[0].place) == line[0]
  expect nearest_point(poses[poses.size - 1].place) == line[line.size - 1]
  for at in 1..poses.size {
    expect (poses[at].place - poses[at - 1].place).length() < 8.001
    expect (direction(poses[at].heading) - direction(poses[at - 1].heading)).length() < 0.0501
  }
}

test "simplifying drops a wobble, and keeps a corner and a doubling back" {
  wobbly = points([(0.0, 0.0), (2.0, 0.1), (4.0, 0.0), (4.0, 5.0), (4.0, 2.0)])
  expect simplified(wobbly, 16.0) == points([(0.0, 0.0), (4.0, 0.0), (4.0, 5.0), (4.0, 2.0)])
}
