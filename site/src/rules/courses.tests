import ./fixtures { Drawn, eastward, line_of, points }
import ./line { distance, distance_to_leg, vector_of }

test "launches that run abreast have red to port" {
  expect Courses.abreast(points([(1.0, 3.0), (8.0, 3.0)]), 4).wires() == eastward(1, 1, 8, 5)

  westward = Courses.abreast(points([(8.0, 3.0), (1.0, 3.0)]), 4).wires()
  expect [westward[0].red, westward[0].green] == points([(8.0, 5.0), (8.0, 1.0)])
}

test "a launch that would leave the chart follows its edge" {
  expect Courses.abreast(points([(1.0, 1.0), (8.0, 1.0)]), 6).wires() == eastward(1, 0, 8, 4)
}

test "launches on separate courses are halfway along them together" {
  wires =
    Courses.separate(points([(0.0, 0.0), (8.0, 0.0)]), points([(0.0, 3.0), (2.0, 3.0)])).wires()
  expect wires.size == 33 and [wires[16].red, wires[16].green] == points([(4.0, 0.0), (1.0, 3.0)])
}

test "there's no wire until both launches have a course, and one of them moves" {
  expect Courses.separate(points([(0.0, 0.0), (8.0, 0.0)]), []).wires().is_empty()
  expect Courses.separate(points([(0.0, 0.0)]), points([(0.0, 3.0)])).wires().is_empty()
}

fn is_near(point: Point, course: [Point], room: F64) -> Bool {
  any at, corner in course {
    distance_to_leg(vector_of(point), vector_of(course[max(at - 1, 0)]), vector_of(corner)) <= room
  }
}

// Land is looked for only where a step starts and ends, so a long step could jump an islet.
fn expect_short_steps(wires: [Wire], longest: F64) {
  for step in wire.steps_between(wires) {
    expect distance(step.from.red, step.to.red) <= longest
      and distance(step.from.green, step.to.green) <= longest
  }
}

test "each launch runs the whole of its own course, a quarter of a square at a time" (
  red: Drawn,
  green: Drawn,
) {
  wires = Courses.separate(line_of(red), line_of(green)).wires()
  if wires.is_empty() {
    expect red.is_empty() or green.is_empty() or (Set.of(red).size == 1 and Set.of(green).size == 1)
    return
  }

  expect_short_steps(wires, 17.5)
  for (track, course) in [
    (wires.map(it => it.red), line_of(red)),
    (wires.map(it => it.green), line_of(green)),
  ] {
    expect track.first() == course.first() and track.last() == course.last()
    expect track.all(point => is_near(point, course, 0.71))
    expect course.all(corner => track.any(point => distance(point, corner) < 8.71))
  }
}

test "launches abreast keep their spread about the line, and go under half a square at a time" (
  drawn: Drawn,
  spread: Spread,
) {
  // The line is kept far enough in that neither launch is turned aside by the chart's edge.
  middle = line_of(drawn).map(point => Point { x: 256 + point.x * 2 / 3, y: 256 + point.y * 2 / 3 })
  wires = Courses.abreast(middle, spread).wires()
  expect wires.is_empty() == (Set.of(middle).size <= 1)
  if wires.is_empty() { return }

  expect_short_steps(wires, 29.0)
  expect distance(wires[0].middle(), middle[0]) < 1.5
  expect distance(wires[wires.size - 1].middle(), middle[middle.size - 1]) < 1.5

  // A wider tow rounds its corners off more.
  room = F64(12 * spread + 14)
  for wire in wires {
    expect (distance(wire.red, wire.green) - F64(64 * spread)).abs() < 1.5
    expect is_near(wire.middle(), middle, room)
  }

  expect middle.all(corner => wires.any(wire => distance(wire.middle(), corner) <= room))
}
