import ./fixtures { eastward, points }

test "launches that run abreast have red to port" {
  expect Courses.abreast(points([(1.0, 3.0), (8.0, 3.0)]), 4).wires() == eastward(1, 1, 8, 5)

  westward = Courses.abreast(points([(8.0, 3.0), (1.0, 3.0)]), 4).wires()
  expect [westward[0].red, westward[0].green] == points([(8.0, 5.0), (8.0, 1.0)])
}

test "a launch that would leave the chart follows its edge" {
  expect Courses.abreast(points([(1.0, 1.0), (8.0, 1.0)]), 6).wires() == eastward(1, 0, 8, 4)
}

test "launches on separate courses are halfway along them together" {
  wires =
    Courses.separate(points([(0.0, 0.0), (8.0, 0.0)]), points([(0.0, 3.0), (2.0, 3.0)])).wires()
  expect wires.size == 33 and [wires[16].red, wires[16].green] == points([(4.0, 0.0), (1.0, 3.0)])
}

test "there's no wire until both launches have a course, and one of them moves" {
  expect Courses.separate(points([(0.0, 0.0), (8.0, 0.0)]), []).wires().is_empty()
  expect Courses.separate(points([(0.0, 0.0)]), points([(0.0, 3.0)])).wires().is_empty()
}
