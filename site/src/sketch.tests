import ./rules/fixtures { points }

fn at(x: F64, y: F64) -> Point { points([(x, y)])[0] }

test "separating the launches keeps their courses, and joining them brings the middle back" {
  abreast = Sketch { middle: points([(2.0, 5.0), (9.0, 5.0)]), route: [at(1.0, 1.0)] }
  var sketch = copy abreast
  sketch.separate(4)
  expect sketch.red == points([(2.0, 3.0), (9.0, 3.0)])
  expect sketch.green == points([(2.0, 7.0), (9.0, 7.0)])
  sketch.join(4)
  expect sketch == abreast
}

test "the nearest dot is found on any of the lines that are asked for" {
  sketch = Sketch {
    red: points([(1.0, 1.0), (2.0, 1.0)]),
    green: [at(2.0, 1.4)],
    route: [at(2.0, 1.3)],
  }

  expect sketch.dot_near([:red, :green], at(2.0, 1.3), 32.0) == Dot { pen: :green, at: 0 }
  expect sketch.dot_near([:red], at(2.0, 1.3), 32.0) == Dot { pen: :red, at: 1 }
  expect sketch.dot_near([:red], at(2.0, 1.6), 32.0) is none
}

test "a route's first leg can be bent, though the anchorage isn't a dot" {
  var sketch = Sketch { route: points([(9.0, 5.0), (9.0, 9.0)]) }
  expect sketch.bend(:route, at(1.0, 5.0), at(4.0, 7.0), 32.0) is none
  expect sketch.bend(:route, at(1.0, 5.0), at(4.0, 5.25), 32.0) == Dot { pen: :route, at: 0 }
  expect sketch.route == points([(4.0, 5.25), (9.0, 5.0), (9.0, 9.0)])
}

test "tidying a stroke leaves the earlier dots alone" {
  var sketch = Sketch { middle: points([(1.0, 1.0), (2.0, 1.0)]) }
  for x in [3.0, 3.05, 4.0, 5.0] { sketch.extend(:middle, at(x, 1.0)) }
  sketch.tidy(:middle, 2)
  expect sketch.middle == points([(1.0, 1.0), (2.0, 1.0), (3.0, 1.0), (5.0, 1.0)])
}

test "a scribble stops growing at four times the chart's width" {
  var sketch = Sketch {}
  for leg in 0..20 { sketch.extend(:red, at(F64(leg % 2) * 30.0, F64(leg))) }
  expect line.length(sketch.red) <= F64(4 * grid.width) and sketch.red.size < 20
}

test "a route that ends near the berth ends on it" {
  var sketch = Sketch { route: points([(3.2, 5.0), (8.0, 8.0), (14.0, 5.0), (15.5, 5.5)]) }
  sketch.fit_route(at(3.0, 5.0), at(15.0, 5.0))
  expect sketch.route == points([(8.0, 8.0), (15.0, 5.0)])
  sketch.fit_route(at(3.0, 5.0), at(20.0, 5.0))
  expect sketch.route == points([(8.0, 8.0), (15.0, 5.0)])
}
