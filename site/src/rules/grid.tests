test "a point belongs to the square that's east and south of it when it's on a line" {
  expect Square.under(Point { x: 63, y: 63 })?.name() == "A1"
  expect Square.under(Point { x: 64, y: 128 })?.name() == "C2"
  expect Square.under(Point { x: width - 1, y: height - 1 })?.name() == "X36"
}

test "there are no squares beyond the chart's edges" {
  expect Square.under(Point { x: -1, y: 0 }) is none
  expect Square.under(Point { x: width, y: 0 }) is none
  expect Square.at(0, rows) is none
}

test "a square's spots reach its corners" {
  square = Square { index: columns + 2 }
  expect square.spot(0, 0) == Point { x: 128, y: 64 }
  expect square.spot(last_spot, last_spot) == Point { x: 192, y: 128 }
  expect square.center() == Point { x: 160, y: 96 }
}
