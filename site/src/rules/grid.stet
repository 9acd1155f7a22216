// The chart's squares, and the points in them. Every position is a whole number of units, so the
// rules never round.
import json { Json }

pub const columns = 36
pub const rows = 24
pub const square_count = columns * rows

// The length of a square's side, in units.
pub const side = 64
pub const width = columns * side
pub const height = rows * side

// There's room to spare on every side, since a hull can hang over the chart's edge.
pub type Coordinate = Int where -4096 <= it <= 4096

// x runs east from the chart's west edge, and y runs south from its north edge.
pub data Point { x: Coordinate, y: Coordinate }
pub Point is Json

pub fn Point.is_on_chart(self) -> Bool { 0 <= @x < width and 0 <= @y < height }

// This is positive if `point` is to the right of someone who walks from `from` to `to`, negative if
// it's to their left, and zero if it's on their line.
pub fn turn(from: Point, to: Point, point: Point) -> Int {
  (to.x - from.x) * (point.y - from.y) - (to.y - from.y) * (point.x - from.x)
}

pub fn squared_distance(from: Point, to: Point) -> Int {
  (to.x - from.x) * (to.x - from.x) + (to.y - from.y) * (to.y - from.y)
}

// An upright rectangle, which includes its edges.
pub data Bounds { left: Coordinate, top: Coordinate, right: Coordinate, bottom: Coordinate }

pub fn Bounds.around(point: Point) -> Bounds {
  Bounds { left: point.x, top: point.y, right: point.x, bottom: point.y }
}

pub fn Bounds.including(self, point: Point) -> Bounds {
  Bounds {
    left: min(@left, point.x),
    top: min(@top, point.y),
    right: max(@right, point.x),
    bottom: max(@bottom, point.y),
  }
}

pub fn Bounds.joining(self, other: Bounds) -> Bounds {
  Bounds {
    left: min(@left, other.left),
    top: min(@top, other.top),
    right: max(@right, other.right),
    bottom: max(@bottom, other.bottom),
  }
}

pub fn Bounds.has(self, point: Point) -> Bool {
  @left <= point.x <= @right and @top <= point.y <= @bottom
}

pub fn Bounds.meets(self, other: Bounds) -> Bool {
  @left <= other.right and other.left <= @right and @top <= other.bottom and other.top <= @bottom
}

pub type SquareIndex = Int where 0 <= it < square_count

// Squares are numbered row by row, from the northwest corner.
pub data Square { index: SquareIndex }

pub fn Square.at(column: Int, row: Int) -> Square? {
  if 0 <= column < columns and 0 <= row < rows {
    Square { index: row * columns + column }
  } else {
    none
  }
}

pub fn Square.under(point: Point) -> Square? {
  claim (result is not none) == point.is_on_chart()
  claim if result is some(square) { square.bounds().has(point) }

  if point.is_on_chart() { Square.at(point.x / side, point.y / side) } else { none }
}

pub fn Square.column(self) -> Int { @index % columns }
pub fn Square.row(self) -> Int { @index / columns }

pub fn Square.bounds(self) -> Bounds {
  (left, top) = (@column() * side, @row() * side)
  Bounds { left, top, right: left + side, bottom: top + side }
}

// Each square is marked out with nine rows of nine spots, which take in its edges and corners. The
// top of a rock is always at one of them.
pub const last_spot = 8
pub type SpotIndex = Int where 0 <= it <= last_spot

pub fn Square.spot(self, across: SpotIndex, down: SpotIndex) -> Point {
  claim @bounds().has(result)

  gap = side / last_spot
  Point { x: @column() * side + across * gap, y: @row() * side + down * gap }
}

// So a wire can't pass over all of the spots and stay away from any part of the square.
pub proof fn spots_fill(square: Square, point: Point) {
  spec bounds = square.bounds()
  claim square.spot(0, 0) == Point { x: bounds.left, y: bounds.top }
    and square.spot(last_spot, last_spot) == Point { x: bounds.right, y: bounds.bottom }
  claim if bounds.has(point) {
    spot = square.spot((point.x - bounds.left + 4) / 8, (point.y - bounds.top + 4) / 8)
    (spot.x - point.x).abs() <= 4 and (spot.y - point.y).abs() <= 4
  }
}

pub fn Square.center(self) -> Point { @spot(last_spot / 2, last_spot / 2) }

// The chart's margin gives each row a letter and each column a number, as in "C12".
pub fn Square.name(self) -> Text { "{row_letter(@row())}{@column() + 1}" }

pub fn row_letter(row: Int) -> Char { Char(u8('A' + row)) }

pub fn all_squares() -> List<Square> {
  claim result.size == square_count
  claim every square: Square { result[square.index] == square }

  List.filled_by(square_count, index => Square { index })
}

pub fn squares_meeting(bounds: Bounds) -> List<Square> {
  claim every square: Square {
    if square.bounds().meets(bounds) { result.has(square) }
  }

  (first_row, end_row) = (max((bounds.top - 1) / side, 0), min(bounds.bottom / side + 1, rows))
  (first_column, end_column) =
    (max((bounds.left - 1) / side, 0), min(bounds.right / side + 1, columns))
  var found = List<Square>()
  for row in first_row..end_row {
    for index in row * columns + first_column..row * columns + end_column {
      invariant every earlier: Square {
        if earlier.index < index and earlier.bounds().meets(bounds) { found.has(earlier) }
      }

      square = Square { index }
      if square.bounds().meets(bounds) { found.push(square) }
    }
  }

  found
}
