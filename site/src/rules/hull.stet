// The squares that lie under a ship's hull.
import ./grid { Bounds, Point, Square, last_spot, turn }

// The outline of a hull in one position. It's convex, and its corners go clockwise.
pub data Hull { corners: List<Point> } where corners.size >= 3

fn Hull.next_corner(self, at: Size) -> Point {
  @corners[if at + 1 < @corners.size { at + 1 } else { 0 }]
}

fn Hull.bounds(self) -> Bounds {
  claim every corner in @corners { result.has(corner) }

  var bounds = Bounds.around(@corners[0])
  for corner in @corners { bounds = bounds.including(corner) }
  bounds
}

pub spec fn covers(hull: Hull, point: Point) -> Bool {
  hull.bounds().has(point)
    and every at, corner in hull.corners { turn(corner, hull.next_corner(at), point) >= 0 }
}

// A square is under a hull if they have any point in common.
pub spec fn is_under(square: Square, hull: Hull) -> Bool {
  any point: Point { square.bounds().has(point) and covers(hull, point) }
}

pub fn Hull.is_on_chart(self) -> Bool { @corners.all(corner => corner.is_on_chart()) }

pub fn Hull.squares(self) -> List<Square> {
  claim every square: Square {
    if is_under(square, self) { result.has(square) }
  }

  grid.squares_meeting(@bounds()).filter(square => not @has_edge_clear_of(square))
}

// Two convex shapes are apart if one is wholly outside an edge of the other.
fn Hull.has_edge_clear_of(self, square: Square) -> Bool {
  claim if result { not is_under(square, self) }

  for at, corner in @corners {
    if is_left_of(square.bounds(), corner, @next_corner(at)) { return true }
  }

  false
}

fn is_left_of(bounds: Bounds, from: Point, to: Point) -> Bool {
  claim if result {
    every point: Point {
      if bounds.has(point) { turn(from, to, point) < 0 }
    }
  }

  rightmost_corner = Point {
    x: if to.y > from.y { bounds.left } else { bounds.right },
    y: if to.x > from.x { bounds.bottom } else { bounds.top },
  }

  turn(from, to, rightmost_corner) < 0
}
