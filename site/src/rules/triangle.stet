// Whether a triangle and a rectangle overlap, exactly. The claims here go by every place in the two
// shapes, and not only by those that have whole numbers.
import ./grid { Point }

part proofs/triangle

// There's room for the grid's coordinates when they're magnified a thousandfold.
pub type Offset = Int where -16_777_216 <= it <= 16_777_216

pub data Vertex { x: Offset, y: Offset }

// A triangle and a rectangle include their edges, and may be flat.
pub data Triangle { a: Vertex, b: Vertex, c: Vertex }

pub data Rectangle { left: Offset, top: Offset, right: Offset, bottom: Offset }
  where left <= right and top <= bottom

pub fn Triangle.between(a: Point, b: Point, c: Point) -> Triangle {
  Triangle {
    a: Vertex { x: a.x, y: a.y },
    b: Vertex { x: b.x, y: b.y },
    c: Vertex { x: c.x, y: c.y },
  }
}

pub fn Rectangle.at(point: Point) -> Rectangle {
  Rectangle { left: point.x, top: point.y, right: point.x, bottom: point.y }
}

// The place that's x / scale east and y / scale south.
pub spec data Place { x: Int, y: Int, scale: Int }

// Every place in a triangle is a weighted average of its corners, and these are the weights.
pub spec data Blend { a: Int, b: Int, c: Int } where a >= 0 and b >= 0 and c >= 0 and a + b + c > 0

pub spec fn Triangle.place(self, blend: Blend) -> Place {
  Place {
    x: blend.a * @a.x + blend.b * @b.x + blend.c * @c.x,
    y: blend.a * @a.y + blend.b * @b.y + blend.c * @c.y,
    scale: blend.a + blend.b + blend.c,
  }
}

pub spec fn Rectangle.holds(self, place: Place) -> Bool {
  @left * place.scale <= place.x <= @right * place.scale
    and @top * place.scale <= place.y <= @bottom * place.scale
}

pub spec fn overlap(triangle: Triangle, area: Rectangle) -> Bool {
  opaque
  any blend: Blend { area.holds(triangle.place(blend)) }
}

// The two are apart just when one of them is wholly outside an edge of the other.
pub fn Triangle.meets(self, area: Rectangle) -> Bool {
  claim result == overlap(self, area)

  (b, c) = if turn(@a, @b, @c) >= 0 { (@b, @c) } else { (@c, @b) }
  proof edges_decide(area, @a, b, c)
  proof order_is_ignored(area, @a, @b, @c)
  is_unparted(area, @a, b, c)
}

// The corners go clockwise.
fn is_unparted(area: Rectangle, a: Vertex, b: Vertex, c: Vertex) -> Bool {
  spans(area, a, b, c)
    and not is_left_of(area, a, b)
    and not is_left_of(area, b, c)
    and not is_left_of(area, c, a)
}

// Whether the rectangle meets the upright one that's drawn round these corners.
fn spans(area: Rectangle, a: Vertex, b: Vertex, c: Vertex) -> Bool {
  min(a.x, min(b.x, c.x)) <= area.right
    and area.left <= max(a.x, max(b.x, c.x))
    and min(a.y, min(b.y, c.y)) <= area.bottom
    and area.top <= max(a.y, max(b.y, c.y))
}

fn is_left_of(area: Rectangle, from: Vertex, to: Vertex) -> Bool {
  turn(from, to, rightmost_corner(area, from, to)) < 0
}

fn rightmost_corner(area: Rectangle, from: Vertex, to: Vertex) -> Vertex {
  Vertex {
    x: if to.y > from.y { area.left } else { area.right },
    y: if to.x > from.x { area.bottom } else { area.top },
  }
}

// This is `grid.turn`, for vertices.
fn turn(from: Vertex, to: Vertex, point: Vertex) -> Int {
  (to.x - from.x) * (point.y - from.y) - (to.y - from.y) * (point.x - from.x)
}
