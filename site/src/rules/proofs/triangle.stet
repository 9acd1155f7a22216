// Why testing the edges of a triangle and a rectangle tells whether they overlap.
part of triangle

proof fn edges_decide(area: Rectangle, a: Vertex, b: Vertex, c: Vertex) {
  require turn(a, b, c) >= 0
  claim is_unparted(area, a, b, c) == overlap(Triangle { a, b, c }, area)

  if is_unparted(area, a, b, c) {
    unparted_shapes_overlap(area, a, b, c)
  } else {
    prove every blend: Blend { not area.holds(Triangle { a, b, c }.place(blend)) } by {
      no_edge_parts(area, a, b, c, blend)
      no_edge_parts(area, b, c, a, Blend { a: blend.b, b: blend.c, c: blend.a })
      no_edge_parts(area, c, a, b, Blend { a: blend.c, b: blend.a, c: blend.b })
    }
  }
}

proof fn order_is_ignored(area: Rectangle, a: Vertex, b: Vertex, c: Vertex) {
  claim overlap(Triangle { a, b, c }, area) == overlap(Triangle { a, b: c, c: b }, area)

  // Swapping twice gives the triangle back, so the same lemma serves for both directions.
  swapping_keeps_overlap(area, a, b, c)
  swapping_keeps_overlap(area, a, c, b)
}

proof fn swapping_keeps_overlap(area: Rectangle, a: Vertex, b: Vertex, c: Vertex) {
  claim if overlap(Triangle { a, b, c }, area) { overlap(Triangle { a, b: c, c: b }, area) }

  prove every blend: Blend {
    if area.holds(Triangle { a, b, c }.place(blend)) { overlap(Triangle { a, b: c, c: b }, area) }
  } by {
    overlap_at(Triangle { a, b: c, c: b }, area, Blend { a: blend.a, b: blend.c, c: blend.b })
  }
}

pub proof fn overlap_at(triangle: Triangle, area: Rectangle, blend: Blend) {
  require area.holds(triangle.place(blend))
  claim overlap(triangle, area)
}

// A place that's in both shapes isn't to the left of an edge, and so nor is all of the rectangle.
proof fn no_edge_parts(area: Rectangle, a: Vertex, b: Vertex, c: Vertex, blend: Blend) {
  require turn(a, b, c) >= 0, area.holds(Triangle { a, b, c }.place(blend))
  claim spans(area, a, b, c) and not is_left_of(area, a, b)

  place = Triangle { a, b, c }.place(blend)
  corner = rightmost_corner(area, a, b)
  southward = (b.x - a.x) * (corner.y * place.scale - place.y)
  westward = (b.y - a.y) * (place.x - corner.x * place.scale)
  prove southward >= 0
  prove westward >= 0
  prove blend.c * turn(a, b, c) >= 0
  prove turn(a, b, corner) * place.scale == blend.c * turn(a, b, c) + southward + westward
}

// Either an edge of the triangle enters the rectangle, or the rectangle is inside the triangle.
proof fn unparted_shapes_overlap(area: Rectangle, a: Vertex, b: Vertex, c: Vertex) {
  require turn(a, b, c) >= 0, is_unparted(area, a, b, c)
  claim overlap(Triangle { a, b, c }, area)

  triangle = Triangle { a, b, c }
  if enters(area, a, b) {
    overlap_at(triangle, area, entry(area, a, b))
  } else if enters(area, b, c) {
    blend = entry(area, b, c)
    overlap_at(triangle, area, Blend { a: 0, b: blend.a, c: blend.b })
  } else if enters(area, c, a) {
    blend = entry(area, c, a)
    overlap_at(triangle, area, Blend { a: blend.b, b: 0, c: blend.a })
  } else {
    corner_is_inside(area, a, b, c)
    prove every corner: Vertex {
      if is_corner(area, corner) and surrounds(a, b, c, corner) { overlap(triangle, area) }
    } by {
      inside_is_blend(area, a, b, c, corner)
    }
  }
}

spec fn enters(area: Rectangle, a: Vertex, b: Vertex) -> Bool {
  spans(area, a, b, b) and not is_left_of(area, a, b) and not is_left_of(area, b, a)
}

// An edge is in the rectangle as soon as it has come level with it both across and down.
spec fn entry(area: Rectangle, a: Vertex, b: Vertex) -> Blend {
  require enters(area, a, b)
  claim result.c == 0 and area.holds(Triangle { a, b, c: b }.place(result))

  (gap_x, run_x) = (max(0, max(area.left - a.x, a.x - area.right)), (b.x - a.x).abs())
  (gap_y, run_y) = (max(0, max(area.top - a.y, a.y - area.bottom)), (b.y - a.y).abs())
  if gap_x == 0 and gap_y == 0 { return Blend { a: 1, b: 0, c: 0 } }
  if gap_y == 0 or (gap_x > 0 and gap_x * run_y >= gap_y * run_x) {
    proof enters_by_side(area, a, b, gap_x, run_x)
    return Blend { a: run_x - gap_x, b: gap_x, c: 0 }
  }

  proof enters_by_side(
    Rectangle { left: area.top, top: area.left, right: area.bottom, bottom: area.right },
    Vertex { x: a.y, y: a.x },
    Vertex { x: b.y, y: b.x },
    gap_y,
    run_y,
  )
  Blend { a: run_y - gap_y, b: gap_y, c: 0 }
}

proof fn enters_by_side(area: Rectangle, a: Vertex, b: Vertex, gap: Int, run: Int) {
  require enters(area, a, b),
    gap == max(area.left - a.x, a.x - area.right),
    gap > 0,
    run == (b.x - a.x).abs()
  require gap * (b.y - a.y).abs() >= max(0, max(area.top - a.y, a.y - area.bottom)) * run
  claim area.left * run <= (run - gap) * a.x + gap * b.x <= area.right * run

  claim area.top * run <= (run - gap) * a.y + gap * b.y

  claim (run - gap) * a.y + gap * b.y <= area.bottom * run
}

spec fn is_corner(area: Rectangle, point: Vertex) -> Bool {
  (point.x == area.left or point.x == area.right)
    and (point.y == area.top or point.y == area.bottom)
}

spec fn surrounds(a: Vertex, b: Vertex, c: Vertex, point: Vertex) -> Bool {
  turn(a, b, point) > 0 and turn(b, c, point) > 0 and turn(c, a, point) > 0
}

proof fn inside_is_blend(area: Rectangle, a: Vertex, b: Vertex, c: Vertex, point: Vertex) {
  require is_corner(area, point), surrounds(a, b, c, point)
  claim overlap(Triangle { a, b, c }, area)

  blend = Blend { a: turn(b, c, point), b: turn(c, a, point), c: turn(a, b, point) }
  place = Triangle { a, b, c }.place(blend)
  prove place.x == point.x * place.scale and place.y == point.y * place.scale
  overlap_at(Triangle { a, b, c }, area, blend)
}

spec fn is_missed(area: Rectangle, a: Vertex, b: Vertex, c: Vertex) -> Bool {
  turn(a, b, c) >= 0
    and is_unparted(area, a, b, c)
    and not enters(area, a, b)
    and not enters(area, b, c)
    and not enters(area, c, a)
}

spec fn has_corner_inside(area: Rectangle, a: Vertex, b: Vertex, c: Vertex) -> Bool {
  any corner: Vertex { is_corner(area, corner) and surrounds(a, b, c, corner) }
}

// An edge misses the rectangle by passing to its left, or by lying wholly to one side of it.
proof fn corner_is_inside(area: Rectangle, a: Vertex, b: Vertex, c: Vertex) {
  require is_missed(area, a, b, c)
  claim has_corner_inside(area, a, b, c)

  if not spans(area, a, b, b) {
    edge_aside_surrounds(area, a, b, c)
  } else if not spans(area, b, c, c) {
    edge_aside_surrounds(area, b, c, a)
  } else if not spans(area, c, a, a) {
    edge_aside_surrounds(area, c, a, b)
  } else {
    corner = Vertex { x: area.left, y: area.top }
    corner_is_right(area, a, b)
    corner_is_right(area, b, c)
    corner_is_right(area, c, a)
    prove is_corner(area, corner) and surrounds(a, b, c, corner)
  }
}

proof fn corner_is_right(area: Rectangle, a: Vertex, b: Vertex) {
  claim if is_left_of(area, b, a) { turn(a, b, Vertex { x: area.left, y: area.top }) > 0 }
}

// These give the picture a quarter turn, so that what was south is west.
spec fn Vertex.turned(self) -> Vertex { Vertex { x: -@y, y: @x } }

spec fn Rectangle.turned(self) -> Rectangle {
  Rectangle { left: -@bottom, top: @left, right: -@top, bottom: @right }
}

proof fn turning_keeps_left(area: Rectangle, a: Vertex, b: Vertex) {
  claim is_left_of(area.turned(), a.turned(), b.turned()) == is_left_of(area, a, b)
}

// The picture is turned until the edge is in the west.
proof fn edge_aside_surrounds(area: Rectangle, a: Vertex, b: Vertex, c: Vertex) {
  require is_missed(area, a, b, c), not spans(area, a, b, b)
  decreases if max(a.x, b.x) < area.left {
    0
  } else if min(a.y, b.y) > area.bottom {
    1
  } else if min(a.x, b.x) > area.right {
    2
  } else {
    3
  }

  claim has_corner_inside(area, a, b, c)

  if max(a.x, b.x) < area.left {
    west_edge_surrounds(area, a, b, c)
  } else {
    turning_keeps_left(area, a, b)
    turning_keeps_left(area, b, c)
    turning_keeps_left(area, c, a)
    turning_keeps_left(area, b, a)
    turning_keeps_left(area, c, b)
    turning_keeps_left(area, a, c)
    edge_aside_surrounds(area.turned(), a.turned(), b.turned(), c.turned())
    prove every corner: Vertex {
      if is_corner(area.turned(), corner)
          and surrounds(a.turned(), b.turned(), c.turned(), corner) {
        has_corner_inside(area, a, b, c)
      }
    } by {
      back = Vertex { x: corner.y, y: -corner.x }
      prove is_corner(area, back) and surrounds(a, b, c, back)
    }
  }
}

proof fn west_edge_surrounds(area: Rectangle, a: Vertex, b: Vertex, c: Vertex) {
  require is_missed(area, a, b, c), a.x < area.left, b.x < area.left
  claim surrounds(a, b, c, Vertex { x: area.left, y: area.top })

  corner = Vertex { x: area.left, y: area.top }
  (ax, bx, cx) = (a.x - area.left, b.x - area.left, c.x - area.left)
  corner_is_right(area, b, c)
  corner_is_right(area, c, a)
  prove cx >= 0

  // The edge that follows can't pass south of the rectangle, or the corners would go anticlockwise.
  if b.y > area.bottom and c.y > area.bottom {
    prove a.y <= area.bottom
    if b.x > a.x {
      prove (b.x - a.x) * (area.bottom - a.y) <= (b.x - a.x) * (b.y - a.y)
      prove (b.y - a.y) * (area.left - b.x) > 0
    } else {
      prove (b.y - a.y) * (area.left - a.x) > 0
      prove (b.x - a.x) * (c.y - a.y) <= 0
      prove (b.y - a.y) * (c.x - a.x) > 0
    }

    prove false
  }

  prove turn(b, c, corner) > 0

  // The corner is to the right of those two edges, and this puts it to the right of the west one.
  prove turn(b, c, corner) * ax + turn(c, a, corner) * bx + turn(a, b, corner) * cx == 0
}
