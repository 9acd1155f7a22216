// Why a few points on a wire tell whether it's clear of the land.
part of shore

proof fn point_is_by_land(wire: Wire, coast: Coast, part: Int) {
  require 0 <= part <= parts, not is_on_water(point_on(wire, part), coast)
  claim is_by_land(wire, coast)

  if Square.under(point_on(wire, part)) is some(square) {
    triangle.overlap_at(
      Triangle.between(wire.red, wire.green, wire.green),
      grown(square, 1),
      Blend { a: parts - part, b: part, c: 0 },
    )
  }
}

spec fn are_points_on_water(wire: Wire, coast: Coast) -> Bool {
  every part in 0..parts + 1 { is_on_water(point_on(wire, part), coast) }
}

proof fn points_are_enough(wire: Wire, coast: Coast) {
  require wire.fits(), are_points_on_water(wire, coast)
  claim keeps_off_land(wire, coast)

  prove every square: Square {
    if coast.is_land(square) { not meets(wire, square, -9) }
  } by {
    land_is_missed(wire, coast, square)
  }
}

proof fn land_is_missed(wire: Wire, coast: Coast, square: Square) {
  require wire.fits(), are_points_on_water(wire, coast)
  claim if meets(wire, square, -9) { not coast.is_land(square) }

  prove every blend: Blend {
    if is_deep_in(wire, square, blend) { not coast.is_land(square) }
  } by {
    nearest_point_is_inside(wire, square, blend)
    square_under_point_is_water(wire, coast, nearest_part(blend), square)
  }
}

proof fn square_under_point_is_water(wire: Wire, coast: Coast, part: Int, square: Square) {
  require are_points_on_water(wire, coast), 0 <= part <= parts
  claim if Square.under(point_on(wire, part)) == square { not coast.is_land(square) }
}

spec fn is_deep_in(wire: Wire, square: Square, blend: Blend) -> Bool {
  grown(square, -9).holds(Triangle.between(wire.red, wire.green, wire.green).place(blend))
}

spec fn nearest_part(blend: Blend) -> Int {
  claim 0 <= result <= parts and is_nearest(result, blend.b + blend.c, blend.a + blend.b + blend.c)

  (along, whole) = (blend.b + blend.c, blend.a + blend.b + blend.c)
  (2 * along * parts + whole) / (2 * whole)
}

// Whether a point is within half a part of the place that's along / whole of the way across.
spec fn is_nearest(part: Int, along: Int, whole: Int) -> Bool {
  2 * (part * whole - along * parts).abs() <= whole
}

proof fn nearest_point_is_inside(wire: Wire, square: Square, blend: Blend) {
  require wire.fits(), is_deep_in(wire, square, blend)
  claim Square.under(point_on(wire, nearest_part(blend))) == square

  bounds = square.bounds()
  (along, whole) = (blend.b + blend.c, blend.a + blend.b + blend.c)
  lands_inside(
    wire.red.x,
    wire.green.x - wire.red.x,
    bounds.left,
    along,
    whole,
    nearest_part(blend),
  )
  lands_inside(wire.red.y, wire.green.y - wire.red.y, bounds.top, along, whole, nearest_part(blend))
}

// In one coordinate, the nearest point is at most 8 units away, and rounding moves it less than
// one.
proof fn lands_inside(start: Int, run: Int, low: Int, along: Int, whole: Int, part: Int) {
  require whole > 0, run.abs() <= 512, is_nearest(part, along, whole)
  require (low + 9) * whole <= start * whole + run * along <= (low + 55) * whole
  claim low <= start + run * part / parts < low + 64

  prove (run * (part * whole - along * parts)).abs() <= 256 * whole
}
