// Whether a wire is clear of the land. It's tried at evenly spaced points, and the claims say how
// little can lie between those.
import ./grid { Point, Square }
import ./seabed { Coast }
import ./triangle { Blend, Rectangle, Triangle, overlap }
import ./wire { Wire }

part proofs/shore

// The points are a quarter of a square apart when the wire is at its longest.
const parts = 32

// Whether the wire meets a square that has been grown by `margin` units, or shrunk if it's
// negative.
spec fn meets(wire: Wire, square: Square, margin: Int) -> Bool {
  require -32 <= margin <= 32

  overlap(Triangle.between(wire.red, wire.green, wire.green), grown(square, margin))
}

spec fn grown(square: Square, margin: Int) -> Rectangle {
  require -32 <= margin <= 32

  bounds = square.bounds()
  Rectangle {
    left: bounds.left - margin,
    top: bounds.top - margin,
    right: bounds.right + margin,
    bottom: bounds.bottom + margin,
  }
}

// Both launches are on water, and no part of the wire is as much as 9 units into the land. So it
// can shave a corner, but never pass over an islet.
pub spec fn keeps_off_land(wire: Wire, coast: Coast) -> Bool {
  is_on_water(wire.red, coast) and is_on_water(wire.green, coast) and every square: Square {
    if coast.is_land(square) { not meets(wire, square, -9) }
  }
}

// A launch is off the chart, or the wire is within a unit of land.
pub spec fn is_by_land(wire: Wire, coast: Coast) -> Bool {
  not wire.red.is_on_chart()
    or not wire.green.is_on_chart()
    or any square: Square { coast.is_land(square) and meets(wire, square, 1) }
}

pub fn is_afloat(wire: Wire, coast: Coast) -> Bool {
  claim if result and wire.fits() { keeps_off_land(wire, coast) }
  claim if not result { is_by_land(wire, coast) }

  for part in 0..parts + 1 {
    if not is_on_water(point_on(wire, part), coast) {
      proof point_is_by_land(wire, coast, part)
      return false
    }
  }

  proof if wire.fits() { points_are_enough(wire, coast) }
  true
}

fn is_on_water(point: Point, coast: Coast) -> Bool {
  Square.under(point) is some(square) and not coast.is_land(square)
}

fn point_on(wire: Wire, part: Int) -> Point {
  require 0 <= part <= parts

  Point {
    x: wire.red.x + (wire.green.x - wire.red.x) * part / parts,
    y: wire.red.y + (wire.green.y - wire.red.y) * part / parts,
  }
}
