// Where each charted rock's depth is written.
import ../rules/grid { Bounds, Point, Square }
import ../rules/line { Vector, nearest_point, vector, vector_of }
import ../rules/seabed { Seabed }
import ../words
import ./frame { Frame }

// These are in the grid's units. A mark's radius takes in its dotted ring.
pub const mark_radius = 25
pub const font_size = 34.0

// `box` holds the text and its halo.
pub data Figure { rock: Square, box: Bounds }

pub fn Figure.center(self) -> Vector {
  vector(F64(@box.left + @box.right), F64(@box.top + @box.bottom)) / 2.0
}

pub fn place(rocks: [Square], seabed: Seabed, frame: Frame) -> List<Figure> {
  // No figure touches another, or any rock's mark.
  claim every later in 0..result.size {
    every earlier in 0..later { not result[earlier].box.meets(result[later].box) }
  }

  claim every figure in result {
    every rock in rocks { not figure.box.meets(mark_round(seabed.peak_point(rock))) }
  }

  rocks.map(rock => {
    center = vector_of(seabed.peak_point(rock)) + frame.way(0.0, -44.0)
    Figure { rock, box: box_round(center, half_size(words.depth(seabed.depth(rock)), frame)) }
  })
}

fn mark_round(peak: Point) -> Bounds {
  Bounds {
    left: peak.x - mark_radius,
    top: peak.y - mark_radius,
    right: peak.x + mark_radius,
    bottom: peak.y + mark_radius,
  }
}

// The font is the system's, so this allows for one as wide as Verdana Bold.
fn half_size(text: Str, frame: Frame) -> Vector {
  ems = vector(0.72 * F64(text.size - 1) + 0.38, 0.8)
  half = (ems * font_size / 2.0 + vector(7.0, 7.0)) * frame.text_scale()
  if frame.is_turned() { vector(half.y, half.x) } else { half }
}

fn box_round(center: Vector, half: Vector) -> Bounds {
  Bounds.around(nearest_point(center - half)).including(nearest_point(center + half))
}
