// Where an arrow key takes the keyboard's cursor.
import ./rules/grid { Point, side }
import ./rules/line { Vector }

// `way` is east, west, north or south. `is_fine` says that Shift is held.
pub fn moved(from: Point, way: Vector, is_fine: Bool) -> Point {
  line.nearest_on_chart(line.vector_of(from) + way * F64(side / 2))
}
