// Where an arrow key takes the keyboard's cursor.
import ./rules/grid { Point, side }
import ./rules/line { Vector }

// The cursor goes to the next half square, or to the next sixteenth if `is_fine`. `way` is east,
// west, north or south.
pub fn moved(from: Point, way: Vector, is_fine: Bool) -> Point {
  stride = if is_fine { side / 16 } else { side / 2 }
  Point {
    x: next_stop(from.x, way.x, stride).clamp(0, grid.width - 1),
    y: next_stop(from.y, way.y, stride).clamp(0, grid.height - 1),
  }
}

fn next_stop(from: Int, way: F64, stride: Int) -> Int {
  if way > 0.0 {
    (from.floor_div(stride) + 1) * stride
  } else if way < 0.0 {
    (from.ceil_div(stride) - 1) * stride
  } else {
    from
  }
}
