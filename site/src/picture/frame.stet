// How the chart fits on the screen. On a tall screen it's turned, so that the sea is at the bottom.
import ../rules/grid
import ../rules/line { Vector, vector }

// The border round the squares, in the grid's units. style.css has the sheet's proportions too.
pub const margin = 48.0
pub const sheet_width = F64(grid.width) + 2.0 * margin
pub const sheet_height = F64(grid.height) + 2.0 * margin

// The size of the sheet in pixels.
pub data Frame { width: F64, height: F64 }

pub fn Frame.is_turned(self) -> Bool { @height > @width }

// How many pixels there are to one of the grid's units.
pub fn Frame.scale(self) -> F64 { max(max(@width, @height), 1.0) / sheet_width }

// On a small sheet the lettering is larger than its share, so that it can still be read.
pub fn Frame.text_scale(self) -> F64 { (0.3 / @scale()).clamp(1.0, 1.4) }

pub fn Frame.place_at(self, x: F64, y: F64) -> Vector {
  along = if @is_turned() { vector(@height - y, x) } else { vector(x, y) }
  along / @scale() - vector(margin, margin)
}

// The way across the chart that looks like going `right` and `down` on the screen.
pub fn Frame.way(self, right: F64, down: F64) -> Vector {
  if @is_turned() { vector(-down, right) } else { vector(right, down) }
}

expect Frame { width: 1200.0, height: 816.0 }.place_at(24.0, 56.0) == vector(0.0, 64.0)
expect Frame { width: 816.0, height: 1200.0 }.place_at(56.0, 1176.0) == vector(0.0, 64.0)
