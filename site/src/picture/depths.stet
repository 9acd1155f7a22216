// The seabed as it really lies, which is shown once a harbor has been won.
import browser
import math { tau }
import random { Rng }
import ../rules/grid
import ../rules/line { Vector, direction, vector, vector_of }
import ../rules/seabed { Meters, Seabed }
import ./brush { Brush }
import ./contour { Field }

// Each band is the water that's less than this many meters deeper than the keel.
const bands: List<(F64, Text)> = [
  (5.0, "#17527d"), (4.0, "#1c6490"), (3.0, "#2479a2"), (2.0, "#3190b2"), (1.0, "#4aa9bf"),
  (0.0, "#7bc6c9"), (-1.5, "#aedbcb"), (-3.0, "#d6e6c6"),
]

pub fn paint(brush: Brush, seabed: Seabed, draft: Meters) {
  heights = Field(grid.all_squares().map(square => -F64(seabed.depth(square)) / 10.0), 0.4)
  brush.pen.fill_style = "#124169"
  brush.pen.fill_rect(0, 0, grid.width, grid.height)
  for (spare, color) in bands {
    band = heights.above(-F64(draft) - spare)
    brush.area(band, color)
    brush.lines(band.edges, "rgb(255 255 255 / 0.2)", 1.5)
  }

  var rng = random.new(draft)
  for square in grid.all_squares() {
    if seabed.is_land(square) or seabed.is_deeper_than(square, draft) { continue }
    height = F64(draft) - F64(seabed.depth(square)) / 10.0
    paint_boulder(
      brush,
      vector_of(seabed.peak_point(square)),
      min(11.0 + 2.4 * height, 25.0),
      edit rng,
    )
  }
}

fn paint_boulder(brush: Brush, center: Vector, radius: F64, edit rng: Rng) {
  var outline = List<Vector>()
  for corner in 0..7 {
    outline.push(
      direction((F64(corner) + 0.6 * rng.float()) * tau / 7.0) * radius * (0.75 + 0.4 * rng.float())
    )
  }

  brush.shape(outline.map(corner => center + corner), "#5d5a55")
  brush.stroke("#33363a", 2.0)
  brush.shape(outline.map(corner => center + corner * 0.55 - vector(0.15, 0.2) * radius), "#8f8a7e")
}
