// The town, the woods and the compass rose, which are only there to look at.
import browser
import math { tau }
import random { Rng }
import ../rules/grid { Square }
import ../rules/line { Pose, Vector, direction, vector, vector_of }
import ./brush { Brush, cream, ink, serif }

// `inland` gives each square's distance from the shore.
pub fn paint(brush: Brush, inland: [F64]) {
  var rng = random.new(inland.count(distance => distance > 0.0))
  for square in grid.all_squares() {
    if inland[square.index] < 0.0 { continue }
    is_at_shore = inland[square.index] < 1.0
    if square.column() >= 31 and inland[square.index] < 2.5 {
      paint_houses(brush, square, is_at_shore, edit rng)
    } else if not is_at_shore and rng.chance(0.45) {
      paint_trees(brush, square, edit rng)
    }
  }

  // The rose goes in whichever corner of the open sea has more room.
  is_north_open = inland[2 * grid.columns + 3] < inland[21 * grid.columns + 3]
  paint_rose(brush, vector(150.0, if is_north_open { 160.0 } else { F64(grid.height) - 140.0 }))
}

fn scattered(square: Square, reach: F64, edit rng: Rng) -> Vector {
  vector_of(square.center()) + vector(rng.float() - 0.5, rng.float() - 0.5) * reach
}

fn paint_houses(brush: Brush, square: Square, is_at_shore: Bool, edit rng: Rng) {
  plots: List<(F64, F64)> = if is_at_shore {
    [(8.0, 0.0)]
  } else {
    [(-16.0, -16.0), (16.0, -16.0), (-16.0, 16.0), (16.0, 16.0)]
  }

  for (x, y) in plots {
    if rng.chance(0.35) { continue }
    place = scattered(square, 6.0, edit rng) + vector(x, y)
    heading = 0.3 * (rng.float() - 0.5) + F64(rng.below(2)) * tau / 4.0
    length = 8.0 + 5.0 * rng.float()
    roof = if rng.chance(0.7) { "#b4614a" } else { "#6b7480" }
    brush.at(Pose { place, heading }, () => {
      brush.pen.begin_path()
      brush.pen.rect(-length, -7, 2.0 * length, 14)
      brush.fill(roof)
      brush.stroke("#5b3d2e", 1.5)
      brush.line([vector(-length, 0.0), vector(length, 0.0)], "rgb(255 255 255 / 0.35)", 1.5)
    })
  }
}

fn paint_trees(brush: Brush, square: Square, edit rng: Rng) {
  for _ in 0..3 {
    brush.disc(scattered(square, 40.0, edit rng), 7.0 + 4.0 * rng.float(), "#9aab6e")
    brush.stroke("#6c7f4c", 1.5)
  }
}

fn paint_rose(brush: Brush, center: Vector) {
  brush.faded(0.6, () => {
    brush.ring(center, 74.0, ink, 1.5)
    brush.ring(center, 67.0, ink, 7.0, dashes: [0.1, 13.05])
    for point in [1, 3, 5, 7, 0, 2, 4, 6] {
      way = direction(F64(point) * tau / 8.0)
      tip = center + way * (if point % 2 == 0 { 96.0 } else { 56.0 })
      for (flank, color) in [(12.0, ink), (-12.0, cream)] {
        brush.shape([center, tip, center + way * 12.0 + way.perpendicular() * flank], color)
        brush.stroke(ink, 1.5)
      }
    }

    brush.text("N", center - vector(0.0, 116.0), "bold 30px {serif}", ink)
  })
}
