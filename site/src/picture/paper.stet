// The printed chart: the water, the land, the grid and its border. During a game it only loses
// a sounding now and then.
import browser
import ../rules/grid { Square, side }
import ../rules/harbor { Harbor }
import ../rules/line { vector, vector_of }
import ../rules/seabed { Meters, Seabed }
import ../words
import ./brush { Brush, cream, ink, serif }
import ./contour { Field }
import ./depths
import ./frame { margin }
import ./scenery

const width = F64(grid.width)
const height = F64(grid.height)

// Given `seabed_for`, it shows the true seabed as it is for a ship of that draft.
pub fn paint(brush: Brush, harbor: Harbor, soundings: [Square] = [], seabed_for: Meters? = none) {
  inland = grid.all_squares().map(square => distance_inland(harbor.seabed, square))
  shore = Field(inland, 0.35)

  brush.pen.fill_style = cream
  brush.pen.fill_rect(-2.0 * margin, -2.0 * margin, width + 4.0 * margin, height + 4.0 * margin)
  if seabed_for is some(draft) {
    depths.paint(brush, harbor.seabed, draft)
  } else {
    paint_water(brush, shore)
    paint_grid(brush)
    paint_soundings(brush, harbor.seabed, soundings)
  }

  paint_land(brush, shore)
  scenery.paint(brush, inland)
  paint_border(brush)
}

// How many squares it is from a square's center to the shore. It's negative in the water.
fn distance_inland(seabed: Seabed, square: Square) -> F64 {
  is_land = seabed.is_land(square)
  var nearest = 4.0
  for down in -3..=3 {
    for right in -3..=3 {
      other = Square.at(square.column() + right, square.row() + down) else continue
      if seabed.is_land(other) != is_land { nearest = min(nearest, F64(right).hypot(F64(down))) }
    }
  }

  if is_land { nearest - 0.35 } else { 0.5 - nearest }
}

// The water is lined along the shore, as on an engraved chart. The lines say nothing of its depth.
fn paint_water(brush: Brush, shore: Field) {
  brush.pen.fill_style = "#edf1e6"
  brush.pen.fill_rect(0, 0, width, height)
  for (level, tint) in [(-1.5, "#e2ece6"), (-0.95, "#d6e7e5"), (-0.55, "#c8dfe2")] {
    band = shore.above(level)
    brush.area(band, tint)
    brush.lines(band.edges, "#b3cfd4", 1.5)
  }
}

fn paint_grid(brush: Brush) {
  brush.pen.begin_path()
  for x in 0..grid.width by side { brush.trace([vector(F64(x), 0.0), vector(F64(x), height)]) }
  for y in 0..grid.height by side { brush.trace([vector(0.0, F64(y)), vector(width, F64(y))]) }
  brush.stroke("rgb(29 50 69 / 0.13)", 1.6)
}

fn paint_soundings(brush: Brush, seabed: Seabed, soundings: [Square]) {
  for square in soundings {
    depth = words.depth(seabed.depth(square))
    brush.text(depth, vector_of(square.center()), "italic 29px {serif}", "#627c8a")
  }
}

fn paint_land(brush: Brush, shore: Field) {
  foreshore = shore.above(-0.22)
  brush.area(foreshore, "#c2cfa4")
  brush.lines(foreshore.edges, "#93a67c", 1.5)

  land = shore.above(0.05)
  brush.area(land, "#efdca8")
  for (level, tint) in [(0.8, "#e8d096"), (1.5, "#dfc384"), (2.2, "#d5b574")] {
    hill = shore.above(level)
    brush.area(hill, tint)
    brush.lines(hill.edges, "#c2a263", 1.5)
  }

  brush.lines(land.edges, ink, 3.5)
}

fn paint_border(brush: Brush) {
  bar = 9.0
  pen = brush.pen
  pen.fill_style = ink
  for at in 0..grid.columns by 2 {
    for y in [-bar, height] { pen.fill_rect(at * side, y, side, bar) }
  }

  for at in 0..grid.rows by 2 {
    for x in [-bar, width] { pen.fill_rect(x, at * side, bar, side) }
  }

  pen.begin_path()
  pen.rect(0, 0, width, height)
  pen.rect(-bar, -bar, width + 2.0 * bar, height + 2.0 * bar)
  brush.stroke(ink, 2.0)

  font = "24px {serif}"
  for at in 0..grid.columns {
    for y in [-27.0, height + 29.0] {
      brush.text("{at + 1}", vector((F64(at) + 0.5) * F64(side), y), font, ink)
    }
  }

  for at in 0..grid.rows {
    for x in [-28.0, width + 28.0] {
      brush.text("{grid.row_letter(at)}", vector(x, (F64(at) + 0.5) * F64(side)), font, ink)
    }
  }
}
