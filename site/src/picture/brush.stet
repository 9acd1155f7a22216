// Drawing on a canvas in the grid's units.
import browser
import math { pi, tau }
import ../rules/grid { Square }
import ../rules/line { Pose, Vector }
import ./contour { Contour }
import ./frame { Frame, margin, sheet_width }

pub const ink = "#1d3245"
pub const cream = "#f7f0dc"
pub const serif = "Georgia, 'Times New Roman', serif"
pub const sans = "system-ui, sans-serif"

pub data Brush { pen: CanvasRenderingContext2D, frame: Frame }

// Wipes a canvas, and gives it as many pixels as it covers on the screen.
pub fn start(canvas: HTMLCanvasElement, frame: Frame) -> Brush? {
  ratio = window.device_pixel_ratio
  (width, height) = (
    (frame.width * ratio).round().to_int_clamped(1),
    (frame.height * ratio).round().to_int_clamped(1),
  )
  if canvas.width != width { canvas.width = width }
  if canvas.height != height { canvas.height = height }

  pen = try canvas.get_context("2d")
  pen.reset_transform()
  pen.clear_rect(0, 0, width, height)
  pen.scale(frame.scale() * ratio, frame.scale() * ratio)
  if frame.is_turned() {
    pen.translate(0, sheet_width)
    pen.rotate(-pi / 2.0)
  }

  pen.translate(margin, margin)
  pen.line_cap = :round
  pen.line_join = :round
  Brush { pen, frame }
}

pub fn Brush.trace(self, places: [Vector]) {
  for at, place in places {
    if at == 0 { @pen.move_to(place.x, place.y) } else { @pen.line_to(place.x, place.y) }
  }
}

// Strokes the path that has been traced.
pub fn Brush.stroke(self, color: Str, width: F64, dashes: [F64] = []) {
  @pen.stroke_style = color
  @pen.line_width = width
  @pen.set_line_dash(dashes)
  @pen.stroke()
}

pub fn Brush.fill(self, color: Str) {
  @pen.fill_style = color
  @pen.fill()
}

pub fn Brush.line(self, places: [Vector], color: Str, width: F64, dashes: [F64] = []) {
  @lines([places], color, width, dashes: dashes)
}

pub fn Brush.lines(self, lines: [List<Vector>], color: Str, width: F64, dashes: [F64] = []) {
  @pen.begin_path()
  for places in lines { @trace(places) }
  @stroke(color, width, dashes: dashes)
}

// This and `disc` leave their path, so that `stroke` can outline it.
pub fn Brush.shape(self, corners: [Vector], color: Str) {
  @pen.begin_path()
  @trace(corners)
  @pen.close_path()
  @fill(color)
}

pub fn Brush.disc(self, center: Vector, radius: F64, color: Str) {
  @pen.begin_path()
  @pen.arc(center.x, center.y, radius, 0, tau)
  @fill(color)
}

pub fn Brush.ring(self, center: Vector, radius: F64, color: Str, width: F64, dashes: [F64] = []) {
  @pen.begin_path()
  @pen.arc(center.x, center.y, radius, 0, tau)
  @stroke(color, width, dashes: dashes)
}

pub fn Brush.area(self, contour: Contour, color: Str) {
  @pen.begin_path()
  for patch in contour.patches { @trace(patch) }
  @fill(color)
}

pub fn Brush.squares(self, squares: [Square], color: Str, inset: F64 = 0.0) {
  size = F64(grid.side) - 2.0 * inset
  @pen.begin_path()
  for square in squares {
    @pen.rect(F64(square.bounds().left) + inset, F64(square.bounds().top) + inset, size, size)
  }

  @fill(color)
}

// Text is centered on its place, and is upright however the chart is turned.
pub fn Brush.text(self, text: Str, place: Vector, font: Str, color: Str, halo: Str? = none) {
  @at(Pose { place, heading: if @frame.is_turned() { pi / 2.0 } else { 0.0 } }, () => {
    @pen.scale(@frame.text_scale(), @frame.text_scale())
    @pen.font = font
    @pen.text_align = :center
    @pen.text_baseline = :middle
    if halo is some(edge) {
      @pen.stroke_style = edge
      @pen.line_width = 14
      @pen.set_line_dash(List<F64>())
      @pen.stroke_text(text, 0, 0)
    }

    @pen.fill_style = color
    @pen.fill_text(text, 0, 0)
  })
}

// Draws with the origin at a pose's place, and x along its heading.
pub fn Brush.at(self, pose: Pose, draw: fn()) {
  @pen.save()
  @pen.translate(pose.place.x, pose.place.y)
  @pen.rotate(pose.heading)
  draw()
  @pen.restore()
}

pub fn Brush.faded(self, opacity: F64, draw: fn()) {
  @pen.save()
  @pen.global_alpha = @pen.global_alpha * opacity.clamp(0.0, 1.0)
  draw()
  @pen.restore()
}
