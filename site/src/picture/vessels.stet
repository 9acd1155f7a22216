// The launches, their wire and the ships, as they look from above.
import browser
import ../rules/line { Pose, Vector, vector }
import ../rules/ship { Ship }
import ./brush { Brush, cream, ink }

pub const red = "#cf3b2e"
pub const green = "#1f8a4c"
const shadow = "rgb(15 35 55 / 0.25)"

pub fn paint_launch(brush: Brush, pose: Pose, color: Str) {
  pen = brush.pen
  brush.at(pose, () => {
    pen.begin_path()
    pen.move_to(-22, -11)
    pen.bezier_curve_to(0, -16, 18, -13, 32, 0)
    pen.bezier_curve_to(18, 13, 0, 16, -22, 11)
    pen.close_path()
    brush.fill(color)
    brush.stroke(ink, 3.0)
    paint_box(brush, -4.0, 12.0, 6.5, cream)
    brush.disc(vector(-13.0, 0.0), 3.5, ink)
  })
}

// `bends` are the wire's ends, with the place where it's caught between them if it is.
pub fn paint_wire(brush: Brush, bends: [Vector]) {
  brush.line(bends, ink, 4.5)
  for at in 1..bends.size {
    for float in 1..4 {
      brush.disc(bends[at - 1].mix(bends[at], F64(float) / 4.0), 6.5, "#ffb52e")
      brush.stroke(ink, 2.0)
    }
  }
}

// She's drawn within the outline that the rules use for her hull.
pub fn paint_ship(brush: Brush, ship: Ship, pose: Pose) {
  (bow, side) = (F64(ship.length) / 2.0, F64(ship.beam) / 2.0)
  brush.at(
    Pose { ..pose, place: pose.place + vector(4.0, 6.0) },
    () => paint_plating(brush, bow, side, shadow),
  )
  brush.at(pose, () => {
    paint_plating(brush, bow, side, "#17222d")
    paint_plating(brush, bow - 5.0, side - 4.5, "#d9b57e")
    for (from, to) in [(-0.78, -0.52), (0.16, 0.38), (0.44, 0.64)] {
      paint_box(brush, bow * from, bow * to, side * 0.42, "#85583a")
    }

    paint_box(brush, -bow * 0.42, bow * 0.08, side * 0.66, "#fffaf0")
    paint_box(brush, -bow * 0.03, bow * 0.08, side * 0.8, "#fffaf0")
    brush.disc(vector(-bow * 0.22, 0.0), side * 0.42, red)
    brush.disc(vector(-bow * 0.22, 0.0), side * 0.24, "#17222d")
  })
}

fn paint_plating(brush: Brush, bow: F64, side: F64, color: Str) {
  pen = brush.pen
  pen.begin_path()
  pen.move_to(bow, 0)
  pen.quadratic_curve_to(bow - side, side, bow - 2.6 * side, side)
  pen.arc_to(-bow, side, -bow, 0, side * 0.85)
  pen.arc_to(-bow, -side, 0, -side, side * 0.85)
  pen.line_to(bow - 2.6 * side, -side)
  pen.quadratic_curve_to(bow - side, -side, bow, 0)
  brush.fill(color)
}

// A deckhouse or a hatch, on a vessel's center line.
fn paint_box(brush: Brush, from: F64, to: F64, half_width: F64, color: Str) {
  brush.pen.begin_path()
  brush.pen.rect(from, -half_width, to - from, 2.0 * half_width)
  brush.fill(color)
  brush.stroke("#17222d", 1.5)
}
