// The lines that the player is drawing, and what would come of following them.
import ../rules/grid { Point, Square }
import ../rules/line { Pose, vector, vector_of }
import ../rules/ship { Ship }
import ../rules/tow { Tow }
import ../rules/wire { Wire }
import ../sketch { Sketch }
import ./brush { Brush, cream, ink, serif }
import ./vessels { green, red }

// `wires` is all that's plotted, `tow` is the part that can be made, and `gains` are what it
// would prove if it didn't snag.
pub fn paint_tow(brush: Brush, sketch: Sketch, wires: [Wire], tow: Tow, gains: [Square]) {
  brush.squares(gains, "rgb(255 181 46 / 0.42)", inset: 1.0)
  for at in 0..wires.size by 6 {
    color = if at < tow.steps.size { "rgb(29 50 69 / 0.25)" } else { "rgb(207 59 46 / 0.3)" }
    brush.line([vector_of(wires[at].red), vector_of(wires[at].green)], color, 2.0)
  }

  reds = if sketch.is_separate { copy sketch.red } else { wires.map(wire => wire.red) }
  greens = if sketch.is_separate { copy sketch.green } else { wires.map(wire => wire.green) }
  if wires.first() is some(start) {
    vessels.paint_wire(brush, [vector_of(start.red), vector_of(start.green)])
  }

  if tow.limit is not none { paint_stop(brush, wires[tow.steps.size]) }
  paint_course(brush, reds, red)
  paint_course(brush, greens, green)

  brush.line(sketch.middle.map(vector_of), "rgb(29 50 69 / 0.55)", 2.5, dashes: [3.0, 9.0])
  paint_dots(brush, sketch.middle, ink)
  paint_dots(brush, sketch.red, red)
  paint_dots(brush, sketch.green, green)
}

// The launch is drawn at the start of its course, and an arrowhead at the end.
fn paint_course(brush: Brush, course: [Point], color: Str) {
  poses = line.poses_along(course, 16.0, 0.0)
  brush.line(course.map(vector_of), color, 5.5)
  if poses.last() is some(end) {
    brush.shape([end.offset(38.0, 0.0), end.offset(0.0, -19.0), end.offset(0.0, 19.0)], color)
  }

  start = course.first() else return
  vessels.paint_launch(
    brush,
    poses.first() else Pose { place: vector_of(start), heading: 0.0 },
    color,
  )
}

// A bar across the strip, where the tow would have to end.
fn paint_stop(brush: Brush, wire: Wire) {
  ends = [vector_of(wire.red), vector_of(wire.green)]
  brush.line(ends, cream, 14.0)
  brush.line(ends, red, 8.0, dashes: [14.0, 16.0])
}

pub fn paint_dots(brush: Brush, points: [Point], color: Str) {
  for point in points {
    brush.disc(vector_of(point), 10.5, "white")
    brush.stroke(color, 5.0)
  }
}

// In the first harbor, a pair of launches shows where to begin.
pub fn paint_invitation(brush: Brush, ship: Ship) {
  start = Pose { place: vector_of(ship.anchorage) + vector(140.0, 0.0), heading: 0.0 }
  brush.faded(0.6, () => {
    vessels.paint_wire(brush, [start.offset(0.0, -128.0), start.offset(0.0, 128.0)])
    for (abeam, color) in [(-128.0, red), (128.0, green)] {
      brush.line([start.offset(0.0, abeam), start.offset(480.0, abeam)], color, 5.0, dashes: [
        4.0, 16.0,
      ])
      vessels.paint_launch(brush, Pose { ..start, place: start.offset(0.0, abeam) }, color)
    }
  })

  brush.line([start.offset(40.0, 0.0), start.offset(460.0, 0.0)], ink, 5.0)
  brush.shape(
    [start.offset(490.0, 0.0), start.offset(450.0, -17.0), start.offset(450.0, 17.0)],
    ink,
  )
  brush.text(
    "Drag to plot a tow",
    start.offset(270.0, 0.0) + brush.frame.way(0.0, -44.0),
    "italic bold 42px {serif}",
    ink,
    halo: cream,
  )
}

pub fn paint_cursor(brush: Brush, point: Point) {
  center = vector_of(point)
  for (color, width) in [(cream, 11.0), (ink, 4.5)] {
    brush.ring(center, 24.0, color, width)
    for arm in [vector(1.0, 0.0), vector(0.0, 1.0), vector(-1.0, 0.0), vector(0.0, -1.0)] {
      brush.line([center + arm * 14.0, center + arm * 40.0], color, width)
    }
  }
}
