// A ship's route, while it's being drawn and while she follows it.
import browser
import ../rules/grid { Point }
import ../rules/line { Pose, Vector, vector, vector_of }
import ../rules/passage { Passage, Verdict }
import ../rules/ship { Ship }
import ../sailing { Sailing }
import ./brush { Brush, ink }
import ./marks { magenta }
import ./plans
import ./vessels

// Each square under the hull that isn't proved deep enough is red, and is crossed out.
pub fn paint_verdict(brush: Brush, verdict: Verdict) {
  :unproved(squares) = verdict else return
  brush.squares(squares, "rgb(226 62 46 / 0.78)", inset: 1.0)
  for square in squares {
    center = vector_of(square.center())
    for arm in [vector(12.0, 12.0), vector(12.0, -12.0)] {
      brush.line([center - arm, center + arm], "white", 4.0)
    }
  }
}

// The hulls all go round the same way, so together they fill just the water that she covers.
pub fn paint_lane(brush: Brush, passage: Passage) {
  brush.pen.begin_path()
  for hull in passage.hulls { brush.trace(hull.corners.map(vector_of)) }
  brush.fill("rgb(255 255 255 / 0.5)")
}

pub fn paint_route(brush: Brush, ship: Ship, route: [Point], poses: [Pose]) {
  brush.faded(0.55, () => vessels.paint_ship(brush, ship, poses[poses.size - 1]))
  brush.line(poses.map(pose => pose.place), magenta, 5.5)
  plans.paint_dots(brush, route, magenta)
}

// The route that would have brought a charter's ship in at the limit.
pub fn paint_best_route(brush: Brush, ship: Ship, route: [Point]) {
  track = ship.poses(route).map(pose => pose.place)
  brush.line(track, ink, 15.0)
  brush.line(track, "#ffb52e", 9.0)
}

pub fn paint_sailing(brush: Brush, sailing: Sailing, seconds: F64) {
  track = sailing.track(seconds)
  brush.line(sailing.poses[track.size - 1..].map(pose => pose.place), magenta, 5.5)
  stern = -F64(sailing.ship.length) / 2.0
  for age, pose in track[max(track.size - 48, 0)..].reversed() {
    foam = "rgb(255 255 255 / {0.22 - 0.0045 * F64(age)})"
    for side in [-1.0, 1.0] {
      brush.disc(pose.offset(stern, side * (10.0 + 0.8 * F64(age))), 11.0, foam)
    }
  }

  now = track[track.size - 1]
  vessels.paint_ship(brush, sailing.ship, now)
  paint_smoke(brush, now.offset(stern * 0.22, 0.0), seconds)
}

fn paint_smoke(brush: Brush, funnel: Vector, seconds: F64) {
  for puff in 0..8 {
    age = (seconds * 0.7 + F64(puff) / 8.0).floor_mod(1.0)
    brush.disc(
      funnel + vector(-110.0, -70.0) * age,
      7.0 + 24.0 * age,
      "rgb(60 66 74 / {0.4 * (1.0 - age)})",
    )
  }
}
