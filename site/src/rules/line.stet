// Turns the lines that a player draws into smooth tracks for a vessel to follow.
import math { pi, tau }
import vectors { Vec2 }
import ./grid { Point }

// A position or a direction, in the grid's units.
pub type Vector = Vec2<F64>

pub fn vector(x: F64, y: F64) -> Vector { Vec2 { x, y } }
pub fn vector_of(point: Point) -> Vector { vector(F64(point.x), F64(point.y)) }
pub fn direction(heading: F64) -> Vector { vector(heading.cos(), heading.sin()) }

pub fn nearest_point(place: Vector) -> Point {
  Point {
    x: place.x.round().to_int_clamped(-4096, 4096),
    y: place.y.round().to_int_clamped(-4096, 4096),
  }
}

pub fn nearest_on_chart(place: Vector) -> Point {
  point = nearest_point(place)
  Point { x: point.x.clamp(0, grid.width - 1), y: point.y.clamp(0, grid.height - 1) }
}

pub fn distance(from: Point, to: Point) -> F64 { (vector_of(to) - vector_of(from)).length() }

pub fn length(line: [Point]) -> F64 {
  var total = 0.0
  for at in 1..line.size { total += distance(line[at - 1], line[at]) }
  total
}

// Cuts a line into equal parts, and gives the places between them, along with both its ends.
pub fn divide(line: [Point], parts: Int) -> List<Vector> {
  last = line.last() else return []
  gap = length(line) / F64(parts)
  var places = List<Vector>(), covered = 0.0
  for at in 1..line.size {
    leg = distance(line[at - 1], line[at])
    while places.size < parts and F64(places.size) * gap < covered + leg {
      along = (F64(places.size) * gap - covered) / leg
      places.push(vector_of(line[at - 1]).mix(vector_of(line[at]), along))
    }

    covered += leg
  }

  places.grow_by(parts + 1 - places.size, vector_of(last))
  places
}

pub fn parts_needed(line: [Point], gap: F64) -> Int {
  (length(line) / gap).ceil().to_int_clamped(0)
}

// A heading is in radians, clockwise from east.
pub data Pose { place: Vector, heading: F64 }

// The place that's `ahead` of this pose, and `abeam` to its right.
pub fn Pose.offset(self, ahead: F64, abeam: F64) -> Vector {
  @place + vector(ahead, abeam).rotate(direction(@heading))
}

// Poses that are at most `gap` apart. Each corner is rounded off for `rounding` on either side.
pub fn poses_along(line: [Point], gap: F64, rounding: F64) -> List<Pose> {
  parts = parts_needed(line, gap)
  if parts == 0 { return [] }
  places = smoothed(divide(line, parts), (rounding / gap).to_int_clamped(0))
  List.filled_by(places.size, at => {
    way = places[min(at + 1, parts)] - places[max(at - 1, 0)]
    Pose { place: places[at], heading: way.y.atan2(way.x) }
  })
}

// Averages each place with its neighbors. Fewer are used toward the ends, which stay where they
// are.
fn smoothed(places: [Vector], neighbors: Int) -> List<Vector> {
  List.filled_by(places.size, at => {
    reach = min(neighbors, min(at, places.size - 1 - at))
    var total = vector(0.0, 0.0)
    for place in places[at - reach..at + reach + 1] { total += place }
    total / F64(2 * reach + 1)
  })
}

// Nothing may turn by more than this between one pose and the next. It's under three degrees.
pub const sharpest_turn = 0.05

// Adds poses wherever the heading jumps, so that a swing can't skip the water that it passes over.
pub fn with_swings(poses: [Pose]) -> List<Pose> {
  claim if not poses.is_empty() { not result.is_empty() and identical(result[0], poses[0]) }

  var filled = List<Pose>()
  for at, pose in poses {
    invariant if at == 0 {
      filled.is_empty()
    } else {
      not filled.is_empty() and identical(filled[0], poses[0])
    }

    if copy filled.last() is some(before) {
      swing = (pose.heading - before.heading + pi).floor_mod(tau) - pi
      parts = (swing.abs() / sharpest_turn).ceil().to_int_clamped(1)
      for part in 1..parts {
        share = F64(part) / F64(parts)
        filled.push(Pose {
          place: before.place.mix(pose.place, share),
          heading: before.heading + swing * share,
        })
      }
    }

    filled.push(pose)
  }

  filled
}

// Leaves out the points that are within `tolerance` of the line through the others. This is the
// Ramer-Douglas-Peucker algorithm.
pub fn simplified(line: [Point], tolerance: F64) -> List<Point> {
  if line.size <= 2 { return line }
  (first, last) = (line[0], line[line.size - 1])
  var farthest = 0, stray = tolerance
  for at in 1..line.size - 1 {
    off = distance_to_leg(vector_of(line[at]), vector_of(first), vector_of(last))
    if off > stray { (farthest, stray) = (at, off) }
  }

  if farthest == 0 { return [first, last] }
  simplified(line[..farthest + 1], tolerance) + simplified(line[farthest..], tolerance)[1..]
}

pub fn distance_to_leg(place: Vector, from: Vector, to: Vector) -> F64 {
  leg = to - from
  along = (place - from).dot(leg) / max(leg.length_squared(), 1.0)
  (place - from.mix(to, along.clamp(0.0, 1.0))).length()
}
