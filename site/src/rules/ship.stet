// A ship that's waiting to be brought in, and where her hull goes when she follows a route.
import ./grid { Point }
import ./hull { Hull }
import ./line { Pose, Vector, vector_of }
import ./passage { Passage }
import ./seabed { Meters }

// `length` and `beam` are in the grid's units. She lies at `anchorage`, heading east.
pub data Ship { name: Text, draft: Meters, length: u8, beam: u8, anchorage: Point, berth: Point }

// The draft that's chosen for a charter's ship, in meters.
pub const lightest_load = 6
pub const heaviest_load = 12
pub type Load = Int where lightest_load <= it <= heaviest_load

// A load is her draft, and changes nothing else about her.
pub fn Ship.laden(self, load: Load?) -> Ship {
  claim result.draft == if load is some(draft) { Int(draft) } else { Int(@draft) }
  claim Ship { ..result, draft: @draft } == self

  match load {
    some(draft) => Ship { ..self, draft }
    none => self
  }
}

pub fn Ship.at_anchor(self) -> Pose { Pose { place: vector_of(@anchorage), heading: 0.0 } }

// A route is the points that she steers for after she leaves her anchorage.
pub fn Ship.poses(self, route: [Point]) -> List<Pose> {
  claim not result.is_empty() and identical(result[0], @at_anchor())

  // The prover can't follow sines and cosines, so the rest is only tested.
  tested claim every at in 1..result.size { is_small_step(result[at - 1], result[at]) }
  tested claim follows(result, ([@anchorage] + route).map(vector_of), F64(@length) / 8.0 + 6.0)

  line.with_swings([@at_anchor()] + line.poses_along([@anchorage] + route, 6.0, F64(@length) / 4.0))
}

// They're under a tenth of a square and three degrees apart.
spec fn is_small_step(from: Pose, to: Pose) -> Bool {
  (to.place - from.place).length() < 6.4
    and (to.heading - from.heading).cos() > (3.0).to_radians().cos()
}

// She keeps within `room` of the line, comes that near each of its points in turn, and ends at its
// end. The room is for rounding off corners.
spec fn follows(poses: [Pose], drawn: [Vector], room: F64) -> Bool {
  var rest = poses
  for point in drawn {
    reached = rest.find_where(pose => (pose.place - point).length() <= room) else return false
    rest = rest[reached..]
  }

  last_pose = poses.last() else return false
  end = drawn.last() else return false
  (last_pose.place - end).length() < 0.001 and every pose in poses {
    any at, point in drawn {
      line.distance_to_leg(pose.place, drawn[max(at - 1, 0)], point) <= room
    }
  }
}

// The hull's corners, as distances ahead of her middle and to starboard of it.
pub fn Ship.outline(self) -> List<(F64, F64)> {
  // She has her whole length, and her whole beam from her stern to half a beam short of her bow.
  spec half_length = F64(@length) / 2.0
  spec half_beam = F64(@beam) / 2.0
  claim result.size == 5 and result[2] == (half_length, 0.0)
  claim result[0] == (-half_length, -half_beam) and result[4] == (-half_length, half_beam)
  claim result[1] == (half_length - half_beam, -half_beam)
    and result[3] == (half_length - half_beam, half_beam)

  (bow, side) = (F64(@length) / 2.0, F64(@beam) / 2.0)
  shoulder = bow - side
  [(-bow, -side), (shoulder, -side), (bow, 0.0), (shoulder, side), (-bow, side)]
}

pub fn Ship.hull(self, pose: Pose) -> Hull {
  // Measured from her middle, each corner is where the outline has it, but for rounding.
  tested claim if pose.place.length() < 3500.0 and pose.heading.abs() < 100.0 {
    every at, corner in result.corners {
      (seen_from(pose, corner) - line.vector(@outline()[at].0, @outline()[at].1)).length() < 0.71
    }
  }

  Hull {
    corners: @outline().map(((ahead, abeam)) => line.nearest_point(pose.offset(ahead, abeam))),
  }
}

// How far a point is ahead of a pose, and to starboard of it.
spec fn seen_from(pose: Pose, point: Point) -> Vector {
  (east, south) = (F64(point.x) - pose.place.x, F64(point.y) - pose.place.y)
  (cos, sin) = (pose.heading.cos(), pose.heading.sin())
  line.vector(east * cos + south * sin, south * cos - east * sin)
}

pub fn Ship.passage(self, route: [Point]) -> Passage {
  claim result.draft == @draft

  // It has her hull in every pose that she's shown in, beginning with the one at anchor.
  claim result.hulls.size == @poses(route).size
  claim every at, pose in @poses(route) { result.hulls[at] == @hull(pose) }

  Passage { draft: @draft, hulls: @poses(route).map(pose => @hull(pose)) }
}
