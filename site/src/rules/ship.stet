// A ship that's waiting to be brought in, and where her hull goes when she follows a route.
import ./grid { Point }
import ./hull { Hull }
import ./line { Pose }
import ./passage { Passage }
import ./seabed { Meters }

// `length` and `beam` are in the grid's units. She lies at `anchorage`, heading east.
pub data Ship { name: Text, draft: Meters, length: u8, beam: u8, anchorage: Point, berth: Point }

pub fn Ship.at_anchor(self) -> Pose { Pose { place: line.vector_of(@anchorage), heading: 0.0 } }

// A route is the points that she steers for after she leaves her anchorage.
pub fn Ship.poses(self, route: [Point]) -> List<Pose> {
  line.with_swings([@at_anchor()] + line.poses_along([@anchorage] + route, 6.0, F64(@length) / 4.0))
}

// The hull's corners, as distances ahead of her middle and to starboard of it.
pub fn Ship.outline(self) -> List<(F64, F64)> {
  (bow, side) = (F64(@length) / 2.0, F64(@beam) / 2.0)
  shoulder = bow - side
  [(-bow, -side), (shoulder, -side), (bow, 0.0), (shoulder, side), (-bow, side)]
}

pub fn Ship.hull(self, pose: Pose) -> Hull {
  Hull {
    corners: @outline().map(((ahead, abeam)) => line.nearest_point(pose.offset(ahead, abeam))),
  }
}

pub fn Ship.passage(self, route: [Point]) -> Passage {
  claim result.draft == @draft

  Passage { draft: @draft, hulls: @poses(route).map(pose => @hull(pose)) }
}
