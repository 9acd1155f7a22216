// A ship's passage as it's played out on the screen.
import ./rules/game { Arrival }
import ./rules/line { Pose }
import ./rules/ship { Ship }

const poses_a_second = 85.0

pub data Sailing { ship: Ship, poses: List<Pose> }

pub fn Sailing.new(arrival: Arrival) -> Sailing {
  Sailing { ship: arrival.ship, poses: arrival.ship.poses(arrival.route) }
}

pub fn Sailing.total_seconds(self) -> F64 { min(F64(@poses.size) / poses_a_second, 8.0) + 1.0 }

// The poses that she has taken so far, which are the very ones that were certified. She gathers way
// slowly, and loses it slowly.
pub fn Sailing.track(self, seconds: F64) -> [Pose] {
  time = min(seconds / @total_seconds(), 1.0)
  share = time * time * (3.0 - 2.0 * time)
  @poses[..1 + (share * F64(@poses.size - 1)).round().to_int_clamped(0)]
}
