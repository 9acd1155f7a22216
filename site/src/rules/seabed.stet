// What's really under the water, which the player can't see.
import ./grid { Point, SpotIndex, Square, square_count }

// A wire is set, and a ship's draft is given, in whole meters.
pub type Meters = Int where 1 <= it <= 15
pub type Decimeters = Int where 0 <= it <= 300

// The shallowest point of a square. It can be anywhere in the square, which is why a wire has to
// cross the whole of it. Land has a depth of zero.
pub data Peak { depth: Decimeters, across: SpotIndex = 4, down: SpotIndex = 4 }

pub data Seabed { peaks: List<Peak> } where peaks.size == square_count

pub fn Seabed.depth(self, square: Square) -> Decimeters { @peaks[square.index].depth }

pub fn Seabed.is_land(self, square: Square) -> Bool { @depth(square) == 0 }

// Which squares are land. It's all that the player can see of a seabed.
pub data Coast { land: List<Bool> } where land.size == square_count

pub fn Coast.is_land(self, square: Square) -> Bool { @land[square.index] }

pub fn Seabed.coast(self) -> Coast {
  claim every square: Square { result.is_land(square) == (@depth(square) == 0) }

  Coast { land: grid.all_squares().map(square => @is_land(square)) }
}

pub fn Seabed.peak_point(self, square: Square) -> Point {
  square.spot(@peaks[square.index].across, @peaks[square.index].down)
}

// A peak that's exactly as deep as a wire or a keel still catches it.
pub fn Seabed.is_deeper_than(self, square: Square, depth: Meters) -> Bool {
  @depth(square) > depth * 10
}
