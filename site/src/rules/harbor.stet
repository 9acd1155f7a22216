// Everything that's given at the start of a game.
import ./courses { Courses }
import ./grid { Point, Square }
import ./seabed { Meters, Seabed }
import ./ship { Ship }

// In a charter the player chooses the ship's draft. `best_route` would bring her in as deep as the
// seabed allows.
pub data Charter { best_route: List<Point> }

// The harbor master has already made `old_sweeps`, over the anchorage and the berths. `soundings`
// are the squares whose depths an old chart gives, which are hints and prove nothing.
pub data Harbor {
  seabed: Seabed,
  ships: List<Ship>,
  fuel: u16,
  old_sweeps: List<(Courses, Meters)> = [],
  soundings: List<Square> = [],
  charter: Charter? = none,
}

pub fn Harbor.is_charter(self) -> Bool { @charter is not none }

// A square with a charted rock shows the rock's depth, and not its old sounding.
pub fn Harbor.soundings_without(self, rocks: [Square]) -> List<Square> {
  @soundings.filter(square => not rocks.has(square))
}
