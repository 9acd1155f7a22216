// Where a harbor's features go. Positions here count squares, and not the grid's units.
import random { Rng }
import ../rules/courses { Courses }
import ../rules/grid { Point }
import ../rules/line { Vector, vector }
import ../rules/seabed { Meters }
import ../rules/ship { Ship }

pub data Vessel { name: Text, draft: Meters }

// The fleet is listed deepest first. Each of the `ledges` runs from shore to shore and has one gap.
pub data Recipe { seed: Int, fleet: List<Vessel>, ledges: Int, pinnacles: Int, islets: Int }

// A harbor's ledge runs roughly north and south through its one gap. `lean` is how far east it goes
// for each square south.
pub data HarborLedge { gap: Vector, lean: F64 }

pub fn HarborLedge.x_at(self, y: F64) -> F64 {
  @gap.x + @lean * (y - @gap.y) + 0.8 * ((y - @gap.y) / 2.5).sin()
}

// A way in that's sure to be deep enough for its ship, if the player can find it.
pub data Channel { ship: Ship, waypoints: List<Point> }

// A sweep of this spread along a channel proves it.
pub const channel_spread = 4

pub fn Channel.courses(self) -> Courses { :abreast([@ship.anchorage] + @waypoints, channel_spread) }

// The middle of the strip that such a sweep covers, which rounds off the corners at the waypoints.
pub fn Channel.middle(self) -> List<Point> { @courses().wires().map(wire => wire.middle()) }

pub data Layout { roads: Vector, ledges: List<HarborLedge>, channels: List<Channel> }

pub fn point_at(place: Vector) -> Point { line.nearest_point(place * F64(grid.side)) }
pub fn place_of(point: Point) -> Vector { line.vector_of(point) / F64(grid.side) }

// `roads` is the middle of the anchorage.
pub fn lay_out(recipe: Recipe, edit rng: Rng) -> Layout {
  roads = vector(3.5, F64(rng.between(8, 15)) + 0.5)
  ledges = place_ledges(recipe.ledges, roads.y, edit rng)

  // The deepest ship's berth is the one that's most nearly opposite, so the straight way is
  // blocked.
  berth_rows = [5.5, 11.5, 18.5].sorted_by(y => (y - roads.y).abs())

  var channels = List<Channel>()
  for at, vessel in recipe.fleet {
    anchorage = roads + vector(0.0, [0.0, -1.5, 1.5][at])
    berth = vector(30.5, berth_rows[at])
    gaps = ledges.flat_map(ledge => [ledge.gap - vector(1.0, 0.0), ledge.gap + vector(1.0, 0.0)])
    waypoints = (gaps + [berth]).map(point_at)
    channels.push(Channel { ship: ship_for(vessel, anchorage, berth), waypoints })
  }

  Layout { roads, ledges, channels }
}

// Each gap is well to one side of the last, so that no straight line gets through. Where the
// ledges are close together it's less far, or a long ship couldn't make the bends.
fn place_ledges(count: Int, start_y: F64, edit rng: Rng) -> List<HarborLedge> {
  spacing = 21.0 / F64(count)
  var ledges = List<HarborLedge>(), y = start_y
  for at in 0..count {
    shift = min(3.5 + 2.5 * rng.float(), 0.55 * spacing)
    goes_south = y - shift < 6.0 or (y + shift < 18.0 and rng.chance(0.5))
    y += if goes_south { shift } else { -shift }
    x = 6.5 + spacing * (F64(at) + 0.5)
    ledges.push(HarborLedge { gap: vector(x, y), lean: 0.3 * (rng.float() - 0.5) })
  }

  ledges
}

pub fn ship_for(vessel: Vessel, anchorage: Vector, berth: Vector) -> Ship {
  Ship {
    name: vessel.name,
    draft: vessel.draft,
    length: u8(70 + 11 * vessel.draft),
    beam: u8(26 + 2 * vessel.draft),
    anchorage: point_at(anchorage),
    berth: point_at(berth),
  }
}
