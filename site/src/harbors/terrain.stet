// Shapes the shore and the seabed round a layout. Positions count squares, and depths are in
// meters.
import random { Rng }
import shading
import ../rules/grid { Square }
import ../rules/line { Vector, vector }
import ../rules/seabed { Peak, Seabed }
import ./layout { Channel, Layout, HarborLedge, Recipe, place_of }

// A ledge rises by this much for each square from its gap, which tells the player where to look.
const ledge_slope = 0.5

// A square whose center is this near a channel's middle could be touched by a sweep along it.
const channel_reach = F64(layout.channel_spread) / 2.0 + 0.6

// `middle` is the track that a sweep along the channel follows.
data Fairway { draft: F64, berth: Vector, middle: List<Vector> }
data Islet { center: Vector, radius: F64 }

data Terrain { layout: Layout, fairways: List<Fairway>, islets: List<Islet>, noise_origin: Vector }

pub fn shape(recipe: Recipe, layout: Layout, edit rng: Rng) -> Seabed {
  var terrain = Terrain {
    layout,
    fairways: layout.channels.map(fairway_of),
    islets: [],
    noise_origin: vector(rng.float(), rng.float()) * 200.0,
  }

  for square in rng.sample(terrain.squares_clear_by(4.5), recipe.islets) {
    terrain.islets.push(Islet {
      center: place_of(square.center()),
      radius: 1.1 + 0.7 * rng.float(),
    })
  }

  var peaks = grid.all_squares()
    .map(square => { peak_at(terrain.depth(place_of(square.center())), edit rng) })

  for square in rng.sample(terrain.squares_clear_by(channel_reach), recipe.pinnacles) {
    peaks[square.index] = peak_at(terrain.deepest_draft() - 0.5 - 4.0 * rng.float(), edit rng)
  }

  Seabed { peaks }
}

fn fairway_of(channel: Channel) -> Fairway {
  Fairway {
    draft: F64(channel.ship.draft),
    berth: place_of(channel.ship.berth),
    middle: channel.middle().map(place_of),
  }
}

fn Fairway.distance_to(self, place: Vector) -> F64 {
  var nearest = F64.infinity()
  for other in @middle { nearest = min(nearest, (other - place).length_squared()) }
  nearest.sqrt()
}

// The harbor master has swept a block of five squares by five round the berth.
fn Fairway.includes(self, place: Vector) -> Bool {
  (place - @berth).max_abs_component() < 2.6 or @distance_to(place) < channel_reach
}

fn peak_at(depth: F64, edit rng: Rng) -> Peak {
  Peak {
    depth: (depth * 10.0).round().to_int_clamped(0, 300),
    across: rng.between(1, 7),
    down: rng.between(1, 7),
  }
}

fn Terrain.deepest_draft(self) -> F64 { @fairways[0].draft }

// The open water between the anchorage and the berths that's at least `room` from every channel.
fn Terrain.squares_clear_by(self, room: F64) -> List<Square> {
  grid.all_squares().filter(square => {
    place = place_of(square.center())
    7.0 < place.x < 27.0
      and @offshore(place) > 1.5
      and @fairways.all(fairway => fairway.distance_to(place) >= room)
  })
}

// This goes smoothly from 0 to 1, with features that are about `size` squares across.
fn Terrain.noise(self, place: Vector, size: F64) -> F64 {
  F64(shading.noise((place / size + @noise_origin).to_f32()))
}

// Roughly how far a place is from the shore. It's negative on land.
fn Terrain.offshore(self, place: Vector) -> F64 {
  // The harbor opens to the sea in the west, and each ledge springs from a headland on either side.
  var coast = min(place.x / 3.0 - 2.5, 0.4) + 2.6 * @noise(place, 4.5)
  for ledge in @layout.ledges {
    coast += 2.0 * (-((place.x - ledge.x_at(place.y)) / 2.0).powi(2)).exp()
  }

  var distance = min(place.y, F64(grid.rows) - place.y) - coast
  distance = min(distance, 34.6 - 3.5 * @noise(place, 3.0) - place.x)
  for islet in @islets {
    distance = min(distance, (place - islet.center).length() - islet.radius)
  }

  for fairway in @fairways {
    distance =
      max(distance, max(3.3 - fairway.distance_to(place), 3.4 - (place - fairway.berth).length()))
  }

  distance
}

fn Terrain.depth(self, place: Vector) -> F64 {
  basin = @deepest_draft() + 1.0 + 5.0 * @noise(place, 5.0)
  if place.x < 7.0 and (place.y - @layout.roads.y).abs() < 4.0 { return basin }

  offshore = @offshore(place)
  var depth = if offshore < 0.0 { 0.0 } else { min(basin, 1.5 + 6.0 * offshore) }
  for ledge in @layout.ledges { depth = min(depth, @ledge_depth(ledge, place)) }
  for fairway in @fairways[1..] { depth = min(depth, @bank_depth(fairway, place)) }
  for fairway in @fairways {
    if fairway.includes(place) { depth = max(depth, fairway.draft + 0.4 + @noise(place, 2.0)) }
  }

  depth
}

fn Terrain.ledge_depth(self, ledge: HarborLedge, place: Vector) -> F64 {
  from_gap = (place.y - ledge.gap.y).abs() - channel_reach
  crest = max(@deepest_draft() - ledge_slope * from_gap, 1.0)
  from_crest = (place.x - ledge.x_at(place.y)).abs()
  if from_crest < 0.7 { crest } else { @deepest_draft() + 0.2 + 3.0 * (from_crest - 0.7) }
}

// The smaller ships berth on banks, where a wire that's set for the deepest one would snag.
fn Terrain.bank_depth(self, fairway: Fairway, place: Vector) -> F64 {
  fairway.draft + 0.3 + @noise(place, 2.0) + 2.0 * max((place - fairway.berth).length() - 4.0, 0.0)
}
