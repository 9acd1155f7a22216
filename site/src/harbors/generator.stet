// Builds a whole harbor from a recipe. The same recipe always gives the same harbor.
import random { Rng }
import ../rules/courses { Courses, Spread }
import ../rules/grid { Square }
import ../rules/harbor { Harbor }
import ../rules/line { Vector, vector }
import ../rules/seabed { Meters, Seabed }
import ../rules/tow
import ../rules/wire
import ./layout { Layout, Recipe, place_of, point_at }
import ./terrain

pub fn build(recipe: Recipe) -> Harbor {
  var rng = random.new(recipe.seed)
  plan = layout.lay_out(recipe, edit rng)
  seabed = terrain.shape(recipe, plan, edit rng)
  Harbor {
    seabed,
    ships: plan.channels.map(channel => channel.ship),
    fuel: fuel_for(recipe, plan),
    old_sweeps: old_sweeps(plan),
    soundings: old_soundings(seabed, edit rng),
  }
}

// There's enough to sweep the main channel twice, and more for each thing that has to be found.
fn fuel_for(recipe: Recipe, plan: Layout) -> u16 {
  main_channel = tow.cost(wire.steps_between(plan.channels[0].courses().wires()), :setting)
  searching = 55 * recipe.ledges + 4 * recipe.pinnacles + 60 * (recipe.fleet.size - 1)
  u16((2 * main_channel + searching).round_up(10))
}

fn old_sweeps(plan: Layout) -> List<(Courses, Meters)> {
  anchorage = (block_round(plan.roads, 7), plan.channels[0].ship.draft)
  [anchorage] + plan.channels.map(it => (block_round(place_of(it.ship.berth), 5), it.ship.draft))
}

// A sweep that's five squares long.
pub fn block_round(center: Vector, spread: Spread) -> Courses {
  :abreast([point_at(center - vector(2.5, 0.0)), point_at(center + vector(2.5, 0.0))], spread)
}

// East of the anchorage, most blocks of three squares by three have a sounding, unless it would be
// beside the shore.
pub fn old_soundings(seabed: Seabed, edit rng: Rng) -> List<Square> {
  var soundings = List<Square>()
  for row in 0..grid.rows by 3 {
    for column in 6..grid.columns by 3 {
      square = Square.at(column + rng.below(3), row + rng.below(3)) else continue
      is_by_shore = grid.squares_meeting(square.bounds()).any(near => seabed.is_land(near))
      if not is_by_shore and rng.chance(0.7) { soundings.push(square) }
    }
  }

  soundings
}
