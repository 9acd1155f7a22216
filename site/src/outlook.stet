// What a player could work out from their own chart.
import ./rules/chart { Chart }
import ./rules/game { Game }
import ./rules/grid { Square }
import ./rules/harbor { Harbor }
import ./rules/seabed { Meters }
import ./rules/ship { Load, Ship, heaviest_load }
import ./rules/sweep { catches }
import ./rules/tow { Start }
import ./rules/ways { Waters }
import ./rules/wire { Step, Wire, fully_crosses }

// Whether squares that are proved to a ship's draft join her anchorage to her berth, side by side.
pub fn is_linked(chart: Chart, ship: Ship) -> Bool {
  Waters.proved(chart).has_way(ship, ship.draft)
}

// In a charter, the greatest load at which proved water joins her anchorage to her berth. It takes
// no account of the Load slider.
pub fn linked_load(game: Game, ship: Ship) -> Load? {
  claim every load: Load {
    is_joined = game.harbor.is_charter() and Waters.proved(game.survey.chart).lets_in(ship, load)
    is_joined == (result is some(greatest) and load <= greatest)
  }

  if not game.harbor.is_charter() { return none }
  Load.of(min(Waters.proved(game.survey.chart).deepest_way(ship), heaviest_load))
}

// The depth that the advice gives is never more than the limit.
pub proof fn linked_load_is_really_there(game: Game, ship: Ship) {
  claim if linked_load(game, ship) is some(load) {
    load <= Waters.true_to(game.harbor.seabed).deepest_way(ship)
  }

  if linked_load(game, ship) is some(load) {
    ways.deeper_waters(
      Waters.proved(game.survey.chart),
      Waters.true_to(game.harbor.seabed),
      ship,
      load,
      load,
    )
  }
}

// The shortest useful tow takes each launch one square.
const shortest_run = 2

// The tows that there's fuel for: any, just one that carries on with the wire that's down, or none.
pub type Budget = any_tow | only_carrying_on(depth: Meters) | out_of_fuel

pub fn budget(game: Game) -> Budget {
  claim (result is :any_tow) == (game.fuel >= 12)
  claim (result is :out_of_fuel) == (game.fuel < if game.wire_down() is none { 12 } else { 2 })
  claim every depth: Int { result.pays_for(depth) == can_pay_for(game, depth) }

  if game.fuel >= Start.setting.liters() + shortest_run { return :any_tow }
  down = game.wire_down() else return :out_of_fuel
  if game.fuel >= shortest_run { :only_carrying_on(down.depth) } else { :out_of_fuel }
}

// Whether there's the fuel for a tow that's at least this deep.
pub fn Budget.pays_for(self, depth: Int) -> Bool {
  match self {
    :any_tow => true
    :only_carrying_on(lying) => lying >= depth
    :out_of_fuel => false
  }
}

spec fn can_pay_for(game: Game, depth: Int) -> Bool {
  game.fuel >= 12 or (game.fuel >= 2 and game.wire_down() is some(down) and down.depth >= depth)
}

// No game is given up while a tow that's deep enough could still be of use. That takes over 1 L of
// running, which is tested.
pub proof fn unpaid_depth_is_out_of_reach(game: Game, needed: Int, wires: [Wire], depth: Meters) {
  require not budget(game).pays_for(needed), depth >= needed

  spec start = game.start_for(wires, depth)
  claim tow.running_price(
    tow.plan(wires, game.harbor.seabed.coast(), game.fuel, start: start).steps
  ) <= 1
}

// A charter lists its ship at her lightest, so it's lost only if she can't come in at any load.
pub fn is_lost(game: Game) -> Bool {
  claim result == any ship in game.waiting() {
    not Waters.proved(game.survey.chart).lets_in(ship, ship.draft)
      and not can_pay_for(game, ship.draft)
  }

  left = budget(game)
  game.waiting()
    .any(ship => not left.pays_for(ship.draft) and not is_linked(game.survey.chart, ship))
}

// Something on the chart that would catch a wire.
pub type Hazard = rock(Square) | sounding(Square)

pub fn hazard_ahead(game: Game, steps: [Step], depth: Meters) -> Hazard? {
  spec seabed = game.harbor.seabed

  // Nobody is invited to tow right over a depth on the chart that's no deeper than the wire.
  claim if result is none {
    every square: Square {
      is_on_chart = game.harbor.soundings.has(square) or game.survey.rocks().has(square)
      if is_on_chart and fully_crosses(steps, square) { seabed.depth(square) > depth * 10 }
    }
  }

  // Nor is anyone warned off a tow that would have been clean.
  claim if result is not none { sweep.run(seabed, steps, depth).snag is not none }

  // A charted rock comes before a sounding.
  claim match charted_rock_ahead(game, steps, depth) {
    some(rock) => result == some(:rock(rock))
    none => result == sounding_ahead(game.harbor, steps, depth).map(it => Hazard.sounding(it))
  }

  if charted_rock_ahead(game, steps, depth) is some(rock) { return :rock(rock) }
  square = try sounding_ahead(game.harbor, steps, depth)

  // A wire that crosses all of a square passes over its peak.
  prove wire.reaches(steps, seabed.peak_point(square))
  :sounding(square)
}

// Two games that look the same on the chart get the same warning, whatever else is under the water.
// A sounding shows a depth, and a charted rock shows its place in its square too.
pub proof fn hazard_gives_nothing_away(one: Game, other: Game, steps: [Step], depth: Meters) {
  spec (ours, theirs) = (one.harbor.seabed, other.harbor.seabed)
  spec has_same_soundings = one.harbor.soundings == other.harbor.soundings
    and every square in one.harbor.soundings { ours.depth(square) == theirs.depth(square) }
  spec has_same_rocks = one.survey.rocks() == other.survey.rocks()
    and every rock in one.survey.rocks() {
      ours.depth(rock) == theirs.depth(rock) and ours.peak_point(rock) == theirs.peak_point(rock)
    }

  claim if has_same_soundings and has_same_rocks {
    hazard_ahead(one, steps, depth) == hazard_ahead(other, steps, depth)
  }

  prove if has_same_soundings {
    sounding_ahead(one.harbor, steps, depth) == sounding_ahead(other.harbor, steps, depth)
  }

  prove if has_same_rocks {
    one.survey.rocks().filter(rock => not ours.is_deeper_than(rock, depth))
      == other.survey.rocks().filter(rock => not theirs.is_deeper_than(rock, depth))
  }

  prove if has_same_rocks {
    charted_rock_ahead(one, steps, depth) == charted_rock_ahead(other, steps, depth)
  }
}

// The first rock that's already charted and would catch a wire on these steps.
fn charted_rock_ahead(game: Game, steps: [Step], depth: Meters) -> Square? {
  // It goes by the very rule that snags a sweep.
  claim match result {
    some(rock) => game.survey.rocks().has(rock)
      and any step in steps { catches(game.harbor.seabed, rock, step, depth) }
    none => every step in steps {
      every rock in game.survey.rocks() { not catches(game.harbor.seabed, rock, step, depth) }
    }
  }

  seabed = game.harbor.seabed
  rocks = game.survey.rocks().filter(rock => not seabed.is_deeper_than(rock, depth))
  first =
    try steps.first_where(step => rocks.any(rock => step.passes_over(seabed.peak_point(rock))))
  rocks.first_where(rock => first.passes_over(seabed.peak_point(rock)))
}

// A sounding doesn't say where in its square the peak is, so only a full crossing is sure to snag.
fn sounding_ahead(harbor: Harbor, steps: [Step], depth: Meters) -> Square? {
  claim (result is none) == every square in harbor.soundings {
    if fully_crosses(steps, square) { harbor.seabed.depth(square) > depth * 10 }
  }

  claim if result is some(named) {
    harbor.soundings.has(named)
      and fully_crosses(steps, named)
      and harbor.seabed.depth(named) <= depth * 10
  }

  // It's the shallowest, then the northernmost, and then the westernmost.
  claim if result is some(named) {
    every other in harbor.soundings {
      if fully_crosses(steps, other) {
        (harbor.seabed.depth(named), named.index) <= (harbor.seabed.depth(other), other.index)
      }
    }
  }

  seabed = harbor.seabed
  harbor.soundings
    .filter(square => not seabed.is_deeper_than(square, depth) and wire.is_crossed(steps, square))
    .min_by(square => (seabed.depth(square), square.row(), square.column()))
}
