// What a player could work out from their own chart.
import ./rules/chart { Chart }
import ./rules/game { Game }
import ./rules/grid { Square }
import ./rules/seabed { Meters }
import ./rules/ship { Ship }
import ./rules/sweep { catches }
import ./rules/tow
import ./rules/wire { Step, fully_crosses }

// Whether squares that are proved to a ship's draft join her anchorage to her berth, side by side.
// She can't get in unless they do, though they may still be too narrow for her.
pub fn is_linked(chart: Chart, ship: Ship) -> Bool {
  var seen = Set<Square>(), frontier = [Square.under(ship.anchorage)].filter_map(it => it)
  while frontier.pop() is some(square) {
    if seen.has(square) or chart.depth(square) < ship.draft { continue }
    if square == Square.under(ship.berth) { return true }
    seen.add(square)
    for (right, down) in [(1, 0), (-1, 0), (0, 1), (0, -1)] {
      frontier.push(Square.at(square.column() + right, square.row() + down) else continue)
    }
  }

  false
}

// The shortest useful tow takes each launch one square.
pub fn is_out_of_fuel(game: Game) -> Bool { game.fuel < tow.setting_cost + 2 }

pub fn is_lost(game: Game) -> Bool {
  is_out_of_fuel(game) and game.waiting().any(ship => not is_linked(game.survey.chart, ship))
}

// Something on the chart that would catch a wire.
pub type Hazard = rock(Square) | sounding(Square)

pub fn hazard_ahead(game: Game, steps: [Step], depth: Meters) -> Hazard? {
  spec seabed = game.harbor.seabed

  // Nobody is invited to tow right over a depth on the chart that's no deeper than the wire.
  claim if result is none {
    every square: Square {
      is_on_chart = game.harbor.soundings.has(square) or game.survey.rocks().has(square)
      if is_on_chart and fully_crosses(steps, square) { seabed.depth(square) > depth * 10 }
    }
  }

  // Nor is anyone warned off a tow that would have been clean.
  claim if result is not none { sweep.run(seabed, steps, depth).snag is not none }

  :rock(try charted_rock_ahead(game, steps, depth))
}

// The first rock that's already charted and would catch a wire on these steps.
fn charted_rock_ahead(game: Game, steps: [Step], depth: Meters) -> Square? {
  // It goes by the very rule that snags a sweep.
  claim match result {
    some(rock) => game.survey.rocks().has(rock)
      and any step in steps { catches(game.harbor.seabed, rock, step, depth) }
    none => every step in steps {
      every rock in game.survey.rocks() { not catches(game.harbor.seabed, rock, step, depth) }
    }
  }

  seabed = game.harbor.seabed
  rocks = game.survey.rocks().filter(rock => not seabed.is_deeper_than(rock, depth))
  for step in steps {
    if rocks.first_where(rock => step.passes_over(seabed.peak_point(rock))) is some(found) {
      return found
    }
  }

  none
}
