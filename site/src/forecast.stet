// What would come of the lines that have been drawn, as far as the player can know.
import ./choices
import ./play
import ./plotter
import ./rules/game { TowOrder }
import ./rules/ship { Load }
import ./rules/tow
import ./rules/wire

live chart = play.game.survey.chart
live courses = plotter.sketch.courses(choices.spread)

pub live wires = @courses.wires()
pub live plan = play.game.plan(TowOrder(@courses, choices.depth))

// What the sweep would burn if it didn't snag. It's none if the launches can't set out.
pub live cost: Int? = if @plan.steps.is_empty() { none } else { tow.cost(@plan.steps, @plan.start) }

// The squares that a clean pass would prove deeper than they're proved now.
live crossed = wire.crossed_squares(@plan.steps)
pub live gains = @crossed.filter(square => @chart.depth(square) < choices.depth)

live route = plotter.sketch.route
pub live poses = choices.ship.poses(@route)
pub live passage = choices.ship.laden(choices.load).passage(@route)
pub live verdict = @passage.judge(@chart)
pub live reaches_berth = @route.last() == choices.ship.berth
pub live is_certified = @reaches_berth and @verdict is :certified

// The greatest load that a charter's ship could come in at, by this route.
pub live proved_load: Load? = if play.game.harbor.is_charter() and @reaches_berth {
  @passage.greatest_load(@chart)
} else {
  none
}
