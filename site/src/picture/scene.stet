// Everything that's drawn over the printed chart, from the bottom up.
import ../choices
import ../forecast
import ../play
import ../plotter
import ../rules/chart { Chart }
import ../rules/grid { Square }
import ../rules/ship { Ship }
import ../sketch { Sketch }
import ./brush { Brush }
import ./figures { Figure }
import ./marks
import ./plans
import ./routes
import ./sweeps

// The scene has to be painted again whenever any of these changes.
pub live inputs = (
  (play.visits, play.voyage.orders, play.is_busy, play.seconds),
  (plotter.sketch, choices.spread, choices.depth, plotter.job, choices.ship, choices.draft),
)

live charted = play.game.survey.rocks()

// The rocks in the order that they were found. One that's being shown joins them as the wire
// catches.
pub live rocks = if play.show is some(:tow(tow))
    and tow.ending(play.seconds) > 0.0
    and tow.report.sweep.snag is some(rock)
    and not @charted.has(rock) {
  @charted + [rock]
} else {
  @charted
}

// `figures` are the ones for `rocks`.
pub fn paint(brush: Brush, figures: [Figure]) {
  seabed = play.game.harbor.seabed
  chart = chart_so_far()
  uncovered = uncovered_soundings(chart)
  if play.game.is_won() {
    marks.paint_swept_water(brush, play.game.survey.chart)
  } else {
    marks.paint_proved(brush, chart, choices.draft, uncovered)
  }

  marks.paint_berths(brush, play.game, choices.ship)
  if play.takes_orders and not plotter.sketch.route.is_empty() { paint_hull_check(brush) }
  sweeps.paint_snags(brush, play.voyage.reports, seabed)
  marks.paint_ships(brush, play.game, choices.ship, under_way())
  if play.takes_orders and plotter.job == :sweeping and play.game.wire_down() is some(down) {
    sweeps.paint_wire_down(brush, down.wire)
  }

  marks.paint_uncovered_soundings(brush, seabed, uncovered)
  sweeps.paint_rocks(brush, @charted, figures.filter(it => @charted.has(it.rock)), seabed)
  match play.show {
    some(:tow(tow)) => sweeps.paint_towing(brush, tow, figures, seabed, play.seconds)
    some(:passage(sailing)) => routes.paint_sailing(brush, sailing, play.seconds)
    none => if play.takes_orders { paint_sketch(brush) }
  }
}

fn chart_so_far() -> Chart {
  chart = play.game.survey.chart
  if play.show is some(:tow(tow)) { tow.chart_at(chart, play.seconds) } else { chart }
}

// A proved square covers its sounding, unless the wire is set deep enough for the advice to name
// it.
fn uncovered_soundings(chart: Chart) -> List<Square> {
  if play.game.is_won() { return [] }
  play.game.harbor.soundings_without(@rocks).filter(
    square => chart.depth(square) > 0
      and not play.game.harbor.seabed.is_deeper_than(square, choices.depth)
  )
}

fn under_way() -> Ship? {
  if play.show is some(:passage(sailing)) { sailing.ship } else { none }
}

// This stays faintly while the player sweeps, to show what's left to do.
fn paint_hull_check(brush: Brush) {
  brush.faded(if plotter.job == :piloting { 1.0 } else { 0.4 }, () => {
    routes.paint_lane(brush, forecast.passage)
    routes.paint_verdict(brush, forecast.verdict)
  })
}

fn paint_sketch(brush: Brush) {
  sketch = plotter.sketch
  if plotter.job == :sweeping {
    if play.voyage.number == 1 and play.voyage.orders.is_empty() and sketch == Sketch {} {
      plans.paint_invitation(brush, choices.ship)
    }

    plans.paint_tow(brush, sketch, forecast.wires, forecast.plan, forecast.gains)
  } else if not sketch.route.is_empty() {
    routes.paint_route(brush, choices.ship, sketch.route, forecast.poses)
  }
}
