// Everything that's drawn over the printed chart, from the bottom up.
import ../play
import ../plotter
import ./brush { Brush }
import ./marks
import ./plans
import ./sweeps

pub fn paint(brush: Brush) {
  survey = play.game.survey
  chart = if play.show is some(:tow(tow)) {
    tow.chart_at(survey.chart, play.seconds)
  } else {
    copy survey.chart
  }

  marks.paint_proved(brush, chart, plotter.ship.draft)
  marks.paint_berths(brush, play.game, plotter.ship)
  marks.paint_ships(brush, play.game, plotter.ship, none)
  if play.show is none {
    plans.paint_tow(brush, plotter.sketch, plotter.wires, plotter.plan, plotter.crossed)
  }

  sweeps.paint_snags(brush, play.voyage.reports, survey.seabed)
  if play.show is some(:tow(tow)) { sweeps.paint_towing(brush, tow, survey.seabed, play.seconds) }
}
