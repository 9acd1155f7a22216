// The line under the chart, which says what has happened and what to do next.
import ./choices
import ./forecast
import ./outlook { Hazard }
import ./play
import ./plotter
import ./rules/seabed { Meters }
import ./rules/ship { Load, heaviest_load }
import ./rules/tow { Limit }
import ./voyage { Report }
import ./words

type Tone = plain | good | warning

data Advice { headline: Text, detail: Text, tone: Tone = :plain }

live name = choices.ship.name
live is_linked = outlook.is_linked(play.game.survey.chart, choices.ship.laden(choices.load))
live linked_load = outlook.linked_load(play.game, choices.ship)
live budget = outlook.budget(play.game)
live is_lost = outlook.is_lost(play.game)

pub view AdviceLine() {
  live advice = current_advice()

  // A screen reader waits for the end of a gesture, rather than reading out each move.
  <p class="advice tone-{@advice.tone.name}" role="status" aria-busy={plotter.is_drawing}>
    <strong>{@advice.headline}</strong> " " <span>{@advice.detail}</span>
  </p>
}

// This is the whole ranking, and the first line that applies wins. The functions that it calls only
// choose the words.
fn current_advice() -> Advice {
  // An order is being shown, or the game is over.
  if play.show is some(:tow(tow)) { return towing(tow.report.sweep.depth) }
  if play.is_busy { return under_way() }
  if play.game.is_won() { return won() }
  if @is_lost { return lost() }

  // Her route is being drawn.
  if plotter.job == :piloting {
    if forecast.is_certified { return certified() }
    if forecast.verdict is :off_chart { return off_chart() }
    if @linked_load is some(load) and load < choices.draft { return too_heavy(load) }
    if forecast.verdict is :unproved(_) { return over_red_squares() }
    if not @is_linked { return no_way_in() }
    return draw_route()
  }

  // No tow can be made, whatever is plotted.
  if @budget is :out_of_fuel {
    if @linked_load is some(load) { return last_way_found(load) }
    return out_of_fuel()
  }

  // A tow is plotted.
  if not forecast.wires.is_empty() {
    hazard = outlook.hazard_ahead(play.game, forecast.plan.steps, choices.depth)
    if hazard is some(ahead) { return would_snag(ahead) }
    if forecast.plan.limit is some(limit) { return stops_short(limit) }
    if forecast.gains.is_empty() { return proves_nothing() }
    if choices.depth < choices.draft { return too_shallow() }
    return ready_to_sweep()
  }

  // A tow is half plotted.
  sketch = plotter.sketch
  if sketch.is_separate and sketch.red.is_empty() != sketch.green.is_empty() { return one_course() }
  if plotter.can_clear { return one_dot() }

  // Nothing is plotted.
  if @linked_load is some(load) { return way_found(load) }
  if @is_linked { return channel_finished() }
  if not play.voyage.has_just_sailed() and play.voyage.reports.last() is some(report) {
    return last_sweep(report)
  }

  first_tow()
}

fn plain(headline: Str, detail: Str) -> Advice { Advice { headline, detail } }
fn good(headline: Str, detail: Str) -> Advice { Advice { headline, detail, tone: :good } }
fn warning(headline: Str, detail: Str) -> Advice { Advice { headline, detail, tone: :warning } }

fn towing(depth: Meters) -> Advice { plain("Towing.", "The wire is set at {depth} m.") }
fn under_way() -> Advice { good("Under way.", "{@name} is following your route.") }

fn won() -> Advice {
  good(
    "Well piloted.",
    if play.delivery is some(delivered) {
      "Here is the seabed as it really lies, with the rocks that could catch {@name} at {delivered.limit} m. The amber route clears them all."
    } else {
      "Here is the seabed as it really lies, with the rocks that could have caught {@name}."
    },
  )
}

fn lost() -> Advice {
  next = "The channel isn’t finished, so start this {words.kind(play.game.harbor)} over or choose another."
  if @budget is :out_of_fuel { return warning("Out of fuel.", next) }

  // The wire is down and can still be towed, but it's too shallow.
  warning("Out of fuel for setting the wire.", "The game is lost. {next}")
}

fn certified() -> Advice {
  good("Her route is certified.", "Bring her in when you’re ready.")
}

fn off_chart() -> Advice {
  warning("Her hull leaves the chart.", "Drag the route’s dots away from the edge.")
}

fn too_heavy(load: Load) -> Advice {
  next = if @budget.pays_for(load + 1) {
    "Lighten her load, or go back and look for a deeper way."
  } else {
    "Lighten her load."
  }

  warning("There’s no way in at {choices.draft} m yet.", "{reaches_buoy(load)} {next}")
}

fn over_red_squares() -> Advice {
  warning(
    "Her hull leaves proved water.",
    if @budget.pays_for(choices.draft) {
      "Drag the route’s dots to keep her clear, or go back and sweep the red squares."
    } else {
      "Drag the route’s dots to keep her clear."
    },
  )
}

fn no_way_in() -> Advice {
  plain(
    "There’s no way in yet.",
    "You can still draw a route from {@name} to her buoy, to see which squares she needs.",
  )
}

fn draw_route() -> Advice {
  plain(
    "Draw her route.",
    "Drag from {@name} to her buoy, keeping her whole hull on the blue squares.",
  )
}

fn last_way_found(load: Load) -> Advice {
  news_of_way(load, "There’s no fuel for another tow, so load her and pilot her in.")
}

fn out_of_fuel() -> Advice {
  warning("Out of fuel.", "Pilot {@name} in over what you’ve proved, or start over.")
}

fn would_snag(hazard: Hazard) -> Advice {
  warning(
    "The wire would catch the {words.hazard(hazard, play.game.harbor.seabed)}.",
    if @budget is :any_tow {
      "Steer round it, or set the wire shallower."
    } else {
      "Steer round it."
    },
  )
}

fn stops_short(limit: Limit) -> Advice {
  warning(
    limit_headline(limit),
    if not forecast.plan.steps.is_empty() {
      "The tow will stop at the red bar."
    } else if limit == :fuel and play.game.wire_down() is some(down) {
      "You can only carry on from where the wire lies, at {down.depth} m."
    } else {
      "The tow can’t start there."
    },
  )
}

table limit_headline(limit: Limit) -> Str {
  :land        => "Land is in the way."
  :wire_length => "The launches are more than 8 squares apart."
  :fuel        => "There isn’t the fuel for all of that."
}

fn proves_nothing() -> Advice {
  warning(
    "This would prove nothing new.",
    "The wire has to cross the whole of a square, deeper than before.",
  )
}

fn too_shallow() -> Advice {
  warning(gains_headline(), "That’s too shallow for {@name}, who draws {choices.draft} m.")
}

fn ready_to_sweep() -> Advice {
  plain(gains_headline(), "Drag a dot to adjust the course, or press Sweep.")
}

fn gains_headline() -> Text {
  "A clean pass proves {forecast.gains.size.with_noun("more square", "more squares")} to {choices.depth} m."
}

fn one_course() -> Advice {
  plain(
    if plotter.sketch.red.is_empty() {
      "The red launch needs a course too."
    } else {
      "The green launch needs a course too."
    },
    "Draw it the same way, up to 8 squares from the other.",
  )
}

fn one_dot() -> Advice { plain("The tow starts here.", "Click where it goes next.") }

fn way_found(load: Load) -> Advice {
  news_of_way(
    load,
    if load == heaviest_load {
      "That’s her full load, so load her and pilot her in."
    } else if @budget.pays_for(load + 1) {
      "Load her and pilot her in, or look for a deeper way."
    } else {
      "Load her and pilot her in."
    },
  )
}

// The player may have gone on for a deeper way, so a snag is still news.
fn news_of_way(load: Load, next: Str) -> Advice {
  if play.voyage.reports.last() is some(report) and report.sweep.snag is not none {
    return warning(outcome(report), "{reaches_buoy(load)} {next}")
  }

  good(reaches_buoy(load), next)
}

fn reaches_buoy(load: Load) -> Text { "Proved water reaches her buoy at {load} m." }
fn outcome(report: Report) -> Text { "{words.outcome(report, play.game.harbor.seabed)}." }

fn channel_finished() -> Advice {
  good("Proved water reaches {@name}’s buoy.", "Choose “Pilot the ship”, and draw her route.")
}

fn last_sweep(report: Report) -> Advice {
  if report.sweep.snag is none {
    return good(outcome(report), "Start the next tow on proved water, so that the strips join.")
  }

  warning(
    outcome(report),
    if play.game.harbor.is_charter() {
      "Nothing beyond it is proved. If it’s part of a ledge, that gets half a meter deeper with each square toward either of its two gaps."
    } else {
      "Nothing beyond it is proved. If it’s part of a ledge, that gets half a meter deeper with each square toward its gap."
    },
  )
}

fn first_tow() -> Advice {
  plain(
    "{@name} draws {choices.draft} m, and needs a proved channel to her buoy.",
    "Drag across the water to plot a tow for the launches.",
  )
}
