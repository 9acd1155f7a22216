// The line under the chart, which says what has happened and what to do next.
import ./forecast
import ./outlook
import ./play
import ./plotter
import ./rules/ship { Load, heaviest_load }
import ./rules/tow { Limit }
import ./voyage { Report }
import ./words

type Tone = plain | good | warning

data Advice { headline: Text, detail: Text, tone: Tone = :plain }

live name = plotter.ship.name
live is_linked = outlook.is_linked(play.game.survey.chart, plotter.ship.laden(plotter.load))
live linked_load = outlook.linked_load(play.game, plotter.ship)
live budget = outlook.budget(play.game)
live is_lost = outlook.is_lost(play.game)

pub view AdviceLine() {
  live advice = current_advice()

  // A screen reader waits for the end of a gesture, rather than reading out each move.
  <p class="advice tone-{@advice.tone.name}" role="status" aria-busy={plotter.is_drawing}>
    <strong>{@advice.headline}</strong> " " <span>{@advice.detail}</span>
  </p>
}

fn plain(headline: Str, detail: Str) -> Advice { Advice { headline, detail } }
fn good(headline: Str, detail: Str) -> Advice { Advice { headline, detail, tone: :good } }
fn warning(headline: Str, detail: Str) -> Advice { Advice { headline, detail, tone: :warning } }

fn current_advice() -> Advice {
  if play.show is some(:tow(tow)) {
    return plain("Towing.", "The wire is set at {tow.report.sweep.depth} m.")
  }

  if play.is_busy {
    return good("Under way.", "{@name} is following your route.")
  }

  if play.delivery is some(delivered) {
    return good(
      "Well piloted.",
      "Here is the seabed as it really lies, with the rocks that could catch {@name} at {delivered.limit} m. The amber route clears them all.",
    )
  }

  if play.game.is_won() {
    return good(
      "Well piloted.",
      "Here is the seabed as it really lies, with the rocks that could have caught {@name}.",
    )
  }

  if @is_lost { return on_loss() }
  if plotter.job == :piloting { return on_route() }
  if @budget is :out_of_fuel {
    if @linked_load is some(load) { return on_linked_load(load) }
    return warning("Out of fuel.", "Pilot {@name} in over what you’ve proved, or start over.")
  }

  if not forecast.wires.is_empty() { on_courses() } else { before_courses() }
}

fn on_loss() -> Advice {
  next = "The channel isn’t finished, so start this {words.kind(play.game.harbor)} over or choose another."
  if @budget is :out_of_fuel { return warning("Out of fuel.", next) }

  // The wire is down and can still be towed, but it's too shallow.
  warning("Out of fuel for setting the wire.", "The game is lost. {next}")
}

// Offers a tow as another way out, if the player can pay for its depth.
fn or_tow(first: Str, tow: Str, depth: Int) -> Text {
  if @budget.pays_for(depth) { "{first}, or {tow}." } else { "{first}." }
}

fn on_route() -> Advice {
  if forecast.is_certified {
    return good("Her route is certified.", "Bring her in when you’re ready.")
  }

  if forecast.verdict is :off_chart {
    return warning("Her hull leaves the chart.", "Drag the route’s dots away from the edge.")
  }

  if @linked_load is some(load) and load < plotter.draft {
    return warning(
      "There’s no way in at {plotter.draft} m yet.",
      or_tow(
        "{reaches_buoy(load)} Lighten her load",
        "go back and look for a deeper way",
        load + 1,
      ),
    )
  }

  if forecast.verdict is :unproved(_) {
    return warning(
      "Her hull leaves proved water.",
      or_tow(
        "Drag the route’s dots to keep her clear",
        "go back and sweep the red squares",
        plotter.draft,
      ),
    )
  }

  if not @is_linked {
    return plain(
      "There’s no way in yet.",
      "You can still draw a route from {@name} to her buoy, to see which squares she needs.",
    )
  }

  plain(
    "Draw her route.",
    "Drag from {@name} to her buoy, keeping her whole hull on the blue squares.",
  )
}

table limit_headline(limit: Limit) -> Str {
  :land        => "Land is in the way."
  :wire_length => "The launches are more than 8 squares apart."
  :fuel        => "There isn’t the fuel for all of that."
}

fn on_courses() -> Advice {
  (steps, depth) = (forecast.plan.steps, plotter.depth)
  if outlook.hazard_ahead(play.game, steps, depth) is some(hazard) {
    return warning(
      "The wire would catch the {words.hazard(hazard, play.game.harbor.seabed)}.",
      if @budget is :any_tow {
        "Steer round it, or set the wire shallower."
      } else {
        "Steer round it."
      },
    )
  }

  if forecast.plan.limit is some(limit) {
    return warning(
      limit_headline(limit),
      if not steps.is_empty() {
        "The tow will stop at the red bar."
      } else if limit == :fuel and play.game.wire_down() is some(down) {
        "You can only carry on from where the wire lies, at {down.depth} m."
      } else {
        "The tow can’t start there."
      },
    )
  }

  if forecast.gains.is_empty() {
    return warning(
      "This would prove nothing new.",
      "The wire has to cross the whole of a square, deeper than before.",
    )
  }

  headline = "A clean pass proves {forecast.gains.size.with_noun("more square", "more squares")} to {depth} m."
  if depth < plotter.draft {
    return warning(headline, "That’s too shallow for {@name}, who draws {plotter.draft} m.")
  }

  plain(headline, "Drag a dot to adjust the course, or press Sweep.")
}

fn before_courses() -> Advice {
  sketch = plotter.sketch
  if sketch.is_separate and sketch.red.is_empty() != sketch.green.is_empty() {
    missing = if sketch.red.is_empty() { "red" } else { "green" }
    return plain(
      "The {missing} launch needs a course too.",
      "Draw it the same way, up to 8 squares from the other.",
    )
  }

  if plotter.can_clear {
    return plain("The tow starts here.", "Click where it goes next.")
  }

  if @linked_load is some(load) { return on_linked_load(load) }
  if @is_linked {
    return good(
      "Proved water reaches {@name}’s buoy.",
      "Choose “Pilot the ship”, and draw her route.",
    )
  }

  if play.voyage.reports.last() is some(report) and not play.voyage.has_just_sailed() {
    return on_report(report)
  }

  plain(
    "{@name} draws {plotter.draft} m, and needs a proved channel to her buoy.",
    "Drag across the water to plot a tow for the launches.",
  )
}

fn reaches_buoy(load: Load) -> Text { "Proved water reaches her buoy at {load} m." }

// The player may go on for a deeper way, so a snag is still news.
fn on_linked_load(load: Load) -> Advice {
  next = if @budget is :out_of_fuel {
    "There’s no fuel for another tow, so load her and pilot her in."
  } else if load == heaviest_load {
    "That’s her full load, so load her and pilot her in."
  } else {
    or_tow("Load her and pilot her in", "look for a deeper way", load + 1)
  }

  if play.voyage.reports.last() is some(report) and report.sweep.snag is not none {
    snag = words.outcome(report, play.game.harbor.seabed)
    return warning("{snag}.", "{reaches_buoy(load)} {next}")
  }

  good(reaches_buoy(load), next)
}

fn on_report(report: Report) -> Advice {
  headline = "{words.outcome(report, play.game.harbor.seabed)}."
  if report.sweep.snag is none {
    return good(headline, "Start the next tow on proved water, so that the strips join.")
  }

  gap = if play.game.harbor.is_charter() { "either of its two gaps" } else { "its gap" }
  warning(
    headline,
    "Nothing beyond it is proved. If it’s part of a ledge, that gets half a meter deeper with each square toward {gap}.",
  )
}
