// How figures are written, on the chart and beside it.
import ./outlook { Hazard }
import ./rules/game { Game }
import ./rules/grid { Square }
import ./rules/harbor { Harbor }
import ./rules/passage { Verdict }
import ./rules/seabed { Decimeters, Meters, Seabed }
import ./voyage { Report }

// A depth in meters, with one decimal.
pub fn depth(decimeters: Decimeters) -> Text { "{decimeters / 10}.{decimeters % 10}" }

pub fn outcome(report: Report, seabed: Seabed) -> Text {
  rock = report.sweep.snag else return "Clean pass"
  "Snagged at {rock.name()}, {depth(seabed.depth(rock))} m down"
}

pub fn hazard(hazard: Hazard, seabed: Seabed) -> Text {
  match hazard {
    :rock(at) => "rock at {at.name()}"
    :sounding(at) => "{depth(seabed.depth(at))} m sounding at {at.name()}"
  }
}

pub fn verdict(verdict: Verdict, reaches_berth: Bool, draft: Meters) -> Text {
  match verdict {
    :off_chart => "Her hull would go off the chart."
    :unproved(squares) => "{squares.size.with_noun("square under her hull isn’t", "squares under her hull aren’t")} proved to {draft} m."
    :certified if reaches_berth => "Every square under her hull is proved."
    :certified => "Her route hasn’t reached her buoy."
  }
}

// What the chart shows in a square, for someone who can't see it.
pub fn square(square: Square, game: Game) -> Text {
  seabed = game.harbor.seabed
  proved = game.survey.chart.depth(square)
  if seabed.is_land(square) { return "{square.name()}, land" }

  var text = "{square.name()}, " + if proved == 0 { "not proved" } else { "proved to {proved} m" }
  if game.survey.rocks().has(square) {
    text += ", rock at {depth(seabed.depth(square))} m"
  } else if game.harbor.soundings.has(square) {
    text += ", sounded at {depth(seabed.depth(square))} m"
  }

  for ship in game.waiting() {
    if Square.under(ship.berth) == square { text += ", {ship.name}’s buoy" }
  }

  text
}

pub fn kind(harbor: Harbor) -> Str {
  if harbor.is_charter() { "charter" } else { "harbor" }
}

pub fn drafts(fleet: [Meters]) -> Text {
  "{if fleet.size == 1 { "Draft" } else { "Drafts" }} {fleet.map(draft => "{draft}").join(", ")} m."
}

pub const cap = "You started this charter over, so two stars is the most."

pub fn stars(count: Int) -> Text { "★".repeat(count) + "☆".repeat(3 - count) }

expect depth(64) == "6.4" and depth(120) == "12.0"
