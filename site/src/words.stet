// How figures are written, on the chart and beside it.
import ./rules/passage { Verdict }
import ./rules/seabed { Decimeters, Meters, Seabed }
import ./voyage { Report }

// A depth in meters, with one decimal.
pub fn depth(decimeters: Decimeters) -> Text { "{decimeters / 10}.{decimeters % 10}" }

pub fn outcome(report: Report, seabed: Seabed) -> Text {
  rock = report.sweep.snag else return "Clean pass"
  "Snagged at {rock.name()}, {depth(seabed.depth(rock))} m down"
}

pub fn verdict(verdict: Verdict, reaches_berth: Bool, draft: Meters) -> Text {
  match verdict {
    :off_chart => "Her hull would go off the chart."
    :unproved(squares) => "{squares.size.with_noun("square under her hull isn’t", "squares under her hull aren’t")} proved to {draft} m."
    :certified if reaches_berth => "Every square under her hull is proved."
    :certified => "Her route hasn’t reached her buoy."
  }
}

pub fn drafts(fleet: [Meters]) -> Text {
  "{if fleet.size == 1 { "Draft" } else { "Drafts" }} {fleet.map(draft => "{draft}").join(", ")} m."
}

pub fn stars(count: Int) -> Text { "★".repeat(count) + "☆".repeat(3 - count) }

expect depth(64) == "6.4" and depth(120) == "12.0"
