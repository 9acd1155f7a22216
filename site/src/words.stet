// How figures are written, on the chart and beside it.
import ./rules/seabed { Decimeters, Seabed }
import ./voyage { Report }

// A depth in meters, with one decimal.
pub fn depth(decimeters: Decimeters) -> Text { "{decimeters / 10}.{decimeters % 10}" }

pub fn outcome(report: Report, seabed: Seabed) -> Text {
  rock = report.sweep.snag else return "Clean pass"
  "Snagged at {rock.name()}, {depth(seabed.depth(rock))} m down"
}

expect depth(64) == "6.4" and depth(120) == "12.0"
