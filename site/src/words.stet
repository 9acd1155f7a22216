// How figures are written, on the chart and beside it.
import ./rules/seabed { Decimeters }

// A depth in meters, with one decimal.
pub fn depth(decimeters: Decimeters) -> Text { "{decimeters / 10}.{decimeters % 10}" }

expect depth(64) == "6.4" and depth(120) == "12.0"
