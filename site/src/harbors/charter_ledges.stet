// A charter's ledges. Each runs down one column from shore to shore, and has two gaps.
import random { Rng }
import ../rules/seabed { Decimeters }

pub const gap_rows = 4

// The gaps keep within rows D to U, so that the launches have room beside the headlands.
const first_top = 3
const last_top = 17

// A ledge rises by this many decimeters for each square from a gap.
const slope = 5

// `top` is its northernmost row.
pub data Gap { top: Int, depth: Decimeters }

fn Gap.depth_at(self, row: Int) -> Int {
  @depth - slope * max(0, max(@top - row, row - (@top + gap_rows - 1)))
}

pub data CharterLedge { column: Int, deep: Gap, shallow: Gap }

pub fn CharterLedge.depth_at(self, row: Int) -> Decimeters {
  Decimeters(max(@deep.depth_at(row), @shallow.depth_at(row)))
}

// A ledge whose deeper gap lets this load through, and not a meter more. The gaps are far enough
// apart for the ledge to rise between them.
pub fn CharterLedge.random(column: Int, load: Int, edit rng: Rng) -> CharterLedge {
  depth = 10 * load + rng.between(1, 9)
  shallower_by = slope * rng.between(2, 4)
  loop {
    deep = Gap { top: rng.between(first_top, last_top), depth }
    shallow = Gap { top: rng.between(first_top, last_top), depth: depth - shallower_by }
    rows_between = (deep.top - shallow.top).abs() - gap_rows
    if slope * rows_between > shallower_by { return CharterLedge { column, deep, shallow } }
  }
}
