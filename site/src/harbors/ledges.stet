// A charter's ledges. Each runs down one column from shore to shore, and has two gaps.
import ../rules/seabed { Decimeters }

pub const gap_rows = 4

// A ledge rises by this many decimeters for each square from a gap.
const slope = 5

// `top` is its northernmost row.
pub data Gap { top: Int, depth: Decimeters }

fn Gap.depth_at(self, row: Int) -> Int {
  @depth - slope * max(0, max(@top - row, row - (@top + gap_rows - 1)))
}

pub data Ledge { column: Int, deep: Gap, shallow: Gap }

pub fn Ledge.depth_at(self, row: Int) -> Decimeters {
  Decimeters(max(@deep.depth_at(row), @shallow.depth_at(row)))
}
