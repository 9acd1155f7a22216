// How deep a way there is from a ship's anchorage to her berth, by squares that lie side by side.
// She can't get in without one, though it may still be too narrow for her.
import ./chart { Chart }
import ./grid { Square, square_count }
import ./seabed { Seabed }
import ./ship { Ship }

const deepest = 30
type Clearance = Int where 0 <= it <= deepest

// For each square, the greatest whole depth that it's good for, or zero.
pub type Waters { clearances: List<Clearance> } where clearances.size == square_count

pub fn Waters.at(self, square: Square) -> Clearance { @clearances[square.index] }

pub fn Waters.proved(chart: Chart) -> Waters {
  claim every square: Square { result.at(square) == chart.depth(square) }

  Waters { clearances: grid.all_squares().map(square => Clearance(chart.depth(square))) }
}

pub fn Waters.true_to(seabed: Seabed) -> Waters {
  claim every square: Square {
    every depth in 1..=deepest {
      (result.at(square) >= depth) == (seabed.depth(square) > depth * 10)
    }
  }

  Waters {
    clearances: grid.all_squares().map(square => Clearance(max(seabed.depth(square) - 1, 0) / 10)),
  }
}

// The greatest depth at which there's a way, or zero if there's none.
pub fn Waters.deepest_way(self, ship: Ship) -> Int {
  for depth in reverse 1..deepest + 1 {
    if @has_way(ship, depth) { return depth }
  }

  0
}

pub fn Waters.has_way(self, ship: Ship, depth: Int) -> Bool {
  from = Square.under(ship.anchorage) else return false
  to = Square.under(ship.berth) else return false
  @joins(from, to, depth)
}

fn Waters.joins(self, from: Square, to: Square, depth: Int) -> Bool {
  var seen = Set<Square>(), frontier: List<Square> = [from]
  while frontier.pop() is some(square) {
    if seen.has(square) or @at(square) < depth { continue }
    if square == to { return true }
    seen.add(square)
    frontier.extend(neighbors(square))
  }

  false
}

fn neighbors(square: Square) -> List<Square> {
  var found = List<Square>()
  if square.column() < grid.columns - 1 { found.push(Square { index: square.index + 1 }) }
  if square.column() > 0 { found.push(Square { index: square.index - 1 }) }
  if square.row() < grid.rows - 1 { found.push(Square { index: square.index + grid.columns }) }
  if square.row() > 0 { found.push(Square { index: square.index - grid.columns }) }
  found
}
