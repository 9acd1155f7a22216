// How deep a way there is from a ship's anchorage to her berth, by squares that lie side by side.
// She can't get in without one, though it may still be too narrow for her.
import ./chart { Chart }
import ./grid { Square, square_count }
import ./seabed { Seabed }
import ./ship { Ship }

part proofs/ways

const deepest = 30
type Clearance = Int where 0 <= it <= deepest

// For each square, the greatest whole depth that it's good for, or zero.
pub type Waters { clearances: List<Clearance> } where clearances.size == square_count

pub fn Waters.at(self, square: Square) -> Clearance { @clearances[square.index] }

// Squares in order, each of which shares a side with the one before.
pub spec data Way { squares: List<Square> }

pub spec fn are_side_by_side(one: Square, other: Square) -> Bool {
  (one.column() - other.column()).abs() + (one.row() - other.row()).abs() == 1
}

pub spec fn Waters.is_way(self, way: Way, from: Square, to: Square, depth: Int) -> Bool {
  way.squares.first() == from
    and way.squares.last() == to
    and (every square in way.squares { @at(square) >= depth })
    and every at in 1..way.squares.size { are_side_by_side(way.squares[at - 1], way.squares[at]) }
}

pub spec fn Waters.are_joined(self, from: Square, to: Square, depth: Int) -> Bool {
  opaque
  any way: Way { @is_way(way, from, to, depth) }
}

pub spec fn Waters.lets_in(self, ship: Ship, depth: Int) -> Bool {
  Square.under(ship.anchorage) is some(from)
    and Square.under(ship.berth) is some(to)
    and @are_joined(from, to, depth)
}

pub fn Waters.proved(chart: Chart) -> Waters {
  claim every square: Square { result.at(square) == chart.depth(square) }

  Waters { clearances: grid.all_squares().map(square => Clearance(chart.depth(square))) }
}

pub fn Waters.true_to(seabed: Seabed) -> Waters {
  claim every square: Square {
    every depth in 1..=deepest {
      (result.at(square) >= depth) == (seabed.depth(square) > depth * 10)
    }
  }

  Waters {
    clearances: grid.all_squares().map(square => Clearance(max(seabed.depth(square) - 1, 0) / 10)),
  }
}

// The greatest depth at which there's a way, or zero if there's none.
pub fn Waters.deepest_way(self, ship: Ship) -> Int {
  claim 0 <= result <= deepest
  claim every depth: Int {
    if depth >= 1 { @lets_in(ship, depth) == (depth <= result) }
  }

  for depth in reverse 1..deepest + 1 {
    if @has_way(ship, depth) { return depth }
  }

  0
}

pub fn Waters.has_way(self, ship: Ship, depth: Int) -> Bool {
  claim result == @lets_in(ship, depth)

  from = Square.under(ship.anchorage) else return false
  to = Square.under(ship.berth) else return false
  @joins(from, to, depth)
}

fn Waters.joins(self, from: Square, to: Square, depth: Int) -> Bool {
  claim result == @are_joined(from, to, depth)

  proof way_starts(self, from, depth)
  var seen = Set<Square>(), frontier: List<Square> = [from]
  while frontier.pop() is some(square) {
    // The search has only come by real ways, and hasn't passed over any.
    invariant every next in frontier {
      if @at(next) >= depth { @are_joined(from, next, depth) }
    }

    invariant not seen.has(to) and (@at(from) < depth or seen.has(from) or frontier.has(from))
    invariant every inside: Square {
      every next: Square {
        if seen.has(inside) and are_side_by_side(inside, next) and @at(next) >= depth {
          seen.has(next) or frontier.has(next)
        }
      }
    }

    if seen.has(square) or @at(square) < depth { continue }
    if square == to { return true }
    proof way_goes_on(self, from, square, depth)
    seen.add(square)
    frontier.extend(neighbors(square))
  }

  proof no_way_out(self, seen, from, to, depth)
  false
}

fn neighbors(square: Square) -> List<Square> {
  claim every other: Square { result.has(other) == are_side_by_side(square, other) }

  var found = List<Square>()
  if square.column() < grid.columns - 1 { found.push(Square { index: square.index + 1 }) }
  if square.column() > 0 { found.push(Square { index: square.index - 1 }) }
  if square.row() < grid.rows - 1 { found.push(Square { index: square.index + grid.columns }) }
  if square.row() > 0 { found.push(Square { index: square.index - grid.columns }) }
  found
}
