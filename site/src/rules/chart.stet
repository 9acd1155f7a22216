// The depth that each square has been proved to.
import ./grid { Square }
import ./seabed { Meters }

pub type Chart { depths: Map<Square, Meters> = Map() }

pub fn Chart.new() -> Chart {
  claim every square: Square { result.depth(square) == 0 }

  Chart {}
}

// This is zero for a square that no wire has crossed.
pub fn Chart.depth(self, square: Square) -> Int { Int(@depths.get(square) else return 0) }

pub fn Chart.record(edit self, crossed: [Square], depth: Meters) {
  claim every square: Square {
    was = old @depth(square)
    @depth(square) == if crossed.has(square) { max(was, depth) } else { was }
  }

  for square in crossed {
    if @depth(square) < depth { @depths[square] = depth }
  }
}
