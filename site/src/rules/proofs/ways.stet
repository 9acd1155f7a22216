// Why a search from square to square finds a way just when there is one.
part of ways

proof fn way_starts(waters: Waters, from: Square, depth: Int) {
  claim if waters.at(from) >= depth { waters.are_joined(from, from, depth) }

  if waters.at(from) >= depth {
    joined_by(waters, Way { squares: [from] }, from, from, depth)
  }
}

proof fn joined_by(waters: Waters, way: Way, from: Square, to: Square, depth: Int) {
  require waters.is_way(way, from, to, depth)
  claim waters.are_joined(from, to, depth)
}

proof fn way_goes_on(waters: Waters, from: Square, end: Square, depth: Int) {
  require waters.are_joined(from, end, depth)
  claim every next: Square {
    if are_side_by_side(end, next) and waters.at(next) >= depth {
      waters.are_joined(from, next, depth)
    }
  }

  prove every way: Way {
    every next: Square {
      if waters.is_way(way, from, end, depth)
          and are_side_by_side(end, next)
          and waters.at(next) >= depth {
        waters.are_joined(from, next, depth)
      }
    }
  } by {
    joined_by(waters, Way { squares: way.squares + [next] }, from, next, depth)
  }
}

// No square that's deep enough lies just outside these.
spec fn is_shut_in(waters: Waters, seen: Set<Square>, depth: Int) -> Bool {
  every inside: Square {
    every next: Square {
      if seen.has(inside) and are_side_by_side(inside, next) and waters.at(next) >= depth {
        seen.has(next)
      }
    }
  }
}

proof fn no_way_out(waters: Waters, seen: Set<Square>, from: Square, to: Square, depth: Int) {
  require is_shut_in(waters, seen, depth),
    not seen.has(to),
    waters.at(from) < depth or seen.has(from)
  claim not waters.are_joined(from, to, depth)

  prove every way: Way {
    if waters.is_way(way, from, to, depth) { seen.has(to) }
  } by {
    way_stays_in(waters, seen, way, from, to, depth, way.squares.size - 1)
  }
}

proof fn way_stays_in(
  waters: Waters,
  seen: Set<Square>,
  way: Way,
  from: Square,
  to: Square,
  depth: Int,
  at: Int,
) {
  require is_shut_in(waters, seen, depth), waters.is_way(way, from, to, depth), seen.has(from)
  require 0 <= at < way.squares.size
  claim seen.has(way.squares[at])

  if at > 0 { way_stays_in(waters, seen, way, from, to, depth, at - 1) }
}

// A way is still a way for a lighter ship, or in waters that are nowhere shallower.
pub proof fn deeper_waters(one: Waters, other: Waters, ship: Ship, depth: Int, lighter: Int) {
  require lighter <= depth, every square: Square { one.at(square) <= other.at(square) }
  claim if one.lets_in(ship, depth) { other.lets_in(ship, lighter) }

  if Square.under(ship.anchorage) is some(from) and Square.under(ship.berth) is some(to) {
    prove every way: Way {
      if one.is_way(way, from, to, depth) { other.are_joined(from, to, lighter) }
    }
  }
}
