// Seabeds and tows for the tests of the rules.
import ./grid { Point, Square, side, square_count }
import ./line
import ./seabed { Decimeters, Peak, Seabed }
import ./wire { Wire }

pub fn square(name: Str) -> Square {
  grid.all_squares().first_where(it => it.name() == name) else panic("there's no square {name}")
}

// Water that's 20 m deep, apart from the squares that are named.
pub fn seabed_with(rocks: [(Str, Decimeters)]) -> Seabed {
  var peaks = List.filled(square_count, Peak { depth: 200 })
  for (name, depth) in rocks { peaks[square(name).index] = Peak { depth } }
  Seabed { peaks }
}

// A tow along the grid's lines, in steps of a quarter of a square. The numbers count squares.
pub fn eastward(left: Int, top: Int, right: Int, bottom: Int) -> List<Wire> {
  List.filled_by((right - left) * 4 + 1, at => {
    x = left * side + at * side / 4
    Wire { red: Point { x, y: top * side }, green: Point { x, y: bottom * side } }
  })
}

// The numbers count squares from the chart's northwest corner.
pub fn points(places: [(F64, F64)]) -> List<Point> {
  places.map(((x, y)) => line.nearest_point(line.vector(x, y) * F64(side)))
}
