// Seabeds and tows for the tests of the rules.
import ./courses { Courses, Spread }
import ./grid { Point, Square, side, square_count }
import ./harbor { Harbor }
import ./line
import ./seabed { Decimeters, Peak, Seabed }
import ./ship { Ship }
import ./wire { Wire }

pub fn square(name: Str) -> Square {
  grid.all_squares().first_where(it => it.name() == name) else panic("there's no square {name}")
}

// Water that's 20 m deep, apart from the squares that are named.
pub fn seabed_with(rocks: [(Str, Decimeters)]) -> Seabed {
  var peaks = List.filled(square_count, Peak { depth: 200 })
  for (name, depth) in rocks { peaks[square(name).index] = Peak { depth } }
  Seabed { peaks }
}

// A tow along the grid's lines, in steps of a quarter of a square. The numbers count squares.
pub fn eastward(left: Int, top: Int, right: Int, bottom: Int) -> List<Wire> {
  List.filled_by((right - left) * 4 + 1, at => {
    x = left * side + at * side / 4
    Wire { red: Point { x, y: top * side }, green: Point { x, y: bottom * side } }
  })
}

// The numbers count squares from the chart's northwest corner.
pub fn points(places: [(F64, F64)]) -> List<Point> {
  places.map(((x, y)) => line.nearest_point(line.vector(x, y) * F64(side)))
}

// A line for a test to generate. It can go anywhere on the chart, and double back or stand still.
pub type Drawn = List<(u8, u8)> where it.size <= 6

pub fn line_of(drawn: Drawn) -> List<Point> {
  drawn.map(((x, y)) => Point { x: 9 * Int(x), y: 6 * Int(y) })
}

pub fn straight(from: F64, to: F64, y: F64, spread: Spread) -> Courses {
  :abreast(points([(from, y), (to, y)]), spread)
}

// She's three squares long, and has to go along the middle of row F.
pub fn collier() -> Ship {
  ends = points([(3.0, 5.5), (15.0, 5.5)])
  Ship { name: "Collier", draft: 7, length: 192, beam: 48, anchorage: ends[0], berth: ends[1] }
}

pub fn harbor_with(rocks: [(Str, Decimeters)]) -> Harbor {
  Harbor { seabed: seabed_with(rocks), ships: [collier()], fuel: 100 }
}
