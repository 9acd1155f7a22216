// The ground that a towed wire passes over.
import ./grid { Bounds, Point, Square, last_spot, side, squared_distance, turn }
import ./triangle { Rectangle, Triangle, overlap }

// A wire is stretched straight between the red launch and the green one.
pub data Wire { red: Point, green: Point }

const longest_wire = 8 * side

pub fn Wire.fits(self) -> Bool {
  // The launches may be any distance apart up to eight squares, as the page says.
  spec across = @red.x - @green.x
  spec down = @red.y - @green.y
  claim result == (across * across + down * down <= 512 * 512)

  squared_distance(@red, @green) <= longest_wire * longest_wire
}

const carrying_reach = 3 * side

// Whether launches that finished at `other` can carry on from here.
pub fn Wire.is_near(self, other: Wire) -> Bool {
  // Each is within three squares, in a straight line, of its own end.
  claim result == every (from, to) in [(other.red, @red), (other.green, @green)] {
    (to.x - from.x) * (to.x - from.x) + (to.y - from.y) * (to.y - from.y) <= 192 * 192
  }

  max(squared_distance(other.red, @red), squared_distance(other.green, @green))
    <= carrying_reach * carrying_reach
}

pub fn Wire.middle(self) -> Point {
  Point { x: (@red.x + @green.x) / 2, y: (@red.y + @green.y) / 2 }
}

// How far a point is from the wire's line, on either side, multiplied by the wire's length.
pub fn Wire.gap_to(self, point: Point) -> Int { turn(@red, @green, point).abs() }

// One short move of both launches. A tow is a list of these.
pub data Step { from: Wire, to: Wire }

pub fn steps_between(wires: [Wire]) -> List<Step> {
  claim result.size == max(wires.size - 1, 0)
  claim every at, step in result { step.from == wires[at] and step.to == wires[at + 1] }

  List.filled_by(max(wires.size - 1, 0), at => Step { from: wires[at], to: wires[at + 1] })
}

fn Step.bounds(self) -> Bounds {
  Bounds.around(@from.red).including(@from.green).including(@to.red).including(@to.green)
}

// The red launch moves and then the green one, so the wire sweeps out two triangles.
pub fn Step.passes_over(self, point: Point) -> Bool {
  claim result
    == (overlap(Triangle.between(@from.red, @from.green, @to.red), Rectangle.at(point))
      or overlap(Triangle.between(@to.red, @from.green, @to.green), Rectangle.at(point)))

  // The same fact serves for each of the two triangles.
  proof is_in_triangle_is_exact(point, @from.red, @from.green, @to.red)
  proof is_in_triangle_is_exact(point, @to.red, @from.green, @to.green)
  @bounds().has(point)
    and (is_in_triangle(point, @from.red, @from.green, @to.red)
      or is_in_triangle(point, @to.red, @from.green, @to.green))
}

// The edges count. A triangle that's flat has only its edges.
fn is_in_triangle(point: Point, a: Point, b: Point, c: Point) -> Bool {
  if not Bounds.around(a).including(b).including(c).has(point) { return false }
  (first, second, third) = (turn(a, b, point), turn(b, c, point), turn(c, a, point))
  (first >= 0 and second >= 0 and third >= 0) or (first <= 0 and second <= 0 and third <= 0)
}

proof fn is_in_triangle_is_exact(point: Point, a: Point, b: Point, c: Point) {
  claim is_in_triangle(point, a, b, c) == overlap(Triangle.between(a, b, c), Rectangle.at(point))

  prove is_in_triangle(point, a, b, c) == Triangle.between(a, b, c).meets(Rectangle.at(point))
}

pub spec fn reaches(steps: [Step], point: Point) -> Bool {
  opaque
  any step in steps { step.passes_over(point) }
}

// A wire has fully crossed a square when it has passed over every spot in it.
pub spec fn fully_crosses(steps: [Step], square: Square) -> Bool {
  every across in 0..=last_spot {
    every down in 0..=last_spot { reaches(steps, square.spot(across, down)) }
  }
}

pub fn crossed_squares(steps: [Step]) -> List<Square> {
  claim every square: Square { result.has(square) == fully_crosses(steps, square) }

  grid.all_squares().filter(square => is_crossed(steps, square))
}

pub fn is_crossed(steps: [Step], square: Square) -> Bool {
  claim result == fully_crosses(steps, square)

  near = steps_near(steps, square.bounds())
  for across in 0..last_spot + 1 {
    for down in 0..last_spot + 1 {
      invariant every done in 0..down { reaches(steps, square.spot(across, done)) }

      if not any_passes_over(near, square.spot(across, down)) { return false }
    }
  }

  true
}

// Only a few of a tow's steps come near any one square, so it's much quicker to try just those.
fn steps_near(steps: [Step], bounds: Bounds) -> List<Step> {
  claim every point: Point {
    if bounds.has(point) { reaches(result, point) == reaches(steps, point) }
  }

  steps.filter(step => step.bounds().meets(bounds))
}

fn any_passes_over(steps: [Step], point: Point) -> Bool {
  claim result == reaches(steps, point)

  steps.any(step => step.passes_over(point))
}
