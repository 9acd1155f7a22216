// A press on the chart, and the stroke that follows it until the pointer is let go.
import ./rules/grid { Point, side }
import ./rules/line
import ./rules/ship { Ship }
import ./sketch { Dot, Pen, Sketch, mooring_room, tolerance }

// `from` is the first point of the stroke that's being drawn. A stroke that's `held_back` hasn't
// touched the sketch yet.
type Grip = held_back(stroke: List<Point>) | drawing(from: Int) | moving(Dot)

// `sketch` is the one that the gesture began on, as it now stands. `reach` is how near a press has
// to be to take hold of a dot.
pub type Gesture {
  pub readonly pointer: Int,
  pub readonly sketch: Sketch,
  before: Sketch,
  pen: Pen,
  ship: Ship,
  reach: F64,
  grip: Grip = :held_back([]),
}

pub fn Gesture.new(
  pointer: Int,
  sketch: Sketch,
  pen: Pen,
  ship: Ship,
  press: Point,
  reach: F64,
) -> Gesture {
  var gesture = Gesture { pointer, sketch, before: sketch, pen, ship, reach }
  gesture.begin([press])
  gesture
}

pub fn Gesture.drag(edit self, point: Point) {
  match copy @grip {
    :held_back(stroke) => @begin(stroke + [point])
    :drawing(_) => @sketch.extend(@pen, point)
    :moving(dot) => @sketch.move(dot, point)
  }
}

// This is the rule for a press on the ship, while her route is being drawn. It's held back until
// the stroke leaves her, since it may turn out to be only a click. Then a drag from amidships
// starts her route again, unless it has hold of a dot.
fn Gesture.begin(edit self, stroke: List<Point>) {
  press = stroke[0]
  if @pen == :route and is_on_ship(@ship, press) {
    if not leaves_ship(@ship, press, stroke[stroke.size - 1]) {
      @grip = :held_back(stroke)
      return
    }

    if is_amidships(@ship, press) and @dot_near(press) is none { @sketch.route.clear() }
  }

  @grip = @grip_at(press)
  for later in stroke[1..] { @drag(later) }
}

// A press on a dot takes hold of it, one on a leg bends it, and one anywhere else adds to the line.
fn Gesture.grip_at(edit self, press: Point) -> Grip {
  if @dot_near(press) is some(dot) { return :moving(dot) }
  if @bend_leg(press) is some(dot) { return :moving(dot) }
  @sketch.extend(@pen, press)
  :drawing(@sketch.line(@pen).size - 1)
}

fn Gesture.dot_near(self, press: Point) -> Dot? {
  pens: List<Pen> = if @pen is :red | :green { [:red, :green] } else { [@pen] }
  @sketch.dot_near(pens, press, @reach)
}

fn Gesture.bend_leg(edit self, press: Point) -> Dot? {
  if @pen != :route { return @sketch.bend(@pen, none, press, @reach / 2.0) }

  // A route that has reached her berth can only be bent, however far off the press is.
  reach = if @sketch.route.last() == @ship.berth { F64.infinity() } else { @reach / 2.0 }
  @sketch.bend(:route, @ship.anchorage, press, reach)
}

// The sketch that's left when the pointer is let go.
pub fn Gesture.finished(self) -> Sketch {
  var drawn = copy @sketch
  if @grip is :drawing(from) { drawn.tidy(@pen, from) }
  drawn.fit_route(@ship.anchorage, @ship.berth)

  // A stroke that comes to no route at all doesn't replace the one that she had.
  if @grip is :drawing(_) and @pen == :route and drawn.route.is_empty() { @before } else { drawn }
}

// Whether this stroke has added a whole leg or more to a line, and not just a dot.
pub fn Gesture.has_drawn(self, pen: Pen) -> Bool {
  @pen == pen and @grip is :drawing(from) and @sketch.line(pen).size > from + 1
}

// Whether a point is within a square of a waiting ship's middle.
fn is_amidships(ship: Ship, point: Point) -> Bool {
  line.distance(point, ship.anchorage) < F64(side)
}

// This takes in her bow and stern too. She lies heading east.
fn is_on_ship(ship: Ship, point: Point) -> Bool {
  (ahead, abeam) = (point.x - ship.anchorage.x, point.y - ship.anchorage.y)
  is_amidships(ship, point) or (2 * ahead.abs() <= ship.length and 2 * abeam.abs() <= ship.beam)
}

// Whether a stroke from a press on a ship has become more than a wobble.
fn leaves_ship(ship: Ship, press: Point, point: Point) -> Bool {
  line.distance(point, ship.anchorage) >= mooring_room and line.distance(point, press) >= tolerance
}
