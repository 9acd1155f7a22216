// The lines that the player is drawing, before the launches or a ship follow them.
import ./rules/courses { Courses, Spread }
import ./rules/grid { Point, side }
import ./rules/line

// `middle` is the line that the launches run on either side of, and `route` is the ship's.
pub type Pen = middle | red | green | route

// A stroke or a dragged dot can't make a line longer than this, which is four times across the
// chart.
const longest_line = F64(4 * grid.width)

// A line that's drawn freehand is kept to within this much of where the pointer went.
pub const tolerance = F64(side) / 5.0

// A route has no dots this near to either of its ends.
pub const mooring_room = 1.25 * F64(side)

// The launches are abreast unless `is_separate`.
pub data Sketch {
  is_separate: Bool = false,
  middle: List<Point> = [],
  red: List<Point> = [],
  green: List<Point> = [],
  route: List<Point> = [],
}

pub fn Sketch.line(self, pen: Pen) -> edit List<Point> {
  match pen {
    :middle => @middle
    :red => @red
    :green => @green
    :route => @route
  }
}

pub fn Sketch.courses(self, spread: Spread) -> Courses {
  if @is_separate { :separate(@red, @green) } else { :abreast(@middle, spread) }
}

pub fn Sketch.clear_courses(edit self) {
  self = Sketch { is_separate: @is_separate, route: @route }
}

// Gives each launch its own course, starting from where it would have gone abreast.
pub fn Sketch.separate(edit self, spread: Spread) {
  if @is_separate { return }
  wires = @courses(spread).wires()
  @red = line.simplified(wires.map(wire => wire.red), tolerance)
  @green = line.simplified(wires.map(wire => wire.green), tolerance)
  (@is_separate, @middle) = (true, [])
}

// Puts the launches abreast again, on the line between their courses.
pub fn Sketch.join(edit self, spread: Spread) {
  if not @is_separate { return }
  between = @courses(spread).wires().map(wire => wire.middle())
  self = Sketch { middle: line.simplified(between, tolerance), route: @route }
}

// One of the dots at a line's corners.
pub data Dot { pen: Pen, at: Int }

pub fn Sketch.dot_near(self, pens: [Pen], point: Point, reach: F64) -> Dot? {
  var nearest: Dot? = none, least = reach
  for pen in pens {
    for at, corner in @line(pen) {
      distance = line.distance(corner, point)
      if distance <= least { (nearest, least) = (Dot { pen, at }, distance) }
    }
  }

  nearest
}

// Adds a corner to the nearest leg, if one is within reach. `start` is a point that the line begins
// from and that isn't a dot, such as a ship's anchorage.
pub fn Sketch.bend(edit self, pen: Pen, start: Point?, point: Point, reach: F64) -> Dot? {
  var nearest: Dot? = none, least = reach, before = start
  for at, corner in @line(pen) {
    if before is some(from) {
      distance =
        line.distance_to_leg(line.vector_of(point), line.vector_of(from), line.vector_of(corner))
      if distance <= least { (nearest, least) = (Dot { pen, at }, distance) }
    }

    before = corner
  }

  dot = try nearest
  @line(pen).insert(dot.at, point)
  dot
}

pub fn Sketch.move(edit self, dot: Dot, point: Point) {
  var moved = copy @line(dot.pen)
  moved[dot.at] = point
  @replace(dot.pen, moved)
}

// A point that's very near the line's end is left out, so that a shaky click adds only one.
pub fn Sketch.extend(edit self, pen: Pen, point: Point) {
  if @line(pen).last() is some(end) and line.distance(end, point) < tolerance { return }
  @replace(pen, @line(pen) + [point])
}

fn Sketch.replace(edit self, pen: Pen, take points: List<Point>) {
  if line.length(points) <= max(longest_line, line.length(@line(pen))) { @line(pen) = points }
}

// Thins out the points from `from` on, which were drawn freehand, to a few dots.
pub fn Sketch.tidy(edit self, pen: Pen, from: Int) {
  drawn = copy @line(pen)
  @line(pen) = drawn[..from] + line.simplified(drawn[from..], tolerance)
}

// Drops the dots that are near the anchorage, and ends the route at the berth if it ends near it.
// A large ship would otherwise swing right round for the sake of a small wobble.
pub fn Sketch.fit_route(edit self, anchorage: Point, berth: Point) {
  while @route.first() is some(first) and line.distance(first, anchorage) < mooring_room {
    _ = @route.remove(0)
  }

  size = @route.size
  while @route.last() is some(last) and line.distance(last, berth) < mooring_room {
    _ = @route.pop()
  }

  if @route.size < size { @route.push(berth) }
}
