// Where each charted rock's depth is written.
import math { tau }
import ../rules/grid { Bounds, Point, Square, squared_distance, turn }
import ../rules/harbor { Harbor }
import ../rules/line { Vector, nearest_point, vector, vector_of }
import ../rules/seabed { Seabed }
import ../words
import ./frame { Frame }

// These are in the grid's units. A mark's radius takes in its dotted ring.
const mark_radius = 25
pub const font_size = 34.0
const gaps = [12, 44, 84, 132]

// Sixteenths of a turn from straight up on the screen, with the plainest first.
const bearings = [0, 8, 4, 12, 2, 14, 6, 10, 1, 15, 7, 9, 3, 13, 5, 11]

// `box` holds the text and its halo. A leader runs from `rim`, on the rock's mark, to `tip`, which
// is just inside the box. `gap` is the room between the mark and the box.
pub data Figure {
  rock: Square,
  text: Text,
  center: Point,
  box: Bounds,
  rim: Point,
  tip: Point,
  gap: Int,
}

// Each rock in turn takes the best place that's free. If there's none, it gets no figure.
pub fn place(rocks: [Square], harbor: Harbor, frame: Frame) -> List<Figure> {
  // No figure touches another, or any rock's mark.
  claim every later in 0..result.size {
    every earlier in 0..later { are_apart(result[earlier].box, result[later].box) }
  }

  claim every figure in result {
    every rock in rocks {
      are_apart(figure.box, mark_round(harbor.seabed.peak_point(rock)))
    }
  }

  peaks = rocks.map(rock => harbor.seabed.peak_point(rock))
  soundings = harbor.soundings_without(rocks)
  var placed = List<Figure>()
  for rock in rocks {
    peak = harbor.seabed.peak_point(rock)
    best_first =
      choices(rock, harbor.seabed, frame).sorted_by(figure => figure.cost(peak, peaks, soundings))

    placed.push(
      best_first.first_where(figure => {
        figure.is_on_chart()
          and peaks.all(other => not figure.box.meets(mark_round(other)))
          and placed.all(other => not other.box.meets(figure.box))
          and peaks.all(other => other == peak or not figure.leads_over(other))
          and placed.all(other => not figure.tangles_with(other))
      }) else continue
    )
  }

  placed
}

spec fn are_apart(one: Bounds, other: Bounds) -> Bool {
  one.right < other.left
    or other.right < one.left
    or one.bottom < other.top
    or other.bottom < one.top
}

// The places round a rock, from the nearest out.
fn choices(rock: Square, seabed: Seabed, frame: Frame) -> List<Figure> {
  (peak, text) = (seabed.peak_point(rock), words.depth(seabed.depth(rock)))
  half = half_size(text, frame)
  var found = List<Figure>()
  for gap in gaps {
    reach = half + vector(1.0, 1.0) * F64(mark_radius + gap)
    for bearing in bearings {
      angle = F64(bearing) * tau / 16.0
      way = frame.way(angle.sin(), -angle.cos())
      center = vector_of(peak) + way / way.over(reach).max_abs_component()
      found.push(Figure {
        rock,
        text,
        center: nearest_point(center),
        box: Bounds.around(nearest_point(center - half)).including(nearest_point(center + half)),
        rim: nearest_point(vector_of(peak) + way * F64(mark_radius)),
        tip: nearest_point(center - way * 0.8 / way.over(half).max_abs_component()),
        gap,
      })
    }
  }

  found
}

// The font is the system's, so this allows for one as wide as Verdana Bold.
fn half_size(text: Str, frame: Frame) -> Vector {
  ems = vector(0.72 * F64(text.size - 1) + 0.38, 0.8)
  half = (ems * font_size / 2.0 + vector(7.0, 7.0)) * frame.text_scale()
  if frame.is_turned() { vector(half.y, half.x) } else { half }
}

fn mark_round(peak: Point) -> Bounds {
  // A box that misses this has no point in the ring that's drawn, whose outer radius is 25.
  claim every point: Point {
    if (point.x - peak.x).abs() <= 25 and (point.y - peak.y).abs() <= 25 { result.has(point) }
  }

  Bounds {
    left: peak.x - mark_radius,
    top: peak.y - mark_radius,
    right: peak.x + mark_radius,
    bottom: peak.y + mark_radius,
  }
}

fn Figure.is_on_chart(self) -> Bool {
  0 <= @box.left and @box.right <= grid.width and 0 <= @box.top and @box.bottom <= grid.height
}

// Near is best, but it's worth going a little further to avoid being nearer to another rock, or
// covering a sounding.
fn Figure.cost(self, own: Point, peaks: [Point], soundings: [Square]) -> Int {
  is_astray = peaks.any(peak => squared_distance(@center, peak) < squared_distance(@center, own))
  is_in_the_way = soundings.any(square => @box.meets(square.bounds()))
  @gap + (if is_astray { 80 } else { 0 }) + (if is_in_the_way { 50 } else { 0 })
}

// Whether the leader touches the mark at `peak`.
fn Figure.leads_over(self, peak: Point) -> Bool {
  (leader, offset) = (vector_of(@tip) - vector_of(@rim), vector_of(peak) - vector_of(@rim))
  along = (offset.dot(leader) / leader.length_squared()).clamp(0.0, 1.0)
  (offset - leader * along).length() < F64(mark_radius)
}

// Whether either's leader crosses the other's leader or its text.
fn Figure.tangles_with(self, other: Figure) -> Bool {
  @crosses(other.rim, other.tip) or @enters(other.box) or other.enters(@box)
}

fn Figure.crosses(self, from: Point, to: Point) -> Bool {
  turn(@rim, @tip, from) * turn(@rim, @tip, to) < 0
    and turn(from, to, @rim) * turn(from, to, @tip) < 0
}

// A leader never starts or ends in another's box, so to pass through one it must cross a diagonal.
fn Figure.enters(self, box: Bounds) -> Bool {
  @crosses(Point { x: box.left, y: box.top }, Point { x: box.right, y: box.bottom })
    or @crosses(Point { x: box.left, y: box.bottom }, Point { x: box.right, y: box.top })
}
