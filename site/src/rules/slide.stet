// Whether a triangle passes over a square while its corners move evenly along straight tracks.
import ./grid { Bounds, Point, Square }
import ./triangle { Blend, Place, Rectangle, Triangle, Vertex, overlap }

part proofs/slide

// A slide's time is cut into this many ticks. When the chart is magnified by as much, the triangle
// has whole coordinates at each of them.
const ticks = 1024
type Tick = Int where 0 <= it <= ticks

pub data Track { from: Point, to: Point }
pub data Slide { a: Track, b: Track, c: Track }

// Any instant of a slide, whether or not it's on a tick. The share that's over is gone / whole.
pub spec data Instant { gone: Int, whole: Int } where 0 <= gone <= whole and whole > 0

// Each part of the triangle goes evenly from where it starts to where it ends.
pub spec fn Slide.place(self, blend: Blend, instant: Instant) -> Place {
  start = Triangle.between(@a.from, @b.from, @c.from).place(blend)
  end = Triangle.between(@a.to, @b.to, @c.to).place(blend)
  Place {
    x: start.x * instant.whole + (end.x - start.x) * instant.gone,
    y: start.y * instant.whole + (end.y - start.y) * instant.gone,
    scale: start.scale * instant.whole,
  }
}

// Whether a place is within margin / 1024 of a unit of the bounds, both across and down.
pub spec fn is_within(place: Place, bounds: Bounds, margin: Int) -> Bool {
  (bounds.left * 1024 - margin) * place.scale
      <= place.x * 1024
      <= (bounds.right * 1024 + margin) * place.scale
    and (bounds.top * 1024 - margin) * place.scale
      <= place.y * 1024
      <= (bounds.bottom * 1024 + margin) * place.scale
}

pub spec fn Slide.comes_within(self, square: Square, margin: Int) -> Bool {
  opaque
  any blend: Blend {
    any instant: Instant { is_within(@place(blend, instant), square.bounds(), margin) }
  }
}

// The farthest that a corner goes, across or down.
pub fn Slide.travel(self) -> Int {
  claim 0 <= result <= 8192
  claim any track in [@a, @b, @c] {
    result == (track.to.x - track.from.x).abs() or result == (track.to.y - track.from.y).abs()
  }

  claim every track in [@a, @b, @c] {
    (track.to.x - track.from.x).abs() <= result and (track.to.y - track.from.y).abs() <= result
  }

  max(@a.travel(), max(@b.travel(), @c.travel()))
}

fn Track.travel(self) -> Int { max((@to.x - @from.x).abs(), (@to.y - @from.y).abs()) }

pub fn Slide.bounds(self) -> Bounds {
  claim every square: Square {
    if @comes_within(square, 0) { square.bounds().meets(result) }
  }

  bounds = Bounds.around(@a.from)
    .including(@b.from)
    .including(@c.from)
    .including(@a.to)
    .including(@b.to)
    .including(@c.to)
  proof stays_in_bounds(self, bounds)
  bounds
}

// A miss by less than a thousandth of the corners' travel may count as a touch.
pub fn Slide.passes_over(self, square: Square) -> Bool {
  claim if @comes_within(square, 0) { result }
  claim if result { @comes_within(square, @travel()) }

  @may_touch(square, 0, ticks)
}

// The triangle can't touch the square between these ticks unless it starts near enough to get
// there. If it does, each half of the time is looked at more closely.
fn Slide.may_touch(self, square: Square, first: Tick, last: Tick) -> Bool {
  require first < last
  decreases last - first
  claim if touches_between(self, square, first, last) { result }
  claim if result { @comes_within(square, @travel()) }

  reach = (last - first) * @travel()
  proof touching_starts_near(self, square, first, last)
  if not @at(first).meets(magnified(square, reach)) { return false }
  if last - first == 1 {
    proof near_at_tick(self, square, first)
    return true
  }

  middle = (first + last) / 2
  @may_touch(square, first, middle) or @may_touch(square, middle, last)
}

fn Slide.at(self, tick: Tick) -> Triangle {
  Triangle { a: @a.at(tick), b: @b.at(tick), c: @c.at(tick) }
}

fn Track.at(self, tick: Tick) -> Vertex {
  Vertex {
    x: @from.x * ticks + (@to.x - @from.x) * tick,
    y: @from.y * ticks + (@to.y - @from.y) * tick,
  }
}

fn magnified(square: Square, margin: Int) -> Rectangle {
  require 0 <= margin <= 8192 * ticks

  Bounds { left, top, right, bottom } = square.bounds()
  Rectangle {
    left: left * ticks - margin,
    top: top * ticks - margin,
    right: right * ticks + margin,
    bottom: bottom * ticks + margin,
  }
}
