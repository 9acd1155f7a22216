// Why looking at a sliding triangle only on its ticks tells where it goes between them.
part of slide

spec fn is_between(instant: Instant, first: Tick, last: Tick) -> Bool {
  first * instant.whole <= instant.gone * ticks <= last * instant.whole
}

spec fn touches_at(slide: Slide, square: Square, blend: Blend, instant: Instant) -> Bool {
  is_within(slide.place(blend, instant), square.bounds(), 0)
}

spec fn touches_between(slide: Slide, square: Square, first: Tick, last: Tick) -> Bool {
  any blend: Blend {
    any instant: Instant {
      is_between(instant, first, last) and touches_at(slide, square, blend, instant)
    }
  }
}

proof fn touching_starts_near(slide: Slide, square: Square, first: Tick, last: Tick) {
  require first < last
  claim if touches_between(slide, square, first, last) {
    overlap(slide.at(first), magnified(square, (last - first) * slide.travel()))
  }

  prove every blend: Blend {
    every instant: Instant {
      if is_between(instant, first, last) and touches_at(slide, square, blend, instant) {
        overlap(slide.at(first), magnified(square, (last - first) * slide.travel()))
      }
    }
  } by {
    part_starts_near(slide, square, first, last, blend, instant)
  }
}

proof fn part_starts_near(
  slide: Slide,
  square: Square,
  first: Tick,
  last: Tick,
  blend: Blend,
  instant: Instant,
) {
  require first < last, is_between(instant, first, last), touches_at(slide, square, blend, instant)
  claim overlap(slide.at(first), magnified(square, (last - first) * slide.travel()))

  start = Triangle.between(slide.a.from, slide.b.from, slide.c.from).place(blend)
  end = Triangle.between(slide.a.to, slide.b.to, slide.c.to).place(blend)
  (bounds, travel) = (square.bounds(), slide.travel())
  blend_travels_less(
    blend,
    slide.a.to.x - slide.a.from.x,
    slide.b.to.x - slide.b.from.x,
    slide.c.to.x - slide.c.from.x,
    travel,
  )
  blend_travels_less(
    blend,
    slide.a.to.y - slide.a.from.y,
    slide.b.to.y - slide.b.from.y,
    slide.c.to.y - slide.c.from.y,
    travel,
  )
  was_near(
    start.x,
    end.x - start.x,
    start.scale,
    bounds.left,
    bounds.right,
    travel,
    first,
    last,
    instant,
  )
  was_near(
    start.y,
    end.y - start.y,
    start.scale,
    bounds.top,
    bounds.bottom,
    travel,
    first,
    last,
    instant,
  )
  place_on_tick(slide, blend, first)
}

// No part of a triangle goes farther than its corners do.
proof fn blend_travels_less(blend: Blend, a: Int, b: Int, c: Int, travel: Int) {
  require -travel <= a <= travel, -travel <= b <= travel, -travel <= c <= travel
  claim (blend.a * a + blend.b * b + blend.c * c).abs() <= travel * (blend.a + blend.b + blend.c)
}

// This is about one coordinate of one part, which is start / scale and then changes by run / scale.
proof fn was_near(
  start: Int,
  run: Int,
  scale: Int,
  low: Int,
  high: Int,
  travel: Int,
  first: Tick,
  last: Tick,
  instant: Instant,
) {
  require run.abs() <= travel * scale, is_between(instant, first, last)
  require low * scale * instant.whole
    <= start * instant.whole + run * instant.gone
    <= high * scale * instant.whole
  claim (low * ticks - (last - first) * travel) * scale <= start * ticks + run * first
  claim start * ticks + run * first <= (high * ticks + (last - first) * travel) * scale

  since = instant.gone * ticks - first * instant.whole
  mul_monotonic(-run, travel * scale, since)
  mul_monotonic(since, (last - first) * instant.whole, travel * scale)
}

proof fn place_on_tick(slide: Slide, blend: Blend, tick: Tick) {
  spec place = slide.place(blend, Instant { gone: tick, whole: ticks })
  spec magnified_place = slide.at(tick).place(blend)
  claim magnified_place.x == place.x
    and magnified_place.y == place.y
    and magnified_place.scale * ticks == place.scale
}

proof fn near_at_tick(slide: Slide, square: Square, tick: Tick) {
  require overlap(slide.at(tick), magnified(square, slide.travel()))
  claim slide.comes_within(square, slide.travel())

  prove every blend: Blend {
    if magnified(square, slide.travel()).holds(slide.at(tick).place(blend)) {
      slide.comes_within(square, slide.travel())
    }
  } by {
    place_on_tick(slide, blend, tick)
  }
}

spec fn has_tracks(bounds: Bounds, slide: Slide) -> Bool {
  bounds.has(slide.a.from)
    and bounds.has(slide.b.from)
    and bounds.has(slide.c.from)
    and bounds.has(slide.a.to)
    and bounds.has(slide.b.to)
    and bounds.has(slide.c.to)
}

proof fn stays_in_bounds(slide: Slide, bounds: Bounds) {
  require has_tracks(bounds, slide)
  claim every square: Square {
    if slide.comes_within(square, 0) { square.bounds().meets(bounds) }
  } by {
    prove every blend: Blend {
      every instant: Instant {
        if touches_at(slide, square, blend, instant) { square.bounds().meets(bounds) }
      }
    } by {
      part_stays_in_bounds(slide, bounds, blend, instant)
    }
  }
}

proof fn part_stays_in_bounds(slide: Slide, bounds: Bounds, blend: Blend, instant: Instant) {
  require has_tracks(bounds, slide)
  claim is_within(slide.place(blend, instant), bounds, 0) and slide.place(blend, instant).scale > 0

  start = Triangle.between(slide.a.from, slide.b.from, slide.c.from).place(blend)
  end = Triangle.between(slide.a.to, slide.b.to, slide.c.to).place(blend)
  stays_between(start.x, end.x, bounds.left * start.scale, bounds.right * start.scale, instant)
  stays_between(start.y, end.y, bounds.top * start.scale, bounds.bottom * start.scale, instant)
}

proof fn stays_between(start: Int, end: Int, low: Int, high: Int, instant: Instant) {
  require low <= start <= high, low <= end <= high
  claim low * instant.whole
    <= start * instant.whole + (end - start) * instant.gone
    <= high * instant.whole
}
