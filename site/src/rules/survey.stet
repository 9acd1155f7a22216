// The sweeps that have been made in a harbor, and the chart that they add up to.
import ./chart { Chart }
import ./grid { Square }
import ./seabed { Meters, Seabed }
import ./sweep { Sweep, is_clean }
import ./wire { Step, fully_crosses, reaches }

pub type Survey {
  pub readonly seabed: Seabed,
  pub readonly sweeps: List<Sweep>,
  pub readonly chart: Chart,
}
  // Each square records the greatest depth at which a wire has fully crossed it.
  claim every square: Square { records_greatest(@chart, @sweeps, square) }
  // No sweep includes anything from its first snag on.
  claim every made in @sweeps { is_clean(@seabed, made.steps, made.depth) }
  // The chart never promises water that isn't there.
  claim every square: Square {
    @chart.depth(square) == 0 or @seabed.depth(square) > @chart.depth(square) * 10
  }

spec fn records_greatest(chart: Chart, sweeps: [Sweep], square: Square) -> Bool {
  depth = chart.depth(square)
  none_deeper = every made in sweeps {
    if fully_crosses(made.steps, square) { made.depth <= depth }
  }

  one_as_deep = any made in sweeps { fully_crosses(made.steps, square) and made.depth == depth }
  none_deeper and (depth == 0 or one_as_deep)
}

pub fn Survey.new(take seabed: Seabed) -> Survey {
  claim result.sweeps.is_empty() and result.seabed == seabed

  Survey { seabed, sweeps: [], chart: Chart() }
}

pub fn Survey.sweep(edit self, steps: [Step], depth: Meters) -> Sweep {
  claim result == sweep.run(@seabed, steps, depth)
  claim @sweeps == old @sweeps + [result] and @seabed == old @seabed
  claim every square: Square { @chart.depth(square) >= old @chart.depth(square) }

  made = sweep.run(@seabed, steps, depth)
  prove every square: Square {
    if fully_crosses(made.steps, square) { @seabed.depth(square) > depth * 10 }
  } by {
    crossed_cleanly_is_deep(@seabed, made.steps, depth, square)
  }

  @chart.record(wire.crossed_squares(made.steps), depth)
  @sweeps.push(made)
  made
}

// The squares that a wire has snagged on, each once.
pub fn Survey.rocks(self) -> List<Square> {
  claim every square: Square {
    result.has(square) == any made in @sweeps { made.snag == square }
  }

  Set.of(@sweeps.filter_map(made => made.snag)).keys()
}

// A wire that crosses all of a square passes over its peak, so the peak must be below the wire.
proof fn crossed_cleanly_is_deep(seabed: Seabed, steps: [Step], depth: Meters, square: Square) {
  require is_clean(seabed, steps, depth) and fully_crosses(steps, square)
  claim seabed.depth(square) > depth * 10

  prove reaches(steps, seabed.peak_point(square))
}
