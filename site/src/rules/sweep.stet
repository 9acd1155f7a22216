// What happens when a wire is towed over the seabed.
import ./grid { Square }
import ./seabed { Meters, Seabed }
import ./wire { Step }

// `steps` are the ones that the wire made cleanly. `snag` is the square whose peak then caught it.
pub data Sweep { depth: Meters, steps: List<Step>, snag: Square? }

pub spec fn catches(seabed: Seabed, square: Square, step: Step, depth: Meters) -> Bool {
  seabed.depth(square) <= depth * 10 and step.passes_over(seabed.peak_point(square))
}

pub spec fn is_clean(seabed: Seabed, steps: [Step], depth: Meters) -> Bool {
  every step in steps {
    every square: Square { not catches(seabed, square, step, depth) }
  }
}

pub fn run(seabed: Seabed, steps: [Step], depth: Meters) -> Sweep {
  // A sweep ends at its first snag, and only a snag ends it early.
  claim result.depth == depth and result.steps.is_prefix_of(steps)
  claim is_clean(seabed, result.steps, depth)
  claim match result.snag {
    some(rock) =>
      result.steps.size < steps.size and catches(seabed, rock, steps[result.steps.size], depth)
    none => result.steps == steps
  }

  // Of the rocks in that step, none is nearer to the wire than the one that's charted.
  claim if result.snag is some(rock) and steps.get(result.steps.size) is some(step) {
    every other: Square {
      if catches(seabed, other, step, depth) {
        step.from.gap_to(seabed.peak_point(rock)) <= step.from.gap_to(seabed.peak_point(other))
      }
    }
  }

  shoals = grid.all_squares().filter(square => not seabed.is_deeper_than(square, depth))
  for at, step in steps {
    caught = shoals.filter(square => step.passes_over(seabed.peak_point(square)))
    if caught.min_by(square => step.from.gap_to(seabed.peak_point(square))) is some(rock) {
      return Sweep { depth, steps: steps[..at], snag: rock }
    }
  }

  Sweep { depth, steps, snag: none }
}
