// What happens when a wire is towed over the seabed.
import ./grid { Square }
import ./seabed { Meters, Seabed }
import ./wire { Step, fully_crosses }

// `steps` are the ones that the wire made cleanly. `snag` is the square whose peak then caught it.
pub data Sweep { depth: Meters, steps: List<Step>, snag: Square? }

pub spec fn catches(seabed: Seabed, square: Square, step: Step, depth: Meters) -> Bool {
  seabed.depth(square) <= depth * 10 and step.passes_over(seabed.peak_point(square))
}

pub spec fn is_clean(seabed: Seabed, steps: [Step], depth: Meters) -> Bool {
  every step in steps {
    every square: Square { not catches(seabed, square, step, depth) }
  }
}

pub fn run(seabed: Seabed, steps: [Step], depth: Meters) -> Sweep {
  // A sweep ends at its first snag, and only a snag ends it early.
  claim result.depth == depth and result.steps.is_prefix_of(steps)
  claim is_clean(seabed, result.steps, depth)
  claim match result.snag {
    some(rock) =>
      result.steps.size < steps.size and catches(seabed, rock, steps[result.steps.size], depth)
    none => result.steps == steps
  }

  // Of the rocks in that step, none is nearer to the wire than the one that's charted. A tie goes
  // to the northernmost, and then the westernmost.
  claim if result.snag is some(rock) and steps.get(result.steps.size) is some(step) {
    every other: Square {
      if catches(seabed, other, step, depth) {
        (step.from.gap_to(seabed.peak_point(rock)), rock.index)
          <= (step.from.gap_to(seabed.peak_point(other)), other.index)
      }
    }
  }

  shoals = grid.all_squares().filter(square => not seabed.is_deeper_than(square, depth))
  for at, step in steps {
    caught = shoals.filter(square => step.passes_over(seabed.peak_point(square)))
    nearest = caught.min_by(square => (step.from.gap_to(seabed.peak_point(square)), square.index))
    if nearest is some(rock) { return Sweep { depth, steps: steps[..at], snag: rock } }
  }

  Sweep { depth, steps, snag: none }
}

// A sweep along the first part of a tow finds nothing that one along all of it doesn't.
pub proof fn part_finds_no_more(seabed: Seabed, part: [Step], whole: [Step], depth: Meters) {
  require part.is_prefix_of(whole)

  spec (shorter, longer) = (run(seabed, part, depth), run(seabed, whole, depth))
  claim shorter.steps.is_prefix_of(longer.steps)
  claim shorter.snag is none or shorter.snag == longer.snag
  claim every square: Square {
    if fully_crosses(shorter.steps, square) { fully_crosses(longer.steps, square) }
  }
}
