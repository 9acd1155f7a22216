// The squares that lie under a ship's hull as she moves.
import ./grid { Point, Square }
import ./slide { Slide, Track }

// The outline of a hull in one position. Its five corners go clockwise from her port quarter.
pub data Hull { corners: List<Point> } where corners.size == 5

pub fn Hull.is_on_chart(self) -> Bool { @corners.all(corner => corner.is_on_chart()) }

// From one position to the next, each corner goes evenly along a straight track.
pub data Move { from: Hull, to: Hull }

// The hull is cut into three triangles, which fan out from its first corner.
pub fn Move.slides(self) -> [Slide; 3] {
  claim every at, slide in result {
    slide.a == Track { from: @from.corners[0], to: @to.corners[0] }
      and slide.b == Track { from: @from.corners[at + 1], to: @to.corners[at + 1] }
      and slide.c == Track { from: @from.corners[at + 2], to: @to.corners[at + 2] }
  }

  [@slide(1, 2), @slide(2, 3), @slide(3, 4)]
}

fn Move.slide(self, second: Size, third: Size) -> Slide {
  require second < 5, third < 5

  Slide { a: @track(0), b: @track(second), c: @track(third) }
}

fn Move.track(self, corner: Size) -> Track {
  require corner < 5

  Track { from: @from.corners[corner], to: @to.corners[corner] }
}

// A square is under a hull if they have any place in common, at any instant of its move.
pub spec fn is_under(square: Square, move: Move) -> Bool {
  any slide in move.slides() { slide.comes_within(square, 0) }
}

// It's all but under if the hull misses it by no more than 1/1024 of the distance that a corner
// goes.
pub spec fn is_all_but_under(square: Square, move: Move) -> Bool {
  any slide in move.slides() { slide.comes_within(square, slide.travel()) }
}

pub spec fn lists_each_once(squares: [Square]) -> Bool {
  every later in 0..squares.size {
    every earlier in 0..later { squares[earlier] != squares[later] }
  }
}

pub fn squares_under(moves: [Move]) -> List<Square> {
  claim lists_each_once(result)
  claim every move in moves {
    every square: Square {
      if is_under(square, move) { result.has(square) }
    }
  }

  claim every square in result {
    any move in moves { is_all_but_under(square, move) }
  }

  var found = Set<Square>()
  for move in moves { move.add_squares(edit found) }
  found.keys()
}

// Most of the squares near a move were under the one before, and needn't be looked at again.
fn Move.add_squares(self, edit found: Set<Square>) {
  claim every square: Square {
    if (old found).has(square) or is_under(square, self) { found.has(square) }
  }

  claim every square: Square {
    if found.has(square) { (old found).has(square) or is_all_but_under(square, self) }
  }

  slides = @slides()
  bounds = slides[0].bounds().joining(slides[1].bounds()).joining(slides[2].bounds())
  nearby = grid.squares_meeting(bounds)

  for at, square in nearby {
    invariant every earlier in nearby[..at] {
      if is_under(earlier, self) { found.has(earlier) }
    }

    if not found.has(square) and slides.any(slide => slide.passes_over(square)) {
      found.add(square)
    }
  }
}
