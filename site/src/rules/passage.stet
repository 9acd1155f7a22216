// Whether a ship may take a route.
import ./chart { Chart }
import ./grid { Square }
import ./hull { Hull, Move, is_all_but_under, is_under, lists_each_once }
import ./seabed { Meters }
import ./ship { Load, heaviest_load, lightest_load }

// The positions that a ship's hull takes along her route, in order.
pub data Passage { draft: Meters, hulls: List<Hull> }

// She moves from each position to the next, and comes to rest in the last.
pub fn Passage.moves(self) -> List<Move> {
  claim result.size == @hulls.size
  claim every at, move in result {
    move.from == @hulls[at] and move.to == (@hulls.get(at + 1) else @hulls[at])
  }

  List.filled_by(@hulls.size, at => Move {
    from: @hulls[at],
    to: @hulls[min(at + 1, @hulls.size - 1)],
  })
}

pub spec fn is_proved(passage: Passage, chart: Chart) -> Bool {
  (every hull in passage.hulls { hull.is_on_chart() }) and every move in passage.moves() {
    every square: Square {
      if is_under(square, move) { chart.depth(square) >= passage.draft }
    }
  }
}

// This also asks for the squares that her hull misses by a hair.
pub spec fn is_clearly_proved(passage: Passage, chart: Chart) -> Bool {
  (every hull in passage.hulls { hull.is_on_chart() }) and every move in passage.moves() {
    every square: Square {
      if is_all_but_under(square, move) { chart.depth(square) >= passage.draft }
    }
  }
}

// `unproved` lists the squares under the hull that haven't been proved deep enough.
pub type Verdict = certified | unproved(List<Square>) | off_chart

pub fn Passage.judge(self, chart: Chart) -> Verdict {
  claim if result is :certified { is_proved(self, chart) }
  claim if is_clearly_proved(self, chart) { result is :certified }

  // A red square is one that she needs and hasn't got, and the page can count them.
  claim if result is :unproved(squares) {
    not squares.is_empty() and lists_each_once(squares) and every square in squares {
      chart.depth(square) < @draft and any move in @moves() { is_all_but_under(square, move) }
    }
  }

  // No such square is left unmarked.
  claim if result is :unproved(squares) {
    every move in @moves() {
      every square: Square {
        if is_under(square, move) and chart.depth(square) < @draft { squares.has(square) }
      }
    }
  }

  claim (result is :off_chart) == any hull in @hulls { not hull.is_on_chart() }

  if not @hulls.all(hull => hull.is_on_chart()) { return :off_chart }
  unproved = @squares().filter(square => chart.depth(square) < @draft)
  if unproved.is_empty() { :certified } else { :unproved(unproved) }
}

// The greatest load at which this passage would be certified, whatever its own draft is.
pub fn Passage.greatest_load(self, chart: Chart) -> Load? {
  claim every load: Load {
    is_certified = Passage { ..self, draft: load }.judge(chart) is :certified
    is_certified == (result is some(greatest) and load <= greatest)
  }

  if not @hulls.all(hull => hull.is_on_chart()) { return none }
  squares = @squares()
  for load in reverse lightest_load..heaviest_load + 1 {
    if squares.all(square => chart.depth(square) >= load) { return load }
  }

  none
}

pub fn Passage.squares(self) -> List<Square> { hull.squares_under(@moves()) }
