// Whether a ship may take a route.
import ./chart { Chart }
import ./grid { Square }
import ./hull { Hull, is_under }
import ./seabed { Meters }

// Every position that a ship's hull takes along her route.
pub data Passage { draft: Meters, hulls: List<Hull> }

pub spec fn is_proved(passage: Passage, chart: Chart) -> Bool {
  every hull in passage.hulls {
    hull.is_on_chart() and every square: Square {
      if is_under(square, hull) { chart.depth(square) >= passage.draft }
    }
  }
}

// `unproved` lists the squares under the hull that haven't been proved deep enough.
pub type Verdict = certified | unproved(List<Square>) | off_chart

pub fn Passage.judge(self, chart: Chart) -> Verdict {
  claim if result is :certified { is_proved(self, chart) }
  claim if result is :unproved(squares) {
    not squares.is_empty() and every square in squares { chart.depth(square) < @draft }
  }

  claim (result is :off_chart) == any hull in @hulls { not hull.is_on_chart() }

  if not @hulls.all(hull => hull.is_on_chart()) { return :off_chart }
  unproved = @squares().filter(square => chart.depth(square) < @draft)
  if unproved.is_empty() { :certified } else { :unproved(unproved) }
}

// Each square is listed once.
pub fn Passage.squares(self) -> List<Square> {
  claim every hull in @hulls {
    every square: Square {
      if is_under(square, hull) { result.has(square) }
    }
  }

  Set.of(@hulls.flat_map(hull => hull.squares())).keys()
}
