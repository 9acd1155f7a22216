// The courses that are drawn for the launches, and the wire that follows from them.
import json { Json }
import ./grid { Point, side }
import ./line { nearest_on_chart }
import ./wire { Wire }

// How many squares apart the launches keep when they run abreast.
pub type Spread = Int where 2 <= it <= 7

// Launches that are abreast run on either side of one line, with the red one to port.
pub type Courses =
  | abreast(middle: List<Point>, spread: Spread)
  | separate(red: List<Point>, green: List<Point>)

pub Courses is Json

const step_length = F64(side) / 4.0

// The wire's positions, from the start of the tow to its end.
pub fn Courses.wires(self) -> List<Wire> {
  match self {
    :abreast(middle, spread) => wires_abreast(middle, F64(spread * side) / 2.0)
    :separate(red, green) => wires_between(red, green)
  }
}

fn wires_abreast(middle: [Point], arm: F64) -> List<Wire> {
  line.with_swings(line.poses_along(middle, step_length, arm * 0.75)).map(pose => Wire {
    red: nearest_on_chart(pose.offset(0.0, -arm)),
    green: nearest_on_chart(pose.offset(0.0, arm)),
  })
}

// The launches set out together and finish together. One whose course is a single point stays
// there.
fn wires_between(red: [Point], green: [Point]) -> List<Wire> {
  parts = max(line.parts_needed(red, step_length), line.parts_needed(green, step_length))
  if parts == 0 or red.is_empty() or green.is_empty() { return [] }
  (reds, greens) = (line.divide(red, parts), line.divide(green, parts))
  List.filled_by(parts + 1, at => Wire {
    red: nearest_on_chart(reds[at]),
    green: nearest_on_chart(greens[at]),
  })
}
