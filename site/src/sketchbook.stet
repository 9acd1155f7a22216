// The lines that have been drawn in each harbor, which are kept in the browser between visits.
import json { Json }
import ./harbors/catalog { GameNumber }
import ./rules/grid { Point }
import ./sketch { Sketch }

// A harbor has one tow, and a route for each of its ships, which go by their names.
data Leaf { tow: Sketch = Sketch {}, routes: Map<Text, List<Point>> = Map() }

pub type Sketchbook { leaves: Map<Int, Leaf> = Map() }

pub Sketchbook is Json

pub fn Sketchbook.new() -> Sketchbook { Sketchbook {} }

pub fn Sketchbook.sketch(self, number: GameNumber, ship: Str) -> Sketch {
  leaf = @leaves.get(number) else return Sketch {}
  Sketch { ..leaf.tow, route: leaf.routes.get(ship) else [] }
}

// Only the part that has changed is saved, since another tab may have drawn the rest.
pub fn Sketchbook.keep(edit self, number: GameNumber, ship: Str, before: Sketch, after: Sketch) {
  claim if old @sketch(number, ship) == before { @sketch(number, ship) == after }

  // No other ship's route is touched, nor any other harbor's lines.
  claim every name: Text {
    if name != ship {
      @sketch(number, name).route == old @sketch(number, name).route
    }
  }

  claim every other: GameNumber {
    if other != number { @leaves.get(other) == old @leaves.get(other) }
  }

  edit leaf = @leaves.get_or_insert(number, Leaf {})
  if tow_of(after) != tow_of(before) { leaf.tow = tow_of(after) }
  if after.route != before.route { leaf.routes[ship] = after.route }
}

pub fn Sketchbook.erase(edit self, number: GameNumber) { _ = @leaves.swap_remove(number) }

fn tow_of(sketch: Sketch) -> Sketch { Sketch { ..sketch, route: [] } }
