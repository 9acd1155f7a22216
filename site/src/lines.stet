// The lines that have been drawn for this harbor and this ship. Each change is saved at once, and
// Undo can take it back.
import storage
import extra/undo
import ./choices
import ./play
import ./sketch { Sketch }
import ./sketchbook { Sketchbook }

live book = storage.slot("sweep-the-harbor-lines", Sketchbook())

pub var sketch = Sketch {}
var history = undo.History<Sketch>.new(max_steps: 100)

pub live can_undo = play.takes_orders and @history.can_undo()

task open_sketch {
  restart on play.visits

  @sketch = saved_sketch()
  forget_history()
}

task open_route {
  restart on choices.ship

  @sketch.route = saved_sketch().route
  forget_history()
}

pub fn change_to(changed: Sketch) {
  if changed == @sketch { return }
  before = replace(edit @sketch, changed)
  @history.record(before)
  save_change_from(before)
}

pub fn undo() {
  before = copy @sketch
  if @can_undo and @history.undo(edit @sketch) { save_change_from(before) }
}

pub fn forget_history() { @history.clear() }

// Wipes this harbor's saved lines, for every ship.
pub fn erase_saved() {
  number = play.voyage.number
  @book.change(it => it.erase(number))
}

fn saved_sketch() -> Sketch { @book.value.sketch(play.voyage.number, choices.ship.name) }

fn save_change_from(before: Sketch) {
  (number, name, after) = (play.voyage.number, copy choices.ship.name, copy @sketch)
  @book.change(it => it.keep(number, name, before, after))
}
