// The player's pencil: the sketch, the settings for the next order, and the gesture in progress.
import storage
import extra/undo
import ./choices
import ./gesture { Gesture }
import ./play
import ./rules/grid { Point }
import ./sketch { Pen, Sketch }
import ./sketchbook { Sketchbook }

pub table Job | label: Str {
  sweeping    | "Sweep a strip"
  piloting    | "Pilot the ship"
}

live book = storage.slot("sweep-the-harbor-lines", Sketchbook())

pub var job = Job.sweeping
var kept = Sketch {}
var history = undo.History<Sketch>.new(max_steps: 100)
var gesture: Gesture? = none

// The launch that's being drawn for, while they have separate courses.
var launch = Pen.red

// A gesture works on its own copy of the sketch, so to cancel it is just to drop it.
pub live sketch = @gesture?.sketch else @kept

pub live pen: Pen = if @job == :piloting {
  :route
} else if @sketch.is_separate {
  @launch
} else {
  :middle
}

pub live is_drawing = @gesture is not none
pub live can_undo = play.takes_orders and @history.can_undo()
pub live can_clear = play.takes_orders and not @sketch.line(@pen).is_empty()

task open_sketch {
  restart on play.visits

  cancel()
  (@job, @launch) = (:sweeping, :red)
  @kept = saved_sketch()
  @history.clear()
}

task turn_to_next_ship {
  restart on choices.ship

  cancel()
  @kept.route = saved_sketch().route
  @history.clear()
}

fn saved_sketch() -> Sketch { @book.value.sketch(play.voyage.number, choices.ship.name) }

fn save_change_from(before: Sketch) {
  (number, name, after) = (play.voyage.number, copy choices.ship.name, copy @kept)
  @book.change(it => it.keep(number, name, before, after))
}

// Ends a change that Undo can take back.
fn keep(changed: Sketch) {
  if changed == @kept { return }
  before = replace(edit @kept, changed)
  @history.record(before)
  save_change_from(before)
}

pub fn start_over() {
  number = play.voyage.number
  @book.change(it => it.erase(number))
  play.start_over()
}

// A button that's let go in another window is never reported.
task cancel_when_window_is_left {
  loop {
    await Window.wait_for(["blur"])
    cancel()
  }
}

pub fn press(pointer: Int, point: Point, reach: F64) {
  if @is_drawing or not play.takes_orders { return }
  @gesture = Gesture(pointer, @kept, @pen, choices.ship, point, reach)
}

pub fn drag(pointer: Int, point: Point) {
  if @gesture?.pointer != pointer { return }
  if edit @gesture is some(held) { held.drag(point) }
}

pub fn release(pointer: Int) {
  if @gesture?.pointer != pointer { return }
  ended = @gesture.take() else return
  keep(ended.finished())

  // Once red's course has been drawn in one stroke, green's is the next thing to draw.
  if ended.has_drawn(:red) and @kept.green.is_empty() { @launch = :green }
}

// The browser has taken this pointer away, as it does when it decides that a touch was a palm.
pub fn interrupt(pointer: Int) {
  if @gesture?.pointer == pointer { cancel() }
}

// This is a click that's made with the keyboard, under an id that no real pointer has.
pub fn add_point(point: Point) {
  keyboard = Int.min_value()
  press(keyboard, point, 0.0)
  release(keyboard)
}

// Puts the sketch back as it was before the gesture in progress, if there is one.
pub fn cancel() { @gesture = none }

// Makes a change that Undo can take back.
fn change(make_change: fn(edit Sketch)) {
  cancel()
  var changed = copy @kept
  make_change(edit changed)
  keep(changed)
}

pub fn undo() {
  before = copy @kept
  if @is_drawing {
    cancel()
  } else if @can_undo and @history.undo(edit @kept) {
    save_change_from(before)
  }
}

pub fn clear() { change(it => it.line(@pen).clear()) }

pub fn choose_pen(pen: Pen) {
  change(it => if pen == :middle { it.join(choices.spread) } else { it.separate(choices.spread) })
  if pen != :middle { @launch = pen }
}

// Undo would otherwise change a line that isn't being shown.
pub fn choose_job(job: Job) {
  cancel()
  if job != @job { @history.clear() }
  @job = job
}

// Gives the order that has been drawn. A sweep's courses are then cleared, and Undo brings them
// back to try at another depth.
pub fn go() {
  if @is_drawing { return }
  match @job {
    :sweeping => if play.give(
      play.voyage.tow_order(@sketch.courses(choices.spread), choices.depth)
    ) {
      change(it => it.clear_courses())
      @launch = :red
    }
    :piloting => if choices.load is some(load) {
      _ = play.give(:sail_laden(load, @sketch.route))
    } else if play.game.harbor.ships.find(choices.ship) is some(index) {
      _ = play.give(:sail(index, @sketch.route))
    }
  }
}
