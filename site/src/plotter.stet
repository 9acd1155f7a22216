// The player's pencil: which line it's drawing, and the gesture in progress.
import ./choices
import ./gesture { Gesture }
import ./lines
import ./play
import ./rules/grid { Point }
import ./sketch { Pen, Sketch }

pub table Job | label: Str {
  sweeping    | "Sweep a strip"
  piloting    | "Pilot the ship"
}

pub var job = Job.sweeping
var gesture: Gesture? = none

// The launch that's being drawn for, while they have separate courses.
var launch = Pen.red

// This is the sketch to show. A gesture works on its own copy, so to cancel one is just to drop it.
pub live sketch = @gesture?.sketch else lines.sketch

pub live pen: Pen = if @job == :piloting {
  :route
} else if @sketch.is_separate {
  @launch
} else {
  :middle
}

pub live is_drawing = @gesture is not none
pub live can_clear = play.takes_orders and not @sketch.line(@pen).is_empty()

task begin_visit {
  restart on play.visits

  (@job, @launch) = (:sweeping, :red)
}

// The gesture was on lines that have now been put away.
task cancel_when_lines_are_swapped {
  restart on play.visits, choices.ship

  cancel()
}

// A button that's let go in another window is never reported.
task cancel_when_window_is_left {
  loop {
    await Window.wait_for(["blur"])
    cancel()
  }
}

pub fn press(pointer: Int, point: Point, reach: F64) {
  if @is_drawing or not play.takes_orders { return }
  @gesture = Gesture(pointer, lines.sketch, @pen, choices.ship, point, reach)
}

pub fn drag(pointer: Int, point: Point) {
  if @gesture?.pointer != pointer { return }
  if edit @gesture is some(held) { held.drag(point) }
}

pub fn release(pointer: Int) {
  if @gesture?.pointer != pointer { return }
  ended = @gesture.take() else return
  lines.change_to(ended.finished())

  // Once red's course has been drawn in one stroke, green's is the next thing to draw.
  if ended.has_drawn(:red) and lines.sketch.green.is_empty() { @launch = :green }
}

// The browser has taken this pointer away, as it does when it decides that a touch was a palm.
pub fn interrupt(pointer: Int) {
  if @gesture?.pointer == pointer { cancel() }
}

// This is a click that's made with the keyboard, under an id that no real pointer has.
pub fn add_point(point: Point) {
  keyboard = Int.min_value()
  press(keyboard, point, 0.0)
  release(keyboard)
}

pub fn cancel() { @gesture = none }

// Makes a change that Undo can take back.
fn change(make_change: fn(edit Sketch)) {
  cancel()
  var changed = copy lines.sketch
  make_change(edit changed)
  lines.change_to(changed)
}

pub fn undo() {
  if @is_drawing { cancel() } else { lines.undo() }
}

pub fn clear() { change(it => it.line(@pen).clear()) }

pub fn clear_courses() {
  change(it => it.clear_courses())
  @launch = :red
}

pub fn choose_pen(pen: Pen) {
  change(it => if pen == :middle { it.join(choices.spread) } else { it.separate(choices.spread) })
  if pen != :middle { @launch = pen }
}

// Undo would otherwise change a line that isn't being shown.
pub fn choose_job(job: Job) {
  cancel()
  if job != @job { lines.forget_history() }
  @job = job
}
