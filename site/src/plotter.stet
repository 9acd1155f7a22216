// The player's pencil: the sketch, the settings for the next sweep, and the gesture in progress.
import extra/undo
import ./play
import ./rules/courses { Spread }
import ./rules/grid { Point }
import ./rules/seabed { Meters }
import ./rules/tow
import ./rules/wire
import ./sketch { Dot, Pen, Sketch }

pub var sketch = Sketch {}
pub var spread: Spread = 4
pub var depth: Meters = play.game.harbor.ships[0].draft
var history = undo.History<Sketch>.new(max_steps: 100)

// The launch that's being drawn for, while they have separate courses.
var launch = Pen.red

pub live ship = play.game.harbor.ships[0]
pub live pen: Pen = if @sketch.is_separate { @launch } else { :middle }
pub live courses = @sketch.courses(@spread)
pub live wires = @courses.wires()
pub live plan = play.game.plan(@courses)
pub live crossed = wire.crossed_squares(@plan.steps)

// What the sweep would burn if it didn't snag. It's none if the launches can't set out.
pub live cost: Int? = if @plan.steps.is_empty() { none } else { tow.cost(@plan.steps) }

pub live can_undo = not play.is_busy and @history.can_undo()
pub live can_clear = not @sketch.line(@pen).is_empty()

// `from` is the first point of the stroke that's being drawn.
type Grip = drawing(pen: Pen, from: Int) | moving(Dot)

// `before` is the sketch as it was when the pointer went down.
data Gesture { pointer: Int, grip: Grip, before: Sketch }

var gesture: Gesture? = none

// A press on a dot or a leg takes hold of it, and one anywhere else adds to the line.
pub fn press(pointer: Int, point: Point, reach: F64) {
  if @gesture is not none or play.is_busy { return }
  before = copy @sketch
  pens: List<Pen> = if @sketch.is_separate { [:red, :green] } else { [@pen] }
  held = @sketch.dot_near(pens, point, reach) else @sketch.bend(@pen, none, point, reach / 2.0)
  grip: Grip = if held is some(dot) { :moving(dot) } else { start_stroke(point) }
  @gesture = Gesture { pointer, grip, before }
}

fn start_stroke(point: Point) -> Grip {
  @sketch.extend(@pen, point)
  :drawing(@pen, @sketch.line(@pen).size - 1)
}

pub fn drag(pointer: Int, point: Point) {
  if @gesture?.pointer != pointer { return }
  match (@gesture else return).grip {
    :drawing(pen, _) => @sketch.extend(pen, point)
    :moving(dot) => @sketch.move(dot, point)
  }
}

pub fn release(pointer: Int) {
  if @gesture?.pointer != pointer { return }
  ended = @gesture.take() else return
  if ended.grip is :drawing(pen, from) {
    @sketch.tidy(pen, from)

    // Once red's course has been drawn in one stroke, green's is the next thing to draw.
    if pen == :red and @sketch.red.size > from + 1 and @sketch.green.is_empty() { @launch = :green }
  }

  if @sketch != ended.before { @history.record(ended.before) }
}

// Puts the sketch back as it was before the gesture in progress, if there is one.
pub fn cancel() {
  if @gesture.take() is some(ended) { @sketch = ended.before }
}

// Makes a change that Undo can take back.
fn change(make_change: fn(edit Sketch)) {
  cancel()
  var changed = copy @sketch
  make_change(edit changed)
  if changed != @sketch { @history.record(@sketch) }
  @sketch = changed
}

pub fn undo() {
  if @gesture is none { @history.undo(edit @sketch) } else { cancel() }
}

pub fn clear() { change(it => it.line(@pen).clear()) }

pub fn choose_pen(pen: Pen) {
  change(it => if pen == :middle { it.join(@spread) } else { it.separate(@spread) })
  if pen != :middle { @launch = pen }
}

pub fn set_spread(spread: Spread) { @spread = spread }
pub fn set_depth(depth: Meters) { @depth = depth }

// The courses are cleared for the next sweep, and Undo brings them back to try at another depth.
pub fn sweep() {
  if @gesture is none and play.give(:sweep(@courses, @depth)) {
    change(it => it.clear_courses())
    @launch = :red
  }
}
