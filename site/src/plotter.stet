// The player's pencil: the sketch, the settings for the next order, and the gesture in progress.
import storage
import extra/undo
import ./play
import ./rules/courses { Spread }
import ./rules/grid { Point }
import ./rules/seabed { Meters }
import ./rules/ship { Load, Ship, lightest_load }
import ./sketch { Dot, Pen, Sketch, is_amidships, is_on_ship, leaves_ship }
import ./sketchbook { Sketchbook }

pub const shallowest_wire = 3
pub const deepest_wire = 12

pub table Job | label: Str {
  sweeping    | "Sweep a strip"
  piloting    | "Pilot the ship"
}

// `from` is the first point of the stroke that's being drawn. A stroke that's still `on_ship` is
// held back from the sketch, since it may turn out to be only a click.
type Grip = drawing(pen: Pen, from: Int) | moving(Dot) | on_ship(stroke: List<Point>, reach: F64)

// `before` is the sketch as it was when the pointer went down.
data Gesture { pointer: Int, grip: Grip, before: Sketch }

live book = storage.slot("sweep-the-harbor-lines", Sketchbook())

pub var job = Job.sweeping
pub var sketch = Sketch {}
pub var spread: Spread = 4
pub var depth: Meters = 7
var history = undo.History<Sketch>.new(max_steps: 100)
var gesture: Gesture? = none
var chosen_ship: Ship? = none
var chosen_load: Load = lightest_load

// The ship that the depth was last set for, so that opening a harbor isn't taken for turning to
// her.
var depth_set_for: Ship? = none

// The launch that's being drawn for, while they have separate courses.
var launch = Pen.red

// The ship that the player is working for. Once all of them are in, it's the deepest.
pub live ship: Ship = (play.game.waiting().first_where(it => it == @chosen_ship)
    else play.game.waiting().first())
  else play.game.harbor.ships[0]

// Only a charter's ship has a load. It's kept out of `ship`, so that moving it isn't taken for
// turning to another ship.
pub live load: Load? = if play.game.harbor.is_charter() { @chosen_load } else { none }
pub live draft = @ship.laden(@load).draft
pub live can_load = @load is not none and play.show is not some(:passage(_))

pub live pen: Pen = if @job == :piloting {
  :route
} else if @sketch.is_separate {
  @launch
} else {
  :middle
}

pub live is_drawing = @gesture is not none
pub live can_undo = play.takes_orders and @history.can_undo()
pub live can_clear = play.takes_orders and not @sketch.line(@pen).is_empty()

task open_sketch {
  restart on play.visits

  cancel()
  (@job, @launch, @chosen_ship, @chosen_load) = (:sweeping, :red, none, lightest_load)
  @sketch = saved_sketch()
  set_depth(play.voyage.last_pass_depth() else @ship.draft)
  @depth_set_for = @ship
}

task turn_to_next_ship {
  restart on @ship, play.visits

  cancel()
  @sketch.route = saved_sketch().route
  @history.clear()
  if @ship != @depth_set_for { (@depth, @depth_set_for) = (@ship.draft, @ship) }
}

fn saved_sketch() -> Sketch { @book.value.sketch(play.voyage.number, @ship.name) }

fn save_change_from(before: Sketch) {
  (number, name, after) = (play.voyage.number, copy @ship.name, copy @sketch)
  @book.change(it => it.keep(number, name, before, after))
}

// Ends a change that Undo can take back.
fn record_change_from(before: Sketch) {
  if @sketch == before { return }
  @history.record(before)
  save_change_from(before)
}

pub fn start_over() {
  number = play.voyage.number
  @book.change(it => it.erase(number))
  play.start_over()
}

// A button that's let go in another window is never reported.
task cancel_when_window_is_left {
  loop {
    await Window.wait_for(["blur"])
    cancel()
  }
}

pub fn press(pointer: Int, point: Point, reach: F64) {
  if @is_drawing or not play.takes_orders { return }
  before = copy @sketch
  grip: Grip = if @pen == :route and is_on_ship(@ship, point) {
    :on_ship([point], reach)
  } else {
    grip_at(point, reach)
  }

  @gesture = Gesture { pointer, grip, before }
}

// A press on a dot or a leg takes hold of it, and one anywhere else adds to the line.
fn grip_at(point: Point, reach: F64) -> Grip {
  if take_hold(point, reach) is some(dot) { :moving(dot) } else { start_stroke(point) }
}

fn take_hold(point: Point, reach: F64) -> Dot? {
  pens: List<Pen> = if @pen is :red | :green { [:red, :green] } else { [@pen] }
  if @sketch.dot_near(pens, point, reach) is some(dot) { return dot }
  if @pen != :route { return @sketch.bend(@pen, none, point, reach / 2.0) }

  // A drag from the ship starts her route again. One that has reached her berth can only be bent.
  if is_amidships(@ship, point) { @sketch.route.clear() }
  is_complete = @sketch.route.last() == @ship.berth
  @sketch.bend(
    :route,
    @ship.anchorage,
    point,
    if is_complete { F64.infinity() } else { reach / 2.0 },
  )
}

fn start_stroke(point: Point) -> Grip {
  @sketch.extend(@pen, point)
  :drawing(@pen, @sketch.line(@pen).size - 1)
}

pub fn drag(pointer: Int, point: Point) {
  if @gesture?.pointer != pointer { return }
  held = copy @gesture else return
  match held.grip {
    :drawing(pen, _) => @sketch.extend(pen, point)
    :moving(dot) => @sketch.move(dot, point)
    :on_ship(stroke, reach) => if leaves_ship(@ship, stroke[0], point) {
      @gesture = Gesture { ..held, grip: grip_at(stroke[0], reach) }
      for later in stroke[1..] + [point] { drag(pointer, later) }
    } else {
      @gesture = Gesture { ..held, grip: :on_ship(stroke + [point], reach) }
    }
  }
}

pub fn release(pointer: Int) {
  if @gesture?.pointer != pointer { return }
  ended = @gesture.take() else return
  if ended.grip is :drawing(pen, from) {
    @sketch.tidy(pen, from)

    // Once red's course has been drawn in one stroke, green's is the next thing to draw.
    if pen == :red and @sketch.red.size > from + 1 and @sketch.green.is_empty() { @launch = :green }
  }

  @sketch.fit_route(@ship.anchorage, @ship.berth)

  // A stroke that comes to no route at all doesn't replace the one that she had.
  if ended.grip is :drawing(:route, _) and @sketch.route.is_empty() { @sketch = ended.before }
  record_change_from(ended.before)
}

// The browser has taken this pointer away, as it does when it decides that a touch was a palm.
pub fn interrupt(pointer: Int) {
  if @gesture?.pointer == pointer { cancel() }
}

// This is a click that's made with the keyboard, under an id that no real pointer has.
pub fn add_point(point: Point) {
  keyboard = Int.min_value()
  press(keyboard, point, 0.0)
  release(keyboard)
}

// Puts the sketch back as it was before the gesture in progress, if there is one.
pub fn cancel() {
  if @gesture.take() is some(ended) { @sketch = ended.before }
}

// Makes a change that Undo can take back.
fn change(make_change: fn(edit Sketch)) {
  cancel()
  before = copy @sketch
  var changed = copy before
  make_change(edit changed)
  @sketch = changed
  record_change_from(before)
}

pub fn undo() {
  before = copy @sketch
  if @is_drawing {
    cancel()
  } else if @can_undo and @history.undo(edit @sketch) {
    save_change_from(before)
  }
}

pub fn clear() { change(it => it.line(@pen).clear()) }

pub fn choose_pen(pen: Pen) {
  change(it => if pen == :middle { it.join(@spread) } else { it.separate(@spread) })
  if pen != :middle { @launch = pen }
}

// Undo would otherwise change a line that isn't being shown.
pub fn choose_job(job: Job) {
  cancel()
  if job != @job { @history.clear() }
  @job = job
}

pub fn choose_ship(ship: Ship) { @chosen_ship = ship }
pub fn set_spread(spread: Int) { @spread = Spread.of(spread) else return }
pub fn set_depth(depth: Int) { @depth = depth.clamp(shallowest_wire, deepest_wire) }

pub fn set_load(load: Int) {
  if @can_load { @chosen_load = Load.of(load) else return }
}

// Gives the order that has been drawn. A sweep's courses are then cleared, and Undo brings them
// back to try at another depth.
pub fn go() {
  if @is_drawing { return }
  match @job {
    :sweeping => if play.give(play.voyage.tow_order(@sketch.courses(@spread), @depth)) {
      change(it => it.clear_courses())
      @launch = :red
    }
    :piloting => if @load is some(load) {
      _ = play.give(:sail_laden(load, @sketch.route))
    } else if play.game.harbor.ships.find(@ship) is some(index) {
      _ = play.give(:sail(index, @sketch.route))
    }
  }
}
