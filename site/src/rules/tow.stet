// How much of a plotted tow the launches can make, and what it costs. It's given only the coast,
// so it can't depend on a hidden rock, and all of it can be shown to the player beforehand.
import ./grid { Point, side, squared_distance }
import ./seabed { Coast }
import ./shore { is_afloat, is_by_land, keeps_off_land }
import ./wire { Step, Wire }

// Setting the wire burns this many liters, and then each launch burns one for every square it runs.
pub const setting_cost = 10

// A tow begins by setting the wire, or by carrying on with one that's already down.
pub type Start = setting | carrying_on

pub fn Start.liters(self) -> Int {
  if self == :setting { setting_cost } else { 0 }
}

pub type Limit = land | wire_length | fuel

// `limit` says why the tow is shorter than what was plotted, if it is.
pub data Tow { start: Start, steps: List<Step>, limit: Limit? }

// Its first steps, or all of them if there's no `most`.
pub fn Tow.up_to(self, most: Size?) -> [Step] {
  claim result.is_prefix_of(@steps)
  claim result.size == if most is some(size) { min(size, @steps.size) } else { @steps.size }

  if most is some(size) and size < @steps.size { @steps[..size] } else { @steps }
}

pub fn plan(wires: [Wire], coast: Coast, fuel: Int, start: Start = :setting) -> Tow {
  spec plotted = wire.steps_between(wires)
  claim result.start == start
  claim result.steps.is_empty() or price(result.steps, start) <= fuel
  claim every step in result.steps { step.from.fits() and step.to.fits() }
  claim every step in result.steps {
    keeps_off_land(step.from, coast) and keeps_off_land(step.to, coast)
  }

  // The launches follow what was plotted, and stop short only for the reason that's given.
  claim result.steps.is_prefix_of(plotted)
  claim match result.limit {
    some(limit) => result.steps.size < plotted.size
      and forbids(limit, plotted[..result.steps.size + 1], coast, fuel, start)
    none => result.steps == plotted
  }

  // Any stop but for fuel is at a step that no tow could make.
  claim every step in result.steps { is_possible(step, coast) }
  claim if result.limit is some(:land | :wire_length) {
    not is_possible(plotted[result.steps.size], coast)
  }

  var steps = List<Step>(), run = 0
  for step in wire.steps_between(wires) {
    invariant run == steps.sum(distance_run)

    if not step.from.fits() or not step.to.fits() {
      return Tow { start, steps, limit: :wire_length }
    }

    if not is_afloat(step.from, coast) or not is_afloat(step.to, coast) {
      return Tow { start, steps, limit: :land }
    }

    run += distance_run(step)
    if liters_for(run, start) > fuel { return Tow { start, steps, limit: :fuel } }
    steps.push(step)
  }

  Tow { start, steps, limit: none }
}

// A tow that wasn't stopped by its fuel goes as far as any other along the same line.
pub proof fn only_fuel_holds_back(
  wires: [Wire],
  coast: Coast,
  fuel: Int,
  start: Start,
  other_fuel: Int,
  other_start: Start,
) {
  spec one = plan(wires, coast, fuel, start: start)
  spec other = plan(wires, coast, other_fuel, start: other_start)
  claim other.steps.is_prefix_of(one.steps)
    or (one.limit == :fuel and one.steps.is_prefix_of(other.steps))
}

spec fn is_possible(step: Step, coast: Coast) -> Bool {
  step.from.fits() and step.to.fits() and is_afloat(step.from, coast) and is_afloat(step.to, coast)
}

// Whether a limit rules out the last of these steps.
spec fn forbids(limit: Limit, steps: [Step], coast: Coast, fuel: Int, start: Start) -> Bool {
  last = steps.last() else return false
  match limit {
    :wire_length => not last.from.fits() or not last.to.fits()
    :land => is_by_land(last.from, coast) or is_by_land(last.to, coast)
    :fuel => price(steps, start) > fuel
  }
}

pub spec fn price(steps: [Step], start: Start) -> Int { start.liters() + running_price(steps) }
pub spec fn running_price(steps: [Step]) -> Int { steps.sum(distance_run).ceil_div(side) }

// Setting the wire burns 10 L and carrying on doesn't. Either way, each launch burns 1 L a square.
pub proof fn both_launches_pay(steps: [Step]) {
  spec red_run = steps.sum(step => distance(step.from.red, step.to.red))
  spec green_run = steps.sum(step => distance(step.from.green, step.to.green))
  claim price(steps, :setting) == 10 + (red_run + green_run).ceil_div(side)
  claim price(steps, :carrying_on) == (red_run + green_run).ceil_div(side)
}

pub fn cost(steps: [Step], start: Start) -> Int {
  claim result == price(steps, start)

  liters_for(steps.sum(distance_run), start)
}

pub proof fn stopping_early_costs_less(made: [Step], planned: [Step], start: Start) {
  require made.is_prefix_of(planned)
  claim 0 <= price(made, start) <= price(planned, start)
}

fn liters_for(run: Int, start: Start) -> Int { start.liters() + run.ceil_div(side) }

// How far the two launches go between them.
fn distance_run(step: Step) -> u16 {
  distance(step.from.red, step.to.red) + distance(step.from.green, step.to.green)
}

fn distance(from: Point, to: Point) -> u16 {
  // It's the nearest whole number to the true distance.
  claim Int(result) * (Int(result) - 1)
    <= squared_distance(from, to)
    <= Int(result) * (Int(result) + 1)

  u16(F64(squared_distance(from, to)).sqrt().round().to_int_clamped(0, 16_384))
}
