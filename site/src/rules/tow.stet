// How much of a plotted tow the launches can make, and what it costs. It's given only the coast,
// so it can't depend on a hidden rock, and all of it can be shown to the player beforehand.
import ./grid { Point, side, squared_distance }
import ./seabed { Coast }
import ./shore { is_afloat, is_by_land, keeps_off_land }
import ./wire { Step, Wire }

// Setting the wire burns this many liters, and then each launch burns one for every square it runs.
pub const setting_cost = 10

pub type Limit = land | wire_length | fuel

// `limit` says why the tow is shorter than what was plotted, if it is.
pub data Tow { steps: List<Step>, limit: Limit? }

pub fn plan(wires: [Wire], coast: Coast, fuel: Int) -> Tow {
  spec plotted = wire.steps_between(wires)
  claim result.steps.is_empty() or price(result.steps) <= fuel
  claim every step in result.steps { step.from.fits() and step.to.fits() }
  claim every step in result.steps {
    keeps_off_land(step.from, coast) and keeps_off_land(step.to, coast)
  }

  // The launches follow what was plotted, and stop short only for the reason that's given.
  claim result.steps.is_prefix_of(plotted)
  claim match result.limit {
    some(limit) => result.steps.size < plotted.size
      and forbids(limit, plotted[..result.steps.size + 1], coast, fuel)
    none => result.steps == plotted
  }

  var steps = List<Step>(), run = 0
  for step in wire.steps_between(wires) {
    invariant run == steps.sum(distance_run)

    if not step.from.fits() or not step.to.fits() { return Tow { steps, limit: :wire_length } }
    if not is_afloat(step.from, coast) or not is_afloat(step.to, coast) {
      return Tow { steps, limit: :land }
    }

    run += distance_run(step)
    if liters_for(run) > fuel { return Tow { steps, limit: :fuel } }
    steps.push(step)
  }

  Tow { steps, limit: none }
}

// Whether a limit rules out the last of these steps.
spec fn forbids(limit: Limit, steps: [Step], coast: Coast, fuel: Int) -> Bool {
  last = steps.last() else return false
  match limit {
    :wire_length => not last.from.fits() or not last.to.fits()
    :land => is_by_land(last.from, coast) or is_by_land(last.to, coast)
    :fuel => price(steps) > fuel
  }
}

pub spec fn price(steps: [Step]) -> Int { setting_cost + steps.sum(distance_run).ceil_div(side) }

// Setting the wire burns 10 L, and each launch burns 1 L a square.
pub proof fn both_launches_pay(steps: [Step]) {
  spec red_run = steps.sum(step => distance(step.from.red, step.to.red))
  spec green_run = steps.sum(step => distance(step.from.green, step.to.green))
  claim price(steps) == 10 + (red_run + green_run).ceil_div(side)
}

pub fn cost(steps: [Step]) -> Int {
  claim result == price(steps)

  liters_for(steps.sum(distance_run))
}

pub proof fn stopping_early_costs_less(made: [Step], planned: [Step]) {
  require made.is_prefix_of(planned)
  claim 0 <= price(made) <= price(planned)
}

fn liters_for(run: Int) -> Int { setting_cost + run.ceil_div(side) }

// How far the two launches go between them.
fn distance_run(step: Step) -> u16 {
  distance(step.from.red, step.to.red) + distance(step.from.green, step.to.green)
}

fn distance(from: Point, to: Point) -> u16 {
  // It's the nearest whole number to the true distance.
  claim Int(result) * (Int(result) - 1)
    <= squared_distance(from, to)
    <= Int(result) * (Int(result) + 1)

  u16(F64(squared_distance(from, to)).sqrt().round().to_int_clamped(0, 16_384))
}
