// Orders as they're saved, and what each tells the launches or a ship to do. A save has gained
// kinds of order over time, and only this file needs to tell them apart.
import json { Json }
import ./rules/courses { Courses }
import ./rules/game { TowOrder }
import ./rules/grid { Point }
import ./rules/seabed { Meters }
import ./rules/ship { Load }

// A `sweep` always pays to set the wire, as it did when earlier versions saved it, so a tow that
// carries on is a `carry_on`. One that hadn't the fuel to finish is a `cut_short`, with the number
// of `steps` that it had fuel for, since there may be more fuel when it's loaded. A charter's one
// ship comes in by `sail_laden`.
pub type Order =
  | sweep(courses: Courses, depth: Meters)
  | sail(ship: Int, route: List<Point>)
  | sail_laden(load: Load, route: List<Point>)
  | carry_on(courses: Courses, depth: Meters)
  | cut_short(courses: Courses, depth: Meters, carries_on: Bool, steps: Size)

pub Order is Json

// `ship` is a position in the harbor's list of ships.
pub type Errand = tow(TowOrder) | passage(ship: Int, load: Load?, route: List<Point>)

pub fn Order.errand(self) -> Errand {
  // Each errand is saved in just one way, so reading an order loses nothing and adds nothing.
  claim match result {
    :tow(tow) => self == Order.for_tow(tow)
    :passage(ship, none, route) => self == Order.sail(ship, route)
    :passage(ship, some(load), route) => ship == 0 and self == Order.sail_laden(load, route)
  }

  match self {
    :sweep(courses, depth) =>
      :tow(TowOrder { courses, depth, may_carry_on: false, most_steps: none })
    :carry_on(courses, depth) =>
      :tow(TowOrder { courses, depth, may_carry_on: true, most_steps: none })
    :cut_short(courses, depth, may_carry_on, steps) =>
      :tow(TowOrder { courses, depth, may_carry_on, most_steps: steps })
    :sail(ship, route) => :passage(ship, none, route)
    :sail_laden(load, route) => :passage(0, load, route)
  }
}

pub fn Order.for_tow(tow: TowOrder) -> Order {
  // It's saved whole, as the kind that says whether it may carry on and where it has to stop.
  claim match result {
    :sweep(courses, depth) => tow
      == TowOrder { courses, depth, may_carry_on: false, most_steps: none }
    :carry_on(courses, depth) => tow
      == TowOrder { courses, depth, may_carry_on: true, most_steps: none }
    :cut_short(courses, depth, may_carry_on, steps) => tow
      == TowOrder { courses, depth, may_carry_on, most_steps: steps }
    else => false
  }

  if tow.most_steps is some(steps) {
    :cut_short(tow.courses, tow.depth, tow.may_carry_on, steps)
  } else if tow.may_carry_on {
    :carry_on(tow.courses, tow.depth)
  } else {
    :sweep(tow.courses, tow.depth)
  }
}
