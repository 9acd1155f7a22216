// A game, along with the orders that led to it and a report on each sweep.
import json { Json }
import ./harbors/catalog { GameNumber }
import ./harbors/charters
import ./harbors/generator
import ./rules/courses { Courses }
import ./rules/game { Arrival, Game, TowOrder }
import ./rules/grid { Point, Square }
import ./rules/seabed { Meters }
import ./rules/ship { Load }
import ./rules/survey { Survey }
import ./rules/sweep { Sweep }
import ./rules/tow { Start, Tow }
import ./rules/wire { Step }

// `ship` is a position in the harbor's list of ships. A charter's one ship comes in by
// `sail_laden`. A `sweep` always pays to set the wire, as it did when earlier versions saved it, so
// a tow that carries on is a `carry_on`. One that hadn't the fuel to finish is a `cut_short`, with
// the number of `steps` that it had fuel for, since there may be more fuel when it's loaded.
pub type Order =
  | sweep(courses: Courses, depth: Meters)
  | sail(ship: Int, route: List<Point>)
  | sail_laden(load: Load, route: List<Point>)
  | carry_on(courses: Courses, depth: Meters)
  | cut_short(courses: Courses, depth: Meters, carries_on: Bool, steps: Size)

pub Order is Json

// `last_step` is the one that snagged, if any did. `gained` counts the squares that are now proved
// deeper than they were.
pub data Report { sweep: Sweep, last_step: Step, liters: Int, gained: Int }

pub type Voyage {
  pub readonly number: GameNumber,
  pub readonly game: Game,
  pub readonly orders: List<Order> = [],
  pub readonly reports: List<Report> = [],
}

// Any order that the rules refuse is left out.
pub fn Voyage.new(number: GameNumber, orders: [Order] = []) -> Voyage {
  harbor = if number <= catalog.harbor_count {
    generator.build(catalog.find(number).recipe)
  } else {
    charters.build(number)
  }

  var voyage = Voyage { number, game: Game(harbor) }
  for order in orders { _ = voyage.obey(order) }
  voyage
}

// The order for a tow that the player has plotted.
pub fn Voyage.tow_order(self, courses: Courses, depth: Meters) -> Order {
  spec carries_on = @game.start_for(courses.wires(), depth) == :carrying_on
  spec planned = plan_from(@game, courses, @game.start_for(courses.wires(), depth))
  claim result
    == if planned.limit == :fuel {
      Order.cut_short(courses, depth, carries_on, planned.steps.size)
    } else if carries_on {
      Order.carry_on(courses, depth)
    } else {
      Order.sweep(courses, depth)
    }

  plan = @game.plan(TowOrder(courses, depth))
  if plan.limit == :fuel {
    return :cut_short(courses, depth, plan.start == :carrying_on, plan.steps.size)
  }

  match plan.start {
    :setting => :sweep(courses, depth)
    :carrying_on => :carry_on(courses, depth)
  }
}

// How an order's tow would begin in this game.
spec fn start_ordered(game: Game, order: Order) -> Start {
  match order {
    :carry_on(courses, depth) | :cut_short(courses, depth, true, _) =>
      game.start_for(courses.wires(), depth)
    else => :setting
  }
}

spec fn plan_from(game: Game, courses: Courses, start: Start) -> Tow {
  tow.plan(courses.wires(), game.harbor.seabed.coast(), game.fuel, start: start)
}

// The steps that it would make, if no rock stopped it.
spec fn steps_ordered(game: Game, order: Order) -> [Step] {
  start = start_ordered(game, order)
  match order {
    :sweep(courses, _) | :carry_on(courses, _) => plan_from(game, courses, start).steps
    :cut_short(courses, _, _, steps) => plan_from(game, courses, start).up_to(steps)
    else => []
  }
}

// Whether the one game is the other after this tow has been made and paid for.
spec fn is_towed(after: Game, before: Game, order: Order, depth: Meters) -> Bool {
  made = sweep.run(before.harbor.seabed, steps_ordered(before, order), depth)
  after.survey.sweeps == before.survey.sweeps + [made]
    and after.fuel == before.fuel - tow.price(made.steps, start_ordered(before, order))
}

pub fn Voyage.obey(edit self, order: Order) -> Bool {
  // What's saved is just the orders that were carried out, and a refused one changes nothing.
  claim if result {
    @orders == old @orders + [order] and @number == old @number
  } else {
    identical(self, old self)
  }

  // The order that's saved is the very one that was carried out.
  spec before = old @game
  claim if result {
    match order {
      :sweep(_, depth) | :carry_on(_, depth) | :cut_short(_, depth, _, _) =>
        is_towed(@game, before, order, depth)
      :sail(index, route) => before.harbor.ships.get(index) is some(ship)
        and @game.arrivals
          == before.arrivals + [Arrival { ship, load: none, route, passage: ship.passage(route) }]
      :sail_laden(load, route) => before.harbor.ships.first() is some(ship)
        and @game.arrivals
          == before.arrivals
            + [Arrival { ship, load, route, passage: ship.laden(load).passage(route) }]
    }
  }

  // A plotted tow's price is just what a clean pass burns, and a snag never burns more.
  claim if result
      and order is :sweep(courses, depth)
        | :carry_on(courses, depth)
        | :cut_short(courses, depth, _, _)
      and order == (old self).tow_order(courses, depth) {
    start = before.start_for(courses.wires(), depth)
    quoted = tow.price(plan_from(before, courses, start).steps, start)
    burned = before.fuel - @game.fuel
    @game.survey.sweeps.last() is some(made)
      and if made.snag is none { burned == quoted } else { burned <= quoted }
  }

  // A tow that can set out is never refused before the harbor is won. That goes even for one that
  // can no longer carry on, because an earlier order was left out.
  claim if order is :sweep(_, _) | :carry_on(_, _) | :cut_short(_, _, _, _) {
    result == (not before.is_won() and not steps_ordered(before, order).is_empty())
  }

  is_obeyed = not @game.is_won() and match order {
    :sweep(courses, depth) => @sweep(TowOrder { ..TowOrder(courses, depth), may_carry_on: false })
    :carry_on(courses, depth) => @sweep(TowOrder(courses, depth))
    :cut_short(courses, depth, may_carry_on, steps) =>
      @sweep(TowOrder { courses, depth, may_carry_on, most_steps: steps })
    :sail(ship, route) =>
      copy @game.harbor.ships.get(ship) is some(found) and @game.sail(found, route)
    :sail_laden(load, route) =>
      copy @game.harbor.ships.first() is some(found) and @game.sail(found, route, load: load)
  }

  if is_obeyed { @orders.push(order) }
  is_obeyed
}

// Gives none if the rules refuse the order.
pub fn Voyage.after(self, order: Order) -> Voyage? {
  var next = copy self
  if next.obey(order) { next } else { none }
}

pub fn Voyage.has_just_sailed(self) -> Bool {
  @orders.last() is some(:sail(_, _) | :sail_laden(_, _))
}

// The depth of the last order, if that was a clean pass.
pub fn Voyage.last_pass_depth(self) -> Meters? {
  if @has_just_sailed() { none } else { @game.wire_down()?.depth }
}

fn Voyage.sweep(edit self, order: TowOrder) -> Bool {
  (chart, fuel) = (copy @game.survey.chart, @game.fuel)
  outcome = @game.sweep(order) else return false
  @reports.push(Report {
    sweep: outcome.sweep,
    last_step: outcome.last_step,
    liters: fuel - @game.fuel,
    gained: grid.all_squares()
      .count(square => @game.survey.chart.depth(square) > chart.depth(square)),
  })

  true
}

// A tow is given in the game `played`, and its order is obeyed again in `loaded`, which may have
// had any other orders before it. There it goes no further, and proves no square and charts no rock
// that it didn't at first.
pub proof fn replay_finds_nothing_new(
  played: Voyage,
  loaded: Voyage,
  courses: Courses,
  depth: Meters,
) {
  require played.game.harbor == loaded.game.harbor

  spec order = played.tow_order(courses, depth)
  claim if played.after(order) is some(first) and loaded.after(order) is some(again) {
    steps_ordered(loaded.game, order).is_prefix_of(steps_ordered(played.game, order))
      and adds_nothing_to(first.game.survey, loaded.game.survey, again.game.survey)
  }

  if played.after(order) is some(first) and loaded.after(order) is some(again) {
    (whole, part) = (steps_ordered(played.game, order), steps_ordered(loaded.game, order))
    seabed = played.game.harbor.seabed
    (start, restart) = (start_ordered(played.game, order), start_ordered(loaded.game, order))
    prove start == played.game.start_for(courses.wires(), depth)
    tow.only_fuel_holds_back(
      courses.wires(),
      seabed.coast(),
      played.game.fuel,
      start,
      loaded.game.fuel,
      restart,
    )
    prove whole == plan_from(played.game, courses, start).steps
    prove part.is_prefix_of(whole)
    sweep.part_finds_no_more(seabed, part, whole, depth)
    prove first.game.survey.sweeps == played.game.survey.sweeps + [sweep.run(seabed, whole, depth)]
    prove again.game.survey.sweeps == loaded.game.survey.sweeps + [sweep.run(seabed, part, depth)]
  }
}

// Whether all that's new from `before` to `after` is already in `known`.
spec fn adds_nothing_to(known: Survey, before: Survey, after: Survey) -> Bool {
  every square: Square {
    after.chart.depth(square) <= max(before.chart.depth(square), known.chart.depth(square))
      and if is_snagged(after, square) { is_snagged(before, square) or is_snagged(known, square) }
  }
}

spec fn is_snagged(survey: Survey, square: Square) -> Bool {
  any made in survey.sweeps { made.snag == square }
}
