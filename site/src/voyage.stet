// A game, along with the orders that led to it and a report on each sweep.
import json { Json }
import ./harbors/catalog { GameNumber }
import ./harbors/charters
import ./harbors/generator
import ./rules/courses { Courses }
import ./rules/game { Arrival, Game }
import ./rules/grid { Point, Square }
import ./rules/seabed { Meters }
import ./rules/ship { Load }
import ./rules/survey { Survey }
import ./rules/sweep { Sweep }
import ./rules/tow { Start }
import ./rules/wire { Step }

// `ship` is a position in the harbor's list of ships. A charter's one ship comes in by
// `sail_laden`. A `sweep` always pays to set the wire, as it did when earlier versions saved it, so
// a tow that carries on is a `carry_on`.
pub type Order =
  | sweep(courses: Courses, depth: Meters)
  | sail(ship: Int, route: List<Point>)
  | sail_laden(load: Load, route: List<Point>)
  | carry_on(courses: Courses, depth: Meters)

pub Order is Json

// `last_step` is the one that snagged, if any did. `gained` counts the squares that are now proved
// deeper than they were.
pub data Report { sweep: Sweep, last_step: Step, liters: Int, gained: Int }

pub type Voyage {
  pub readonly number: GameNumber,
  pub readonly game: Game,
  pub readonly orders: List<Order> = [],
  pub readonly reports: List<Report> = [],
}

// Any order that the rules refuse is left out.
pub fn Voyage.new(number: GameNumber, orders: [Order] = []) -> Voyage {
  harbor = if number <= catalog.harbor_count {
    generator.build(catalog.find(number).recipe)
  } else {
    charters.build(number)
  }

  var voyage = Voyage { number, game: Game(harbor) }
  for order in orders { _ = voyage.obey(order) }
  voyage
}

// The order for a tow that the player has plotted.
pub fn Voyage.tow_order(self, courses: Courses, depth: Meters) -> Order {
  spec carries_on = @game.start_for(courses.wires(), depth) == :carrying_on
  claim result
    == if carries_on { Order.carry_on(courses, depth) } else { Order.sweep(courses, depth) }

  match @game.start_for(courses.wires(), depth) {
    :setting => :sweep(courses, depth)
    :carrying_on => :carry_on(courses, depth)
  }
}

// Whether the one game is the other after this tow has been made and paid for.
spec fn is_towed(after: Game, before: Game, courses: Courses, depth: Meters, start: Start) -> Bool {
  made = sweep.run(before.harbor.seabed, before.plan(courses, start: start).steps, depth)
  after.survey.sweeps == before.survey.sweeps + [made]
    and after.fuel == before.fuel - tow.price(made.steps, start)
}

pub fn Voyage.obey(edit self, order: Order) -> Bool {
  // What's saved is just the orders that were carried out, and a refused one changes nothing.
  claim if result {
    @orders == old @orders + [order] and @number == old @number
  } else {
    identical(self, old self)
  }

  // The order that's saved is the very one that was carried out.
  spec before = old @game
  claim if result {
    match order {
      :sweep(courses, depth) => is_towed(@game, before, courses, depth, :setting)
      :carry_on(courses, depth) =>
        is_towed(@game, before, courses, depth, before.start_for(courses.wires(), depth))
      :sail(index, route) => before.harbor.ships.get(index) is some(ship)
        and @game.arrivals
          == before.arrivals + [Arrival { ship, load: none, route, passage: ship.passage(route) }]
      :sail_laden(load, route) => before.harbor.ships.first() is some(ship)
        and @game.arrivals
          == before.arrivals
            + [Arrival { ship, load, route, passage: ship.laden(load).passage(route) }]
    }
  }

  // A plotted tow's price is just what a clean pass burns, and a snag never burns more.
  claim if result
      and order is :sweep(courses, depth) | :carry_on(courses, depth)
      and order == (old self).tow_order(courses, depth) {
    start = before.start_for(courses.wires(), depth)
    quoted = tow.price(before.plan(courses, start: start).steps, start)
    burned = before.fuel - @game.fuel
    @game.survey.sweeps.last() is some(made)
      and if made.snag is none { burned == quoted } else { burned <= quoted }
  }

  // A tow that can set out is never refused before the harbor is won.
  claim if order is :sweep(courses, _) {
    result == (not before.is_won() and not before.plan(courses).steps.is_empty())
  }

  // That goes even for one that can no longer carry on, because an earlier order was left out.
  claim if order is :carry_on(courses, depth) {
    start = before.start_for(courses.wires(), depth)
    result == (not before.is_won() and not before.plan(courses, start: start).steps.is_empty())
  }

  is_obeyed = not @game.is_won() and match order {
    :sweep(courses, depth) => @sweep(courses, depth)
    :carry_on(courses, depth) => @sweep(courses, depth, may_carry_on: true)
    :sail(ship, route) =>
      copy @game.harbor.ships.get(ship) is some(found) and @game.sail(found, route)
    :sail_laden(load, route) =>
      copy @game.harbor.ships.first() is some(found) and @game.sail(found, route, load: load)
  }

  if is_obeyed { @orders.push(order) }
  is_obeyed
}

// Gives none if the rules refuse the order.
pub fn Voyage.after(self, order: Order) -> Voyage? {
  var next = copy self
  if next.obey(order) { next } else { none }
}

// A tow is given in the game `played`, and its order is obeyed again in `loaded`, which may have
// had any other orders before it. There it proves no square and charts no rock that it didn't at
// first.
pub proof fn replay_finds_nothing_new(
  played: Voyage,
  loaded: Voyage,
  courses: Courses,
  depth: Meters,
) {
  require played.game.harbor == loaded.game.harbor

  spec order = played.tow_order(courses, depth)
  claim if played.after(order) is some(first) and loaded.after(order) is some(again) {
    adds_nothing_to(first.game.survey, loaded.game.survey, again.game.survey)
  }
}

// Whether all that's new from `before` to `after` is already in `known`.
spec fn adds_nothing_to(known: Survey, before: Survey, after: Survey) -> Bool {
  every square: Square {
    after.chart.depth(square) <= max(before.chart.depth(square), known.chart.depth(square))
      and if after.rocks().has(square) { before.rocks().has(square) or known.rocks().has(square) }
  }
}

pub fn Voyage.has_just_sailed(self) -> Bool {
  @orders.last() is some(:sail(_, _) | :sail_laden(_, _))
}

fn Voyage.sweep(edit self, courses: Courses, depth: Meters, may_carry_on: Bool = false) -> Bool {
  (chart, fuel) = (copy @game.survey.chart, @game.fuel)
  start: Start = if may_carry_on { @game.start_for(courses.wires(), depth) } else { :setting }
  planned = @game.plan(courses, start: start).steps
  sweep = @game.sweep(courses, depth, may_carry_on: may_carry_on) else return false
  @reports.push(Report {
    last_step: planned[min(sweep.steps.size, planned.size - 1)],
    liters: fuel - @game.fuel,
    gained: grid.all_squares()
      .count(square => @game.survey.chart.depth(square) > chart.depth(square)),
    sweep,
  })

  true
}
