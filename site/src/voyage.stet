// A game, along with the orders that led to it and a report on each sweep.
import ./harbors/catalog { GameNumber }
import ./harbors/charters
import ./harbors/generator
import ./orders { Order }
import ./rules/courses { Courses }
import ./rules/game { Arrival, Game, TowOrder }
import ./rules/grid { Square }
import ./rules/seabed { Meters }
import ./rules/survey { Survey }
import ./rules/sweep { Sweep }
import ./rules/tow { Start, Tow }
import ./rules/wire { Step }

// `last_step` is the one that snagged, if any did. `gained` counts the squares that are now proved
// deeper than they were.
pub data Report { sweep: Sweep, last_step: Step, liters: Int, gained: Int }

pub type Voyage {
  pub readonly number: GameNumber,
  pub readonly game: Game,
  pub readonly orders: List<Order> = [],
  pub readonly reports: List<Report> = [],
}

// Any order that the rules refuse is left out.
pub fn Voyage.new(number: GameNumber, orders: [Order] = []) -> Voyage {
  harbor = match catalog.kind_of(number) {
    :harbor(harbor_number) => generator.build(catalog.find(harbor_number).recipe)
    :charter(charter_number) => charters.build(charter_number)
  }

  var voyage = Voyage { number, game: Game(harbor) }
  for order in orders { _ = voyage.obey(order) }
  voyage
}

// The order for a tow that the player has plotted. It records how the tow begins, and where the
// fuel stops it, so that it does no more when it's loaded.
pub fn Voyage.tow_order(self, courses: Courses, depth: Meters) -> Order {
  spec start = @game.start_for(courses.wires(), depth)
  spec planned = plan_from(@game, courses, start)
  claim result.errand() is :tow(ordered)
    and ordered.courses == courses
    and ordered.depth == depth
    and ordered.may_carry_on == (start == :carrying_on)
    and ordered.most_steps == if planned.limit == :fuel { some(planned.steps.size) } else { none }

  plan = @game.plan(TowOrder(courses, depth))
  Order.for_tow(TowOrder {
    courses,
    depth,
    may_carry_on: plan.start == :carrying_on,
    most_steps: if plan.limit == :fuel { plan.steps.size } else { none },
  })
}

spec fn plan_from(game: Game, courses: Courses, start: Start) -> Tow {
  tow.plan(courses.wires(), game.harbor.seabed.coast(), game.fuel, start: start)
}

// How a tow would begin in this game.
spec fn start_ordered(game: Game, ordered: TowOrder) -> Start {
  if ordered.may_carry_on {
    game.start_for(ordered.courses.wires(), ordered.depth)
  } else {
    :setting
  }
}

// The steps that it would make, if no rock stopped it.
spec fn steps_ordered(game: Game, ordered: TowOrder) -> [Step] {
  plan_from(game, ordered.courses, start_ordered(game, ordered)).up_to(ordered.most_steps)
}

// Whether the one game is the other after this tow has been made and paid for.
spec fn is_towed(after: Game, before: Game, ordered: TowOrder) -> Bool {
  made = sweep.run(before.harbor.seabed, steps_ordered(before, ordered), ordered.depth)
  after.survey.sweeps == before.survey.sweeps + [made]
    and after.fuel == before.fuel - tow.price(made.steps, start_ordered(before, ordered))
}

pub fn Voyage.obey(edit self, order: Order) -> Bool {
  // What's saved is just the orders that were carried out, and a refused one changes nothing.
  claim if result {
    @orders == old @orders + [order] and @number == old @number
  } else {
    identical(self, old self)
  }

  // The order that's saved is the very one that was carried out.
  spec before = old @game
  claim if result {
    match order.errand() {
      :tow(ordered) => is_towed(@game, before, ordered)
      :passage(index, load, route) => before.harbor.ships.get(index) is some(ship)
        and @game.arrivals
          == before.arrivals
            + [Arrival { ship, load, route, passage: ship.laden(load).passage(route) }]
    }
  }

  // A plotted tow's price is just what a clean pass burns, and a snag never burns more.
  claim if result
      and order.errand() is :tow(ordered)
      and order == (old self).tow_order(ordered.courses, ordered.depth) {
    start = before.start_for(ordered.courses.wires(), ordered.depth)
    quoted = tow.price(plan_from(before, ordered.courses, start).steps, start)
    burned = before.fuel - @game.fuel
    @game.survey.sweeps.last() is some(made)
      and if made.snag is none { burned == quoted } else { burned <= quoted }
  }

  // A tow that can set out is never refused before the harbor is won. That goes even for one that
  // can no longer carry on, because an earlier order was left out.
  claim if order.errand() is :tow(ordered) {
    result == (not before.is_won() and not steps_ordered(before, ordered).is_empty())
  }

  is_obeyed = not @game.is_won() and match order.errand() {
    :tow(ordered) => @sweep(ordered)
    :passage(ship, load, route) =>
      copy @game.harbor.ships.get(ship) is some(found) and @game.sail(found, route, load: load)
  }

  if is_obeyed { @orders.push(order) }
  is_obeyed
}

// Gives none if the rules refuse the order.
pub fn Voyage.after(self, order: Order) -> Voyage? {
  var next = copy self
  if next.obey(order) { next } else { none }
}

pub fn Voyage.has_just_sailed(self) -> Bool { @orders.last()?.errand() is some(:passage(_, _, _)) }

// The depth of the last order, if that was a clean pass.
pub fn Voyage.last_pass_depth(self) -> Meters? {
  if @has_just_sailed() { none } else { @game.wire_down()?.depth }
}

fn Voyage.sweep(edit self, order: TowOrder) -> Bool {
  (chart, fuel) = (copy @game.survey.chart, @game.fuel)
  outcome = @game.sweep(order) else return false
  @reports.push(Report {
    sweep: outcome.sweep,
    last_step: outcome.last_step,
    liters: fuel - @game.fuel,
    gained: grid.all_squares()
      .count(square => @game.survey.chart.depth(square) > chart.depth(square)),
  })

  true
}

// A tow is given in the game `played`, and its order is obeyed again in `loaded`, which may have
// had any other orders before it. There it goes no further, and proves no square and charts no rock
// that it didn't at first.
pub proof fn replay_finds_nothing_new(
  played: Voyage,
  loaded: Voyage,
  courses: Courses,
  depth: Meters,
) {
  require played.game.harbor == loaded.game.harbor

  spec order = played.tow_order(courses, depth)
  claim if played.after(order) is some(first) and loaded.after(order) is some(again) {
    order.errand() is :tow(ordered)
      and steps_ordered(loaded.game, ordered).is_prefix_of(steps_ordered(played.game, ordered))
      and adds_nothing_to(first.game.survey, loaded.game.survey, again.game.survey)
  }

  if order.errand() is :tow(ordered)
      and played.after(order) is some(first)
      and loaded.after(order) is some(again) {
    (whole, part) = (steps_ordered(played.game, ordered), steps_ordered(loaded.game, ordered))
    seabed = played.game.harbor.seabed
    (start, restart) = (start_ordered(played.game, ordered), start_ordered(loaded.game, ordered))
    prove start == played.game.start_for(courses.wires(), depth)
    tow.only_fuel_holds_back(
      courses.wires(),
      seabed.coast(),
      played.game.fuel,
      start,
      loaded.game.fuel,
      restart,
    )
    prove whole == plan_from(played.game, courses, start).steps
    prove part.is_prefix_of(whole)
    sweep.part_finds_no_more(seabed, part, whole, depth)
    prove first.game.survey.sweeps == played.game.survey.sweeps + [sweep.run(seabed, whole, depth)]
    prove again.game.survey.sweeps == loaded.game.survey.sweeps + [sweep.run(seabed, part, depth)]
  }
}

// Whether all that's new from `before` to `after` is already in `known`.
spec fn adds_nothing_to(known: Survey, before: Survey, after: Survey) -> Bool {
  every square: Square {
    after.chart.depth(square) <= max(before.chart.depth(square), known.chart.depth(square))
      and if is_snagged(after, square) { is_snagged(before, square) or is_snagged(known, square) }
  }
}

spec fn is_snagged(survey: Survey, square: Square) -> Bool {
  any made in survey.sweeps { made.snag == square }
}
