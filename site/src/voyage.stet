// A game, along with the orders that led to it and a report on each sweep.
import json { Json }
import ./harbors/catalog { GameNumber }
import ./harbors/charters
import ./harbors/generator
import ./rules/courses { Courses }
import ./rules/game { Arrival, Game }
import ./rules/grid { Point }
import ./rules/seabed { Meters }
import ./rules/ship { Load }
import ./rules/sweep { Sweep }
import ./rules/wire { Step }

// `ship` is a position in the harbor's list of ships. A charter's one ship comes in by
// `sail_laden`.
pub type Order =
  | sweep(courses: Courses, depth: Meters)
  | sail(ship: Int, route: List<Point>)
  | sail_laden(load: Load, route: List<Point>)

pub Order is Json

// `last_step` is the one that snagged, if any did. `gained` counts the squares that are now proved
// deeper than they were.
pub data Report { sweep: Sweep, last_step: Step, liters: Int, gained: Int }

pub type Voyage {
  pub readonly number: GameNumber,
  pub readonly game: Game,
  pub readonly orders: List<Order> = [],
  pub readonly reports: List<Report> = [],
}

// Any order that the rules refuse is left out.
pub fn Voyage.new(number: GameNumber, orders: [Order] = []) -> Voyage {
  harbor = if number <= catalog.harbor_count {
    generator.build(catalog.find(number).recipe)
  } else {
    charters.build(number)
  }

  var voyage = Voyage { number, game: Game(harbor) }
  for order in orders { _ = voyage.obey(order) }
  voyage
}

pub fn Voyage.obey(edit self, order: Order) -> Bool {
  // What's saved is just the orders that were carried out, and a refused one changes nothing.
  claim if result {
    @orders == old @orders + [order] and @number == old @number
  } else {
    identical(self, old self)
  }

  // The order that's saved is the very one that was carried out.
  spec before = old @game
  claim if result {
    match order {
      :sweep(courses, depth) => @game.survey.sweeps
        == before.survey.sweeps
          + [sweep.run(before.harbor.seabed, before.plan(courses).steps, depth)]
      :sail(index, route) => before.harbor.ships.get(index) is some(ship)
        and @game.arrivals
          == before.arrivals + [Arrival { ship, load: none, route, passage: ship.passage(route) }]
      :sail_laden(load, route) => before.harbor.ships.first() is some(ship)
        and @game.arrivals
          == before.arrivals
            + [Arrival { ship, load, route, passage: ship.laden(load).passage(route) }]
    }
  }

  // A tow that can set out is never refused before the harbor is won.
  claim if order is :sweep(courses, _) {
    result == (not before.is_won() and not before.plan(courses).steps.is_empty())
  }

  is_obeyed = not @game.is_won() and match order {
    :sweep(courses, depth) => @sweep(courses, depth)
    :sail(ship, route) =>
      copy @game.harbor.ships.get(ship) is some(found) and @game.sail(found, route)
    :sail_laden(load, route) =>
      copy @game.harbor.ships.first() is some(found) and @game.sail(found, route, load: load)
  }

  if is_obeyed { @orders.push(order) }
  is_obeyed
}

pub fn Voyage.has_just_sailed(self) -> Bool {
  @orders.last() is some(:sail(_, _) | :sail_laden(_, _))
}

fn Voyage.sweep(edit self, courses: Courses, depth: Meters) -> Bool {
  (chart, fuel) = (copy @game.survey.chart, @game.fuel)
  planned = @game.plan(courses).steps
  sweep = @game.sweep(courses, depth, may_carry_on: false) else return false
  @reports.push(Report {
    last_step: planned[min(sweep.steps.size, planned.size - 1)],
    liters: fuel - @game.fuel,
    gained: grid.all_squares()
      .count(square => @game.survey.chart.depth(square) > chart.depth(square)),
    sweep,
  })

  true
}
