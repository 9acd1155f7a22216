// One visit to a harbor: the fuel that's left, the survey so far, and the ships that are in.
import ./courses { Courses }
import ./grid { Point, Square }
import ./harbor { Harbor }
import ./hull { is_under }
import ./passage { Passage, is_clearly_proved, is_proved }
import ./seabed { Meters }
import ./ship { Ship }
import ./survey { Survey }
import ./sweep { Sweep }
import ./tow { Tow }
import ./wire

pub data Arrival { ship: Ship, route: List<Point>, passage: Passage }

pub type Game {
  pub readonly harbor: Harbor,
  pub readonly survey: Survey,
  pub readonly fuel: Int,
  pub readonly arrivals: List<Arrival>,
}
  claim @survey.seabed == @harbor.seabed
  claim 0 <= @fuel <= @harbor.fuel
  // Fuel goes only on the player's own sweeps, and each of them is paid for.
  claim @harbor.old_sweeps.size <= @survey.sweeps.size
    and @fuel
      == @harbor.fuel - @survey.sweeps[@harbor.old_sweeps.size..].sum(made => tow.price(made.steps))
  // A ship comes in only over squares that are proved to her draft.
  claim every arrival in @arrivals {
    arrival.passage.draft == arrival.ship.draft and is_proved(arrival.passage, @survey.chart)
  }
  // What was certified is her own passage to her own berth.
  claim every arrival in @arrivals {
    @harbor.ships.has(arrival.ship)
      and arrival.route.last() == arrival.ship.berth
      and arrival.passage == arrival.ship.passage(arrival.route)
  }
  // She comes in only once.
  claim every later in 0..@arrivals.size {
    every earlier in 0..later { @arrivals[earlier].ship != @arrivals[later].ship }
  }

// Whatever the player does, no ship that's brought in touches the bottom.
pub proof fn no_ship_grounds(game: Game, square: Square) {
  claim every arrival in game.arrivals {
    every move in arrival.passage.moves() {
      if is_under(square, move) { game.harbor.seabed.depth(square) > arrival.ship.draft * 10 }
    }
  }
}

// Nor does any corner of her hull leave the chart, where nothing is known of the bottom.
pub proof fn no_ship_leaves_the_chart(game: Game) {
  claim every arrival in game.arrivals {
    every hull in arrival.passage.hulls {
      every corner in hull.corners { Square.under(corner) is not none }
    }
  }
}

pub fn Game.new(harbor: Harbor) -> Game {
  claim result.harbor == harbor and result.fuel == harbor.fuel and result.arrivals.is_empty()
  claim result.survey.sweeps.size == harbor.old_sweeps.size
  claim every at, (courses, depth) in harbor.old_sweeps {
    result.survey.sweeps[at] == sweep.run(harbor.seabed, wire.steps_between(courses.wires()), depth)
  }

  var survey = Survey(harbor.seabed)
  for (courses, depth) in harbor.old_sweeps {
    _ = survey.sweep(wire.steps_between(courses.wires()), depth)
  }

  Game { harbor, survey, fuel: harbor.fuel, arrivals: [] }
}

pub fn Game.plan(self, courses: Courses) -> Tow {
  tow.plan(courses.wires(), @harbor.seabed.coast(), @fuel)
}

// What's shown before a sweep is the same whatever lies under the water.
pub proof fn plan_gives_no_rock_away(one: Game, other: Game, courses: Courses) {
  spec has_same_land = every square: Square {
    (one.harbor.seabed.depth(square) == 0) == (other.harbor.seabed.depth(square) == 0)
  }

  claim if has_same_land and one.fuel == other.fuel { one.plan(courses) == other.plan(courses) }
}

// Gives none if the launches can't set out. They only burn fuel as far as a snag.
pub fn Game.sweep(edit self, courses: Courses, depth: Meters) -> Sweep? {
  claim match result {
    some(made) => @survey.sweeps == old @survey.sweeps + [made]
      and made.depth == depth
      and @fuel == old @fuel - tow.price(made.steps)
    none => identical(self, old self)
  }

  // It's the plan for these courses, run over this harbor's seabed.
  spec planned = tow.plan(courses.wires(), old @harbor.seabed.coast(), old @fuel).steps
  claim (result is none) == planned.is_empty()
  claim if result is some(made) { made == sweep.run(@harbor.seabed, planned, depth) }

  // So the launches make the courses' own steps from the start, and skip none.
  claim if result is some(made) { made.steps.is_prefix_of(wire.steps_between(courses.wires())) }

  claim @arrivals == old @arrivals and identical(@harbor, old @harbor)

  steps = @plan(courses).steps
  if steps.is_empty() { return none }
  made = @survey.sweep(steps, depth)

  // The whole plan was within the fuel, so the part that was made is too.
  proof tow.stopping_early_costs_less(made.steps, steps)
  @fuel -= tow.cost(made.steps)
  made
}

// The player's sweeps, without the harbor master's.
pub fn Game.own_sweeps(self) -> [Sweep] { @survey.sweeps[@harbor.old_sweeps.size..] }

pub fn Game.arrival_of(self, ship: Ship) -> Arrival? {
  @arrivals.first_where(it => it.ship == ship)
}

pub spec fn Game.is_waiting(self, ship: Ship) -> Bool {
  @harbor.ships.has(ship) and every arrival in @arrivals { arrival.ship != ship }
}

pub fn Game.waiting(self) -> List<Ship> {
  claim every ship: Ship { result.has(ship) == @is_waiting(ship) }

  @harbor.ships.filter(ship => @arrival_of(ship) is none)
}

// Brings a waiting ship in, if her route reaches her berth and is certified.
pub fn Game.sail(edit self, ship: Ship, route: [Point]) -> Bool {
  claim if result {
    route.last() == ship.berth
      and @arrivals == old @arrivals + [Arrival { ship, route, passage: ship.passage(route) }]
  } else {
    identical(self, old self)
  }

  // A waiting ship isn't turned away from a route that's proved.
  claim if (old self).is_waiting(ship)
      and route.last() == ship.berth
      and is_clearly_proved(ship.passage(route), @survey.chart) {
    result
  }

  claim @fuel == old @fuel and identical(@survey, old @survey) and identical(@harbor, old @harbor)

  if not @waiting().has(ship) or route.last() != ship.berth { return false }
  passage = ship.passage(route)
  if passage.judge(@survey.chart) is not :certified { return false }
  @arrivals.push(Arrival { ship, route, passage })
  true
}

pub fn Game.is_won(self) -> Bool {
  claim result == every ship in @harbor.ships {
    any arrival in @arrivals { arrival.ship == ship }
  }

  @waiting().is_empty()
}

// The least fuel that's left at the end for two stars, and for three.
pub fn Game.star_marks(self) -> (Int, Int) { (Int(@harbor.fuel) / 5, Int(@harbor.fuel) * 2 / 5) }

pub fn Game.stars(self) -> Int {
  claim 0 <= result <= 3 and (result > 0) == @is_won()

  // A fifth of the tank earns two stars, and two fifths earn three, each rounded down to a liter.
  claim if @is_won() { (result >= 2) == (5 * @fuel + 4 >= @harbor.fuel) }
  claim if @is_won() { (result == 3) == (5 * @fuel + 4 >= 2 * @harbor.fuel) }

  (two, three) = @star_marks()
  if not @is_won() { 0 } else if @fuel >= three { 3 } else if @fuel >= two { 2 } else { 1 }
}
