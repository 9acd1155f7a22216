// One visit to a harbor: the fuel that's left, the survey so far, and the ships that are in.
import ./courses { Courses }
import ./grid { Point, Square }
import ./harbor { Harbor }
import ./hull { is_under }
import ./passage { Passage, is_clearly_proved, is_proved }
import ./seabed { Meters }
import ./ship { Load, Ship }
import ./survey { Survey }
import ./sweep { Sweep }
import ./tow { Start, Tow }
import ./ways { Waters }
import ./wire { Step, Wire, fully_crosses }

// `ship` is as the harbor lists her, and `load` is the draft that a charter's ship came in at.
pub data Arrival { ship: Ship, load: Load?, route: List<Point>, passage: Passage }

pub spec fn Arrival.draft(self) -> Int {
  if @load is some(load) { load } else { @ship.draft }
}

pub type Game {
  pub readonly harbor: Harbor,
  pub readonly survey: Survey,
  pub readonly fuel: Int,
  // How each of the player's sweeps began.
  starts: List<Start>,
  pub readonly arrivals: List<Arrival>,
}
  claim @survey.seabed == @harbor.seabed
  claim 0 <= @fuel <= @harbor.fuel
  // Fuel goes only on the player's own sweeps, and each of them is paid for.
  claim @harbor.old_sweeps.size + @starts.size == @survey.sweeps.size
    and @fuel
      == @harbor.fuel
        - @starts.sum(start => start.liters())
        - @survey.sweeps[@harbor.old_sweeps.size..].sum(made => tow.running_price(made.steps))
  // None is let off setting the wire, unless it took up from the player's sweep before it.
  claim every at, start in @starts {
    own = @harbor.old_sweeps.size + at
    if start == :carrying_on {
      at > 0 and takes_up(@survey.sweeps[own], @survey.sweeps[own - 1])
    }
  }
  // A ship comes in only over squares that are proved to her draft.
  claim every arrival in @arrivals {
    arrival.passage.draft == arrival.draft() and is_proved(arrival.passage, @survey.chart)
  }
  // A charter's ship always has a load. Any other comes in at the draft that her harbor gave her.
  claim every arrival in @arrivals { (arrival.load is not none) == @harbor.is_charter() }
  // What was certified is her own passage to her own berth.
  claim every arrival in @arrivals {
    @harbor.ships.has(arrival.ship)
      and arrival.route.last() == arrival.ship.berth
      and arrival.passage == arrival.ship.laden(arrival.load).passage(arrival.route)
  }
  // She comes in only once.
  claim every later in 0..@arrivals.size {
    every earlier in 0..later { @arrivals[earlier].ship != @arrivals[later].ship }
  }

// A sweep that snags at once keeps no steps, so it has no record of where it started.
spec fn takes_up(made: Sweep, before: Sweep) -> Bool {
  before.snag is none
    and made.depth == before.depth
    and before.steps.last() is some(last)
    and (made.steps.is_empty() or made.steps[0].from.is_near(last.to))
}

// Whatever the player does, no ship that's brought in touches the bottom.
pub proof fn no_ship_grounds(game: Game, square: Square) {
  claim every arrival in game.arrivals {
    every move in arrival.passage.moves() {
      if is_under(square, move) { game.harbor.seabed.depth(square) > arrival.draft() * 10 }
    }
  }
}

// Nor does any corner of her hull leave the chart, where nothing is known of the bottom.
pub proof fn no_ship_leaves_the_chart(game: Game) {
  claim every arrival in game.arrivals {
    every hull in arrival.passage.hulls {
      every corner in hull.corners { Square.under(corner) is not none }
    }
  }
}

pub fn Game.new(harbor: Harbor) -> Game {
  claim result.harbor == harbor and result.fuel == harbor.fuel and result.arrivals.is_empty()
  claim result.survey.sweeps.size == harbor.old_sweeps.size
  claim result.wire_down() is none
  claim every at, (courses, depth) in harbor.old_sweeps {
    result.survey.sweeps[at] == sweep.run(harbor.seabed, wire.steps_between(courses.wires()), depth)
  }

  var survey = Survey(harbor.seabed)
  for (courses, depth) in harbor.old_sweeps {
    _ = survey.sweep(wire.steps_between(courses.wires()), depth)
  }

  Game { harbor, survey, fuel: harbor.fuel, starts: [], arrivals: [] }
}

pub data WireDown { wire: Wire, depth: Meters }

// The wire stays where the launches finished, if the player's last sweep was clean.
pub fn Game.wire_down(self) -> WireDown? {
  made = try @own_sweeps().last()
  if made.snag is not none { return none }
  WireDown { wire: (try made.steps.last()).to, depth: made.depth }
}

// How a tow through these positions of the wire would begin.
pub fn Game.start_for(self, wires: [Wire], depth: Meters) -> Start {
  claim (result == :carrying_on)
    == (@wire_down() is some(lying)
      and lying.depth == depth
      and not wires.is_empty()
      and wires[0].is_near(lying.wire))

  down = @wire_down() else return :setting
  first = wires.first() else return :setting
  if depth == down.depth and first.is_near(down.wire) { :carrying_on } else { :setting }
}

// What the launches are told to do. Without `may_carry_on`, they set the wire afresh wherever it
// lies. They stop after `most_steps`, even if they have the fuel for more.
pub data TowOrder { courses: Courses, depth: Meters, may_carry_on: Bool, most_steps: Size? }

// A tow that the player has plotted carries on if it can, and goes as far as it can.
pub fn TowOrder.new(courses: Courses, depth: Meters) -> TowOrder {
  TowOrder { courses, depth, may_carry_on: true, most_steps: none }
}

// How a tow would begin, and how far the land, the wire's length and the fuel would let it go.
pub fn Game.plan(self, order: TowOrder) -> Tow {
  wires = order.courses.wires()
  start: Start = if order.may_carry_on { @start_for(wires, order.depth) } else { :setting }
  tow.plan(wires, @harbor.seabed.coast(), @fuel, start: start)
}

// What's shown before a sweep is the same whatever lies under the water.
pub proof fn plan_gives_no_rock_away(one: Game, other: Game, order: TowOrder) {
  spec has_same_land = every square: Square {
    (one.harbor.seabed.depth(square) == 0) == (other.harbor.seabed.depth(square) == 0)
  }

  spec (ours, theirs) = (one.plan(order), other.plan(order))
  claim if one.wire_down() == other.wire_down() { ours.start == theirs.start }
  claim if has_same_land and one.fuel == other.fuel and ours.start == theirs.start {
    ours == theirs
  }
}

// `last_step` is the one that snagged, if any did.
pub data Outcome { sweep: Sweep, last_step: Step }

// Gives none if the launches can't set out. They only burn fuel as far as a snag.
pub fn Game.sweep(edit self, order: TowOrder) -> Outcome? {
  spec courses = order.courses
  spec depth = order.depth
  spec begun = if order.may_carry_on {
    (old self).start_for(courses.wires(), depth)
  } else {
    Start.setting
  }

  claim match result?.sweep {
    some(made) => @survey.sweeps == old @survey.sweeps + [made]
      and made.depth == depth
      and @fuel == old @fuel - tow.price(made.steps, begun)
    none => identical(self, old self)
  }

  // It's the plan for these courses, run over this harbor's seabed.
  spec planned = tow.plan(courses.wires(), old @harbor.seabed.coast(), old @fuel, start: begun)
    .up_to(order.most_steps)
  claim (result is none) == planned.is_empty()
  claim if result?.sweep is some(made) { made == sweep.run(@harbor.seabed, planned, depth) }

  // So the launches make the courses' own steps from the start, and skip none.
  claim if result?.sweep is some(made) {
    made.steps.is_prefix_of(wire.steps_between(courses.wires()))
  }

  // A clean pass leaves the wire where it ended, and a snag hauls it in.
  claim if result?.sweep is some(made) {
    if made.snag is none {
      made.steps.last() is some(last) and @wire_down() == WireDown { wire: last.to, depth }
    } else {
      @wire_down() is none
    }
  }

  // Carrying on or not, it proves only the squares that its own wire fully crosses.
  claim every square: Square {
    @survey.chart.depth(square) == old @survey.chart.depth(square)
      or (result?.sweep is some(made) and fully_crosses(made.steps, square))
  }

  claim @arrivals == old @arrivals and identical(@harbor, old @harbor)

  plan = @plan(order)
  steps = plan.up_to(order.most_steps)
  if steps.is_empty() { return none }
  made = @survey.sweep(steps, order.depth)

  // The whole plan was within the fuel, so the part that was made is too.
  proof tow.stopping_early_costs_less(made.steps, plan.steps, plan.start)
  @fuel -= tow.cost(made.steps, plan.start)
  @starts.push(plan.start)
  last_step = steps[if made.snag is none { made.steps.size - 1 } else { made.steps.size }]
  Outcome { sweep: made, last_step }
}

// The player's sweeps, without the harbor master's.
pub fn Game.own_sweeps(self) -> [Sweep] { @survey.sweeps[@harbor.old_sweeps.size..] }

pub fn Game.arrival_of(self, ship: Ship) -> Arrival? {
  @arrivals.first_where(it => it.ship == ship)
}

pub spec fn Game.is_waiting(self, ship: Ship) -> Bool {
  @harbor.ships.has(ship) and every arrival in @arrivals { arrival.ship != ship }
}

pub fn Game.waiting(self) -> List<Ship> {
  claim every ship: Ship { result.has(ship) == @is_waiting(ship) }

  @harbor.ships.filter(ship => @arrival_of(ship) is none)
}

// Brings a waiting ship in, if her route reaches her berth and is certified. A load must be given
// in a charter, and nowhere else.
pub fn Game.sail(edit self, ship: Ship, route: [Point], load: Load? = none) -> Bool {
  spec hers = ship.laden(load).passage(route)
  claim if result {
    route.last() == ship.berth
      and @arrivals == old @arrivals + [Arrival { ship, load, route, passage: hers }]
  } else {
    identical(self, old self)
  }

  // A waiting ship isn't turned away from a route that's proved.
  claim if (old self).is_waiting(ship)
      and route.last() == ship.berth
      and (load is not none) == @harbor.is_charter()
      and is_clearly_proved(hers, @survey.chart) {
    result
  }

  claim @fuel == old @fuel and identical(@survey, old @survey) and identical(@harbor, old @harbor)
  claim @wire_down() == old @wire_down()

  if not @waiting().has(ship) or route.last() != ship.berth { return false }
  if (load is not none) != @harbor.is_charter() { return false }
  passage = ship.laden(load).passage(route)
  if passage.judge(@survey.chart) is not :certified { return false }
  @arrivals.push(Arrival { ship, load, route, passage })
  true
}

pub fn Game.is_won(self) -> Bool {
  claim result == every ship in @harbor.ships {
    any arrival in @arrivals { arrival.ship == ship }
  }

  @waiting().is_empty()
}

// How a charter ended. `limit` is the greatest load that its seabed has a way for.
pub data Delivery { load: Load, limit: Int }

// This is the only place that the limit is worked out, so the page can't have it until she's in.
pub fn Game.delivery(self) -> Delivery? {
  claim (result is not none) == (@harbor.is_charter() and not @arrivals.is_empty())
  claim if result is some(delivered) {
    @arrivals[0].load == delivered.load
      and delivered.limit == Waters.true_to(@harbor.seabed).deepest_way(@arrivals[0].ship)
  }

  arrival = try @arrivals.first()
  load = try arrival.load
  Delivery { load, limit: Waters.true_to(@harbor.seabed).deepest_way(arrival.ship) }
}

// The least fuel that's left at the end for two stars, and for three. A charter has no such marks.
pub fn Game.star_marks(self) -> (Int, Int) { (Int(@harbor.fuel) / 5, Int(@harbor.fuel) * 2 / 5) }

pub fn Game.stars(self) -> Int {
  claim 0 <= result <= 3 and (result > 0) == @is_won()

  // A fifth of the tank earns two stars, and two fifths earn three, each rounded down to a liter.
  spec goes_by_fuel = @is_won() and not @harbor.is_charter()
  claim if goes_by_fuel { (result >= 2) == (5 * @fuel + 4 >= @harbor.fuel) }
  claim if goes_by_fuel { (result == 3) == (5 * @fuel + 4 >= 2 * @harbor.fuel) }

  // In a charter, the limit earns three stars and a meter less earns two, whatever fuel is left.
  claim if @is_won() and @delivery() is some(delivered) {
    (result == 3) == (delivered.load == delivered.limit)
      and (result == 2) == (delivered.load + 1 == delivered.limit)
  }

  if not @is_won() { return 0 }
  if @delivery() is some(delivered) { return stars_when_short_by(delivered.limit - delivered.load) }
  (two, three) = @star_marks()
  if @fuel >= three { 3 } else if @fuel >= two { 2 } else { 1 }
}

table stars_when_short_by(meters: Int) -> Int {
  0    => 3
  1    => 2
  else => 1
}
