// Builds a charter's harbor from its number, and always the same one. Positions count squares.
import random { Rng }
import shading
import ../rules/grid { Point, Square }
import ../rules/harbor { Charter, Harbor }
import ../rules/line { Vector, vector }
import ../rules/seabed { Peak, Seabed }
import ../rules/ship { Ship, heaviest_load, lightest_load }
import ./catalog { CharterNumber, first_charter }
import ./generator { block_round }
import ./layout { Channel, Vessel, place_of, point_at }
import ./charter_ledges { Gap, CharterLedge, gap_rows }

// In decimeters. Open water is at least this deep, which is deeper than any gap.
const open_water = 131

// The channel goes through the deeper gap of each ledge.
data Plan { ledges: List<CharterLedge>, channel: Channel }

// She has Northern Star's outline, and is listed at her lightest.
fn ship_between(anchorage: Vector, berth: Vector) -> Ship {
  layout.ship_for(Vessel { name: "Providence", draft: 8 }, anchorage, berth).laden(lightest_load)
}

fn first_plan() -> Plan {
  berth = vector(30.5, 14.5)
  Plan {
    ledges: [
      CharterLedge {
        column: 17,
        deep: Gap { top: 4, depth: 104 },
        shallow: Gap { top: 17, depth: 84 },
      },
    ],
    channel: Channel {
      ship: ship_between(vector(3.5, 14.5), berth),
      waypoints: [vector(14.0, 6.0), vector(21.0, 6.0), berth].map(point_at),
    },
  }
}

pub fn build(number: CharterNumber) -> Harbor {
  if number == first_charter { first() } else { generated(Dice(number)) }
}

fn first() -> Harbor {
  var rng = random.new(first_charter)
  plan = first_plan()
  harbor_for(plan, seabed_for(plan, edit rng))
}

// All that a player sees at the start comes from `seen`, and the gaps and rocks come from `hidden`.
// So the shore and the buoy say nothing of the limit, or of where the gaps are.
data Dice { seen: Rng, hidden: Rng }

fn Dice.new(number: CharterNumber) -> Dice {
  Dice { seen: random.stream(number, 0), hidden: random.stream(number, 1) }
}

fn generated(given: Dice) -> Harbor {
  var dice = copy given
  plan = random_plan(edit dice)
  var seabed = seabed_for(plan, edit dice.seen)
  soundings = generator.old_soundings(seabed, edit dice.seen)
  add_rocks(edit seabed, plan, edit dice.hidden)
  Harbor { ..harbor_for(plan, seabed), soundings }
}

fn random_plan(edit dice: Dice) -> Plan {
  ship = ship_between(
    vector(3.5, F64(dice.seen.between(7, 16)) + 0.5),
    vector(30.5, F64(dice.seen.between(7, 16)) + 0.5),
  )

  columns: List<Int> = if dice.seen.chance(0.5) {
    [9, 16, 23]
  } else {
    [dice.seen.between(10, 13), dice.seen.between(20, 23)]
  }

  // One ledge sets the limit, and the others may let more through.
  limit = dice.hidden.between(8, heaviest_load)
  loop {
    tightest = columns[dice.hidden.below(columns.size)]
    var found = List<CharterLedge>()
    for column in columns {
      load = if column == tightest { limit } else { dice.hidden.between(limit, heaviest_load) }
      found.push(CharterLedge.random(column, load, edit dice.hidden))
    }

    plan = Plan { channel: channel_through(found, ship), ledges: found }
    if line.length(plan.course()) <= longest_course and plan.bars_straight_way(limit) {
      return plan
    }
  }
}

// A tow of this length burns 110 L, which is under half the tank.
const longest_course = 50.0 * F64(grid.side)

fn Plan.course(self) -> List<Point> { [@channel.ship.anchorage] + @channel.waypoints }

// The wire has to be square to a ledge as it goes through, since the gap is no wider than it is.
fn channel_through(crossed: [CharterLedge], ship: Ship) -> Channel {
  gates = crossed.flat_map(ledge => {
    middle = vector(F64(ledge.column) + 0.5, F64(ledge.deep.top + gap_rows / 2))
    [point_at(middle - vector(2.0, 0.0)), point_at(middle + vector(2.0, 0.0))]
  })

  Channel { ship, waypoints: gates + [ship.berth] }
}

// Whether the straight line to her buoy meets a square that can't be proved to a meter under the
// limit.
fn Plan.bars_straight_way(self, limit: Int) -> Bool {
  (from, to) = (@channel.ship.anchorage, @channel.ship.berth)
  @ledges.any(ledge => {
    x = ledge.column * grid.side + grid.side / 2
    y = from.y + (to.y - from.y) * (x - from.x) / (to.x - from.x)
    ledge.depth_at(y / grid.side) <= 10 * (limit - 1)
  })
}

fn is_clear_of(course: [Point], square: Square) -> Bool {
  for at in 1..course.size {
    (from, to) = (place_of(course[at - 1]), place_of(course[at]))
    if line.distance_to_leg(place_of(square.center()), from, to) < 3.0 { return false }
  }

  true
}

// The lone rocks keep clear of the channel, the ledges, the shore and each other.
fn add_rocks(edit seabed: Seabed, plan: Plan, edit rng: Rng) {
  course = plan.course()
  clear = grid.all_squares().filter(it => 7 <= it.column() <= 26 and is_clear_of(course, it))
  for _ in 0..rng.between(6, 12) {
    open = clear.filter(square => {
      grid.squares_meeting(square.bounds()).all(near => seabed.depth(near) >= open_water)
    })

    chosen = rng.choice(open) else return
    seabed.peaks[chosen.index] = Peak {
      depth: rng.between(45, 115),
      across: rng.between(1, 7),
      down: rng.between(1, 7),
    }
  }
}

fn harbor_for(plan: Plan, seabed: Seabed) -> Harbor {
  ship = plan.channel.ship
  Harbor {
    seabed,
    ships: [ship],
    fuel: 240,
    old_sweeps: [
      (block_round(place_of(ship.anchorage), 7), heaviest_load),
      (block_round(place_of(ship.berth), 5), heaviest_load),
    ],
    charter: Charter { best_route: plan.channel.middle() },
  }
}

fn seabed_for(plan: Plan, edit rng: Rng) -> Seabed {
  origin = vector(rng.float(), rng.float()) * 200.0
  columns = plan.ledges.map(ledge => ledge.column)
  Seabed {
    peaks: grid.all_squares().map(square => {
      noise = F64(shading.noise((place_of(square.center()) / 4.0 + origin).to_f32()))
      if is_land(square, columns, noise) {
        Peak { depth: 0 }
      } else if plan.ledges.first_where(it => it.column == square.column()) is some(ledge) {
        Peak { depth: ledge.depth_at(square.row()) }
      } else {
        Peak { depth: open_water + (40.0 * noise).to_int_clamped(0, 40) }
      }
    }),
  }
}

// Rows C to V of columns 1 to 34 are always water, and each ledge ends at a headland on either
// side.
fn is_land(square: Square, ledge_columns: [Int], noise: F64) -> Bool {
  (column, from_edge) = (square.column(), min(square.row(), grid.rows - 1 - square.row()))
  from_ledge = ledge_columns.map(it => (it - column).abs()).min() else panic("there's no ledge")
  match from_edge {
    0 => column >= 7 and (from_ledge <= 3 or column >= 28 or noise > 0.4)
    1 => from_ledge <= 1 or column >= 31
    else => column >= 34
  }
}
