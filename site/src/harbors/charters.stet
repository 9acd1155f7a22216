// Builds a charter's harbor. Positions count squares.
import random { Rng }
import shading
import ../rules/grid { Square }
import ../rules/harbor { Charter, Harbor }
import ../rules/line { Vector, vector }
import ../rules/seabed { Peak, Seabed }
import ../rules/ship { Ship, heaviest_load, lightest_load }
import ./generator { block_round }
import ./layout { Channel, Vessel, place_of, point_at }
import ./ledges { Gap, Ledge }

// The channel goes through the deeper gap of each ledge.
data Plan { ledges: List<Ledge>, channel: Channel }

// She has Northern Star's outline, and is listed at her lightest.
fn ship_between(anchorage: Vector, berth: Vector) -> Ship {
  layout.ship_for(Vessel { name: "Providence", draft: 8 }, anchorage, berth).laden(lightest_load)
}

fn first_plan() -> Plan {
  berth = vector(30.5, 14.5)
  Plan {
    ledges: [
      Ledge { column: 17, deep: Gap { top: 4, depth: 104 }, shallow: Gap { top: 17, depth: 84 } },
    ],
    channel: Channel {
      ship: ship_between(vector(3.5, 14.5), berth),
      waypoints: [vector(14.0, 6.0), vector(21.0, 6.0), berth].map(point_at),
    },
  }
}

pub fn first() -> Harbor {
  var rng = random.new(0)
  plan = first_plan()
  harbor_for(plan, seabed_for(plan, edit rng))
}

fn harbor_for(plan: Plan, seabed: Seabed) -> Harbor {
  ship = plan.channel.ship
  Harbor {
    seabed,
    ships: [ship],
    fuel: 240,
    old_sweeps: [
      (block_round(place_of(ship.anchorage), 7), heaviest_load),
      (block_round(place_of(ship.berth), 5), heaviest_load),
    ],
    charter: Charter { best_route: plan.channel.middle() },
  }
}

// The shore and the open water take no account of the gaps, so they say nothing of them.
fn seabed_for(plan: Plan, edit rng: Rng) -> Seabed {
  origin = vector(rng.float(), rng.float()) * 200.0
  columns = plan.ledges.map(ledge => ledge.column)
  Seabed {
    peaks: grid.all_squares().map(square => {
      noise = F64(shading.noise((place_of(square.center()) / 4.0 + origin).to_f32()))
      if is_land(square, columns, noise) {
        Peak { depth: 0 }
      } else if plan.ledges.first_where(it => it.column == square.column()) is some(ledge) {
        Peak { depth: ledge.depth_at(square.row()) }
      } else {
        Peak { depth: 131 + (40.0 * noise).to_int_clamped(0, 40) }
      }
    }),
  }
}

// Rows C to V of columns 1 to 34 are always water, and each ledge ends at a headland on either
// side.
fn is_land(square: Square, ledge_columns: [Int], noise: F64) -> Bool {
  (column, from_edge) = (square.column(), min(square.row(), grid.rows - 1 - square.row()))
  from_ledge = ledge_columns.map(it => (it - column).abs()).min() else panic("there's no ledge")
  match from_edge {
    0 => column >= 7 and (from_ledge <= 3 or column >= 28 or noise > 0.4)
    1 => from_ledge <= 1 or column >= 31
    else => column >= 34
  }
}
