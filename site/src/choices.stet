// The ship that the player is working for, and the sliders. None of them is saved.
import ./play
import ./rules/courses { Spread }
import ./rules/seabed { Meters }
import ./rules/ship { Load, Ship, lightest_load }

pub const shallowest_wire = 3
pub const deepest_wire = 12

pub var spread: Spread = 4
pub var depth: Meters = 7
var chosen_ship: Ship? = none
var chosen_load: Load = lightest_load

// Once all of the ships are in, it's the deepest.
pub live ship: Ship = (play.game.waiting().first_where(it => it == @chosen_ship)
    else play.game.waiting().first())
  else play.game.harbor.ships[0]

// Only a charter's ship has a load. It's kept out of `ship`, so that moving it isn't taken for
// turning to another ship.
pub live load: Load? = if play.game.harbor.is_charter() { @chosen_load } else { none }
pub live draft = @ship.laden(@load).draft
pub live can_load = @load is not none and play.show is not some(:passage(_))

// A visit opens with the wire as it was left, and then each turn to another ship sets it for her.
task follow_visit {
  restart on play.visits

  (@chosen_ship, @chosen_load) = (none, lightest_load)
  set_depth(play.voyage.last_pass_depth() else @ship.draft)
  loop {
    current = copy @ship
    await until @ship != current
    @depth = @ship.draft
  }
}

pub fn choose_ship(ship: Ship) { @chosen_ship = ship }
pub fn set_spread(spread: Int) { @spread = Spread.of(spread) else return }
pub fn set_depth(depth: Int) { @depth = depth.clamp(shallowest_wire, deepest_wire) }

pub fn set_load(load: Int) {
  if @can_load { @chosen_load = Load.of(load) else return }
}
