import random
import ./harbors/catalog
import ./harbors/generator
import ./harbors/layout
import ./rules/game { Game, TowOrder }

const ways = [(1.0, 0.0), (-1.0, 0.0), (0.0, 1.0), (0.0, -1.0)].map(((x, y)) => line.vector(x, y))

// Presses whichever key gets the cursor nearest to the target, until none gets it any nearer.
fn steered(from: Point, target: Point) -> Point {
  var cursor = from
  loop {
    choices = ways.flat_map(way => [moved(cursor, way, false), moved(cursor, way, true)])
    best = choices.min_by(it => grid.squared_distance(it, target)) else panic("there are no keys")
    if grid.squared_distance(best, target) >= grid.squared_distance(cursor, target) {
      return cursor
    }

    cursor = best
  }
}

test "every harbor's winning lines can be drawn with the keys, closely enough to win" {
  set_time_limit(120s)
  recipe = catalog.find(each(1..=catalog.harbor_count)).recipe
  var game = Game(generator.build(recipe)), rng = random.new(recipe.seed)
  for channel in layout.lay_out(recipe, edit rng).channels {
    ship = channel.ship
    tow = ([ship.anchorage] + channel.waypoints).map(it => steered(ship.anchorage, it))
    route = line.simplified(channel.middle(), 4.0)[1..].map(it => steered(ship.anchorage, it))
    _ = game.sweep(TowOrder(:abreast(tow, layout.channel_spread), ship.draft))
    expect game.sail(ship, route)
  }
}

test "from anywhere, plain arrows take the cursor to the very middle of any square" (
  across: u8,
  down: u8,
  square: grid.Square,
) {
  var cursor = Point { x: 9 * Int(across), y: 6 * Int(down) }
  for (way, presses) in [
    (ways[0], 2 * grid.columns),
    (ways[2], 2 * grid.rows),
    (ways[1], 2 * (grid.columns - square.column()) - 1),
    (ways[3], 2 * (grid.rows - square.row()) - 1),
  ] {
    for _ in 0..presses { cursor = moved(cursor, way, false) }
  }

  expect cursor == square.center()
}
