import ../rules/fixtures
import ../rules/game { Game, TowOrder }
import ./catalog { HarborNumber }

// Plays as someone who knows where the channels are, and sweeps each from end to end.
fn expect_winnable(number: HarborNumber) {
  recipe = catalog.find(number).recipe
  var game = Game(build(recipe)), rng = random.new(recipe.seed)
  expect game.survey.rocks().is_empty()
  for channel in layout.lay_out(recipe, edit rng).channels {
    expect not game.sail(channel.ship, channel.middle())
    order = TowOrder(channel.courses(), channel.ship.draft)
    expect game.plan(order).limit is none
    _ = game.sweep(order)
    expect game.sail(channel.ship, channel.middle())
  }

  expect game.survey.rocks().is_empty() and game.stars() >= 2
}

test "every harbor can be won with fuel to spare" {
  set_time_limit(120s)
  expect_winnable(each(1..=catalog.harbor_count))
}

test "a straight sweep from the anchorage to the berth snags, in each chosen harbor" {
  var game = Game(build(catalog.find(each(1..=6)).recipe))
  ship = copy game.harbor.ships[0]
  expect game.sweep(TowOrder(:abreast([ship.anchorage, ship.berth], 4), ship.draft))?.sweep.snag
    is not none
}

test "a ledge gets half a meter deeper with each square toward its gap, as the help says" {
  seabed = build(catalog.find(1).recipe).seabed
  depths = ["R18", "Q18", "P18", "O18", "N18", "M18", "L18"].map(
    name => seabed.depth(fixtures.square(name))
  )
  expect depths == [39, 44, 49, 54, 59, 64, 69]
}

test "a smaller ship's berth is too shallow for the deepest ship's wire" {
  harbor = build(catalog.find(each(3, 5, 6)).recipe)
  for ship in harbor.ships[1..] {
    berth = Square.under(ship.berth) else panic("a berth is off the chart")
    expect not harbor.seabed.is_deeper_than(berth, harbor.ships[0].draft)
  }
}
