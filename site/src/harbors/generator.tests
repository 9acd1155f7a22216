import ../rules/game { Game }
import ./catalog { HarborNumber }

// Plays as someone who knows where the channels are, and sweeps each from end to end.
fn expect_winnable(number: HarborNumber) {
  recipe = catalog.find(number).recipe
  var game = Game(build(recipe)), rng = random.new(recipe.seed)
  expect game.survey.rocks().is_empty()
  for channel in layout.lay_out(recipe, edit rng).channels {
    expect not game.sail(channel.ship, channel.middle())
    expect game.plan(channel.courses()).limit is none
    _ = game.sweep(channel.courses(), channel.ship.draft)
    expect game.sail(channel.ship, channel.middle())
  }

  expect game.survey.rocks().is_empty() and game.stars() >= 2
}

test "every harbor can be won with fuel to spare" {
  set_time_limit(120s)
  expect_winnable(each(1..=catalog.harbor_count))
}

test "a straight sweep from the anchorage to the berth snags, in each chosen harbor" {
  var game = Game(build(catalog.find(each(1..=6)).recipe))
  ship = copy game.harbor.ships[0]
  expect game.sweep(:abreast([ship.anchorage, ship.berth], 4), ship.draft)?.snag is not none
}
