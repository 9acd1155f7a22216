import random
import test_tabs { css }
import ./harbors/catalog
import ./harbors/layout
import ./rules/line
import ./player { color, draw, go, open_game, pilot, places_of, sweep, tints, win_first_harbor }

with test_tabs

test "the chart opens with sea in the west, land in the east, and two patches already swept" {
  tab = open_game()
  (sea, land) = (color(tab, 0.3, 8.3, canvas: "#paper"), color(tab, 20.5, 0.3, canvas: "#paper"))
  expect sea.g > sea.r and land.r > land.g
  expect tints(tab, "K2 Q6 J29 N33") == [:proved, :proved, :proved, :proved]
  expect tints(tab, "J2 Q7 J28 O33") == [:blank, :blank, :blank, :blank]
}

test "the seabed is shown only after a win, with the ledge paler than the water in its gap" {
  set_time_limit(120s)
  tab = open_game()
  expect tab.count(css("#seabed")) == 0
  win_first_harbor(tab)
  (ledge, gap) =
    (color(tab, 16.9, 17.0, canvas: "#seabed"), color(tab, 16.9, 8.5, canvas: "#seabed"))
  expect ledge.r > gap.r
}

test "a harbor with two ships is won only when both are in" {
  set_time_limit(120s)
  tab = open_game()
  tab.click(css(".harbor"))
  tab.click(css(".harbors b", text: "Saint Abb’s Pool"))
  recipe = catalog.find(3).recipe
  var rng = random.new(recipe.seed)
  for channel in layout.lay_out(recipe, edit rng).channels {
    expect tab.count(css(".victory")) == 0
    tab.click("Sweep a strip")
    sweep(tab, places_of([channel.ship.anchorage] + channel.waypoints))
    pilot(tab, places_of(line.simplified(channel.middle(), 8.0)))
    go(tab)
  }

  expect tab.texts(css(".fleet small")) == ["✓ berthed", "✓ berthed"]
  expect tab.texts(css(".log b")) == ["5 m", "9 m"] and tab.is_visible("Safely in")
}

test "pressing things at random never breaks the page" {
  set_time_limit(120s)
  tab = open_game()
  for _ in 0..3 {
    tab.reload()
    draw(tab, [(4.0, 12.0), (12.0, 9.0), (25.0, 14.0)])
    tab.run_random_steps(25)
  }
}
