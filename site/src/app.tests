import random
import test_tabs { BrowserTab, css, wait }
import ./harbors/catalog
import ./harbors/layout
import ./rules/fixtures { square }
import ./rules/line
import ./player {
  advice, certificate, color, draw, fuel, go, open_game, pilot, places_of, result, sweep, tints,
  win_first_harbor,
}

with test_tabs

test "the chart opens with sea in the west, land in the east, and two patches already swept" {
  tab = open_game()
  (sea, land) = (color(tab, 0.3, 8.3, canvas: "#paper"), color(tab, 20.5, 0.3, canvas: "#paper"))
  expect sea.g > sea.r and land.r > land.g
  expect tints(tab, "K2 Q6 J29 N33") == [:proved, :proved, :proved, :proved]
  expect tints(tab, "J2 Q7 J28 O33") == [:blank, :blank, :blank, :blank]
}

fn click_squares(tab: BrowserTab, names: Str) {
  for name in names.words() { draw(tab, places_of([square(name).center()])) }
}

test "the first game in README.md goes as it's written" {
  set_time_limit(120s)
  tab = open_game()
  expect fuel(tab) == "200 L" and tab.texts(css("output")) == ["7 m", "4 squares"]
  click_squares(tab, "N4 J15 J21 L31")
  expect tints(tab, "J18") == [:planned]
  tab.click("Sweep · 66 L")
  wait(10s)
  expect tints(tab, "J18") == [:proved]
  expect advice(tab).starts_with("Proved water reaches Marigold’s buoy.")

  tab.click("Pilot the ship")
  click_squares(tab, "J15 J21 L31")
  expect certificate(tab)[0] == "Certified for 7 m"
  tab.click("Bring her in")
  wait(10s)
  expect fuel(tab) == "134 L" and result(tab) == ["★★★"]
}

test "the seabed is shown only after a win, with the ledge paler than the water in its gap" {
  set_time_limit(120s)
  tab = open_game()
  expect tab.count(css("#seabed")) == 0
  win_first_harbor(tab)
  (ledge, gap) =
    (color(tab, 16.9, 17.0, canvas: "#seabed"), color(tab, 16.9, 8.5, canvas: "#seabed"))
  expect ledge.r > gap.r
}

test "a harbor with two ships is won only when both are in" {
  set_time_limit(120s)
  tab = open_game()
  tab.click(css(".harbor"))
  tab.click(css(".harbors b", text: "Saint Abb’s Pool"))
  recipe = catalog.find(3).recipe
  var rng = random.new(recipe.seed)
  for channel in layout.lay_out(recipe, edit rng).channels {
    expect tab.count(css(".victory")) == 0
    tab.click("Sweep a strip")
    sweep(tab, places_of([channel.ship.anchorage] + channel.waypoints))
    pilot(tab, places_of(line.simplified(channel.middle(), 8.0)))
    go(tab)
  }

  expect tab.texts(css(".fleet small")) == ["✓ berthed", "✓ berthed"]
  expect tab.texts(css(".log b")) == ["5 m", "9 m"] and tab.is_visible("Safely in")
}

test "pressing things at random never breaks the page" {
  set_time_limit(120s)
  tab = open_game()
  for _ in 0..3 {
    tab.reload()
    draw(tab, [(4.0, 12.0), (12.0, 9.0), (25.0, 14.0)])
    tab.run_random_steps(25)
  }
}
