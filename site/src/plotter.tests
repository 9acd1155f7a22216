import test_tabs { BrowserTab, css, wait }
import ./player {
  choose, color, draw, first_charter, fuel, is_green, is_red, north_route, north_tow, open_charter,
  open_game, pilot, short_tow, south_tow, straight_tow, sweep, sweep_at, tint, tints, wipe_chart,
}
import ./rules/fixtures { points }
import ./voyage { Voyage }
import ./saves { reload_with, save_text, written }

with test_tabs

test "a drag shows the squares that the tow would prove, and Undo takes it back" {
  tab = open_game()
  expect tab.is_disabled("Undo") and tab.is_disabled("Clear")
  draw(tab, [(8.5, 8.5), (11.0, 8.5), (14.5, 8.5)])
  expect tints(tab, "H10 J14") == [:planned, :planned]
  expect tints(tab, "F11 L11 H8 H16") == [:blank, :blank, :blank, :blank]
  tab.click("Undo")
  expect tint(tab, "H10") == :blank and tab.is_disabled("Undo")
}

test "each launch can have a course of its own, and green's follows red's" {
  tab = open_game()
  tab.click("Red")
  draw(tab, [(8.5, 6.5), (14.5, 6.5)])
  expect tab.attribute("Green", "aria-pressed") == "true" and tab.is_disabled("Spread")
  draw(tab, [(8.5, 8.5), (14.5, 13.5)])
  expect tints(tab, "H11 K14 L10") == [:planned, :planned, :blank]
  (red, green) = (color(tab, 11.5, 6.5), color(tab, 11.5, 11.0))
  expect is_red(red) and is_green(green)

  tab.click("Clear")
  expect tint(tab, "H11") == :blank and color(tab, 11.5, 6.5) == red
}

test "Undo doesn't reach the launches' courses while the route is being drawn" {
  tab = open_game()
  draw(tab, [(8.5, 8.5), (14.5, 8.5)])
  tab.click("Pilot the ship")
  expect tab.is_disabled("Undo")
  tab.click("Sweep a strip")
  expect tint(tab, "H11") == :planned
}

test "a ship's route is still there after a look at another ship" {
  tab = open_game()
  choose(tab, "Saint Abb’s Pool")
  pilot(tab, [(12.0, 12.0)])
  for ship in ["Wren", "Corinthia"] { tab.click(css(".fleet i", text: ship)) }
  expect tab.is_enabled("Clear")
}

test "a tow that's plotted is still there after a reload" {
  tab = open_game()
  draw(tab, short_tow)
  tab.reload()
  expect tab.is_visible("Sweep · 22 L") and tint(tab, "J13") == :planned
}

test "a line that was undone, cleared or swept doesn't come back after a reload" {
  button = each("Undo", "Clear", "Sweep · 22 L")
  tab = open_game()
  draw(tab, short_tow)
  tab.click(button)
  tab.reload()
  expect tab.is_disabled("Clear")
}

// Everything that a player can do that isn't drawing, erasing or giving an order.
type Detour =
  | other_job
  | other_ship
  | other_harbor
  | help
  | not_starting_over
  | reload
  | hiding
  | turning_the_screen
  | sweep_in_other_tab
  | stray_touch

fn make(detour: Detour, tab: BrowserTab, other: BrowserTab) {
  match detour {
    :other_job => for job in ["Pilot the ship", "Sweep a strip"] { tab.click(job) }
    :other_ship => for ship in ["Wren", "Corinthia"] { tab.click(css(".fleet i", text: ship)) }
    :other_harbor => {
      choose(tab, "Gannet Sound")
      draw(tab, [(8.5, 8.5), (14.5, 8.5)])
      choose(tab, "Saint Abb’s Pool")
    }
    :help => for button in ["How to play", "Back to the chart"] { tab.click(button) }
    :not_starting_over => for button in ["Start over", "Cancel"] { tab.click(button) }
    :reload => tab.reload()
    :hiding => {
      tab.hide()
      tab.show()
    }
    :turning_the_screen => for (width, height) in [(800, 1280), (1280, 800)] {
      tab.resize(width, height)
    }
    :sweep_in_other_tab => sweep(other, at_anchorage)
    :stray_touch => {
      tab.finger_down(css("#chart"), 300.0, 300.0)
      tab.cancel_touch()
    }
  }

  wait(200ms)
}

// A tow here proves nothing new in Saint Abb's Pool, so it changes none of the forecasts.
const at_anchorage = [(2.5, 12.5), (4.5, 12.5)]

// What the page says of the tow, and of each ship's route.
fn forecasts(tab: BrowserTab) -> List<Text> {
  tab.click("Sweep a strip")
  var said = tab.texts(css(".go"))
  tab.click("Pilot the ship")
  for ship in ["Wren", "Corinthia"] {
    tab.click(css(".fleet i", text: ship))
    said += tab.texts(css(".certificate small"))
  }

  said
}

test "nothing but the player's own erasing takes a line away" {
  set_time_limit(240s)
  detour = each(Detour.all)
  tab = open_game()
  choose(tab, "Saint Abb’s Pool")
  sweep(tab, at_anchorage)
  other = open_game()

  tab.click("Red")
  draw(tab, [(7.5, 10.5), (12.5, 10.5)])
  draw(tab, [(7.5, 13.5), (10.5, 13.5)])
  var drawn = tab.texts(css(".go"))
  tab.click("Pilot the ship")
  for (ship, end) in [("Wren", 20.0), ("Corinthia", 12.0)] {
    tab.click(css(".fleet i", text: ship))
    draw(tab, [(end, 12.0)])
    drawn += tab.texts(css(".certificate small"))
  }

  expect drawn[0] == "Sweep · 18 L" and drawn[1..].all(it => it.contains("squares under her hull"))
  make(detour, tab, other)
  expect forecasts(tab) == drawn
}

test "moving the load recolors the chart, and leaves the wire, the lines and the fuel alone" {
  set_time_limit(120s)
  tab = open_charter()
  expect tab.value("Load") == "6" and tab.value("Depth") == "6"
  for depth in [8, 9] { sweep_at(tab, depth, south_tow) }
  pilot(tab, north_route)
  tab.click("Sweep a strip")
  tab.type("Depth", "10")
  draw(tab, north_tow)
  expect tint(tab, "S20") == :proved and tab.is_enabled("Sweep · 77 L")

  tab.type("Load", "9")
  expect tints(tab, "S20 S16") == [:too_shallow, :proved]
  expect tab.value("Depth") == "10" and fuel(tab) == "132 L"
  expect tab.is_enabled("Sweep · 77 L") and tab.is_enabled("Undo")
  tab.click("Pilot the ship")
  expect tab.value("Load") == "9" and tab.is_enabled("Clear")

  choose(tab, "Salt for Brixham")
  expect tab.value("Load") == "6" and tab.value("Depth") == "6"
}

test "choosing another ship sets the wire to her draft, and doesn't give her the other's route" {
  tab = open_game()
  choose(tab, "Saint Abb’s Pool")
  expect tab.value("Depth") == "9"
  pilot(tab, [(12.0, 12.0)])
  tab.click(css(".fleet i", text: "Wren"))
  expect tab.is_disabled("Clear")
  tab.click("Sweep a strip")
  expect tab.value("Depth") == "5"
}

fn sliders_and_price(tab: BrowserTab) -> List<Text> {
  [tab.value("Depth"), tab.value("Load")] + tab.texts(css(".go"))
}

test "a tow that carries on costs the same after a reload, or a visit to another harbor" {
  set_time_limit(120s)
  tab = open_charter()
  sweep_at(tab, 10, [(3.5, 14.5), (14.0, 6.0), (16.0, 6.0)])
  expect fuel(tab) == "198 L"
  draw(tab, [(15.0, 6.0), (21.0, 6.0), (30.5, 14.5)])
  tab.type("Load", "9")
  tab.reload()
  expect sliders_and_price(tab) == ["10", "6", "Sweep · 38 L"]
  choose(tab, "Pilchard Cove")
  expect tab.value("Depth") == "7"
  choose(tab, first_charter)
  expect sliders_and_price(tab) == ["10", "6", "Sweep · 38 L"]
  wipe_chart(tab)
  expect tab.value("Depth") == "6"
}

// This is Corinthia's way in, in Saint Abb's Pool.
const into_the_pool = [(3.5, 13.5), (16.0, 8.5), (18.0, 8.5), (30.5, 11.5)]

test "after a snag or a ship's passage, Depth opens at the waiting ship's draft" {
  set_time_limit(120s)
  tab = open_charter()
  sweep_at(tab, 7, straight_tow)
  tab.reload()
  expect tab.has_text(css(".log"), "Snagged at O18") and tab.value("Depth") == "6"

  choose(tab, "Saint Abb’s Pool")
  sweep_at(tab, 9, into_the_pool)
  pilot(tab, into_the_pool)
  player.go(tab)
  tab.reload()
  expect tab.is_visible("✓ berthed") and tab.value("Depth") == "5"
}

fn tow_along(places: [(F64, F64)], depth: Meters, edit played: Voyage) {
  expect played.obey(played.tow_order(:abreast(points(places), 4), depth))
}

// Each way that the last order in Saint Abb's Pool can go, and the Depth that it should open at.
// Corinthia draws 9 m, and Wren draws 5.
table LastOrder | depth: Int {
  no_order      | 9
  clean_pass    | 4
  carrying_on   | 4
  ended_by_land | 3
  ended_by_fuel | 3
  snag          | 9
  passage       | 5
  pass_after_it | 6
}

fn game_after(last: LastOrder) -> Voyage {
  var played = Voyage(3)
  if last != :no_order { tow_along(at_anchorage, 4, edit played) }
  match last {
    :no_order | :clean_pass => {}
    :carrying_on => tow_along(at_anchorage, 4, edit played)
    :ended_by_land => tow_along([(3.5, 13.5), (3.5, 9.5), (16.0, 0.5)], 3, edit played)
    :ended_by_fuel => while played.orders.last() is not some(:cut_short(_, _, _, _)) {
      tow_along(into_the_pool[..3], 3, edit played)
    }
    :snag => tow_along([(3.5, 13.5), (30.5, 13.5)], 12, edit played)
    :passage | :pass_after_it => {
      tow_along(into_the_pool, 9, edit played)
      expect played.obey(:sail(0, points(into_the_pool[1..])))
      if last == :pass_after_it { tow_along(at_anchorage, 6, edit played) }
    }
  }

  played
}

test "however a harbor is opened, Depth starts at the last order's if that was a clean pass" {
  set_time_limit(240s)
  last = each(LastOrder.all)
  tab = open_game()
  reload_with(tab, save_text(harbor: 3, games: [(3, written(game_after(last).orders))]))
  expect tab.value("Depth") == "{last.depth}"

  // Turning to another ship, and back again, goes by their drafts.
  if last is not :passage | :pass_after_it {
    for (ship, draft) in [("Wren", "5"), ("Corinthia", "9"), ("Wren", "5")] {
      tab.click(css(".fleet i", text: ship))
      expect tab.value("Depth") == draft
    }
  }

  for harbor in ["Pilchard Cove", "Saint Abb’s Pool"] { choose(tab, harbor) }
  expect tab.value("Depth") == "{last.depth}"
}

// Harbors 14 and 15 have the very same second ship.
test "leaving a ship that the next harbor has too isn't taken for turning to another" {
  var played = Voyage(15)
  tow_along(at_anchorage, 4, edit played)
  expect played.game.harbor.ships[1] == Voyage(14).game.harbor.ships[1]
  tab = open_game()
  reload_with(tab, save_text(harbor: 14, games: [(15, written(played.orders))]))
  tab.click(css(".fleet i", text: "Aurora"))
  choose(tab, "Cormorant Haven")
  expect tab.value("Depth") == "4"
}
