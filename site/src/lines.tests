import test_tabs { BrowserTab, css, wait }
import ./player { at_anchorage, choose, draw, open_game, pilot, short_tow, sweep, tint }

with test_tabs

test "a ship's route is still there after a look at another ship" {
  tab = open_game()
  choose(tab, "Saint Abb’s Pool")
  pilot(tab, [(12.0, 12.0)])
  for ship in ["Wren", "Corinthia"] { tab.click(css(".fleet i", text: ship)) }
  expect tab.is_enabled("Clear")
}

test "a tow that's plotted is still there after a reload" {
  tab = open_game()
  draw(tab, short_tow)
  tab.reload()
  expect tab.is_visible("Sweep · 22 L") and tint(tab, "J13") == :planned
}

test "a line that was undone, cleared or swept doesn't come back after a reload" {
  button = each("Undo", "Clear", "Sweep · 22 L")
  tab = open_game()
  draw(tab, short_tow)
  tab.click(button)
  tab.reload()
  expect tab.is_disabled("Clear")
}

// Everything that a player can do that isn't drawing, erasing or giving an order.
type Detour =
  | other_job
  | other_ship
  | other_harbor
  | help
  | not_starting_over
  | reload
  | hiding
  | turning_the_screen
  | sweep_in_other_tab
  | stray_touch

fn make(detour: Detour, tab: BrowserTab, other: BrowserTab) {
  match detour {
    :other_job => for job in ["Pilot the ship", "Sweep a strip"] { tab.click(job) }
    :other_ship => for ship in ["Wren", "Corinthia"] { tab.click(css(".fleet i", text: ship)) }
    :other_harbor => {
      choose(tab, "Gannet Sound")
      draw(tab, [(8.5, 8.5), (14.5, 8.5)])
      choose(tab, "Saint Abb’s Pool")
    }
    :help => for button in ["How to play", "Back to the chart"] { tab.click(button) }
    :not_starting_over => for button in ["Start over", "Cancel"] { tab.click(button) }
    :reload => tab.reload()
    :hiding => {
      tab.hide()
      tab.show()
    }
    :turning_the_screen => for (width, height) in [(800, 1280), (1280, 800)] {
      tab.resize(width, height)
    }
    :sweep_in_other_tab => sweep(other, at_anchorage)
    :stray_touch => {
      tab.finger_down(css("#chart"), 300.0, 300.0)
      tab.cancel_touch()
    }
  }

  wait(200ms)
}

// What the page says of the tow, and of each ship's route.
fn forecasts(tab: BrowserTab) -> List<Text> {
  tab.click("Sweep a strip")
  var said = tab.texts(css(".go"))
  tab.click("Pilot the ship")
  for ship in ["Wren", "Corinthia"] {
    tab.click(css(".fleet i", text: ship))
    said += tab.texts(css(".certificate small"))
  }

  said
}

test "nothing but the player's own erasing takes a line away" {
  set_time_limit(240s)
  detour = each(Detour.all)
  tab = open_game()
  choose(tab, "Saint Abb’s Pool")
  sweep(tab, at_anchorage)
  other = open_game()

  tab.click("Red")
  draw(tab, [(7.5, 10.5), (12.5, 10.5)])
  draw(tab, [(7.5, 13.5), (10.5, 13.5)])
  var drawn = tab.texts(css(".go"))
  tab.click("Pilot the ship")
  for (ship, end) in [("Wren", 20.0), ("Corinthia", 12.0)] {
    tab.click(css(".fleet i", text: ship))
    draw(tab, [(end, 12.0)])
    drawn += tab.texts(css(".certificate small"))
  }

  expect drawn[0] == "Sweep · 18 L" and drawn[1..].all(it => it.contains("squares under her hull"))
  make(detour, tab, other)
  expect forecasts(tab) == drawn
}
