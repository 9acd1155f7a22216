import test_tabs { BrowserTab, css, wait }
import ./player { draw, fuel, open_game, sweep, tint, tints, way_in }

with test_tabs

fn certificate(tab: BrowserTab) -> List<Text> { tab.texts(css(".certificate span > *")) }

test "a route over unswept water is refused, and its unproved squares are counted and marked" {
  tab = open_game()
  tab.click("Pilot the ship")
  expect certificate(tab) == ["Not certified", "Her route hasn’t reached her buoy."]

  // Her bow reaches column 10, and the anchorage ends at column 6.
  draw(tab, [(8.5, 13.5)])
  expect certificate(tab)[1] == "4 squares under her hull aren’t proved to 7 m."
  expect tints(tab, "N7 M7 N11") == [:unproved, :blank, :blank]
  draw(tab, [(30.0, 12.0)])
  expect tab.is_disabled("Bring her in")
}

test "a ship comes in along a swept channel" {
  tab = open_game()
  sweep(tab, way_in)
  tab.click("Pilot the ship")
  draw(tab, way_in)
  expect certificate(tab) == ["Certified for 7 m", "Every square under her hull is proved."]
  before = fuel(tab)
  tab.click("Bring her in")
  wait(1s)
  expect tab.is_visible("draws 7 m")
  wait(5s)
  expect tab.is_visible("✓ berthed") and fuel(tab) == before
}

test "a channel that's a meter short isn't certified until it's swept again" {
  tab = open_game()
  tab.type("Depth", "6")
  sweep(tab, way_in)
  tab.click("Pilot the ship")
  draw(tab, way_in)
  expect certificate(tab)[0] == "Not certified"

  tab.click("Sweep a strip")
  tab.type("Depth", "7")
  sweep(tab, way_in)
  tab.click("Pilot the ship")
  expect certificate(tab)[0] == "Certified for 7 m"
}

test "bending a route out of the channel takes its certificate away, and Undo restores it" {
  tab = open_game()
  sweep(tab, way_in)
  tab.click("Pilot the ship")
  draw(tab, way_in)
  draw(tab, [(24.0, 16.0)])
  expect tab.is_disabled("Bring her in")
  tab.click("Undo")
  expect tab.is_enabled("Bring her in")

  // A press on the ship starts again.
  draw(tab, [(3.5, 13.5)])
  expect certificate(tab)[1] == "Her route hasn’t reached her buoy." and tint(tab, "I17") == :proved
}
