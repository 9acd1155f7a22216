import test_tabs { css, wait }
import ./player {
  certificate, draw, fuel, north_route, north_tow, open_charter, open_game, pilot, sweep, sweep_at,
  tint, tints, way_in,
}

with test_tabs

test "a route over unswept water is refused, and its unproved squares are counted and marked" {
  tab = open_game()
  tab.click("Pilot the ship")
  expect certificate(tab) == ["Not certified", "Her route hasn’t reached her buoy."]

  // Her bow reaches column 10, and the anchorage ends at column 6.
  draw(tab, [(8.5, 13.5)])
  expect certificate(tab)[1] == "4 squares under her hull aren’t proved to 7 m."
  expect tints(tab, "N7 M7 N11") == [:unproved, :blank, :blank]
  draw(tab, [(30.0, 12.0)])
  expect tab.is_disabled("Bring her in")
}

test "a ship comes in along a swept channel" {
  tab = open_game()
  sweep(tab, way_in)
  pilot(tab, way_in)
  expect certificate(tab) == ["Certified for 7 m", "Every square under her hull is proved."]
  before = fuel(tab)
  tab.click("Bring her in")
  wait(1s)
  expect tab.is_visible("draws 7 m")
  wait(5s)
  expect tab.is_visible("✓ berthed") and fuel(tab) == before
}

test "a channel that's a meter short isn't certified until it's swept again" {
  tab = open_game()
  tab.type("Depth", "6")
  sweep(tab, way_in)
  pilot(tab, way_in)
  expect certificate(tab)[0] == "Not certified"

  tab.click("Sweep a strip")
  tab.type("Depth", "7")
  sweep(tab, way_in)
  tab.click("Pilot the ship")
  expect certificate(tab)[0] == "Certified for 7 m"
}

test "bending a route out of the channel takes its certificate away, and Undo restores it" {
  tab = open_game()
  sweep(tab, way_in)
  pilot(tab, way_in)
  draw(tab, [(24.0, 16.0)])
  expect tab.is_disabled("Bring her in")
  tab.click("Undo")
  expect tab.is_enabled("Bring her in")

  // A drag from the ship starts again.
  draw(tab, [(3.5, 13.5), (9.0, 11.0)])
  expect certificate(tab)[1] == "Her route hasn’t reached her buoy." and tint(tab, "I17") == :proved
}

test "the certificate follows the load, and gives the greatest that the route is proved for" {
  set_time_limit(120s)
  tab = open_charter()
  sweep_at(tab, 10, north_tow)
  expect fuel(tab) == "163 L" and tab.has_text(css(".log"), "Clean pass")

  // This route is proved as far as it goes, but it stops short of her buoy.
  pilot(tab, north_route[..2], load: 6)
  expect certificate(tab) == ["Not certified", "Her route hasn’t reached her buoy."]
  draw(tab, north_route[2..])
  expect certificate(tab) == [
    "Certified for 6 m",
    "Every square under her hull is proved.",
    "This route is proved for 10 m.",
  ]

  tab.type("Load", "11")
  expect certificate(tab)[0] == "Not certified" and tab.is_disabled("Bring her in")
  expect certificate(tab)[2] == "This route is proved for 10 m." and tab.is_visible("draws 11 m")

  // Once she's under way, her load is settled.
  tab.type("Load", "10")
  tab.click("Bring her in")
  tab.press("=")
  expect tab.is_disabled("Load") and certificate(tab)[0] == "Certified for 10 m"
}

test "a route that's proved to under 6 m isn't said to be proved for any load" {
  tab = open_charter()
  sweep_at(tab, 5, north_tow)
  pilot(tab, north_route, load: 6)
  expect certificate(tab).size == 2 and certificate(tab)[1].ends_with("aren’t proved to 6 m.")
}

test "one square that's proved a meter less than the rest sets the route's load" {
  set_time_limit(120s)
  tab = open_charter()
  sweep_at(tab, 12, north_tow)
  sweep_at(tab, 12, north_tow.reversed())
  snags = tab.texts(css(".log li span"))
  expect snags.size == 2 and snags.all(it => it.ends_with(", 10.4 m down")) and fuel(tab) == "154 L"
  sweep_at(tab, 10, [(15.0, 6.0), (20.0, 6.0)])
  expect fuel(tab) == "134 L"

  // The cursor starts on the ship, and goes half a square at a time.
  tab.focus(css("#chart"))
  for (key, times) in [("up", 16), ("right", 24)] {
    for _ in 0..times { tab.press(key) }
  }

  for said in ["G17, proved to 12 m", "G18, proved to 10 m", "G19, proved to 12 m"] {
    for _ in 0..2 { tab.press("right") }
    expect tab.texts(css(".cursor"))[0].starts_with(said)
  }

  pilot(tab, north_route, load: 11)
  expect certificate(tab)[1..]
    == ["1 square under her hull isn’t proved to 11 m.", "This route is proved for 10 m."]
  expect tint(tab, "G18") == :unproved
  tab.type("Load", "10")
  expect certificate(tab)[0] == "Certified for 10 m" and tint(tab, "G18") != :unproved
}
