import test_tabs { BrowserTab, css }
import ./player {
  certificate, choose, draw, open_game, pilot, pixel, point, sweep, tint, tints, way_in,
}
import ./saves { lines_key }

with test_tabs

test "clicks add legs, and the spread widens a tow that's already drawn" {
  tab = open_game()
  draw(tab, [(8.5, 8.5)])
  draw(tab, [(14.5, 8.5)])
  expect tint(tab, "G11") == :blank
  tab.type("Spread", "6")
  expect tint(tab, "G11") == :planned
}

test "dragging a dot moves it, and dragging a leg bends it" {
  tab = open_game()
  draw(tab, [(8.5, 8.5), (14.5, 8.5)])
  draw(tab, [(14.5, 8.5), (20.5, 8.5)])
  expect tints(tab, "H19 N15") == [:planned, :blank]
  draw(tab, [(14.5, 8.5), (14.5, 14.0)])
  expect tints(tab, "H15 N15") == [:blank, :planned]
}

test "a touch that's interrupted draws nothing, and a second finger is ignored" {
  tab = open_game()
  ((x, y), (end_x, _), (_, low_y)) =
    (pixel(tab, 8.5, 8.5), pixel(tab, 14.5, 8.5), pixel(tab, 8.5, 17.5))
  tab.finger_down(css("#chart"), x, y)
  tab.finger_down(css("#chart"), x, low_y, finger: 2)
  tab.finger_move(css("#chart"), end_x, low_y, finger: 2)
  tab.finger_up(finger: 2)
  tab.finger_move(css("#chart"), end_x, y)
  expect tints(tab, "H11 R11") == [:planned, :blank]
  tab.cancel_touch()
  expect tint(tab, "H11") == :blank and tab.is_disabled("Undo")
}

test "a drag that leaves the chart ends at its edge, and the pointer then draws no more" {
  tab = open_game()
  draw(tab, [(5.5, 7.5), (-1.2, 7.5)])
  point(tab, 12.0, 7.5)
  expect tints(tab, "G3 G10") == [:planned, :blank]
}

test "leaving the window in the middle of a drag drops the stroke" {
  tab = open_game()
  point(tab, 8.5, 8.5)
  tab.pointer_down()
  point(tab, 14.5, 8.5)
  tab.hide()
  tab.show()
  point(tab, 16.5, 8.5)
  expect tint(tab, "H11") == :blank
}

test "a palm that brushes the screen doesn't drop another pointer's stroke" {
  tab = open_game()
  point(tab, 8.5, 8.5)
  tab.pointer_down()
  point(tab, 14.5, 8.5)
  (x, y) = pixel(tab, 8.5, 17.5)
  tab.finger_down(css("#chart"), x, y)
  tab.cancel_touch()
  tab.pointer_up()
  expect tint(tab, "H11") == :planned
}

test "a click or a wobble on the ship leaves her route alone, and a drag from her starts it again" {
  set_time_limit(120s)
  tab = open_game()
  sweep(tab, way_in)
  pilot(tab, way_in)
  draw(tab, [(3.5, 13.5)])
  expect certificate(tab)[0] == "Certified for 7 m"
  draw(tab, [(3.5, 13.5), (4.0, 13.5)])
  expect certificate(tab)[0] == "Certified for 7 m"
  tab.reload()
  tab.click("Pilot the ship")
  expect certificate(tab)[0] == "Certified for 7 m"

  draw(tab, [(3.5, 13.5), (9.0, 11.0)])
  expect certificate(tab) == ["Not certified", "Her route hasn’t reached her buoy."]
  tab.click("Undo")
  expect certificate(tab)[0] == "Certified for 7 m" and tab.is_disabled("Undo")
}

// These are on Leviathan, who is three squares long and lies at (3.5, 14.5) in Port Resolute. They
// click her middle, bow, stern and side, and then wobble. The last strays too little to leave a
// dot.
const idle_strokes: List<List<(F64, F64)>> = [
  [(3.5, 14.5)],
  [(4.9, 14.5)],
  [(2.1, 14.7)],
  [(3.5, 13.6)],
  [(3.5, 14.5), (4.6, 14.5), (3.5, 15.6), (3.5, 14.5)],
  [(4.9, 14.5), (4.95, 14.55)],
  [(4.48, 14.5), (4.67, 14.98), (4.48, 15.25)],
]

// The second route has a dot that a press on her bow could take hold of.
test "no press on the ship that draws no route changes hers, or gives Undo anything" {
  set_time_limit(240s)
  route: List<(F64, F64)> = each([], [(5.2, 14.5), (8.0, 12.0)], [(9.0, 14.5)], [(30.5, 11.5)])
  tab = open_game()
  choose(tab, "Port Resolute")
  tab.click("Pilot the ship")
  for dot in route { draw(tab, [dot]) }
  for job in ["Sweep a strip", "Pilot the ship"] { tab.click(job) }

  before = route_state(tab)
  for stroke in idle_strokes {
    draw(tab, stroke)
    expect route_state(tab) == before

    // Her route doesn't even vanish while a finger is down.
    (x, y) = pixel(tab, stroke[0].0, stroke[0].1)
    tab.finger_down(css("#chart"), x, y)
    tab.finger_move(css("#chart"), x + 2.0, y)
    expect route_state(tab) == before
    tab.finger_up()
    expect route_state(tab) == before
  }

  // The cursor starts on the ship.
  for key in ["right", "space", "left", "space"] { tab.press_in(css("#chart"), key) }
  expect route_state(tab) == before and tab.is_disabled("Undo")
}

fn route_state(tab: BrowserTab) -> (Text?, List<Text>, Bool) {
  (tab.stored(:local, lines_key), certificate(tab), tab.is_enabled("Undo"))
}
