import test_tabs
import ./player { color, draw, is_green, is_red, open_game, tint, tints }

with test_tabs

test "a drag shows the squares that the tow would prove, and Undo takes it back" {
  tab = open_game()
  expect tab.is_disabled("Undo") and tab.is_disabled("Clear")
  draw(tab, [(8.5, 8.5), (11.0, 8.5), (14.5, 8.5)])
  expect tints(tab, "H10 J14") == [:planned, :planned]
  expect tints(tab, "F11 L11 H8 H16") == [:blank, :blank, :blank, :blank]
  tab.click("Undo")
  expect tint(tab, "H10") == :blank and tab.is_disabled("Undo")
}

test "each launch can have a course of its own, and green's follows red's" {
  tab = open_game()
  tab.click("Red")
  draw(tab, [(8.5, 6.5), (14.5, 6.5)])
  expect tab.attribute("Green", "aria-pressed") == "true" and tab.is_disabled("Spread")
  draw(tab, [(8.5, 8.5), (14.5, 13.5)])
  expect tints(tab, "H11 K14 L10") == [:planned, :planned, :blank]
  (red, green) = (color(tab, 11.5, 6.5), color(tab, 11.5, 11.0))
  expect is_red(red) and is_green(green)

  tab.click("Clear")
  expect tint(tab, "H11") == :blank and color(tab, 11.5, 6.5) == red
}

test "Undo doesn't reach the launches' courses while the route is being drawn" {
  tab = open_game()
  draw(tab, [(8.5, 8.5), (14.5, 8.5)])
  tab.click("Pilot the ship")
  expect tab.is_disabled("Undo")
  tab.click("Sweep a strip")
  expect tint(tab, "H11") == :planned
}
