import test_tabs { css }
import ./player { color, fuel, open_game, sweep, tints, win_first_harbor }

with test_tabs

test "the chart opens with sea in the west, land in the east, and two patches already swept" {
  tab = open_game()
  (sea, land) = (color(tab, 0.3, 8.3, canvas: "#paper"), color(tab, 20.5, 0.3, canvas: "#paper"))
  expect sea.g > sea.r and land.r > land.g
  expect tints(tab, "K2 Q6 J29 N33") == [:proved, :proved, :proved, :proved]
  expect tints(tab, "J2 Q7 J28 O33") == [:blank, :blank, :blank, :blank]
}

test "the seabed is shown only after a win, with the ledge paler than the water in its gap" {
  tab = open_game()
  expect tab.count(css("#seabed")) == 0
  win_first_harbor(tab)
  (ledge, gap) =
    (color(tab, 16.9, 17.0, canvas: "#seabed"), color(tab, 16.9, 8.5, canvas: "#seabed"))
  expect ledge.r > gap.r
}

test "on a phone the chart is turned, a tow goes where it's drawn, and Sweep is on the screen" {
  tab = open_game(width: 390, height: 800)
  (chart, button) = (tab.bounding_box(css("#chart")), tab.bounding_box(css(".go")))
  expect chart.height > chart.width and button.y + button.height <= 800.0
  expect not tab.overflows_horizontally(css("html"))

  sweep(tab, [(7.5, 10.5), (13.5, 10.5)])
  expect fuel(tab) == "178 L" and tints(tab, "J9 L13 I9 K14") == [:proved, :proved, :blank, :blank]

  // Up on the screen is now east.
  tab.press_in(css("#chart"), "up")
  expect tab.texts(css(".cursor")) == ["N5, proved to 7 m"]
}
