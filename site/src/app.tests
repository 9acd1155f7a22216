import test_tabs { css }
import ./player { color, open_game, tints, win_first_harbor }

with test_tabs

test "the chart opens with sea in the west, land in the east, and two patches already swept" {
  tab = open_game()
  (sea, land) = (color(tab, 0.3, 8.3, canvas: "#paper"), color(tab, 20.5, 0.3, canvas: "#paper"))
  expect sea.g > sea.r and land.r > land.g
  expect tints(tab, "K2 Q6 J29 N33") == [:proved, :proved, :proved, :proved]
  expect tints(tab, "J2 Q7 J28 O33") == [:blank, :blank, :blank, :blank]
}

test "the seabed is shown only after a win, with the ledge paler than the water in its gap" {
  tab = open_game()
  expect tab.count(css("#seabed")) == 0
  win_first_harbor(tab)
  (ledge, gap) =
    (color(tab, 16.9, 17.0, canvas: "#seabed"), color(tab, 16.9, 8.5, canvas: "#seabed"))
  expect ledge.r > gap.r
}
