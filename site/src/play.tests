// These play Pilchard Cove. Its ledge has a gap in rows H to K, and is 5.9 m down at N18.
import test_tabs { BrowserTab, css, wait }
import ./rules/fixtures { square }
import ./player { color, draw, fuel, open_game, sweep, tint, tints }

with test_tabs

fn log(tab: BrowserTab) -> List<Text> { tab.texts(css(".log li > *")) }

test "a clean pass proves its strip, burns what the button said, and is logged" {
  tab = open_game()
  expect tab.is_disabled("Sweep") and fuel(tab) == "200 L"
  draw(tab, [(7.5, 10.5), (13.5, 10.5)])
  tab.click("Sweep · 22 L")
  wait(2s)
  expect fuel(tab) == "178 L"
  expect log(tab) == ["7 m", "Clean pass", "+15 squares · 22 L"]
  expect tints(tab, "J9 L13") == [:proved, :proved]
  expect tints(tab, "I9 M13 K8 K14") == [:blank, :blank, :blank, :blank]
}

test "a snag charts the rock, and proves nothing beyond it" {
  tab = open_game()
  tab.type("Spread", "2")
  sweep(tab, [(13.5, 13.5), (25.5, 13.5)])
  expect log(tab)[1] == "Snagged at N18, 5.9 m down"
  expect tints(tab, "N15 N17 N21 N24") == [:proved, :proved, :blank, :blank]
}

test "nothing gives the result away while the launches are out, and Skip ends the wait" {
  tab = open_game()
  draw(tab, [(7.5, 10.5), (13.5, 10.5)])
  tab.double_click("Sweep · 22 L")
  wait(200ms)
  expect fuel(tab) == "200 L" and log(tab).is_empty() and tint(tab, "J13") == :blank
  draw(tab, [(20.5, 10.5), (26.5, 10.5)])
  tab.click("Skip")
  wait(200ms)
  expect fuel(tab) == "178 L" and tints(tab, "J13 J23") == [:proved, :blank]
}

test "Undo brings the courses back for another depth, and refunds nothing" {
  tab = open_game()
  tab.type("Depth", "5")
  sweep(tab, [(7.5, 10.5), (13.5, 10.5)])
  expect tint(tab, "J9") == :too_shallow
  tab.click("Undo")
  tab.type("Depth", "8")
  tab.click("Sweep · 22 L")
  wait(2s)
  expect tint(tab, "J9") == :proved and fuel(tab) == "156 L"
  expect log(tab)[0] == "8 m" and log(tab)[3] == "5 m"
}

test "someone who asks for less motion gets the result at once" {
  tab = open_game()
  tab.set_reduced_motion(true)
  draw(tab, [(7.5, 10.5), (13.5, 10.5)])
  tab.click("Sweep · 22 L")
  expect fuel(tab) == "178 L"
}

test "a snag leaves a cross on the rock, and a V that opens the way the launches went" {
  tab = open_game()
  tab.type("Spread", "2")
  sweep(tab, [(13.5, 13.5), (25.5, 13.5)])
  peak = Voyage(1).game.harbor.seabed.peak_point(square("N18"))
  (x, y) = (F64(peak.x) / 64.0, F64(peak.y) / 64.0)
  cross = color(tab, x, y)
  expect cross.r > cross.g + 90

  // Each launch ends a fifth of the way in toward the rock, and about a square and a half past it.
  (red, green) = (color(tab, x + 1.5, 10.0 + y / 5.0), color(tab, x + 1.5, 11.6 + y / 5.0))
  expect red.r > red.g + 90 and green.g > green.r + 70
}

test "the tank shows what would be left after the tow that's drawn" {
  tab = open_game()
  tab.type("Depth", "3")
  sweep(tab, [(7.5, 10.5), (27.5, 10.5)])
  draw(tab, [(7.5, 10.5), (27.5, 10.5)])
  expect ["spending", "left"].map(part => tab.attribute(css(".tank .{part}"), "style"))
    == [some("width: 75%;"), some("width: 50%;")]
}
