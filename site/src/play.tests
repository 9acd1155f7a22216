// Most of these play Pilchard Cove. Its ledge has a gap in rows H to K, and is 5.9 m down at N18.
import test_tabs { BrowserTab, css, wait }
import ./rules/fixtures { square }
import ./player {
  along, button, certificate, choose, color, draw, fuel, go, is_green, is_red, open_charter,
  open_game, pilot, short_tow, sweep, sweep_at, tint, tints, wipe_chart,
}

with test_tabs

fn log(tab: BrowserTab) -> List<Text> { tab.texts(css(".log li > *")) }

test "a clean pass proves its strip, burns what the button said, and is logged" {
  tab = open_game()
  expect tab.is_disabled("Sweep") and fuel(tab) == "200 L"
  draw(tab, short_tow)
  tab.click("Sweep · 22 L")
  wait(2s)
  expect fuel(tab) == "178 L"
  expect log(tab) == ["7 m", "Clean pass", "+15 squares · 22 L"]
  expect tints(tab, "J9 L13") == [:proved, :proved]
  expect tints(tab, "I9 M13 K8 K14") == [:blank, :blank, :blank, :blank]
}

test "a snag charts the rock, and proves nothing beyond it" {
  tab = open_game()
  tab.type("Spread", "2")
  sweep(tab, [(13.5, 13.5), (25.5, 13.5)])
  expect log(tab)[1] == "Snagged at N18, 5.9 m down"
  expect tints(tab, "N15 N17 N21 N24") == [:proved, :proved, :blank, :blank]
}

test "nothing gives the result away while the launches are out, and Skip ends the wait" {
  tab = open_game()
  draw(tab, short_tow)
  tab.double_click("Sweep · 22 L")
  wait(200ms)
  expect fuel(tab) == "200 L" and log(tab).is_empty() and tint(tab, "J13") == :blank
  draw(tab, [(20.5, 10.5), (26.5, 10.5)])
  tab.click("Skip")
  wait(200ms)
  expect fuel(tab) == "178 L" and tints(tab, "J13 J23") == [:proved, :blank]
}

test "Undo brings the courses back for another depth, and refunds nothing" {
  tab = open_game()
  tab.type("Depth", "5")
  sweep(tab, short_tow)
  expect tint(tab, "J9") == :too_shallow
  tab.click("Undo")
  tab.type("Depth", "8")
  tab.click("Sweep · 22 L")
  wait(2s)
  expect tint(tab, "J9") == :proved and fuel(tab) == "156 L"
  expect log(tab)[0] == "8 m" and log(tab)[3] == "5 m"
}

test "someone who asks for less motion gets the result at once" {
  tab = open_game()
  tab.set_reduced_motion(true)
  draw(tab, short_tow)
  tab.click("Sweep · 22 L")
  expect fuel(tab) == "178 L"
}

test "a snag leaves a cross on the rock, and a V that opens the way the launches went" {
  tab = open_game()
  tab.type("Spread", "2")
  sweep(tab, [(13.5, 13.5), (25.5, 13.5)])
  peak = Voyage(1).game.harbor.seabed.peak_point(square("N18"))
  (x, y) = (F64(peak.x) / 64.0, F64(peak.y) / 64.0)
  cross = color(tab, x, y)
  expect is_red(cross)

  // Each launch ends a fifth of the way in toward the rock, and about a square and a half past it.
  (red, green) = (color(tab, x + 1.5, 10.0 + y / 5.0), color(tab, x + 1.5, 11.6 + y / 5.0))
  expect is_red(red) and is_green(green)
}

test "the tank shows what would be left after the tow that's drawn" {
  tab = open_game()
  tab.type("Depth", "3")
  sweep(tab, [(7.5, 10.5), (27.5, 10.5)])
  draw(tab, [(7.5, 10.5), (27.5, 10.5)])
  expect ["spending", "left"].map(part => tab.attribute(css(".tank .{part}"), "style"))
    == [some("width: 75%;"), some("width: 50%;")]
}

test "a tow that carries on doesn't pay to set the wire, even after a reload" {
  set_time_limit(120s)
  tab = open_charter()
  sweep(tab, along(5.5, 16.5))
  draw(tab, along(15.5, 29.5))
  expect fuel(tab) == "208 L" and button(tab) == "Sweep · 28 L"
  expect tab.attribute(css(".tank .left"), "style") == "width: 75%;"
  go(tab)
  expect fuel(tab) == "180 L"
  tab.reload()
  expect fuel(tab) == "180 L"
  sweep(tab, along(28.5, 31.5))
  expect fuel(tab) == "174 L"
  expect tab.texts(css(".log small"))
    == ["+0 squares · 6 L", "+36 squares · 28 L", "+30 squares · 32 L"]
}

test "another depth pays to set the wire, and so does the first tow after starting over" {
  set_time_limit(120s)
  tab = open_charter()
  sweep(tab, along(5.5, 16.5))
  draw(tab, along(15.5, 29.5))
  tab.type("Depth", "5")
  expect button(tab) == "Sweep · 38 L"
  tab.type("Depth", "6")
  expect button(tab) == "Sweep · 28 L"
  wipe_chart(tab)
  draw(tab, along(15.5, 29.5))
  expect tab.value("Depth") == "6" and button(tab) == "Sweep · 38 L"
}

test "a tow carries on from three squares away, with one course or two, but not with sides changed" {
  set_time_limit(120s)
  (from, to, liters) = each((13.5, 29.5, 32), (13.0, 29.5, 43), (16.5, 10.5, 22))
  tab = open_charter()
  sweep(tab, along(5.5, 16.5))
  draw(tab, along(from, to))
  expect button(tab) == "Sweep · {liters} L"
  tab.click("Red")
  expect button(tab) == "Sweep · {liters} L"
  go(tab)
  expect fuel(tab) == "{208 - liters} L"
}

test "carrying on proves nothing between where the wire lay and where the tow starts" {
  set_time_limit(120s)
  tab = open_charter()
  sweep(tab, along(5.5, 16.5))
  sweep(tab, along(18.5, 29.5))
  expect fuel(tab) == "186 L"
  expect tints(tab, "O16 O17 O18 O19 O20") == [:proved, :blank, :blank, :blank, :proved]
}

test "a snag hauls the wire in, so the same tow again pays to set it" {
  set_time_limit(120s)
  tab = open_charter()
  sweep_at(tab, 7, along(5.5, 16.5))
  for left in ["204 L", "190 L"] {
    sweep(tab, along(15.5, 29.5))
    expect log(tab)[1] == "Snagged at O18, 6.9 m down" and fuel(tab) == left
  }
}

test "the wire stays down in a harbor while another is visited" {
  set_time_limit(120s)
  tab = open_game()
  sweep(tab, [(3.5, 13.5), (9.0, 11.0), (16.0, 9.0), (19.0, 9.0)])
  expect fuel(tab) == "157 L"
  for harbor in ["Gannet Sound", "Pilchard Cove"] { choose(tab, harbor) }
  sweep(tab, [(18.0, 9.0), (30.5, 11.5)])
  expect fuel(tab) == "131 L"
  pilot(tab, [(9.0, 11.0), (16.0, 9.0), (19.0, 9.0), (30.5, 11.5)])
  expect certificate(tab)[0] == "Certified for 7 m"
}
