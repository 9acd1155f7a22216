import test_tabs { BrowserTab, css, role, wait }
import ./player {
  advice, button, draw, fuel, open_charter, open_game, point, short_tow, sweep_at, tint,
}

with test_tabs

fn press_times(tab: BrowserTab, key: Str, times: Int) {
  for _ in 0..times { tab.press(key) }
}

test "a tow can be plotted and swept without a pointer" {
  tab = open_game()
  tab.focus(css("#chart"))
  press_times(tab, "up", 4)
  tab.press("space")
  press_times(tab, "right", 12)
  expect tab.texts(css(".cursor")) == ["L10, not proved"]
  tab.press("space")
  tab.press("]")
  tab.press("s")
  wait(2s)
  expect fuel(tab) == "178 L"
  tab.press("left")
  tab.press("left")
  expect tab.texts(css(".cursor")) == ["L9, proved to 8 m"]
}

test "the keys stop at the ends of the sliders" {
  tab = open_game()
  for key in ["]", "."] { press_times(tab, key, 8) }
  expect tab.texts(css("output")) == ["12 m", "7 squares"]
  for key in ["[", ","] { press_times(tab, key, 12) }
  expect tab.texts(css("output")) == ["3 m", "2 squares"]
}

test "in the middle of a drag, S does nothing and Escape drops the stroke" {
  tab = open_game()
  point(tab, 8.5, 8.5)
  tab.pointer_down()
  point(tab, 14.5, 8.5)
  tab.press("s")
  expect tint(tab, "H11") == :planned and not tab.is_visible("Skip")
  tab.press("escape")
  point(tab, 16.5, 8.5)
  tab.pointer_up()
  expect tint(tab, "H11") == :blank and tab.is_disabled("Undo")
}

test "a pen's key goes back to sweeping, and the keys clear a course, undo that and join them" {
  tab = open_game()
  draw(tab, short_tow)
  for key in ["p", "g"] { tab.press(key) }
  expect tab.texts(css(`[role="tab"][aria-selected="true"]`)) == ["Sweep a strip"]
  expect chosen_pen(tab) == ["Green"] and button(tab) == "Sweep · 22 L"
  for key in ["r", "x"] { tab.press(key) }
  expect advice(tab).starts_with("The red launch needs a course too.")
  tab.press("ctrl+z")
  expect button(tab) == "Sweep · 22 L"
  tab.press("b")
  expect chosen_pen(tab) == ["Both"] and button(tab) == "Sweep · 22 L"
}

fn chosen_pen(tab: BrowserTab) -> List<Text> { tab.texts(css(`.pens [aria-pressed="true"]`)) }

test "a screen reader is told of a rock, a sounding, a buoy and land under the cursor" {
  set_time_limit(120s)
  tab = open_game()
  tab.type("Spread", "2")
  sweep_at(tab, 7, [(13.5, 13.5), (25.5, 13.5)])

  // The cursor starts on the ship, at N4, and takes two presses to a square.
  tab.focus(css("#chart"))
  for (east, south, said) in [
    (14, 0, "N18, not proved, rock at 5.9 m"),
    (0, 2, "P18, not proved, sounded at 4.9 m"),
    (13, -4, "L31, proved to 7 m, Marigold’s buoy"),
    (5, 0, "L36, land"),
  ] {
    press_times(tab, "right", 2 * east)
    press_times(tab, if south > 0 { "down" } else { "up" }, 2 * south.abs())
    expect tab.texts(css(".cursor")) == [said]
  }
}

test "the help opens from a key, and keeps the other keys from the game" {
  tab = open_game()
  tab.press("?")
  expect tab.is_visible(role(:dialog, "How to play"))
  expect tab.has_text(role(:dialog), "Your next tow carries on, and saves the 10 L")
  tab.press("]")
  tab.click("Back to the chart")
  expect tab.value("Depth") == "7" and tab.count(role(:dialog)) == 0
}

// A tow that's four squares wide proves four rows only if it's right on a line of the grid.
fn plot_eastward(tab: BrowserTab) -> Text {
  tab.press("space")
  press_times(tab, "right", 3)
  tab.press("space")
  tab.texts(css(".advice strong"))[0]
}

test "the cursor is still on the grid's lines after it has been to the chart's edge" {
  set_time_limit(120s)
  tab = open_game()
  tab.focus(css("#chart"))
  press_times(tab, "down", 21)
  press_times(tab, "up", 8)
  expect plot_eastward(tab) == "A clean pass proves 4 more squares to 7 m."
}

test "Shift and an arrow put the cursor between the half squares" {
  set_time_limit(120s)
  tab = open_game()
  tab.focus(css("#chart"))
  press_times(tab, "up", 10)
  press_times(tab, "shift+up", 8)
  expect plot_eastward(tab) == "A clean pass proves 4 more squares to 7 m."
}

test "the fuel that the stars take can be found out without a pointer" {
  tab = open_game()
  tab.focus(css("#chart"))
  for tip in ["Finish with 40 L for 2 stars", "Finish with 80 L for 3 stars"] {
    tab.press("tab")
    wait(1s)
    expect tab.texts(role(:tooltip)) == [tip]
  }
}

test "everything that has a tooltip can take the focus" {
  tab = open_game()
  tab.click(each("Sweep a strip", "Pilot the ship", "How to play", "Pilchard Cove"))
  expect tab.count(css("[data-tip]")) > 0
  expect tab.texts(css(`[data-tip]:not(button, [tabindex="0"])`)) == []
}

test "the load has keys in both jobs, which stop at its ends" {
  tab = open_charter()
  press_times(tab, "=", 8)
  expect tab.texts(css("output")) == ["12 m", "6 m", "4 squares"]
  tab.press("p")
  tab.press("-")
  expect tab.texts(css("output")) == ["11 m"]
  press_times(tab, "-", 8)
  expect tab.texts(css("output")) == ["6 m"]
}

test "a harbor has no Load slider, and its keys change no draft" {
  tab = open_game()
  tab.press(each("-", "="))
  expect tab.count(css(".load")) == 0 and tab.is_visible("draws 7 m")
}

test "the help explains charters, and lists the load's keys" {
  tab = open_game()
  tab.press("?")
  tab.click("Keyboard")
  for words in [
    "The Load slider sets her draft",
    "at the limit for three stars",
    "Lighten a charter’s load",
  ] {
    expect tab.has_text(css(".help"), words)
  }
}
