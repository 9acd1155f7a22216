// The page in windows of each size.
import test_tabs { BrowserTab, css, wait }
import ./harbors/catalog
import ./player {
  at_anchorage, fuel, open_charter, open_game, pilot, short_tow, sweep, tints, win_first_charter,
}
import ./saves { reload_with, save_text, store }

with test_tabs

test "on a phone the chart is turned, a tow goes where it's drawn, and Sweep is on the screen" {
  tab = open_game(width: 390, height: 800)
  (chart, button) = (tab.bounding_box(css("#chart")), tab.bounding_box(css(".go")))
  expect chart.height > chart.width and button.y + button.height <= 800.0
  expect not tab.overflows_horizontally(css("html"))

  sweep(tab, short_tow)
  expect fuel(tab) == "178 L" and tints(tab, "J9 L13 I9 K14") == [:proved, :proved, :blank, :blank]

  // Up on the screen is now east.
  tab.press_in(css("#chart"), "up")
  expect tab.texts(css(".cursor")) == ["N5, proved to 7 m"]
}

// This charter shows a notice, and says that it was started over.
fn crowded_charter(number: Int) -> Text {
  save_text(charter: number, games: [(number, ["null"])], started_over: [number])
}

test "on a phone, the last charter's chart, Load and main button are on the screen together" {
  set_time_limit(120s)
  tab = open_charter(name: catalog.name(catalog.last_charter), width: 390)
  if each(false, true) {
    store(tab, crowded_charter(400))
    expect tab.count(css(".notice, .cap")) == 2
  }

  tab.click(each("Sweep a strip", "Pilot the ship"))
  for part in ["#chart", ".load", ".go"] {
    box = tab.bounding_box(css(part))
    expect box.y >= 0.0 and box.y + box.height <= 800.0
  }

  expect not tab.overflows_horizontally(css("html"))
}

test "on a phone, the whole of the true seabed and the result are on the screen together" {
  set_time_limit(120s)
  tab = open_charter(width: 390)
  if each(false, true) { store(tab, save_text(charter: 301, started_over: [301])) }

  win_first_charter(tab, 10)
  wait(1s)
  for part in ["#seabed", ".victory button"] {
    box = tab.bounding_box(css(part))
    expect box.y >= 0.0 and box.y + box.height <= 800.0
  }
}

test "the list's Close is on the screen, however long the list is" {
  tab = open_game(width: each(1280, 390))
  tab.click(css(".harbor"))
  box = tab.bounding_box("Close")
  expect box.y + box.height <= 780.0
}

test "in a small window the chart is still there, and a tow can be drawn on it and made" {
  (width, height) = each((320, 256), (427, 240), (568, 320))
  tab = open_game(width: width, height: height)
  chart = tab.bounding_box(css(".sheet"))
  expect max(chart.width, chart.height) >= 280.0
  expect not tab.bounding_box(css(".fuel")).overlaps(tab.bounding_box(css("h1")))
  sweep(tab, short_tow)
  expect fuel(tab) == "178 L"
}

// These are on either side of each size at which style.css changes the layout, and at the extremes.
const widths = [320, 427, 513, 615, 639, 640, 644, 801, 1057, 2560]
const heights = [240, 320, 426, 512, 513, 705, 1440]

const page_parts: List<Text> = [
  "h1",
  "header > button",
  ".sheet",
  ".advice",
  ".notice",
  ".panel > .cap",
  ".fuel p > :not([role])",
  ".tank",
  ".fleet i",
  ".fleet small",
  `[role="tab"]`,
  ".pens button",
  ".slider > *",
  ".certificate",
  ".actions button",
  ".victory > *",
  ".log > :not(:empty)",
  ".key",
]

// What's wrong with the page in a window of this size.
fn flaws(tab: BrowserTab, width: Int, height: Int) -> List<Text> {
  tab.resize(width, height)
  var found = List<Text>()
  chart = tab.bounding_box(css(".sheet"))
  if max(chart.width, chart.height) < 280.0 { found.push("the chart is too small") }
  if tab.overflows_horizontally(css("html, header, .controls, .advice, .fleet, .fleet button")) {
    found.push("something is too wide")
  }

  boxes = tab.bounding_boxes(css(page_parts.join(", ")))
  for at, box in boxes {
    if box.x < 0.0 or box.x + box.width > F64(width) { found.push("part {at} is off the side") }
    if boxes[..at].find_where(it => it.overlaps(box)) is some(other) {
      found.push("parts {other} and {at} overlap")
    }
  }

  found.map(flaw => "at {width} by {height}, {flaw}")
}

// The fullest that each of the panel's screens gets.
type Screen = three_ships | piloting_a_charter | victory

fn open_screen(screen: Screen) -> BrowserTab {
  tab = open_game()
  reload_with(tab, match screen {
    :three_ships => save_text(harbor: 148, games: [(148, ["null"])])
    :piloting_a_charter | :victory => crowded_charter(301)
  })

  match screen {
    :three_ships => sweep(tab, at_anchorage)
    :piloting_a_charter => pilot(tab, [(9.0, 11.0)], load: 12)
    :victory => win_first_charter(tab, 10)
  }

  wait(2s)
  tab
}

test "from 320 by 240 up, the chart is 280 pixels long, and nothing overlaps or runs off the side" {
  set_time_limit(240s)
  tab = open_screen(each(Screen.all))
  expect widths.flat_map(width => heights.flat_map(height => flaws(tab, width, height))) == []
}

test "in the smallest window, each dialog fits, and its last button can be pressed" {
  (opener, closer) =
    each(("How to play", "Back to the chart"), ("Pilchard Cove", "Close"), ("Start over", "Cancel"))
  tab = open_game(width: 320, height: 240)
  store(tab, save_text(games: [(1, ["null"])]))
  tab.click(opener)
  wait(1s)
  box = tab.bounding_box(css("dialog"))
  expect box.x >= 0.0
    and box.y >= 0.0
    and box.x + box.width <= 320.0
    and box.y + box.height <= 240.0
  expect not tab.overflows_horizontally(css("dialog"))
  tab.click(closer)
  expect tab.count(css("dialog")) == 0
}
