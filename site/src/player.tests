// Helpers for playing the page. Positions count squares from the chart's northwest corner.
import test_tabs { BrowserTab, TestColor, css, open_blank_tab, wait }
import ./rules/fixtures { square }
import ./rules/grid { Point }

pub fn open_game(width: Int = 1280, height: Int = 800) -> BrowserTab {
  tab = open_blank_tab()
  tab.resize(width, height)
  tab.set_frame_rate(10)
  tab.visit("/")
  wait(200ms)
  tab
}

// The sheet is 37.5 squares long, with a margin of three quarters of a square.
pub fn pixel(tab: BrowserTab, x: F64, y: F64) -> (F64, F64) {
  box = tab.bounding_box(css("#chart"))
  size = max(box.width, box.height) / 37.5
  (east, south) = ((x + 0.75) * size, (y + 0.75) * size)
  if box.height > box.width { (south, box.height - east) } else { (east, south) }
}

pub fn places_of(points: [Point]) -> List<(F64, F64)> {
  points.map(it => (F64(it.x) / 64.0, F64(it.y) / 64.0))
}

pub fn point(tab: BrowserTab, x: F64, y: F64) {
  (left, top) = pixel(tab, x, y)
  tab.point_at(css("#chart"), left, top)
}

// One place makes a click, and more make a drag.
pub fn draw(tab: BrowserTab, places: [(F64, F64)]) {
  for at, (x, y) in places {
    point(tab, x, y)
    if at == 0 { tab.pointer_down() }
  }

  tab.pointer_up()
  wait(100ms)
}

pub fn color(tab: BrowserTab, x: F64, y: F64, canvas: Str = "#chart") -> TestColor {
  wait(100ms)
  (left, top) = pixel(tab, x, y)
  tab.color_at(css(canvas), left, top)
}

// These are the colors of the two launches. Red also marks a rock, a stop and an unproved square.
pub fn is_red(found: TestColor) -> Bool { found.r > found.g + 90 }
pub fn is_green(found: TestColor) -> Bool { found.g > found.r + 70 }

pub type Tint = blank | planned | proved | too_shallow | unproved | other

// How a square is colored in. This looks beside its number.
pub fn tint(tab: BrowserTab, name: Str) -> Tint {
  found = color(tab, F64(square(name).column()) + 0.17, F64(square(name).row()) + 0.22)
  TestColor { r, b, a, .. } = found
  if a == 0 {
    :blank
  } else if is_red(found) {
    :unproved
  } else if r > b + 90 {
    :planned
  } else if a == 255 and b > r + 50 {
    :proved
  } else if a == 255 and r > 170 and 0 < b - r < 20 {
    :too_shallow
  } else {
    :other
  }
}

pub fn tints(tab: BrowserTab, names: Str) -> List<Tint> {
  names.words().list().map(name => tint(tab, name))
}

pub fn fuel(tab: BrowserTab) -> Text { tab.texts(css(".fuel strong"))[0] }
pub fn button(tab: BrowserTab) -> Text { tab.texts(css(".go"))[0] }
pub fn advice(tab: BrowserTab) -> Text { tab.texts(css(".advice > *")).join(" ") }
pub fn certificate(tab: BrowserTab) -> List<Text> { tab.texts(css(".certificate span > *")) }
pub fn notices(tab: BrowserTab) -> List<Text> { tab.texts(css(".notice")) }
pub fn result(tab: BrowserTab) -> List<Text> { tab.texts(css(".victory p:not(.tally)")) }

// The best stars in the list of "Harbors" or of "Charters".
pub fn listed_stars(tab: BrowserTab, list: Str) -> List<Text> {
  tab.click(css(".harbor"))
  stars = tab.texts(css("ul[aria-label=\"{list}\"] .stars"))
  tab.click("Close")
  stars
}

// Presses the main button, and skips what follows.
pub fn go(tab: BrowserTab) {
  tab.click(css(".go"))
  wait(100ms)
  tab.click("Skip")
  wait(200ms)
}

pub fn sweep(tab: BrowserTab, places: [(F64, F64)]) {
  draw(tab, places)
  go(tab)
}

pub fn sweep_at(tab: BrowserTab, depth: Int, places: [(F64, F64)]) {
  tab.type("Depth", "{depth}")
  sweep(tab, places)
}

// Draws her route, and doesn't bring her in. Only a charter's ship has a load.
pub fn pilot(tab: BrowserTab, route: [(F64, F64)], load: Int? = none) {
  tab.click("Pilot the ship")
  draw(tab, route)
  if load is some(meters) { tab.type("Load", "{meters}") }
}

// Starts over, and gives the words of the question that the page asked first.
pub fn wipe_chart(tab: BrowserTab) -> ignorable Text {
  tab.click("Start over")
  question = tab.texts(css("dialog"))[0]
  tab.click("Wipe the chart")
  question
}

pub fn choose(tab: BrowserTab, harbor: Str) {
  tab.click(css(".harbor"))
  tab.click(css(".harbors b", text: harbor))
  wait(200ms)
}

// In Pilchard Cove, this is a clean pass at 7 m, and burns 22 L.
pub const short_tow = [(7.5, 10.5), (13.5, 10.5)]

// This goes through the gap in Pilchard Cove's ledge, from the ship to her buoy.
pub const way_in = [(3.5, 13.5), (9.0, 11.0), (16.0, 8.8), (19.0, 8.8), (30.5, 11.5)]

pub fn win_first_harbor(tab: BrowserTab) {
  sweep(tab, way_in)
  pilot(tab, way_in)
  go(tab)
}

// A tow here proves nothing new in Saint Abb's Pool.
pub const at_anchorage = [(2.5, 12.5), (4.5, 12.5)]

pub const first_charter = "Coal for Aberlady"

pub fn open_charter(name: Str = first_charter, width: Int = 1280) -> BrowserTab {
  tab = open_game(width: width)
  choose(tab, name)
  tab
}

// These go through the deeper gap of the first charter's ledge, and through the shallower one.
pub const north_tow = [(3.5, 14.5), (14.0, 6.0), (21.0, 6.0), (30.5, 14.5)]
pub const north_route = [(14.0, 6.5), (21.0, 6.5), (30.5, 14.5)]
pub const south_tow = [(3.5, 14.5), (14.0, 19.0), (21.0, 19.0), (30.5, 14.5)]

// This goes straight over that ledge, which is 6.9 m down there.
pub const straight_tow = [(5.5, 14.5), (29.5, 14.5)]

// A part of that line, between these distances from the chart's west edge.
pub fn along(from: F64, to: F64) -> List<(F64, F64)> { [(from, 14.5), (to, 14.5)] }

pub fn win_first_charter(tab: BrowserTab, load: Int) {
  sweep_at(tab, 10, north_tow)
  pilot(tab, north_route, load: load)
  go(tab)
}
