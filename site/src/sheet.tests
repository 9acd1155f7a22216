// These read the chart's drawings back from its pixels.
import test_tabs { BrowserTab, css, wait }
import ./player {
  along, color, draw, fuel, is_green, is_red, open_charter, open_game, pilot, pixel, short_tow,
  sweep, sweep_at, tint, way_in, wipe_chart,
}
import ./picture/figures
import ./rules/fixtures { square }
import ./rules/line { Vector, vector, vector_of }
import ./voyage { Voyage }

with test_tabs

// How wide the writing across the middle of a square is, in twentieths of a square.
fn ink_width(tab: BrowserTab, name: Str, canvas: Str) -> Int {
  (left, top) = (F64(square(name).column()), F64(square(name).row()))
  ground = color(tab, left + 0.17, top + 0.15, canvas: canvas)
  inked = List.filled_by(15, at => at + 3).filter(at => {
    (x, y) = pixel(tab, left + F64(at) / 20.0, top + 0.5)
    tab.color_at(css(canvas), x, y).g < ground.g - 25
  })

  if inked.is_empty() { 0 } else { inked[inked.size - 1] - inked[0] + 1 }
}

test "a square is numbered with its own depth, and an old sounding is in its own square" {
  set_time_limit(120s)
  tab = open_game()
  tab.type("Depth", "10")
  sweep(tab, short_tow)
  expect 0 < ink_width(tab, "K3", "#chart") < 5 and ink_width(tab, "K11", "#chart") > 6
  expect ink_width(tab, "L18", "#paper") > 6 and ink_width(tab, "L19", "#paper") == 0
}

// Whether there's a sounding's ink in the lower part of a proved square.
fn shows_sounding(tab: BrowserTab, name: Str) -> Bool {
  (left, top) = (F64(square(name).column()), F64(square(name).row()))
  ground = color(tab, left + 0.17, top + 0.15)
  List
    .filled_by(15, at => at + 3)
    .any(at => color(tab, left + F64(at) / 20.0, top + 0.78).g < ground.g - 25)
}

// N32 is beside the berth, so its sounding of 8.5 m starts out under a proved square.
test "a sounding that the advice could name is on the chart, even in a proved square" {
  set_time_limit(120s)
  tab = open_game()
  tab.type("Depth", "8")
  expect not shows_sounding(tab, "N32")
  tab.type("Depth", "9")
  expect shows_sounding(tab, "N32") and not shows_sounding(tab, "N30")
  expect tint(tab, "N32") == :proved

  tab.type("Spread", "2")
  draw(tab, [(28.0, 13.5), (32.2, 13.5)])
  expect tab.is_visible("The wire would catch the 8.5 m sounding at N32.")
}

// R12 is on one of the second charter's ledges, and has a sounding of 10.2 m.
test "in a charter, a proved square's sounding goes by the wire's depth and not by the load" {
  set_time_limit(120s)
  tab = open_charter(name: "Salt for Brixham")
  sweep(tab, [(10.0, 17.5), (13.0, 17.5)])
  expect tint(tab, "R12") == :proved
  for (depth, load, shows) in [("10", "12", false), ("11", "6", true)] {
    tab.type("Depth", depth)
    tab.type("Load", load)
    expect shows_sounding(tab, "R12") == shows
  }
}

test "a charted rock's square loses its old sounding, until the harbor is started over" {
  set_time_limit(120s)
  tab = open_game()
  tab.type("Spread", "2")
  draw(tab, [(7.0, 13.5), (15.0, 13.5)])
  tab.click(css(".go"))
  expect ink_width(tab, "O13", "#paper") > 6
  wait(4s)
  expect ink_width(tab, "O13", "#paper") == 0 and ink_width(tab, "P18", "#paper") > 6
  wipe_chart(tab)
  expect ink_width(tab, "O13", "#paper") > 6
}

test "a proved square loses its old sounding to a charted rock too" {
  set_time_limit(120s)
  tab = open_game()
  tab.type("Depth", "4")
  sweep(tab, [(10.0, 14.5), (15.0, 14.5)])
  tab.type("Depth", "7")
  tab.type("Spread", "2")
  expect shows_sounding(tab, "O13")
  sweep(tab, [(7.0, 13.5), (15.0, 13.5)])
  expect not shows_sounding(tab, "O13")
}

fn chart_the_ledge(width: Int) -> BrowserTab {
  tab = open_game(width: width)
  tab.type("Spread", "2")
  for y in [11.5, 13.0, 13.5, 14.5] { sweep(tab, [(14.5, y), (20.5, y)]) }
  expect fuel(tab) == "133 L"
  tab
}

const ledge: List<Text> = ["L18", "M18", "N18", "O18"]

// Whether there's a figure's dark red at a place, which is in the grid's units.
fn is_inked(tab: BrowserTab, place: Vector) -> Bool {
  (x, y) = pixel(tab, place.x / 64.0, place.y / 64.0)
  found = tab.color_at(css("#chart"), x, y)
  found.a > 150 and found.r > found.g + 45 and found.g < 170
}

test "each rock on a ledge has a bare cross, and a leader to a figure that fits its place" {
  set_time_limit(120s)
  tab = chart_the_ledge(each(1280, 390))
  (harbor, sheet) = (Voyage(1).game.harbor, tab.bounding_box(css("#chart")))
  size = Frame { width: sheet.width, height: sheet.height }
  placed = figures.place(ledge.map(square), harbor, size)
  expect placed.size == 4
  for figure in placed {
    expect is_inked(tab, vector_of(figure.rim).mix(vector_of(figure.tip), 0.4))

    // There's a digit on either side of the middle, and the writing stays inside the box.
    center = vector_of(figure.center)
    end = size.way(1.0, 0.0).times(center - vector(F64(figure.box.left), F64(figure.box.top)))
    for side in [end, end * -1.0] {
      expect List
        .filled_by(12, at => 0.2 + F64(at) / 20.0)
        .any(share => is_inked(tab, center + side * share))

      // A leader may come in at the middle of an end, so this looks just above that.
      expect not is_inked(tab, center + side * 0.97 + size.way(0.0, -10.0))
    }

    peak = harbor.seabed.peak_point(figure.rock)
    cross = color(tab, F64(peak.x) / 64.0, F64(peak.y) / 64.0)
    expect cross.r > 200 and is_red(cross)
  }
}

test "squares are colored in behind the wire as it goes" {
  tab = open_game()
  draw(tab, [(7.5, 9.5), (27.5, 9.5)])
  tab.click("Sweep · 50 L")
  wait(1500ms)
  expect tint(tab, "J9") == :proved and tint(tab, "J26") == :blank
}

// Her funnel is black, and is a quarter of a square aft of her middle.
fn has_ship(tab: BrowserTab, x: F64, y: F64) -> Bool {
  found = color(tab, x, y)
  found.a == 255 and found.b < 130
}

test "a ship leaves her anchorage, and ends at her buoy" {
  tab = open_game()
  sweep(tab, way_in)
  pilot(tab, way_in)
  expect has_ship(tab, 3.25, 13.5)
  tab.click("Bring her in")
  wait(2s)
  expect not has_ship(tab, 3.25, 13.5)
  wait(4s)
  expect has_ship(tab, 30.25, 11.44) and not has_ship(tab, 3.25, 13.5)
}

// Whether the wire's red end, the wire itself and its green end are drawn, from (x, 12.5) to
// (x, 16.5).
fn wire_parts(tab: BrowserTab, x: F64) -> List<Bool> {
  (red, between, green) = (color(tab, x, 12.5), color(tab, x, 13.2), color(tab, x, 16.5))
  [is_red(red), between.a > 200 and between.r < 70, is_green(green)]
}

test "the wire is shown where the last clean pass left it, until starting over or a snag" {
  set_time_limit(120s)
  (shown, gone) = ([true, true, true], [false, false, false])
  tab = open_charter()
  sweep(tab, along(5.5, 10.5))
  expect wire_parts(tab, 10.5) == shown
  sweep(tab, along(5.5, 16.5))
  expect wire_parts(tab, 16.5) == shown and wire_parts(tab, 10.5) == gone
  tab.reload()
  tab.type("Depth", "7")
  draw(tab, along(22.5, 19.5))
  expect wire_parts(tab, 16.5) == shown

  if each(true, false) {
    wipe_chart(tab)
  } else {
    tab.click("Clear")
    sweep_at(tab, 12, [(14.0, 6.0), (21.0, 6.0)])
    expect tab.count(css(".log .snagged")) == 1
  }

  expect wire_parts(tab, 16.5) == gone
}
