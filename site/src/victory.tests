// These bring ships in, most of them with a load. The first charter's limit is 10 m.
import test_tabs { BrowserTab, css, wait }
import ./player {
  advice, certificate, choose, color, fuel, go, open_charter, open_game, pilot, result,
  straight_tow, sweep, sweep_at, tint, tints, way_in, win_first_charter, win_first_harbor,
}
import ./saves { reload_with, saved_text }

with test_tabs

test "a win is totted up, and leads on to the next harbor with a clean sketch" {
  tab = open_game()
  sweep(tab, [(13.5, 13.5), (25.5, 13.5)])
  spent = 200 - (fuel(tab).strip_suffix(" L")?.to_int() else 0)
  win_first_harbor(tab)
  expect tab.texts(css(".tally"))
    == ["2 sweeps, 1 rock charted, and {200 - spent - 67} L to spare."]
  expect tab.texts(css(".victory .stars")) == ["★★★"]

  tab.click("On to Gannet Sound")
  expect tab.value("Depth") == "8" and tab.is_disabled("Undo") and tab.is_disabled("Sweep")
  tab.click(css(".harbor"))
  expect tab.texts(css(".harbors .stars"))[..2] == ["★★★", "☆☆☆"]
    and tab.count(css(`ul[aria-label="Harbors"] li`)) == 7
}

test "the straight way is proved to 6 m, and earns one star" {
  set_time_limit(120s)
  tab = open_charter()
  sweep_at(tab, 7, straight_tow)
  expect advice(tab).starts_with("Snagged at O18, 6.9 m down.") and fuel(tab) == "206 L"
  sweep_at(tab, 6, [(15.5, 14.5), (29.5, 14.5)])
  expect advice(tab).starts_with("Proved water reaches her buoy at 6 m.") and fuel(tab) == "168 L"

  pilot(tab, [(30.5, 14.5)], load: 7)
  expect certificate(tab)[1] == "11 squares under her hull aren’t proved to 7 m."
  expect List.filled_by(13, at => tint(tab, "O{17 + at}") == :unproved)
    == [false] + List.filled(11, true) + [false]

  tab.type("Load", "6")
  expect certificate(tab)[0] == "Certified for 6 m"
  go(tab)
  expect result(tab) == ["★☆☆", "She came in at 6 m. The limit is 10 m."]
}

test "the limit earns three stars, a meter less two, and less than that one, reloaded or not" {
  set_time_limit(120s)
  (load, stars) = each((10, "★★★"), (9, "★★☆"), (8, "★☆☆"))
  tab = open_charter()
  win_first_charter(tab, load)
  for _ in 0..2 {
    expect result(tab) == [stars, "She came in at {load} m. The limit is 10 m."]
    expect tab.is_visible("✓ berthed at {load} m")
    tab.reload()
  }

  tab.click("On to Salt for Brixham")
  expect fuel(tab) == "240 L" and result(tab).is_empty()
}

test "a charter's gauge has no star marks, though a harbor's has" {
  tab = open_charter()
  expect tab.count(css(".marks span")) == 0
  choose(tab, "Pilchard Cove")
  expect tab.count(css(".marks span")) == 2
}

fn is_amber(tab: BrowserTab, x: F64, y: F64, canvas: Str = "#seabed") -> Bool {
  found = color(tab, x, y, canvas: canvas)
  found.r > 240 and found.b < 80
}

fn is_boulder(tab: BrowserTab, x: F64, y: F64) -> Bool {
  found = color(tab, x, y, canvas: "#seabed")
  found.r >= found.b and found.r < 160
}

test "only once she's in is the limit given, and the seabed drawn with a route that reaches it" {
  set_time_limit(120s)
  tab = open_charter()
  sweep_at(tab, 6, straight_tow)
  pilot(tab, [(30.5, 14.5)], load: 6)
  tab.click("Bring her in")
  wait(500ms)
  expect tab.count(css("#seabed")) == 0
  expect not tab.screen().contains("limit") and not tab.screen().contains("10 m")

  tab.click("Skip")
  wait(2s)
  expect tab.screen().contains("The limit is 10 m.")
  expect is_amber(tab, 17.5, 6.0)
    and not is_amber(tab, 17.5, 19.0)
    and not is_amber(tab, 12.0, 14.5)

  // I18 is 9.9 m down, and H18 is 10.4 m.
  expect is_boulder(tab, 17.5, 8.5) and not is_boulder(tab, 17.5, 7.5)
}

// The layers of the chart that are amber in the ledge's deeper gap.
fn amber_layers(tab: BrowserTab) -> List<Text> {
  layers: List<Text> = ["#paper", "#seabed", "#chart"]
  shown = layers.filter(layer => tab.count(css(layer)) > 0)
  expect shown.size == tab.count(css(".sheet canvas"))
  shown.filter(layer => is_amber(tab, 17.5, 6.0, canvas: layer))
}

test "no layer of the chart has the amber route until she's in" {
  set_time_limit(120s)
  tab = open_charter()
  expect amber_layers(tab) == []
  sweep_at(tab, 6, straight_tow)
  pilot(tab, [(30.5, 14.5)], load: 6)
  tab.click("Bring her in")
  expect amber_layers(tab) == [] and advice(tab).starts_with("Under way.")
  tab.click("Skip")
  wait(2s)
  expect amber_layers(tab) == ["#seabed"]
}

test "a saved load that isn't proved, is out of range or is missing leaves her at anchor" {
  set_time_limit(120s)
  tab = open_charter()
  win_first_charter(tab, 9)
  (saved, order) = (saved_text(tab), `"sail_laden":[9,`)
  expect saved.contains(order)

  for changed in [
    `"sail_laden":[11,`,
    `"sail_laden":[13,`,
    `"sail_laden":[5,`,
    `"sail_laden":[`,
    `"sail":[0,`,
  ] {
    reload_with(tab, saved.replace(order, changed))
    expect tab.is_visible("draws 6 m") and result(tab).is_empty() and fuel(tab) == "163 L"
    expect tab.texts(css(".log li > *"))[..2] == ["10 m", "Clean pass"]
    expect tints(tab, "E18 I18") == [:proved, :blank]
  }
}

test "a saved order that gives Marigold a load doesn't bring her in" {
  set_time_limit(120s)
  tab = open_game()
  sweep_at(tab, 7, way_in)
  pilot(tab, way_in)
  go(tab)
  expect tab.is_visible("✓ berthed")

  saved = saved_text(tab)
  lighter = saved.replace("4]},7]", "4]},6]").replace(`"sail":[0,`, `"sail_laden":[6,`)
  reload_with(tab, lighter)
  expect lighter.contains("sail_laden") and tab.count(css(".notice")) == 0
  expect tab.is_visible("draws 7 m") and tab.texts(css(".log b")) == ["6 m"]
  tab.click("Pilot the ship")
  expect certificate(tab)[1].ends_with("aren’t proved to 7 m.")
}

test "with 1 L left, a ship comes in over the channel that was proved first, for one star" {
  set_time_limit(120s)
  tab = open_game()
  sweep_at(tab, 7, way_in)
  for end in [27.5, 27.5, 18.5] { sweep_at(tab, 3, [(7.5, 10.5), (end, 10.5)]) }
  expect fuel(tab) == "1 L"
  expect advice(tab) == "Out of fuel. Pilot Marigold in over what you’ve proved, or start over."
  pilot(tab, way_in)
  go(tab)
  expect result(tab) == ["★☆☆"]
}
