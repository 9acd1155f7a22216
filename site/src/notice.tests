// These open the page on saves that are damaged.
import test_tabs { BrowserTab, css }
import ./player {
  advice, along, button, choose, draw, fuel, listed_stars, notices, open_charter, open_game,
  short_tow, straight_tow, sweep, sweep_at, tints, wipe_chart,
}
import ./saves { lines_key, reload_with, save_text, saved_text, saved_tow, store, unread_key }

with test_tabs

const sound_sweep = saved_tow(3, 8)
const bad_order = `{"sweep":[{"abreast":[[{"x":480,"y":672},{"x":1500,"y":672}],4]},99]}`

// Pilchard Cove has one sweep, and Gannet Sound has these orders.
fn with_sound_orders(orders: List<Text>, opened: Int = 1) -> Text {
  games: List<(Int, List<Text>)> = [(1, [saved_tow(6, 7)]), (2, orders)]
  save_text(harbor: opened, games: games, best_stars: [(1, 3), (3, 2)])
}

fn open_save(text: Str, width: Int = 1280) -> BrowserTab {
  tab = open_game(width: width)
  reload_with(tab, text)
  tab
}

const one_unread = "1 saved order couldn’t be read, and is left out."
const all_unread = "The saved games couldn’t be read, so every harbor is new."

test "an order that can't be read is left out, and kept until its harbor is started over" {
  set_time_limit(120s)
  tab = open_save(with_sound_orders([bad_order, sound_sweep]))
  expect fuel(tab) == "178 L" and notices(tab).is_empty()
  expect listed_stars(tab, "Harbors")[..3] == ["★★★", "☆☆☆", "★★☆"]
  choose(tab, "Gannet Sound")
  expect fuel(tab) == "266 L" and notices(tab) == [one_unread]
  expect tab.has_text(css(".log"), "Snagged at J10")

  sweep(tab, [(7.5, 10.5), (10.5, 10.5)])
  tab.reload()
  expect fuel(tab) == "252 L" and notices(tab) == [one_unread]
  expect saved_text(tab).contains("[2,[{bad_order},{sound_sweep},{sound_sweep}]]")

  wipe_chart(tab)
  expect fuel(tab) == "280 L" and notices(tab).is_empty()
  expect not saved_text(tab).contains(bad_order)
  choose(tab, "Pilchard Cove")
  expect fuel(tab) == "178 L" and listed_stars(tab, "Harbors")[..3] == ["★★★", "☆☆☆", "★★☆"]
}

test "a save that's cut short opens as new, says so, and is kept aside" {
  tab = open_save(`{"orders":[[1,`)
  expect fuel(tab) == "200 L" and notices(tab) == [all_unread]
  sweep(tab, short_tow)
  expect tab.stored(:local, unread_key) == `{"orders":[[1,`
  tab.reload()
  expect fuel(tab) == "178 L" and notices(tab).is_empty()
}

// These garble each part of the save in turn, and one order in ways that JSON itself permits.
test "whatever part of a save is damaged, the page says what it couldn't read and keeps the text" {
  set_time_limit(120s)
  (part, damage, is_in_order) = each(
    (`"harbor":1`, `"harbor":301`, false),
    ("[3,2]", "[3,4]", false),
    ("[2,[", `["two",[`, false),
    ("[2,[", "[2,7,[", false),
    ("8]}", "8]", false),
    ("8]}", "8.5]}", true),
    ("8]}", `8],"sweep":[1e400,12345678901234567890123,"\ud800"]}`, true),
    (sound_sweep, "null", true),
    (sound_sweep, "[".repeat(5000) + "]".repeat(5000), true),
  )

  text = with_sound_orders([sound_sweep]).replace(part, damage)
  tab = open_save(text)
  expect fuel(tab) == if is_in_order { "178 L" } else { "200 L" }
  expect notices(tab) == if is_in_order { [] } else { [all_unread] }
  choose(tab, "Gannet Sound")
  if is_in_order {
    expect fuel(tab) == "280 L" and notices(tab) == [one_unread]
    expect saved_text(tab) == text.replace(`"harbor":1`, `"harbor":2`)
  } else {
    expect tab.stored(:local, unread_key) == text
  }
}

test "an order that another version saves meanwhile is kept, whether or not this tab hears of it" {
  set_time_limit(120s)
  tab = open_save(with_sound_orders([]))
  choose(tab, "Gannet Sound")
  newer = with_sound_orders([`{ "dredge": [ 1, "a b" ] }`])
  store(tab, newer, is_heard: each(true, false))
  sweep(tab, [(7.5, 10.5), (10.5, 10.5)])
  expect fuel(tab) == "266 L" and notices(tab) == [one_unread]
  expect saved_text(tab).contains(`[{"dredge":[1,"a b"]},` + sound_sweep)
}

test "on a phone, the notice and Sweep are both on the screen" {
  (text, notice) = each(
    (
      with_sound_orders([bad_order, sound_sweep, "7"], opened: 2),
      "2 saved orders couldn’t be read, and are left out.",
    ),
    ("\{", all_unread),
  )

  tab = open_save(text, width: 390)
  expect notices(tab) == [notice]
  for box in [tab.bounding_box(css(".notice")), tab.bounding_box(css(".go"))] {
    expect box.y + box.height <= 800.0
  }
}

test "a harbor whose only order can't be read can be started over" {
  tab = open_save(with_sound_orders([bad_order]))
  choose(tab, "Gannet Sound")
  expect notices(tab) == [one_unread]
  wipe_chart(tab)
  expect notices(tab).is_empty() and tab.is_disabled("Start over")
}

fn last_sweep(tab: BrowserTab) -> Text { tab.texts(css(".log small"))[0] }

test "a tow that ran out of fuel goes no further once an earlier order is left out" {
  set_time_limit(120s)
  tab = open_charter()
  for end in [29.5, 29.5, 29.5, 19.5] { sweep_at(tab, 5, along(5.5, end)) }
  expect fuel(tab) == "28 L"
  sweep_at(tab, 6, straight_tow)
  expect fuel(tab) == "0 L" and last_sweep(tab) == "+24 squares · 28 L"

  reload_with(tab, saved_text(tab).replace(`[301,[{"sweep"`, `[301,[{"dredge"`))
  expect notices(tab) == [one_unread]
  expect fuel(tab) == "58 L" and last_sweep(tab) == "+24 squares · 28 L"
  expect tints(tab, "O14 O15 O27") == [:proved, :too_shallow, :too_shallow]
  expect not advice(tab).contains("reaches her buoy")

  // The fuel that the left-out order burned can be spent again.
  sweep_at(tab, 6, along(13.5, 29.5))
  for _ in 0..2 {
    expect fuel(tab) == "26 L" and last_sweep(tab).ends_with(" · 32 L")
    expect advice(tab).starts_with("Proved water reaches her buoy at 6 m.")
    tab.reload()
  }
}

test "Depth opens at the last clean pass when the snag after it is left out" {
  set_time_limit(120s)
  tab = open_charter()
  sweep_at(tab, 8, along(5.5, 10.5))
  sweep_at(tab, 7, straight_tow)
  expect fuel(tab) == "186 L" and advice(tab).starts_with("Snagged at O18")
  expect advice(tab).ends_with("toward either of its two gaps.")
  reload_with(tab, saved_text(tab).replace(`,{"sweep"`, `,{"dredge"`))
  expect notices(tab) == [one_unread] and fuel(tab) == "220 L" and tab.value("Depth") == "8"
}

test "a tow that ran out of fuel goes by the steps that are saved, unless they're negative" {
  set_time_limit(120s)
  tab = open_charter()
  for _ in 0..4 { sweep_at(tab, 6, straight_tow) }
  sweep(tab, along(26.5, 32.5))
  saved = saved_text(tab)
  expect saved.contains(",true,16]")
  for (steps, left, sweeps) in [(8, 4, 5), (9999, 0, 5), (0, 8, 4), (-1, 8, 4)] {
    reload_with(tab, saved.replace(",true,16]", ",true,{steps}]"))
    expect fuel(tab) == "{left} L" and tab.count(css(".log li")) == sweeps
    expect notices(tab) == if steps < 0 { [one_unread] } else { [] }
  }
}

test "damage to the saved lines loses only the lines, with no notice" {
  set_time_limit(120s)
  next_tow = [(20.5, 10.5), (24.5, 10.5)]
  tab = open_game()
  sweep_at(tab, 7, short_tow)
  draw(tab, next_tow)
  tab.store(:local, lines_key, "\{")
  tab.reload()
  expect fuel(tab) == "178 L" and tab.is_disabled("Clear") and notices(tab).is_empty()
  draw(tab, next_tow)
  tab.reload()
  expect button(tab) == "Sweep · 18 L"
}
