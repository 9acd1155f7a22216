import test_tabs { css, wait }
import ./rules/line
import ./voyage { Voyage }
import ./player {
  choose, draw, fuel, go, listed_stars, north_route, north_tow, open_charter, open_game, pilot,
  places_of, result, short_tow, sweep, sweep_at, tint, win_first_charter, win_first_harbor,
  wipe_chart,
}
import ./saves { reload_with, save_text, saved_tow, store }

with test_tabs

test "a win is totted up, and leads on to the next harbor with a clean sketch" {
  tab = open_game()
  sweep(tab, [(13.5, 13.5), (25.5, 13.5)])
  spent = 200 - (fuel(tab).strip_suffix(" L")?.to_int() else 0)
  win_first_harbor(tab)
  expect tab.texts(css(".tally"))
    == ["2 sweeps, 1 rock charted, and {200 - spent - 67} L to spare."]
  expect tab.texts(css(".victory .stars")) == ["★★★"]

  tab.click("On to Gannet Sound")
  expect tab.value("Depth") == "8" and tab.is_disabled("Undo") and tab.is_disabled("Sweep")
  tab.click(css(".harbor"))
  expect tab.texts(css(".harbors .stars"))[..2] == ["★★★", "☆☆☆"]
    and tab.count(css(`ul[aria-label="Harbors"] li`)) == 7
}

test "reloading in the middle of a sweep keeps the sweep and its cost" {
  tab = open_game()
  draw(tab, short_tow)
  tab.click("Sweep · 22 L")
  tab.reload()
  expect fuel(tab) == "178 L" and tint(tab, "J13") == :proved
}

test "each harbor keeps its own chart, even if it's left in the middle of a sweep" {
  tab = open_game()
  draw(tab, short_tow)
  tab.click("Sweep · 22 L")
  choose(tab, "Gannet Sound")
  wait(3s)
  expect tab.is_visible("Northern Star") and tab.count(css(".log li")) == 0
  tab.reload()
  expect tab.is_visible("Northern Star")
  choose(tab, "Pilchard Cove")
  expect fuel(tab) == "178 L" and tab.count(css(".log li")) == 1
}

test "starting over asks first, and keeps the stars" {
  tab = open_game()
  expect tab.is_disabled("Start over")
  win_first_harbor(tab)
  tab.click("Start over")
  expect not tab.has_text(css("dialog"), "two stars")
  tab.click("Cancel")
  expect fuel(tab) == "133 L"
  wipe_chart(tab)
  expect fuel(tab) == "200 L" and tint(tab, "J13") == :blank
  tab.click("Pilot the ship")
  expect tab.is_disabled("Clear")
  expect listed_stars(tab, "Harbors")[0] == "★★★"
}

test "two tabs in one harbor draw on the same tank" {
  set_time_limit(120s)
  (first, second) = (open_game(), open_game())
  draw(first, short_tow)
  first.click("Sweep · 22 L")
  sweep(second, [(20.5, 10.5), (24.5, 10.5)])
  wait(3s)
  expect fuel(first) == "160 L" and fuel(second) == "160 L"
}

test "two tabs in one harbor share the wire, and a price follows it when the other tab moves it" {
  set_time_limit(120s)
  (first, second) = (open_game(), open_game())
  draw(first, [(7.5, 9.5), (11.5, 9.5)])
  draw(second, [(10.5, 9.5), (15.5, 9.5)])
  expect second.is_enabled("Sweep · 20 L")
  first.click("Sweep · 18 L")
  second.click("Sweep · 10 L")
  wait(3s)
  expect fuel(first) == "172 L" and fuel(second) == "172 L"
}

test "starting over in one tab wipes the chart in another" {
  set_time_limit(120s)
  (first, second) = (open_game(), open_game())
  sweep(first, short_tow)
  expect fuel(second) == "178 L" and tint(second, "J13") == :proved
  wipe_chart(first)
  expect fuel(second) == "200 L" and tint(second, "J13") == :blank
}

test "a tab follows the saved orders whether they grow, shrink or only change" {
  set_time_limit(120s)
  tab = open_game()
  games: List<(List<Int>, Text)> = [([6, 2], "164 L"), ([6, 3], "162 L"), ([6], "178 L")]
  for (lengths, left) in games {
    store(tab, save_text(games: [(1, lengths.map(length => saved_tow(length, 7)))]))
    expect fuel(tab) == left
  }
}

test "a tab that missed another's sweep doesn't save over it" {
  set_time_limit(120s)
  tab = open_game()
  store(tab, save_text(games: [(1, [saved_tow(6, 7)])]), is_heard: false)
  draw(tab, [(20.5, 10.5), (24.5, 10.5)])
  tab.click("Sweep · 18 L")
  wait(3s)
  expect fuel(tab) == "178 L" and tint(tab, "J13") == :proved

  // The player has now seen the true chart, and can give the order again.
  go(tab)
  tab.reload()
  expect fuel(tab) == "160 L"
}

test "a save in another harbor, heard or not, doesn't disturb a sweep that's being shown" {
  set_time_limit(120s)
  (first, second) = (open_game(), open_game())
  store(first, save_text(best_stars: [(5, 1)]), is_heard: false)
  draw(first, [(7.5, 9.5), (27.5, 9.5)])
  first.click("Sweep · 50 L")
  choose(second, "Gannet Sound")
  expect first.is_visible("Skip") and fuel(first) == "200 L"
  wait(5s)
  sweep(first, short_tow)
  expect fuel(first) == "128 L"
}

test "the game goes on while the storage is full, and is all saved once there's room" {
  set_time_limit(120s)
  tab = open_game()
  tab.set_storage_full(true)
  for _ in 0..2 { sweep(tab, short_tow) }
  tab.set_storage_full(false)
  sweep(tab, short_tow)
  tab.reload()
  expect fuel(tab) == "134 L"
}

test "a saved passage that was never certified isn't believed" {
  tab = open_game()
  passage = `{"sail":[0,[{"x":1952,"y":736}]]}`
  reload_with(tab, save_text(games: [(1, [passage])], best_stars: [(1, 2)]))
  expect tab.is_visible("draws 7 m")
  expect listed_stars(tab, "Harbors")[0] == "★★☆"

  // The game goes on from there.
  sweep(tab, short_tow)
  tab.reload()
  expect fuel(tab) == "178 L" and tab.is_visible("draws 7 m")
}

test "choosing another ship sets the wire to her draft, and doesn't give her the other's route" {
  tab = open_game()
  choose(tab, "Saint Abb’s Pool")
  expect tab.value("Depth") == "9"
  pilot(tab, [(12.0, 12.0)])
  tab.click(css(".fleet i", text: "Wren"))
  expect tab.is_disabled("Clear")
  tab.click("Sweep a strip")
  expect tab.value("Depth") == "5"
}

test "muting is remembered" {
  tab = open_game()
  tab.click("Mute")
  tab.reload()
  expect tab.is_visible("Unmute")
}

test "with nothing saved, the list has 100 charters with different names, and the last opens" {
  set_time_limit(120s)
  tab = open_game()
  tab.click(css(".harbor"))
  names = tab.texts(css(`ul[aria-label="Charters"] b`))
  expect names.size == 100 and Set.of(names).size == 100
  expect tab.texts(css(`ul[aria-label="Charters"] li`)).all(row => row.ends_with("☆☆☆"))

  tab.click(css(".harbors b", text: names[99]))
  tab.reload()
  expect tab.texts(css(".harbor")) == [names[99]] and fuel(tab) == "240 L"
}

const cap = "You started this charter over, so two stars is the most."
const capped_result: List<Text> = ["★★☆", "She came in at 10 m. The limit is 10 m.", cap]

test "a charter that's started over earns two stars at most, after a reload or in another tab" {
  set_time_limit(120s)
  (first, second) = (open_charter(), open_game())
  sweep(first, short_tow)
  expect not first.is_visible(cap) and fuel(second) == "218 L"
  expect wipe_chart(first).contains("two stars will be the most")
  first.reload()
  expect first.is_visible(cap) and second.is_visible(cap)

  win_first_charter(if each(true, false) { first } else { second }, 10)
  expect result(first) == capped_result and result(second) == capped_result
  expect listed_stars(first, "Charters")[0] == "★★☆"
}

// The saved orders are as this tab last saw them, so only the cap is news to it.
test "the cap holds in a tab that didn't hear of the start over" {
  set_time_limit(120s)
  tab = open_charter()
  store(tab, save_text(charter: 301, games: [(301, [])], started_over: [301]), is_heard: false)
  win_first_charter(tab, 10)
  expect result(tab) == capped_result and listed_stars(tab, "Charters")[0] == "★★☆"
}

test "starting a charter over keeps its three stars, and doesn't cap the next" {
  set_time_limit(120s)
  tab = open_charter()
  win_first_charter(tab, 10)
  expect wipe_chart(tab).contains("two stars will be the most")
  expect tab.value("Load") == "6" and not tab.screen().contains("limit")
  win_first_charter(tab, 10)
  expect result(tab) == capped_result and listed_stars(tab, "Charters")[0] == "★★★"

  // The second charter's limit is 11 m.
  tab.click("On to Salt for Brixham")
  expect not tab.is_visible(cap)
  route = line.simplified(Voyage(302).game.harbor.charter?.best_route else [], 8.0)
  places = places_of(route)
  sweep_at(tab, 11, places)
  pilot(tab, places, load: 11)
  go(tab)
  expect result(tab) == ["★★★", "She came in at 11 m. The limit is 11 m."]
}

test "the list's Close is on the screen, however long the list is" {
  tab = open_game(width: each(1280, 390))
  tab.click(css(".harbor"))
  box = tab.bounding_box("Close")
  expect box.y + box.height <= 780.0
}

test "a charter's stars aren't in the list while she's still shown under way" {
  set_time_limit(120s)
  tab = open_charter()
  sweep_at(tab, 10, north_tow)
  pilot(tab, north_route, load: 9)
  tab.click("Bring her in")
  tab.click(css(".harbor"))
  wait(200ms)
  expect tab.texts(css(".fleet small")) == ["✓ berthed at 9 m"]
}
