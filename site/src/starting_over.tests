// Starting over, and the two-star cap that it puts on a charter.
import test_tabs { css }
import ./rules/line
import ./voyage { Voyage }
import ./player {
  fuel, go, listed_stars, open_charter, open_game, pilot, places_of, result, short_tow, sweep,
  sweep_at, tint, win_first_charter, win_first_harbor, wipe_chart,
}
import ./saves { save_text, store }

with test_tabs

test "starting over asks first, and keeps the stars" {
  tab = open_game()
  expect tab.is_disabled("Start over")
  win_first_harbor(tab)
  tab.click("Start over")
  expect not tab.has_text(css("dialog"), "two stars")
  tab.click("Cancel")
  expect fuel(tab) == "133 L"
  wipe_chart(tab)
  expect fuel(tab) == "200 L" and tint(tab, "J13") == :blank
  tab.click("Pilot the ship")
  expect tab.is_disabled("Clear")
  expect listed_stars(tab, "Harbors")[0] == "★★★"
}

test "starting over in one tab wipes the chart in another" {
  set_time_limit(120s)
  (first, second) = (open_game(), open_game())
  sweep(first, short_tow)
  expect fuel(second) == "178 L" and tint(second, "J13") == :proved
  wipe_chart(first)
  expect fuel(second) == "200 L" and tint(second, "J13") == :blank
}

const cap = "You started this charter over, so two stars is the most."
const capped_result: List<Text> = ["★★☆", "She came in at 10 m. The limit is 10 m.", cap]

test "a charter that's started over earns two stars at most, after a reload or in another tab" {
  set_time_limit(120s)
  (first, second) = (open_charter(), open_game())
  sweep(first, short_tow)
  expect not first.is_visible(cap) and fuel(second) == "218 L"
  expect wipe_chart(first).contains("two stars will be the most")
  first.reload()
  expect first.is_visible(cap) and second.is_visible(cap)

  win_first_charter(if each(true, false) { first } else { second }, 10)
  expect result(first) == capped_result and result(second) == capped_result
  expect listed_stars(first, "Charters")[0] == "★★☆"
}

// The saved orders are as this tab last saw them, so only the cap is news to it.
test "the cap holds in a tab that didn't hear of the start over" {
  set_time_limit(120s)
  tab = open_charter()
  store(tab, save_text(charter: 301, games: [(301, [])], started_over: [301]), is_heard: false)
  win_first_charter(tab, 10)
  expect result(tab) == capped_result and listed_stars(tab, "Charters")[0] == "★★☆"
}

test "starting a charter over keeps its three stars, and doesn't cap the next" {
  set_time_limit(120s)
  tab = open_charter()
  win_first_charter(tab, 10)
  expect wipe_chart(tab).contains("two stars will be the most")
  expect tab.value("Load") == "6" and not tab.screen().contains("limit")
  win_first_charter(tab, 10)
  expect result(tab) == capped_result and listed_stars(tab, "Charters")[0] == "★★★"

  // The second charter's limit is 11 m.
  tab.click("On to Salt for Brixham")
  expect not tab.is_visible(cap)
  route = line.simplified(Voyage(302).game.harbor.charter?.best_route else [], 8.0)
  places = places_of(route)
  sweep_at(tab, 11, places)
  pilot(tab, places, load: 11)
  go(tab)
  expect result(tab) == ["★★★", "She came in at 11 m. The limit is 11 m."]
}
