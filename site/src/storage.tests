// What outlasts a reload, and a storage that's full. Damaged saves are in notice.tests.
import test_tabs { css, wait }
import ./player { choose, draw, fuel, listed_stars, open_game, short_tow, sweep, tint }
import ./saves { reload_with, save_text }

with test_tabs

test "reloading in the middle of a sweep keeps the sweep and its cost" {
  tab = open_game()
  draw(tab, short_tow)
  tab.click("Sweep · 22 L")
  tab.reload()
  expect fuel(tab) == "178 L" and tint(tab, "J13") == :proved
}

test "each harbor keeps its own chart, even if it's left in the middle of a sweep" {
  tab = open_game()
  draw(tab, short_tow)
  tab.click("Sweep · 22 L")
  choose(tab, "Gannet Sound")
  wait(3s)
  expect tab.is_visible("Northern Star") and tab.count(css(".log li")) == 0
  tab.reload()
  expect tab.is_visible("Northern Star")
  choose(tab, "Pilchard Cove")
  expect fuel(tab) == "178 L" and tab.count(css(".log li")) == 1
}

test "the game goes on while the storage is full, and is all saved once there's room" {
  set_time_limit(120s)
  tab = open_game()
  tab.set_storage_full(true)
  for _ in 0..2 { sweep(tab, short_tow) }
  tab.set_storage_full(false)
  sweep(tab, short_tow)
  tab.reload()
  expect fuel(tab) == "134 L"
}

test "a saved passage that was never certified isn't believed" {
  tab = open_game()
  passage = `{"sail":[0,[{"x":1952,"y":736}]]}`
  reload_with(tab, save_text(games: [(1, [passage])], best_stars: [(1, 2)]))
  expect tab.is_visible("draws 7 m")
  expect listed_stars(tab, "Harbors")[0] == "★★☆"

  // The game goes on from there.
  sweep(tab, short_tow)
  tab.reload()
  expect fuel(tab) == "178 L" and tab.is_visible("draws 7 m")
}
