// Two tabs that share a save, whether or not one hears of the other's orders.
import test_tabs { wait }
import ./player { choose, draw, fuel, go, open_game, short_tow, sweep, tint }
import ./saves { save_text, saved_tow, store }

with test_tabs

test "two tabs in one harbor draw on the same tank" {
  set_time_limit(120s)
  (first, second) = (open_game(), open_game())
  draw(first, short_tow)
  first.click("Sweep · 22 L")
  sweep(second, [(20.5, 10.5), (24.5, 10.5)])
  wait(3s)
  expect fuel(first) == "160 L" and fuel(second) == "160 L"
}

test "two tabs in one harbor share the wire, and a price follows it when the other tab moves it" {
  set_time_limit(120s)
  (first, second) = (open_game(), open_game())
  draw(first, [(7.5, 9.5), (11.5, 9.5)])
  draw(second, [(10.5, 9.5), (15.5, 9.5)])
  expect second.is_enabled("Sweep · 20 L")
  first.click("Sweep · 18 L")
  second.click("Sweep · 10 L")
  wait(3s)
  expect fuel(first) == "172 L" and fuel(second) == "172 L"
}

test "a tab follows the saved orders whether they grow, shrink or only change" {
  set_time_limit(120s)
  tab = open_game()
  games: List<(List<Int>, Text)> = [([6, 2], "164 L"), ([6, 3], "162 L"), ([6], "178 L")]
  for (lengths, left) in games {
    store(tab, save_text(games: [(1, lengths.map(length => saved_tow(length, 7)))]))
    expect fuel(tab) == left
  }
}

test "a tab that missed another's sweep doesn't save over it" {
  set_time_limit(120s)
  tab = open_game()
  store(tab, save_text(games: [(1, [saved_tow(6, 7)])]), is_heard: false)
  draw(tab, [(20.5, 10.5), (24.5, 10.5)])
  tab.click("Sweep · 18 L")
  wait(3s)
  expect fuel(tab) == "178 L" and tint(tab, "J13") == :proved

  // The player has now seen the true chart, and can give the order again.
  go(tab)
  tab.reload()
  expect fuel(tab) == "160 L"
}

test "a save in another harbor, heard or not, doesn't disturb a sweep that's being shown" {
  set_time_limit(120s)
  (first, second) = (open_game(), open_game())
  store(first, save_text(best_stars: [(5, 1)]), is_heard: false)
  draw(first, [(7.5, 9.5), (27.5, 9.5)])
  first.click("Sweep · 50 L")
  choose(second, "Gannet Sound")
  expect first.is_visible("Skip") and fuel(first) == "200 L"
  wait(5s)
  sweep(first, short_tow)
  expect fuel(first) == "128 L"
}
