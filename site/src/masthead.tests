import test_tabs { css, wait }
import ./player { fuel, north_route, north_tow, open_charter, open_game, pilot, sweep_at }

with test_tabs

test "muting is remembered" {
  tab = open_game()
  tab.click("Mute")
  tab.reload()
  expect tab.is_visible("Unmute")
}

test "with nothing saved, the list has 100 charters with different names, and the last opens" {
  set_time_limit(120s)
  tab = open_game()
  tab.click(css(".harbor"))
  names = tab.texts(css(`ul[aria-label="Charters"] b`))
  expect names.size == 100 and Set.of(names).size == 100
  expect tab.texts(css(`ul[aria-label="Charters"] li`)).all(row => row.ends_with("☆☆☆"))

  tab.click(css(".harbors b", text: names[99]))
  tab.reload()
  expect tab.texts(css(".harbor")) == [names[99]] and fuel(tab) == "240 L"
}

test "a charter's stars aren't in the list while she's still shown under way" {
  set_time_limit(120s)
  tab = open_charter()
  sweep_at(tab, 10, north_tow)
  pilot(tab, north_route, load: 9)
  tab.click("Bring her in")
  tab.click(css(".harbor"))
  wait(200ms)
  expect tab.texts(css(".fleet small")) == ["✓ berthed at 9 m"]
}
