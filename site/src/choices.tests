import test_tabs { BrowserTab, css }
import ./rules/fixtures { points }
import ./voyage { Voyage }
import ./player {
  at_anchorage, choose, draw, first_charter, fuel, go, north_route, north_tow, open_charter,
  open_game, pilot, south_tow, straight_tow, sweep_at, tint, tints, wipe_chart,
}
import ./saves { reload_with, save_text, written }

with test_tabs

test "moving the load recolors the chart, and leaves the wire, the lines and the fuel alone" {
  set_time_limit(120s)
  tab = open_charter()
  expect tab.value("Load") == "6" and tab.value("Depth") == "6"
  for depth in [8, 9] { sweep_at(tab, depth, south_tow) }
  pilot(tab, north_route)
  tab.click("Sweep a strip")
  tab.type("Depth", "10")
  draw(tab, north_tow)
  expect tint(tab, "S20") == :proved and tab.is_enabled("Sweep · 77 L")

  tab.type("Load", "9")
  expect tints(tab, "S20 S16") == [:too_shallow, :proved]
  expect tab.value("Depth") == "10" and fuel(tab) == "132 L"
  expect tab.is_enabled("Sweep · 77 L") and tab.is_enabled("Undo")
  tab.click("Pilot the ship")
  expect tab.value("Load") == "9" and tab.is_enabled("Clear")

  choose(tab, "Salt for Brixham")
  expect tab.value("Load") == "6" and tab.value("Depth") == "6"
}

test "choosing another ship sets the wire to her draft, and doesn't give her the other's route" {
  tab = open_game()
  choose(tab, "Saint Abb’s Pool")
  expect tab.value("Depth") == "9"
  pilot(tab, [(12.0, 12.0)])
  tab.click(css(".fleet i", text: "Wren"))
  expect tab.is_disabled("Clear")
  tab.click("Sweep a strip")
  expect tab.value("Depth") == "5"
}

fn sliders_and_price(tab: BrowserTab) -> List<Text> {
  [tab.value("Depth"), tab.value("Load")] + tab.texts(css(".go"))
}

test "a tow that carries on costs the same after a reload, or a visit to another harbor" {
  set_time_limit(120s)
  tab = open_charter()
  sweep_at(tab, 10, [(3.5, 14.5), (14.0, 6.0), (16.0, 6.0)])
  expect fuel(tab) == "198 L"
  draw(tab, [(15.0, 6.0), (21.0, 6.0), (30.5, 14.5)])
  tab.type("Load", "9")
  tab.reload()
  expect sliders_and_price(tab) == ["10", "6", "Sweep · 38 L"]
  choose(tab, "Pilchard Cove")
  expect tab.value("Depth") == "7"
  choose(tab, first_charter)
  expect sliders_and_price(tab) == ["10", "6", "Sweep · 38 L"]
  wipe_chart(tab)
  expect tab.value("Depth") == "6"
}

// This is Corinthia's way in, in Saint Abb's Pool.
const into_the_pool = [(3.5, 13.5), (16.0, 8.5), (18.0, 8.5), (30.5, 11.5)]

test "after a snag or a ship's passage, Depth opens at the waiting ship's draft" {
  set_time_limit(120s)
  tab = open_charter()
  sweep_at(tab, 7, straight_tow)
  tab.reload()
  expect tab.has_text(css(".log"), "Snagged at O18") and tab.value("Depth") == "6"

  choose(tab, "Saint Abb’s Pool")
  sweep_at(tab, 9, into_the_pool)
  pilot(tab, into_the_pool)
  go(tab)
  tab.reload()
  expect tab.is_visible("✓ berthed") and tab.value("Depth") == "5"
}

fn tow_along(places: [(F64, F64)], depth: Meters, edit played: Voyage) {
  expect played.obey(played.tow_order(:abreast(points(places), 4), depth))
}

// Each way that the last order in Saint Abb's Pool can go, and the Depth that it should open at.
// Corinthia draws 9 m, and Wren draws 5.
table LastOrder | depth: Int {
  no_order      | 9
  clean_pass    | 4
  carrying_on   | 4
  ended_by_land | 3
  ended_by_fuel | 3
  snag          | 9
  passage       | 5
  pass_after_it | 6
}

fn game_after(last: LastOrder) -> Voyage {
  var played = Voyage(3)
  if last != :no_order { tow_along(at_anchorage, 4, edit played) }
  match last {
    :no_order | :clean_pass => {}
    :carrying_on => tow_along(at_anchorage, 4, edit played)
    :ended_by_land => tow_along([(3.5, 13.5), (3.5, 9.5), (16.0, 0.5)], 3, edit played)
    :ended_by_fuel => while played.orders.last() is not some(:cut_short(_, _, _, _)) {
      tow_along(into_the_pool[..3], 3, edit played)
    }
    :snag => tow_along([(3.5, 13.5), (30.5, 13.5)], 12, edit played)
    :passage | :pass_after_it => {
      tow_along(into_the_pool, 9, edit played)
      expect played.obey(:sail(0, points(into_the_pool[1..])))
      if last == :pass_after_it { tow_along(at_anchorage, 6, edit played) }
    }
  }

  played
}

test "however a harbor is opened, Depth starts at the last order's if that was a clean pass" {
  set_time_limit(240s)
  last = each(LastOrder.all)
  tab = open_game()
  reload_with(tab, save_text(harbor: 3, games: [(3, written(game_after(last).orders))]))
  expect tab.value("Depth") == "{last.depth}"

  // Turning to another ship, and back again, goes by their drafts.
  if last is not :passage | :pass_after_it {
    for (ship, draft) in [("Wren", "5"), ("Corinthia", "9"), ("Wren", "5")] {
      tab.click(css(".fleet i", text: ship))
      expect tab.value("Depth") == draft
    }
  }

  for harbor in ["Pilchard Cove", "Saint Abb’s Pool"] { choose(tab, harbor) }
  expect tab.value("Depth") == "{last.depth}"
}

// Harbors 14 and 15 have the very same second ship.
test "leaving a ship that the next harbor has too isn't taken for turning to another" {
  var played = Voyage(15)
  tow_along(at_anchorage, 4, edit played)
  expect played.game.harbor.ships[1] == Voyage(14).game.harbor.ships[1]
  tab = open_game()
  reload_with(tab, save_text(harbor: 14, games: [(15, written(played.orders))]))
  tab.click(css(".fleet i", text: "Aurora"))
  choose(tab, "Cormorant Haven")
  expect tab.value("Depth") == "4"
}
