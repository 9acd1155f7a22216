import test_tabs { BrowserTab, css }
import ./player {
  advice, along, choose, color, draw, fuel, go, is_red, north_tow, open_charter, open_game, pilot,
  south_tow, straight_tow, sweep, sweep_at, way_in,
}
import ./rules/fixtures { straight }
import ./rules/seabed { Meters }
import ./orders { Order }
import ./saves { save_text, store, written }

with test_tabs

fn headline(tab: BrowserTab) -> Text { tab.texts(css(".advice strong"))[0] }
fn detail(tab: BrowserTab) -> Text { tab.texts(css(".advice span"))[0] }

test "the advice leads from the first tow to the certificate" {
  set_time_limit(120s)
  tab = open_game()
  expect headline(tab) == "Marigold draws 7 m, and needs a proved channel to her buoy."

  // Three rows of columns 6 to 9 are crossed, and column 6 is proved already.
  draw(tab, [(4.5, 12.5), (9.5, 12.5)])
  expect headline(tab) == "A clean pass proves 9 more squares to 7 m."
  tab.type("Depth", "6")
  expect detail(tab) == "That’s too shallow for Marigold, who draws 7 m."
  tab.type("Depth", "7")
  tab.click("Clear")

  sweep(tab, way_in)
  expect headline(tab) == "Proved water reaches Marigold’s buoy."
  tab.click("Pilot the ship")
  expect headline(tab) == "Draw her route."
  draw(tab, way_in)
  expect headline(tab) == "Her route is certified."
}

test "a lone dot, a tow over proved water and a route with no channel each have their advice" {
  tab = open_game()
  draw(tab, [(2.5, 13.5)])
  expect headline(tab) == "The tow starts here."
  draw(tab, [(4.5, 13.5)])
  expect headline(tab) == "This would prove nothing new."
  tab.click("Pilot the ship")
  expect headline(tab) == "There’s no way in yet."
}

test "a rock is warned of once it has been charted, and not before" {
  tab = open_game()
  tab.type("Spread", "2")
  draw(tab, [(13.5, 13.5), (25.5, 13.5)])
  expect headline(tab) == "A clean pass proves 11 more squares to 7 m."
  go(tab)
  expect headline(tab) == "Snagged at N18, 5.9 m down."
  tab.click("Undo")
  expect headline(tab) == "The wire would catch the rock at N18."
}

test "a charted rock that's exactly as deep as the wire is warned of" {
  set_time_limit(120s)
  tab = open_game()
  choose(tab, "Gannet Sound")
  sweep(tab, [(7.5, 10.5), (10.5, 10.5)])
  expect headline(tab) == "Snagged at J10, 7.0 m down."
  draw(tab, [(7.5, 10.5), (10.5, 10.5)])
  tab.type("Depth", "7")
  expect headline(tab) == "The wire would catch the rock at J10."
  tab.type("Depth", "6")
  expect headline(tab) == "A clean pass proves 3 more squares to 6 m."
}

test "a tow that would fully cross a shallow sounding is warned of the shallowest, and can be made" {
  set_time_limit(120s)
  tab = open_game()
  draw(tab, [(20.0, 14.5), (7.0, 14.5)])
  expect headline(tab) == "The wire would catch the 4.8 m sounding at O13."
  expect detail(tab) == "Steer round it, or set the wire shallower."
  tab.type("Depth", "4")
  expect headline(tab) == "A clean pass proves 39 more squares to 4 m."
  tab.type("Depth", "7")
  go(tab)
  expect headline(tab) == "Snagged at M19, 6.4 m down."

  // The charted rock comes first, though the sounding is shallower.
  tab.click("Undo")
  expect headline(tab) == "The wire would catch the rock at M19."
}

test "a sounding that's only partly crossed isn't warned of, even if the wire will snag there" {
  tab = open_game()
  tab.type("Spread", "2")
  draw(tab, [(7.0, 13.5), (15.0, 13.5)])
  expect headline(tab) == "A clean pass proves 8 more squares to 7 m."
  go(tab)
  expect headline(tab) == "Snagged at O13, 4.8 m down."
}

test "a sounding as deep as the wire is named, and not the hidden rock that comes before it" {
  tab = open_game()
  tab.type("Spread", "2")
  draw(tab, [(21.0, 14.5), (24.0, 14.5)])
  tab.type("Depth", "10")
  expect headline(tab) == "A clean pass proves 3 more squares to 10 m."
  tab.type("Depth", "11")
  expect headline(tab) == "The wire would catch the 11.0 m sounding at O23."
  go(tab)
  expect headline(tab).starts_with("Snagged at O22")
}

test "a sounding's warning comes before a limit's, but not if the tow stops short of it" {
  tab = open_game()
  draw(tab, [(12.5, 11.0), (12.5, 23.5)])
  expect headline(tab) == "The wire would catch the 4.8 m sounding at O13."
  tab.click("Clear")
  draw(tab, [(12.5, 23.5), (12.5, 11.0)])
  expect headline(tab) == "Land is in the way."
}

test "courses that can't be towed say why" {
  tab = open_game()
  draw(tab, [(16.0, 1.0), (16.0, 9.0)])
  expect (headline(tab), detail(tab)) == ("Land is in the way.", "The tow can’t start there.")
  expect tab.is_disabled("Sweep")
  tab.click("Clear")

  tab.click("Red")
  draw(tab, [(8.0, 8.0), (14.0, 8.0)])
  expect headline(tab) == "The green launch needs a course too."
  draw(tab, [(8.0, 12.0), (14.0, 19.0)])
  expect headline(tab) == "The launches are more than 8 squares apart."
  expect detail(tab) == "The tow will stop at the red bar."
}

test "the last of the fuel cuts a tow short, and then the game is lost" {
  tab = open_game()
  tab.type("Depth", "3")
  for _ in 0..3 { sweep(tab, [(2.5, 10.5), (27.5, 10.5)]) }
  draw(tab, [(2.5, 10.5), (27.5, 10.5)])
  expect fuel(tab) == "20 L" and headline(tab) == "There isn’t the fuel for all of that."
  expect tab.is_enabled("Sweep · 20 L")
  go(tab)
  expect fuel(tab) == "0 L" and headline(tab) == "Out of fuel."
  draw(tab, [(2.5, 10.5), (27.5, 10.5)])
  expect tab.is_disabled("Sweep")
}

test "a route that leaves the chart isn't blamed on red squares" {
  tab = open_game()
  pilot(tab, [(8.0, 13.5), (0.2, 8.0)])
  expect headline(tab) == "Her hull leaves the chart."
  expect detail(tab) == "Drag the route’s dots away from the edge."
}

// These stay in the anchorage, leave it, leave the chart, and go straight to the buoy.
test "the advice speaks of red squares just when the certificate counts some" {
  end = each((4.9, 13.5), (8.5, 13.5), (0.2, 8.0), (30.5, 11.5))
  tab = open_game()
  pilot(tab, [end])
  expect detail(tab).contains("red squares") == tab.has_text(css(".certificate"), "proved to 7 m")
}

test "a charter's advice follows the load, and gives the deepest way along with the last snag" {
  set_time_limit(120s)
  tab = open_charter()
  tab.type("Load", "9")
  expect headline(tab) == "Providence draws 9 m, and needs a proved channel to her buoy."
  tab.type("Depth", "8")
  draw(tab, south_tow)
  expect detail(tab) == "That’s too shallow for Providence, who draws 9 m."
  go(tab)
  expect fuel(tab) == "172 L" and headline(tab) == "Proved water reaches her buoy at 8 m."

  sweep_at(tab, 9, south_tow)
  expect fuel(tab) == "132 L"
  for load in ["6", "12"] {
    tab.type("Load", load)
    expect headline(tab).starts_with("Snagged at ") and headline(tab).ends_with("18, 8.4 m down.")
    expect detail(tab)
      == "Proved water reaches her buoy at 8 m. Load her and pilot her in, or look for a deeper way."
  }

  sweep_at(tab, 10, north_tow)
  expect headline(tab) == "Proved water reaches her buoy at 10 m."
}

test "no deeper way is suggested once there's one for her full load" {
  set_time_limit(120s)
  tab = open_charter(name: "Copper for Fowey")
  tab.type("Spread", "3")
  sweep_at(tab, 12, [(3.5, 15.5), (6.0, 6.5), (27.0, 6.5), (30.5, 16.5)])
  expect fuel(tab) == "148 L"
  expect advice(tab)
    == "Proved water reaches her buoy at 12 m. That’s her full load, so load her and pilot her in."
}

test "8 L is enough to carry on, as far as it goes, but not to set the wire again" {
  set_time_limit(120s)
  tab = open_charter()
  for _ in 0..4 { sweep_at(tab, 6, straight_tow) }
  expect fuel(tab) == "8 L" and detail(tab) == "Load her and pilot her in."
  draw(tab, along(27.5, 32.5))
  tab.type("Depth", "7")
  expect tab.is_disabled("Sweep")
  expect detail(tab) == "You can only carry on from where the wire lies, at 6 m."
  tab.type("Depth", "6")
  expect tab.is_enabled("Sweep · 8 L")
  expect advice(tab) == "There isn’t the fuel for all of that. The tow will stop at the red bar."
  bar = color(tab, 31.5, 13.1)
  expect is_red(bar)
  go(tab)
  expect fuel(tab) == "0 L"
}

test "a charter with a way in at 6 m isn't lost when the fuel runs out, whatever the load" {
  set_time_limit(120s)
  tab = open_charter()
  for _ in 0..4 { sweep_at(tab, 6, straight_tow) }
  tab.type("Load", "10")
  sweep(tab, along(27.5, 32.5))
  expect fuel(tab) == "0 L"
  expect advice(tab)
    == "Proved water reaches her buoy at 6 m. There’s no fuel for another tow, so load her and pilot her in."

  pilot(tab, [(30.5, 14.5)], load: 10)
  expect headline(tab) == "There’s no way in at 10 m yet."
  expect detail(tab).starts_with("Proved water reaches her buoy at 6 m. Lighten her load")
  tab.type("Load", "6")
  go(tab)
  expect tab.is_visible("Safely in")
}

test "a snag that uses the last of a charter's fuel is still reported" {
  set_time_limit(120s)
  tab = open_charter()
  for _ in 0..3 { sweep_at(tab, 6, straight_tow) }
  sweep_at(tab, 6, [(5.5, 14.5), (12.5, 14.5)])
  sweep_at(tab, 7, straight_tow)
  expect fuel(tab) == "8 L" and headline(tab) == "Snagged at O18, 6.9 m down."
  expect detail(tab).starts_with("Proved water reaches her buoy at 6 m. There’s no fuel")
}

test "a way in at 5 m isn't spoken of, and doesn't save a charter that's out of fuel" {
  set_time_limit(120s)
  tab = open_charter()
  sweep_at(tab, 5, straight_tow)
  expect headline(tab) == "Clean pass."
  for _ in 0..3 { sweep_at(tab, 5, straight_tow) }
  expect fuel(tab) == "8 L" and headline(tab) == "Out of fuel for setting the wire."
  sweep(tab, along(27.5, 32.5))
  expect advice(tab)
    == "Out of fuel. The channel isn’t finished, so start this charter over or choose another."
}

const keep_clear = "Drag the route’s dots to keep her clear"

test "with 8 L and the wire down at 6 m, only a tow at 6 m is suggested, and with 0 L none is" {
  set_time_limit(120s)
  tab = open_charter()
  for _ in 0..4 { sweep_at(tab, 6, straight_tow) }
  expect fuel(tab) == "8 L"
  expect advice(tab) == "Proved water reaches her buoy at 6 m. Load her and pilot her in."
  pilot(tab, [(3.5, 14.5), (17.0, 10.0), (30.5, 14.5)], load: 6)
  expect detail(tab) == "{keep_clear}, or go back and sweep the red squares."
  tab.type("Load", "8")
  expect detail(tab) == "Proved water reaches her buoy at 6 m. Lighten her load."

  tab.click("Sweep a strip")
  sweep(tab, along(27.5, 32.5))
  tab.click("Pilot the ship")
  expect fuel(tab) == "0 L"
  expect detail(tab) == "Proved water reaches her buoy at 6 m. Lighten her load."
  tab.type("Load", "6")
  expect detail(tab) == "{keep_clear}."
}

test "with 8 L and the wire down at 9 m, a deeper way than 6 m is suggested" {
  set_time_limit(120s)
  tab = open_charter()
  for _ in 0..3 { sweep_at(tab, 6, straight_tow) }
  sweep_at(tab, 9, [(3.5, 6.5), (27.5, 6.5)])
  expect fuel(tab) == "8 L"
  expect detail(tab) == "Load her and pilot her in, or look for a deeper way."
}

test "a wire that's down too shallow for her, with no fuel to set it again, loses the game" {
  set_time_limit(120s)
  tab = open_game()
  for end in [27.5, 27.5, 27.5, 23.5] { sweep_at(tab, 3, [(7.5, 10.5), (end, 10.5)]) }
  expect fuel(tab) == "8 L" and headline(tab) == "Out of fuel for setting the wire."
  expect detail(tab)
    == "The game is lost. The channel isn’t finished, so start this harbor over or choose another."

  draw(tab, [(22.5, 10.5), (25.5, 10.5)])
  expect tab.is_enabled("Sweep · 6 L")
  go(tab)
  expect fuel(tab) == "2 L"
}

// Puts the first charter in a state that has `left` liters, and has charted the rock at O18. The
// wire is down at x = 15.5, unless `down` is none. If it `has_way`, proved water reaches her buoy
// at 6 m.
fn leave_with(tab: BrowserTab, left: Int, down: Meters?, has_way: Bool) {
  snag = tow(15.5, 29.5, 7)
  var orders: List<Order> = [snag, tow(5.5, 29.5, if has_way { 6 } else { 5 })]
  orders += List.filled(2, tow(5.5, 29.5, 3))
  orders.push(tow(5.5, 5.5 + F64(28 - left) / 2.0, 3))
  orders.push(if down is some(depth) { tow(13.5, 15.5, depth) } else { snag })
  store(tab, save_text(charter: 301, games: [(301, written(orders))]))
  expect fuel(tab) == "{left} L"
}

fn tow(from: F64, to: F64, depth: Meters) -> Order { :sweep(straight(from, to, 14.5, 4), depth) }

// What a piece of advice sends the player to do, other than to pilot her in.
fn errands(tab: BrowserTab) -> List<Text> {
  said = advice(tab)
  known: List<Text> = ["deeper way", "red squares", "next tow", "charter over"]
  known.filter(words => said.contains(words))
}

fn only_if(is_due: Bool, errand: Text) -> List<Text> {
  if is_due { [errand] } else { [] }
}

test "whatever the fuel and the wire, the advice suggests just the tows that can be paid for" {
  set_time_limit(240s)
  (left, has_way) = (each(1, 2, 11, 12), each(true, false))
  tab = open_charter()
  pilot(tab, [(9.0, 11.0)], load: 6)
  for down in [none, some(Meters(5)), some(Meters(6)), some(Meters(7))] {
    leave_with(tab, left, down, has_way)
    deepest = if left >= 12 { 12 } else if left >= 2 { Int(down else 0) } else { 0 }
    is_hopeless = not has_way and deepest < 6
    for load in [6, 7] {
      tab.type("Load", "{load}")
      errand = if has_way and load == 7 { "deeper way" } else { "red squares" }
      expect errands(tab)
        == if is_hopeless { ["charter over"] } else { only_if(deepest >= load, errand) }
    }

    tab.click("Sweep a strip")
    expect errands(tab)
      == if has_way {
        only_if(deepest >= 7, "deeper way")
      } else if is_hopeless {
        ["charter over"]
      } else {
        only_if(down is not none, "next tow")
      }

    tab.click("Pilot the ship")
  }
}

test "a shallower wire is suggested only with the fuel to set it" {
  set_time_limit(120s)
  tab = open_charter()
  tab.type("Depth", "7")
  draw(tab, along(15.5, 19.5))
  for (left, next) in [
    (12, "Steer round it, or set the wire shallower."),
    (11, "Steer round it."),
  ] {
    leave_with(tab, left, 7, true)
    expect advice(tab) == "The wire would catch the rock at O18. {next}"
  }
}
