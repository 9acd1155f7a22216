// Helpers for putting a save in the browser, and reading it back.
import json
import test_tabs { BrowserTab }
import ./orders { Order }

const games_key = "sweep-the-harbor"

// Where the drawn lines are kept, and where a save that can't be read is set aside.
pub const lines_key = "{games_key}-lines"
pub const unread_key = "{games_key}.unread"

// A save with just the fields that are given. Each game is its number and the text of its orders,
// which may be damaged. This doesn't use progress.stet, so that it can be compared with what that
// writes.
pub fn save_text(
  harbor: Int? = none,
  charter: Int? = none,
  games: [(Int, List<Text>)] = [],
  best_stars: [(Int, Int)] = [],
  started_over: [Int] = [],
) -> Text {
  var fields = List<Text>()
  if harbor is some(number) { fields.push("\"harbor\":{number}") }
  if charter is some(number) { fields.push("\"charter\":{number}") }
  for (name, items) in [
    ("orders", games.map(((number, orders)) => "[{number},[{orders.join(",")}]]")),
    ("best_stars", best_stars.map(((number, stars)) => "[{number},{stars}]")),
    ("started_over", started_over.map(number => "{number}")),
  ] {
    if not items.is_empty() { fields.push("\"{name}\":[{items.join(",")}]") }
  }

  "\{{fields.join(",")}\}"
}

pub fn written(orders: [Order]) -> List<Text> { orders.map(order => json.encode(order)) }

// A tow of this many squares east from (7.5, 10.5), as the first version saved it. It burns 10 L,
// and 2 L a square.
pub fn saved_tow(length: Int, depth: Int) -> Text {
  json.fill(
    `{"sweep":[{"abreast":[[{"x":480,"y":672},{"x":?,"y":672}],4]},?]}`,
    480 + 64 * length,
    depth,
  )
}

// The page takes this for another tab's save. A tab that's frozen, or in the back/forward cache,
// doesn't hear of it.
pub fn store(tab: BrowserTab, text: Str, is_heard: Bool = true) {
  tab.store(:local, games_key, text, is_heard: is_heard)
}

pub fn reload_with(tab: BrowserTab, text: Str) {
  store(tab, text)
  tab.reload()
}

pub fn saved_text(tab: BrowserTab) -> Text { tab.stored(:local, games_key) else "" }
