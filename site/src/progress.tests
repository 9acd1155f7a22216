// A saved game is only its orders, so it depends on the harbor and the rules staying as they were.
// If a test here fails, players' saved games would replay differently. Don't record new answers
// unless that's meant, and then say so in README.md.
import codec
import random { Rng }
import sha256
import test_tabs { css }
import ./player { fuel, open_game }
import ./rules/courses { Courses }
import ./rules/fixtures { straight }
import ./rules/game { Game }
import ./rules/grid { Point }
import ./rules/tow
import ./voyage { Report }
import ./words
import ./rules/seabed { Meters }
import ./saves { reload_with, save_text }

// It takes in all that an order's outcome depends on, and leaves out names and old soundings.
fn fingerprint(game: Game) -> Text {
  var facts = "{game.fuel};"
  for ship in game.harbor.ships {
    facts.add("{ship.draft} {ship.length} {ship.beam} {ship.anchorage.x} {ship.anchorage.y} ")
    facts.add("{ship.berth.x} {ship.berth.y};")
  }

  for square in grid.all_squares() {
    (seabed, chart) = (game.harbor.seabed, game.survey.chart)
    peak = seabed.peak_point(square)
    facts.add("{seabed.depth(square)} {peak.x} {peak.y} {chart.depth(square)};")
  }

  for rock in game.survey.rocks() { facts.add("{rock.name()};") }
  codec.hex(sha256.sha256(facts)[..4])
}

const recorded_harbors: [u8] = embed "golden/harbors.txt"

fn harbor_line(number: GameNumber) -> Text { "{number} {fingerprint(Voyage(number).game)}" }

test "every harbor is just as it was when players first saved games in it" {
  set_time_limit(120s)
  number = each(1..=catalog.harbor_count)
  expect harbor_line(number) == recorded_harbors.utf8_lossy().lines()[number - 1]
}

const recorded_charters: [u8] = embed "golden/charters.txt"

test "every charter is just as it was when players first saved games in it" {
  set_time_limit(120s)
  at = each(0..100)
  expect harbor_line(catalog.first_charter + at) == recorded_charters.utf8_lossy().lines()[at]
}

fn stray(from: Point, reach: Int, edit rng: Rng) -> Point {
  Point { x: from.x + rng.between(-reach, reach), y: from.y + rng.between(-reach, reach) }
}

// These bend, snag, run into land, overstretch the wire and use up the fuel.
fn careless_sweep(edit rng: Rng) -> Order {
  var course: List<Point> = [Point { x: rng.between(100, 2000), y: rng.between(300, 1200) }]
  for at in 0..3 { course.push(stray(course[at], 400, edit rng)) }
  courses: Courses = if rng.chance(0.5) {
    :abreast(course, rng.between(2, 7))
  } else {
    :separate(course, course.map(point => stray(point, 420, edit rng)))
  }

  :sweep(courses, rng.between(3, 12))
}

const recorded_replays: [u8] = embed "golden/replays.txt"

fn replay_line(number: HarborNumber) -> Text {
  var rng = random.new(number)
  voyage = Voyage(number, orders: List.filled_by(20, _ => careless_sweep(edit rng)))
  "{number}: {voyage.orders.size} sweeps, {voyage.game.fuel} L left, {fingerprint(voyage.game)}"
}

test "saved sweeps prove the same squares and burn the same fuel as they did" {
  set_time_limit(120s)
  number = each(1..=30)
  expect replay_line(number) == recorded_replays.utf8_lossy().lines()[number - 1]
}

fn give(order: Order, edit played: Voyage, edit progress: Progress) {
  seen = copy played.orders
  if played.obey(order) { expect progress.keep(order, played, seen) }
}

test "any game is the same after it has been saved and loaded" (number: GameNumber, seed: u16) {
  var rng = random.new(seed), progress = Progress(), played = Voyage(number)
  for _ in 0..4 { give(careless_sweep(edit rng), edit played, edit progress) }
  expect from_text(to_text(progress))?.voyage(number) == played
}

test "a save with no damage is written and read in the layout that saved/ records" (
  harbor: HarborNumber,
  charter: CharterNumber?,
  orders: Map<Int, List<Order>>,
  best_stars: Map<Int, Stars>,
  started_over: Set<Int>?,
) {
  recorded = Progress { harbor, charter, orders, best_stars, started_over }
  text = json.encode(recorded)
  expect from_text(text) == recorded and salvage(text) == recorded
  expect to_text(recorded) == text and with_unreadable(recorded) == text
}

test "a charter's number isn't saved where an earlier version looks for a harbor's" {
  var progress = Progress()
  progress.open(2)
  progress.open(400)
  expect to_text(progress) == `{"harbor":2,"charter":400,"orders":[],"best_stars":[]}`
  expect from_text(to_text(progress))?.last_opened() == 400
  progress.open(300)
  expect to_text(progress) == `{"harbor":300,"orders":[],"best_stars":[]}`
}

// An order that has been edited by hand, or saved by another version.
type Garble = too_deep | off_the_grid | renamed | nested | any_value(json.Sample)

fn garbled(order: Order, garble: Garble) -> Text {
  text = json.encode(order)
  match garble {
    :too_deep => "{text.cut_last(',').0},99]\}"
    :off_the_grid => text.replace(`"y":`, `"y":9999`).replace("9999-", "-9999")
    :renamed => text.replace("sweep", "dredge")
    :nested => "[".repeat(200) + text + "]".repeat(200)
    :any_value(sample) => sample.tree().json()
  }
}

type Entries = List<(Bool, Garble?)> where it.size <= 6

test "unreadable orders change no game or stars, and are saved again just where they were" (
  entries: Entries,
  seed: u16,
) {
  set_time_limit(120s)
  var rng = random.new(seed)
  var texts: List<List<Text>> = [[], []], orders: List<List<Order>> = [[], []]
  for (is_first, garble) in entries {
    (at, order) = (if is_first { 0 } else { 1 }, careless_sweep(edit rng))
    if garble is some(how) {
      texts[at].push(garbled(order, how))
    } else {
      texts[at].push(json.encode(order))
      orders[at].push(order)
    }
  }

  stars = [(1, 3), (3, 2)]
  damaged = save_text(harbor: 2, games: [(1, texts[0]), (2, texts[1])], best_stars: stars)
  var progress = from_text(damaged) else panic("the whole save was refused")
  for number in 1..=2 {
    expect progress.voyage(number) == Voyage(number, orders: orders[number - 1])
  }

  expect [1, 2, 3].map(number => progress.stars_in(number)) == [3, 0, 2]

  for at in 0..2 {
    expect progress.unreadable_in(at + 1) == texts[at].size - orders[at].size
  }

  order = careless_sweep(edit rng)
  expect progress.keep(order, progress.voyage(1), copy progress.orders_in(1))
  texts[0].push(json.encode(order))
  expect to_text(progress)
    == save_text(harbor: 1, games: [(1, texts[0]), (2, texts[1])], best_stars: stars)

  progress.start_over(2)
  expect to_text(progress)
    == save_text(harbor: 2, games: [(1, texts[0]), (2, [])], best_stars: stars)
}

// The tests above run as native code, and players' games are replayed by the browser.
test "the browser replays careless sweeps just as native code does" with test_tabs {
  set_time_limit(120s)
  number = each(1..=6)
  var rng = random.new(number), progress = Progress(), played = Voyage(number)
  for _ in 0..20 { give(careless_sweep(edit rng), edit played, edit progress) }

  tab = open_game()
  reload_with(tab, to_text(progress))
  expect fuel(tab) == "{played.game.fuel} L"
  expect tab.texts(css(".log li > :not(b)")) == played.reports.reversed().flat_map(report => [
    words.outcome(report, played.game.harbor.seabed),
    "+{report.gained.with_noun("square", "squares")} · {report.liters} L",
  ])
}

const saved_win: [u8] = embed "golden/saved-win.json"

test "a win that an earlier version saved is still a win in the browser" with test_tabs {
  tab = open_game()
  reload_with(tab, saved_win.utf8_lossy())
  expect tab.is_visible("Safely in") and fuel(tab) == "290 L"
  expect tab.texts(css(".log li > *")) == [
    "11 m",
    "Clean pass",
    "+65 squares · 75 L",
    "11 m",
    "Snagged at O8, 8.2 m down",
    "+2 squares · 15 L",
  ]
}

// In each of these games, the last tow starts a square from where the one before it ended. The
// answers are the ones that the version before carrying on gave.
const saved_tows: [u8] = embed "golden/saved-tows.json"

test "tows that an earlier version saved still pay to set the wire, and leave it down" {
  progress = from_text(saved_tows.utf8_lossy()) else panic("the whole save was refused")
  (won, dry) = (copy progress.voyage(1).game, copy progress.voyage(301).game)
  expect (won.fuel, won.stars(), fingerprint(won)) == (71, 2, "bf5c26a5")
  expect (dry.fuel, fingerprint(dry)) == (0, "9cd90346")
  expect dry.wire_down()?.depth == 7
}

test "a tow that carried on from an unreadable order is still made, and pays to set the wire" {
  var progress = Progress(), played = Voyage(301)
  for (from, to) in [(5.5, 16.5), (15.5, 29.5), (28.5, 31.5)] {
    give(played.tow_order(straight(from, to, 14.5, 4), 6), edit played, edit progress)
  }

  expect from_text(to_text(progress))?.voyage(301) == played
  damaged = from_text(to_text(progress).replace("sweep", "dredge")) else panic("refused")
  expect damaged.voyage(301).reports.map(report => report.liters) == [38, 6]
}

fn without_first_order(progress: Progress) -> Voyage {
  first = json.encode(progress.orders_in(301)[0])
  damaged =
    from_text(to_text(progress).replace("[301,[{first}", "[301,[null")) else panic("refused")
  damaged.voyage(301)
}

test "a tow that carried on until the fuel ran out is saved with how far it went" {
  var progress = Progress(), played = Voyage(301)
  for (from, to) in List.filled(4, (5.5, 29.5)) + [(26.5, 32.5)] {
    give(played.tow_order(straight(from, to, 14.5, 4), 6), edit played, edit progress)
  }

  expect to_text(progress)
    .contains(`{"cut_short":[{"abreast":[[{"x":1696,"y":928},{"x":2080,"y":928}],4]},6,true,16]}`)

  expect from_text(to_text(progress))?.voyage(301) == played
  loaded = without_first_order(progress)
  expect loaded.reports.last() == played.reports.last() and loaded.game.fuel == 58
}

test "a tow that an earlier version saved has no record of where it stopped, and loads as it did" {
  var progress = Progress(), played = Voyage(301)
  for (to, depth) in [(29.5, 5), (29.5, 5), (29.5, 5), (19.5, 5), (29.5, 6)] {
    give(:sweep(straight(5.5, to, 14.5, 4), Meters(depth)), edit played, edit progress)
  }

  for (loaded, gained, fuel) in [
    (progress.voyage(301), 24, 0),
    (without_first_order(progress), 66, 28),
  ] {
    expect loaded.reports.last()?.gained == gained and loaded.game.fuel == fuel
  }
}

// Half of these go on from where the wire lies, if it's down.
fn careless_tow(played: Voyage, edit rng: Rng) -> Order {
  if played.game.wire_down() is some(down) and rng.chance(0.5) {
    (red, green) = (down.wire.red, down.wire.green)
    way = stray(Point { x: 0, y: 0 }, 900, edit rng)
    ends = [red, green].map(from => Point { x: from.x + way.x, y: from.y + way.y })
    return played.tow_order(:separate([red, ends[0]], [green, ends[1]]), down.depth)
  }

  :sweep(courses, depth) = careless_sweep(edit rng) else panic("it's always a sweep")
  played.tow_order(courses, depth)
}

// Each game goes on until the fuel is gone, and then again with what the left-out orders burned.
test "whichever orders are left out, each tow goes no further than it did, and pays for no more" (
  number: GameNumber,
  seed: u16,
) {
  set_time_limit(120s)
  var rng = random.new(seed), progress = Progress(), made = Map<Order, Report>()
  for _ in 0..2 {
    var played = progress.voyage(number)
    for _ in 0..60 {
      (order, seen) = (careless_tow(played, edit rng), copy progress.orders_in(number))
      if not played.obey(order) { continue }
      expect progress.keep(order, played, seen)
      made[order] = played.reports[played.reports.size - 1]
    }

    var text = to_text(progress)
    for order in progress.orders_in(number) {
      if rng.chance(0.3) { text = text.replace(json.encode(order), "null") }
    }

    progress = from_text(text) else panic("the whole save was refused")
    loaded = progress.voyage(number)
    for at, again in loaded.reports {
      first = made.get(loaded.orders[at]) else panic("that order was never given")
      expect again.sweep.steps.size <= first.sweep.steps.size
      expect again.sweep.steps == first.sweep.steps[..again.sweep.steps.size]
      expect again.sweep.snag is none or again.sweep.snag == first.sweep.snag
      expect again.liters - tow.cost(again.sweep.steps, :carrying_on) is 0 | 10
    }
  }
}

fn having_won(numbers: [Int]) -> Progress {
  Progress { best_stars: Map.of(numbers, number => (number, Stars(1))) }
}

test "the next charter is one that hasn't been won, even if that's an earlier one" {
  expect having_won([301, 302, 304]).next_charter(301) == 303
  expect having_won([399, 400, 301]).next_charter(399) == 302
  all = having_won(List.filled_by(100, at => 301 + at))
  expect all.next_charter(350) == 351 and all.next_charter(400) == 301
}

test "an order that can't be read doesn't lift a charter's cap" {
  var progress = Progress()
  for number in [1, 301] { progress.start_over(number) }
  damaged = from_text(to_text(progress).replace("[301,[]]", "[301,[null]]")) else panic("refused")
  expect damaged.unreadable_in(301) == 1
  expect [1, 301, 302].map(number => damaged.is_capped(number)) == [false, true, false]
}
