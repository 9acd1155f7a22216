// What's kept in the browser. A game is saved as its orders and played again when it's loaded, so a
// chart only ever comes from the rules.
import json { Json, RawJson }
import ./harbors/catalog { CharterNumber, GameNumber, HarborNumber, first_charter, last_charter }
import ./orders { Order }
import ./voyage { Voyage }

type Stars = Int where 0 <= it <= 3

// A saved order that this version can't read, though another may. `at` is its place among all of
// its harbor's saved orders, which stays true because new ones only go on the end.
data Unreadable { at: Int, raw: RawJson }

// `harbor` is the one that was last opened, and `charter` is any that has been opened since.
// They're kept apart because a version without charters, still open in a tab, would take a
// charter's number in `harbor` for damage to the whole save. Only the functions here can change a
// saved game.
pub type Progress {
  harbor: HarborNumber = 1,
  charter: CharterNumber? = none,
  pub readonly orders: Map<Int, List<Order>> = Map(),
  best_stars: Map<Int, Stars> = Map(),
  // The charters that have been started over. It's none, and isn't written, until there is one.
  started_over: Set<Int>? = none,
  unreadable: Map<Int, List<Unreadable>> = Map(),
}

// This is the layout that saved/ records. Load and save by `from_text` and `to_text`, which keep
// the unreadable orders too.
pub Progress is Json {
  is_saved = true
  skip unreadable
}

// The same layout, with each order left as text so that it can be read by itself. The other fields
// pass between the two as JSON, so one that's added to Progress only has to be added here too.
data Save is Json {
  harbor: HarborNumber = 1,
  charter: CharterNumber? = none,
  orders: Map<Int, List<RawJson>> = Map(),
  best_stars: Map<Int, Stars> = Map(),
  started_over: Set<Int>? = none,
}

pub fn Progress.new() -> Progress { Progress {} }

pub fn from_text(text: Str) -> Progress? {
  if json.try_decode<Progress>(text) is some(whole) { whole } else { salvage(text) }
}

// Gives none if the damage isn't just in some of the orders.
fn salvage(text: Str) -> Progress? {
  save = try json.try_decode<Save>(text)
  var progress = try json.try_decode<Progress>(json.encode(Save { ..save, orders: Map() }))
  for number, saved in save.orders {
    progress.orders[number] = []
    for at, raw in saved {
      match json.try_decode<Order>(raw.text()) {
        some(order) => progress.orders.get_or_insert(number, []).push(order)
        none => progress.unreadable.get_or_insert(number, []).push(Unreadable { at, raw })
      }
    }
  }

  progress
}

pub fn to_text(progress: Progress) -> Text {
  if progress.unreadable.is_empty() { json.encode(progress) } else { with_unreadable(progress) }
}

// The text of a save, with each unreadable order back in its place.
fn with_unreadable(progress: Progress) -> Text {
  var save = json.try_decode<Save>(json.encode(Progress { ..progress, orders: Map() }))
    else panic("a Save has the layout of a Progress")
  for number, orders in progress.orders {
    var saved = orders.map(order => json.encode_raw(order))
    for unread in progress.unreadable.get(number) else [] { saved.insert(unread.at, unread.raw) }
    save.orders[number] = saved
  }

  json.encode(save)
}

pub fn Progress.last_opened(self) -> GameNumber {
  if @charter is some(number) { number } else { @harbor }
}

pub fn Progress.open(edit self, number: GameNumber) {
  claim @last_opened() == number
  claim identical(self, Progress { ..old self, harbor: @harbor, charter: @charter })

  match catalog.kind_of(number) {
    :harbor(harbor) => (@harbor, @charter) = (harbor, none)
    :charter(charter) => @charter = charter
  }
}

pub fn Progress.orders_in(self, number: GameNumber) -> List<Order> { @orders.get(number) else [] }
pub fn Progress.stars_in(self, number: GameNumber) -> Int { @best_stars.get(number) else 0 }

pub fn Progress.unreadable_in(self, number: GameNumber) -> Int {
  @unreadable.get(number)?.size else 0
}

// Whether this is a charter that has been started over, so that its seabed has been seen.
pub fn Progress.is_capped(self, number: GameNumber) -> Bool {
  @started_over is some(numbers) and numbers.has(number)
}

// The cap comes from the save and not from the voyage, so it holds in a tab that hasn't heard of
// it.
pub fn Progress.stars_for(self, voyage: Voyage) -> Int {
  claim result == min(voyage.game.stars(), if @is_capped(voyage.number) { 2 } else { 3 })

  if @is_capped(voyage.number) { min(voyage.game.stars(), 2) } else { voyage.game.stars() }
}

pub fn Progress.voyage(self, number: GameNumber) -> Voyage {
  Voyage(number, orders: @orders_in(number))
}

// Saves an order that `voyage` has just obeyed. `seen` is what was saved when this tab last looked.
// If another tab has played on since, the order was given on a chart that's out of date, and this
// gives false.
pub fn Progress.keep(edit self, order: Order, voyage: Voyage, seen: [Order]) -> Bool {
  spec earned = min(voyage.game.stars(), if old @is_capped(voyage.number) { 2 } else { 3 })
  claim result == (old @orders_in(voyage.number) == seen)
  claim if result {
    @orders_in(voyage.number) == seen + [order]
      and @stars_in(voyage.number) == max(old @stars_in(voyage.number), earned)
  } else {
    identical(self, old self)
  }

  // An order that has been saved is never taken back, whichever tab or version gave it.
  claim (old @orders_in(voyage.number)).is_prefix_of(@orders_in(voyage.number))
  claim identical(@unreadable, old @unreadable) and identical(@started_over, old @started_over)

  // No other harbor's game is touched.
  claim every other: GameNumber {
    if other != voyage.number {
      @orders_in(other) == old @orders_in(other) and @stars_in(other) == old @stars_in(other)
    }
  }

  if @orders_in(voyage.number) != seen { return false }
  @open(voyage.number)
  @orders[voyage.number] = seen + [order]
  @best_stars[voyage.number] = max(@stars_in(voyage.number), @stars_for(voyage))
  true
}

pub fn Progress.start_over(edit self, number: GameNumber) {
  claim @orders_in(number).is_empty() and @unreadable_in(number) == 0
  claim @best_stars == old @best_stars
  claim every other: GameNumber {
    if other != number {
      @orders_in(other) == old @orders_in(other)
        and @unreadable.get(other) == old @unreadable.get(other)
    }
  }

  // A charter is capped from now on. No other game is, and no cap is lifted.
  claim every other: GameNumber {
    @is_capped(other)
      == (old @is_capped(other) or (other == number and number > catalog.harbor_count))
  }

  if catalog.kind_of(number) is :charter(_) {
    var numbers = @started_over else Set<Int>()
    numbers.add(number)
    @started_over = numbers
  }

  @open(number)
  @orders[number] = []
  _ = @unreadable.swap_remove(number)
}

// The first harbor from `start` on that hasn't been won, or `start` itself if they all have.
pub fn Progress.first_unwon(self, start: HarborNumber) -> HarborNumber {
  for number in start..=catalog.harbor_count {
    if @stars_in(number) == 0 { return number }
  }

  start
}

// The first charter after this one that hasn't been won, going round from the last to the first. If
// they all have, it's just the next.
pub fn Progress.next_charter(self, current: CharterNumber) -> CharterNumber {
  claim result != current
  claim every other: CharterNumber {
    if other != current and @stars_in(other) == 0 {
      @stars_in(result) == 0
        and (result - current).floor_mod(100) <= (other - current).floor_mod(100)
    }
  }

  for number in current + 1..last_charter + 1 {
    if @stars_in(number) == 0 { return number }
  }

  for number in first_charter..current {
    if @stars_in(number) == 0 { return number }
  }

  if current == last_charter { first_charter } else { current + 1 }
}
