// What's kept in the browser. A game is saved as its orders and played again when it's loaded, so a
// chart only ever comes from the rules.
import json { Json }
import ./harbors/catalog { HarborNumber }
import ./voyage { Order, Voyage }

type Stars = Int where 0 <= it <= 3

// `harbor` is the one that was last opened. Only the functions here can change a saved game.
pub type Progress {
  pub harbor: HarborNumber = 1,
  pub readonly orders: Map<Int, List<Order>> = Map(),
  best_stars: Map<Int, Stars> = Map(),
}

pub Progress is Json

pub fn Progress.new() -> Progress { Progress {} }

pub fn Progress.orders_in(self, number: HarborNumber) -> List<Order> { @orders.get(number) else [] }
pub fn Progress.stars_in(self, number: HarborNumber) -> Int { @best_stars.get(number) else 0 }

pub fn Progress.voyage(self, number: HarborNumber) -> Voyage {
  Voyage(number, orders: @orders_in(number))
}

// Saves an order that `voyage` has just obeyed. `seen` is what was saved when this tab last looked.
// If another tab has played on since, the order was given on a chart that's out of date, and this
// gives false.
pub fn Progress.keep(edit self, order: Order, voyage: Voyage, seen: [Order]) -> Bool {
  claim result == (old @orders_in(voyage.number) == seen)
  claim if result {
    @orders_in(voyage.number) == seen + [order]
      and @stars_in(voyage.number) == max(old @stars_in(voyage.number), voyage.game.stars())
  } else {
    identical(self, old self)
  }

  // An order that has been saved is never taken back, whichever tab gave it.
  claim (old @orders_in(voyage.number)).is_prefix_of(@orders_in(voyage.number))

  // No other harbor's game is touched.
  claim every other: HarborNumber {
    if other != voyage.number {
      @orders_in(other) == old @orders_in(other) and @stars_in(other) == old @stars_in(other)
    }
  }

  if @orders_in(voyage.number) != seen { return false }
  @harbor = voyage.number
  @orders[voyage.number] = seen + [order]
  @best_stars[voyage.number] = max(@stars_in(voyage.number), voyage.game.stars())
  true
}

pub fn Progress.start_over(edit self, number: HarborNumber) {
  claim @orders_in(number).is_empty() and @best_stars == old @best_stars
  claim every other: HarborNumber {
    if other != number { @orders_in(other) == old @orders_in(other) }
  }

  @harbor = number
  @orders[number] = []
}

// The first harbor from `start` on that hasn't been won, or `start` itself if they all have.
pub fn Progress.first_unwon(self, start: HarborNumber) -> HarborNumber {
  for number in start..=catalog.harbor_count {
    if @stars_in(number) == 0 { return number }
  }

  start
}
