// The game that's being played, and the order that's being carried out on the screen.
import ./sailing { Sailing }
import ./towing { Towing }
import ./voyage { Order, Voyage }

pub type Show = tow(Towing) | passage(Sailing)

fn Show.total_seconds(self) -> F64 {
  match self {
    :tow(towing) => towing.total_seconds()
    :passage(sailing) => sailing.total_seconds()
  }
}

// While an order is being shown, this is the game as it was before, so that nothing gives away how
// the order ends.
pub var voyage = Voyage(1)
pub var show: Show? = none
pub var seconds = 0.0

pub live game = @voyage.game
pub live is_busy = @show is not none
pub live takes_orders = not @is_busy and not @game.is_won()

// Gives false if the rules refuse the order, or another is still being shown.
pub fn give(order: Order) -> Bool {
  var next = copy @voyage
  if @is_busy or not next.obey(order) { return false }
  @show = match order {
    :sweep(_, _) => :tow(Towing(next.reports[next.reports.size - 1]))
    :sail(_, _) => :passage(Sailing(next.game.arrivals[next.game.arrivals.size - 1]))
  }

  @seconds = 0.0
  play_out(next)
  true
}

action play_out(next: Voyage) {
  restart if running

  if Window.matches_media("(prefers-reduced-motion: reduce)") { skip_show() }
  var last_frame = await Window.next_frame()
  while @show is some(playing) and @seconds < playing.total_seconds() {
    now = await Window.next_frame()

    // A hidden tab gets no frames, so a long gap counts as a short one.
    @seconds += min(now - last_frame, 100.0) / 1000.0
    last_frame = now
  }

  (@voyage, @show) = (next, none)
}

pub fn skip_show() { @seconds = @show?.total_seconds() else 0.0 }
