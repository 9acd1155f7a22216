// The game that's being played, and the order that's being carried out on the screen.
import storage
import ./harbors/catalog { GameNumber }
import ./orders { Order }
import ./progress { Progress, from_text, to_text }
import ./sailing { Sailing }
import ./sound { Cue }
import ./towing { Towing }
import ./voyage { Voyage }

pub type Show = tow(Towing) | passage(Sailing)

fn Show.total_seconds(self) -> F64 {
  match self {
    :tow(towing) => towing.total_seconds()
    :passage(sailing) => sailing.total_seconds()
  }
}

// The sound that tells how an order ends, and when it comes.
fn Show.cue(self) -> (Cue, F64) {
  match self {
    :tow(towing) =>
      (if towing.report.sweep.snag is none { :clean_pass } else { :snag }, towing.tow_seconds())
    :passage(sailing) => (:arrival, sailing.total_seconds())
  }
}

live saved = storage.slot(
  "sweep-the-harbor",
  Progress(),
  from_text: from_text,
  to_text: to_text,
  on.outside_change: follow_other_tab(),
)

pub live progress = @saved.value

// The whole save is damaged. The next change sets its text aside, and starts a new one.
pub live is_save_unreadable = @saved.is_unreadable

// How many of this harbor's saved orders can't be read.
pub live unreadable_orders = @progress.unreadable_in(@voyage.number)

// While an order is being shown, this is the game as it was before, so that nothing gives away how
// the order ends.
pub var voyage = @progress.voyage(@progress.last_opened())
pub var show: Show? = none
pub var seconds = 0.0

// This harbor's saved orders, as this tab last saw them. Unlike the voyage's, they include the one
// that's being shown, and any that an earlier version saved and the rules now refuse.
var seen = @progress.orders_in(@progress.last_opened())

// This goes up whenever a harbor is opened or started over.
pub var visits = 0

pub live game = @voyage.game
pub live delivery = @game.delivery()
pub live is_capped = @progress.is_capped(@voyage.number)
pub live stars = @progress.stars_for(@voyage)
pub live is_busy = @show is not none
pub live takes_orders = not @is_busy and not @game.is_won()

// Gives false if the rules refuse the order, another is still being shown, or the game has gone on
// in another tab without this one hearing of it.
pub fn give(order: Order) -> Bool {
  if @is_busy { return false }
  next = @voyage.after(order) else return false

  // It's saved at once, so that reloading the page can't take back a sweep that's going badly.
  earlier = copy @seen
  if not @saved.change(it => it.keep(order, next, earlier)) {
    catch_up(next.number)
    return false
  }

  @seen.push(order)
  @show = match order.errand() {
    :tow(_) => :tow(Towing(next.reports[next.reports.size - 1]))
    :passage(_, _, _) => :passage(Sailing(next.game.arrivals[next.game.arrivals.size - 1]))
  }

  @seconds = 0.0
  sound.prepare()
  play_out(next)
  true
}

action play_out(next: Voyage) {
  restart if running

  playing = copy @show else return
  (cue, cue_seconds) = playing.cue()
  if Window.matches_media("(prefers-reduced-motion: reduce)") { skip_show() }
  await run_until(cue_seconds)
  sound.play(cue)
  await run_until(playing.total_seconds())
  (@voyage, @show) = (next, none)
}

fn run_until(end: F64) {
  if @seconds >= end { return }
  var last_frame = await Window.next_frame()
  while @seconds < end {
    now = await Window.next_frame()

    // A hidden tab gets no frames, so a long gap counts as a short one.
    @seconds += min(now - last_frame, 100.0) / 1000.0
    last_frame = now
  }
}

pub fn skip_show() { @seconds = @show?.total_seconds() else 0.0 }

pub fn open(number: GameNumber) {
  @saved.change(it => it.open(number))
  resume(number)
}

pub fn start_over() {
  number = @voyage.number
  @saved.change(it => it.start_over(number))
  resume(number)
}

// It's still the same visit, so the lines that are drawn in this tab stay.
fn follow_other_tab() {
  if @progress.orders_in(@voyage.number) != @seen { catch_up(@voyage.number) }
}

fn resume(number: GameNumber) {
  catch_up(number)
  @visits += 1
}

fn catch_up(number: GameNumber) {
  play_out.stop()
  (@voyage, @seen, @show) = (@progress.voyage(number), @progress.orders_in(number), none)
}
