// Turns what the player has drawn and chosen into an order, or starts the game over.
import ./choices
import ./lines
import ./play
import ./plotter

// A sweep's courses are cleared once it's ordered, and Undo brings them back to try at another
// depth.
pub fn go() {
  if plotter.is_drawing { return }
  match plotter.job {
    :sweeping => {
      order = play.voyage.tow_order(lines.sketch.courses(choices.spread), choices.depth)
      if play.give(order) { plotter.clear_courses() }
    }
    :piloting => if choices.load is some(load) {
      _ = play.give(:sail_laden(load, lines.sketch.route))
    } else if play.game.harbor.ships.find(choices.ship) is some(index) {
      _ = play.give(:sail(index, lines.sketch.route))
    }
  }
}

pub fn start_over() {
  lines.erase_saved()
  play.start_over()
}
