// Says so when something that was saved couldn't be read.
import ./play

pub view Notice() {
  if play.is_save_unreadable {
    <p class="notice" role="alert">"The saved games couldn’t be read, so every harbor is new."</p>
  } else if play.unreadable_orders > 0 {
    orders = play.unreadable_orders.with_noun("saved order", "saved orders")
    verb = if play.unreadable_orders == 1 { "is" } else { "are" }
    <p class="notice" role="alert">"{orders} couldn’t be read, and {verb} left out."</p>
  }
}
