// The card that takes the place of the controls once every ship is in.
import ./harbors/catalog { GameNumber }
import ./play
import ./words

pub view Victory() {
  live sweeps = play.voyage.reports.size.with_noun("sweep", "sweeps")
  live rocks = play.game.survey.rocks().size.with_noun("rock", "rocks")
  live next: GameNumber = match catalog.kind_of(play.voyage.number) {
    :charter(charter) => play.progress.next_charter(charter)
    :harbor(harbor) => play.progress.first_unwon(harbor % catalog.harbor_count + 1)
  }

  <section class="victory" aria-label="Result">
    <p class="stars" role="img" aria-label="{play.stars} of 3 stars">{words.stars(play.stars)}</p>
    <h2>"Safely in"</h2>
    if play.delivery is some(delivered) {
      <p class="delivery">"She came in at {delivered.load} m. The limit is {delivered.limit} m."</p>
    }
    if play.is_capped { <p class="cap">{words.cap}</p> }
    <p class="tally">"{@sweeps}, {@rocks} charted, and {play.game.fuel} L to spare."</p>
    <button class="primary" autofocus on.click={play.open(@next)}>
      "On to {catalog.name(@next)}"
    </button>
  </section>
}
