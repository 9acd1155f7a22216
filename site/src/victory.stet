// The card that takes the place of the controls once every ship is in.
import ./harbors/catalog
import ./play
import ./words

pub view Victory() {
  live sweeps = play.voyage.reports.size.with_noun("sweep", "sweeps")
  live rocks = play.game.survey.rocks().size.with_noun("rock", "rocks")
  live next = play.progress.first_unwon(play.voyage.number % catalog.harbor_count + 1)

  <section class="victory" aria-label="Result">
    <p class="stars" role="img" aria-label="{play.game.stars()} of 3 stars">
      {words.stars(play.game.stars())}
    </p>
    <h2>"Safely in"</h2>
    <p class="tally">"{@sweeps}, {@rocks} charted, and {play.game.fuel} L to spare."</p>
    <button class="primary" autofocus on.click={play.open(@next)}>
      "On to {catalog.find(@next).name}"
    </button>
  </section>
}
