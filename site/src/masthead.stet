// The bar above the chart, and the list of harbors that it opens.
import icons { Icon }
import widgets/dialog
import ./dispatch
import ./harbors/catalog { GameNumber }
import ./help
import ./play
import ./sound
import ./words

pub view Masthead() {
  var is_choosing = false

  // The list already has the stars that she's earning, which would give the limit away early.
  fn open_list() {
    if play.game.harbor.is_charter() and play.show is some(:passage(_)) { play.skip_show() }
    @is_choosing = true
  }

  <header>
    <h1>"Sweep the Harbor"</h1>
    <button class="ghost harbor" data-tip="Choose a harbor" on.click={open_list()}>
      <span>{catalog.name(play.voyage.number)}</span>
      <Icon name={icons.chevron_down}/>
    </button>
    <button class="ghost" aria-label="How to play" on.click={help.open()}>
      <Icon name={icons.life_buoy}/><span class="help-words">"How to play"</span>
    </button>
    <button
      class="ghost icon"
      aria-label={if sound.is_on { "Mute" } else { "Unmute" }}
      data-tip="Sound"
      on.click={sound.toggle()}
    >
      <Icon name={if sound.is_on { icons.volume_2 } else { icons.volume_x }}/>
    </button>
    <button
      class="ghost icon"
      aria-label="Start over"
      data-tip="Start over"
      disabled={
        play.progress.orders_in(play.voyage.number).is_empty() and play.unreadable_orders == 0
      }
      on.click={ask_to_start_over()}
    >
      <Icon name={icons.rotate_ccw}/>
    </button>
  </header>
  if @is_choosing { <Harbors on.close={@is_choosing = false}/> }
}

action ask_to_start_over() {
  skip if running

  kind = words.kind(play.game.harbor)
  var detail = "Your chart of this {kind} will be wiped, and the fuel refilled. You keep any stars."
  if play.game.harbor.is_charter() {
    detail += " You’ve now seen its seabed, so two stars will be the most that it can earn."
  }

  if await dialog.confirm(
    "Start this {kind} over?",
    detail: detail,
    accept: "Wipe the chart",
    is_destructive: true,
  ) {
    dispatch.start_over()
  }
}

view Harbors(on.close) {
  fn choose(number: GameNumber) {
    if number != play.voyage.number { play.open(number) }
    on.close()
  }

  // Past the chosen harbors, the list has those that have been played, and the next that hasn't.
  live next_uncharted = play.progress.first_unwon(catalog.chosen.size + 1)

  <dialog.Dialog aria-label="Harbors" class="harbors" on.close={on.close()}>
    <div class="choices">
      <h2>"Harbors"</h2>
      <ul aria-label="Harbors">
        for number in 1..=catalog.harbor_count
            if number <= @next_uncharted or play.progress.orders.has(number) {
          entry = catalog.find(number)
          <Choice number={number} on.choose={choose(number)}>
            <small>"{entry.blurb} {words.drafts(entry.recipe.fleet.map(it => it.draft))}"</small>
          </Choice>
        }
      </ul>
      <h2>"Charters"</h2>
      <ul aria-label="Charters">
        for number in catalog.first_charter..=catalog.last_charter {
          <Choice number={number} on.choose={choose(number)}></Choice>
        }
      </ul>
    </div>
    <button on.click={on.close()}>"Close"</button>
  </dialog.Dialog>
}

view Choice(number: GameNumber, children: view(), on.choose) {
  live stars = play.progress.stars_in(number)

  <li>
    <button class="plain" aria-current={number == play.voyage.number} on.click={on.choose()}>
      <b>{catalog.name(number)}</b>
      <span class="stars" role="img" aria-label="{@stars} of 3 stars">{words.stars(@stars)}</span>
      children()
    </button>
  </li>
}
