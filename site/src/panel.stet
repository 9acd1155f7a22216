// The controls beside the chart.
import icons { Icon }
import widgets/tabs
import ./choices
import ./dispatch
import ./forecast
import ./gauges { Fuel, Logbook }
import ./help { Legend }
import ./lines
import ./notice { Notice }
import ./play
import ./plotter { Job }
import ./rules/ship { Load, heaviest_load, lightest_load }
import ./sketch { Pen }
import ./victory { Victory }
import ./words

pub view Panel() {
  <aside class="panel">
    <Notice/>
    if play.is_capped and not play.game.is_won() { <p class="cap">{words.cap}</p> }
    <Fuel/>
    <Fleet/>
    if play.game.is_won() { <Victory/> } else { <Orders/> }
    <Logbook/>
    <div class="key"><Legend/></div>
  </aside>
}

view Orders() {
  <section class="controls" aria-label="Orders">
    if choices.load is some(load) { <LoadSlider load={load}/> }
    <tabs.Tabs
      id="jobs"
      aria-label="Job"
      items={Job.all}
      selected={plotter.job}
      on.select={plotter.choose_job(value)}
    >
      view label(job) { {job.label} }
    </tabs.Tabs>
    <tabs.Panel id="jobs" class="job">
      match plotter.job {
        :sweeping => <SweepControls/>
        :piloting => <PilotControls/>
      }
    </tabs.Panel>
  </section>
}

view LoadSlider(load: Load) {
  <label class="slider load">
    <span>"Load"</span>
    <input
      type="range"
      aria-label="Load"
      min={lightest_load}
      max={heaviest_load}
      disabled={not choices.can_load}
      value={load}
      on.input={choices.set_load(value)}
    />
    <output>"{load} m"</output>
  </label>
}

view Fleet() {
  <div class="fleet" role="group" aria-label="Ships">
    for ship in play.game.harbor.ships key ship.name {
      is_in = play.game.arrival_of(ship) is not none
      <button
        class="plain"
        aria-pressed={ship == choices.ship and not is_in}
        disabled={is_in or play.is_busy}
        on.click={choices.choose_ship(ship)}
      >
        <i>{ship.name}</i>
        <small>
          if play.delivery is some(delivered) {
            "✓ berthed at {delivered.load} m"
          } else if is_in {
            "✓ berthed"
          } else {
            "draws {ship.laden(choices.load).draft} m"
          }
        </small>
      </button>
    }
  </div>
}

view PilotControls() {
  <p class="certificate" class.signed={forecast.is_certified}>
    <Icon name={if forecast.is_certified { icons.badge_check } else { icons.badge_alert }}/>
    <span>
      <strong>
        if forecast.is_certified { "Certified for {choices.draft} m" } else { "Not certified" }
      </strong>
      <small>{words.verdict(forecast.verdict, forecast.reaches_berth, choices.draft)}</small>
      if forecast.proved_load is some(load) { <small>"This route is proved for {load} m."</small> }
    </span>
  </p>
  <div class="actions">
    <Erasers/>
    <GoButton label="Bring her in" is_ready={forecast.is_certified}/>
  </div>
}

view SweepControls() {
  <div class="segmented pens" role="group" aria-label="Draw a course for">
    <PenButton pen={:middle} label="Both"/>
    <PenButton pen={:red} label="Red"/>
    <PenButton pen={:green} label="Green"/>
  </div>
  <label class="slider">
    <span>"Depth"</span>
    <input
      type="range"
      aria-label="Depth"
      min={choices.shallowest_wire}
      max={choices.deepest_wire}
      value={choices.depth}
      on.input={choices.set_depth(value)}
    />
    <output>"{choices.depth} m"</output>
  </label>
  <label class="slider">
    <span>"Spread"</span>
    <input
      type="range"
      aria-label="Spread"
      min="2"
      max="7"
      disabled={plotter.sketch.is_separate}
      value={choices.spread}
      on.input={choices.set_spread(value)}
    />
    <output>"{choices.spread} squares"</output>
  </label>
  <div class="actions">
    <Erasers/>
    <GoButton
      label={if forecast.cost is some(liters) { "Sweep · {liters} L" } else { "Sweep" }}
      is_ready={forecast.cost is not none}
    />
  </div>
}

view PenButton(pen: Pen, label: Str) {
  <button
    class="pen-{pen.name}"
    aria-pressed={plotter.pen == pen}
    on.click={plotter.choose_pen(pen)}
  >
    {label}
  </button>
}

view Erasers() {
  <button
    class="icon"
    aria-label="Undo"
    data-tip="Undo"
    disabled={not lines.can_undo}
    on.click={plotter.undo()}
  >
    <Icon name={icons.undo_2}/>
  </button>
  <button
    class="icon"
    aria-label="Clear"
    data-tip="Clear the line"
    disabled={not plotter.can_clear}
    on.click={plotter.clear()}
  >
    <Icon name={icons.eraser}/>
  </button>
}

// While an order is being shown, this skips to its end. The second click of a double-click doesn't.
view GoButton(label: Str, is_ready: Bool) {
  <button
    class="go"
    class.primary={not play.is_busy}
    disabled={not is_ready and not play.is_busy}
    on.click={
      if not play.is_busy { dispatch.go() } else if event.click_count < 2 { play.skip_show() }
    }
  >
    if play.is_busy { "Skip" } else { {label} }
  </button>
}
