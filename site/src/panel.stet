// The controls beside the chart.
import icons { Icon }
import ./gauges { Fuel, Logbook }
import ./play
import ./plotter
import ./sketch { Pen }

pub view Panel() {
  <aside class="panel">
    <Fuel/>
    <section class="controls"><SweepControls/></section>
    <Logbook/>
  </aside>
}

view SweepControls() {
  <div class="segmented pens" role="group" aria-label="Draw a course for">
    <PenButton pen={:middle} label="Both"/>
    <PenButton pen={:red} label="Red"/>
    <PenButton pen={:green} label="Green"/>
  </div>
  <label class="slider">
    <span>"Depth"</span>
    <input
      type="range"
      aria-label="Depth"
      min="3"
      max="12"
      value={plotter.depth}
      on.input={plotter.set_depth(value)}
    />
    <output>"{plotter.depth} m"</output>
  </label>
  <label class="slider">
    <span>"Spread"</span>
    <input
      type="range"
      aria-label="Spread"
      min="2"
      max="7"
      disabled={plotter.sketch.is_separate}
      value={plotter.spread}
      on.input={plotter.set_spread(value)}
    />
    <output>"{plotter.spread} squares"</output>
  </label>
  <div class="actions">
    <Erasers/>
    <GoButton
      label={if plotter.cost is some(liters) { "Sweep · {liters} L" } else { "Sweep" }}
      is_ready={plotter.cost is not none}
      on.go={plotter.sweep()}
    />
  </div>
}

view PenButton(pen: Pen, label: Str) {
  <button
    class="pen-{pen.name}"
    aria-pressed={plotter.pen == pen}
    on.click={plotter.choose_pen(pen)}
  >
    {label}
  </button>
}

view Erasers() {
  <button
    class="icon"
    aria-label="Undo"
    data-tip="Undo"
    disabled={not plotter.can_undo}
    on.click={plotter.undo()}
  >
    <Icon name={icons.undo_2}/>
  </button>
  <button
    class="icon"
    aria-label="Clear"
    data-tip="Clear the line"
    disabled={not plotter.can_clear}
    on.click={plotter.clear()}
  >
    <Icon name={icons.eraser}/>
  </button>
}

// While an order is being shown, this skips to its end. The second click of a double-click doesn't.
view GoButton(label: Str, is_ready: Bool, on.go) {
  <button
    class="go"
    class.primary={not play.is_busy}
    disabled={not is_ready and not play.is_busy}
    on.click={if not play.is_busy { on.go() } else if event.click_count < 2 { play.skip_show() }}
  >
    if play.is_busy { "Skip" } else { {label} }
  </button>
}
