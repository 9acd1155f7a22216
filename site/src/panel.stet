// The controls beside the chart.
import icons { Icon }
import ./plotter
import ./sketch { Pen }

pub view Panel() {
  <aside class="panel">
    <SweepControls/>
  </aside>
}

view SweepControls() {
  <div class="segmented pens" role="group" aria-label="Draw a course for">
    <PenButton pen={:middle} label="Both"/>
    <PenButton pen={:red} label="Red"/>
    <PenButton pen={:green} label="Green"/>
  </div>
  <label class="slider">
    <span>"Spread"</span>
    <input
      type="range"
      aria-label="Spread"
      min="2"
      max="7"
      disabled={plotter.sketch.is_separate}
      value={plotter.spread}
      on.input={plotter.set_spread(value)}
    />
    <output>"{plotter.spread} squares"</output>
  </label>
  <div class="actions">
    <Erasers/>
  </div>
}

view PenButton(pen: Pen, label: Str) {
  <button
    class="pen-{pen.name}"
    aria-pressed={plotter.pen == pen}
    on.click={plotter.choose_pen(pen)}
  >
    {label}
  </button>
}

view Erasers() {
  <button
    class="icon"
    aria-label="Undo"
    data-tip="Undo"
    disabled={not plotter.can_undo}
    on.click={plotter.undo()}
  >
    <Icon name={icons.undo_2}/>
  </button>
  <button
    class="icon"
    aria-label="Clear"
    data-tip="Clear the line"
    disabled={not plotter.can_clear}
    on.click={plotter.clear()}
  >
    <Icon name={icons.eraser}/>
  </button>
}
