// The fuel gauge and the log of sweeps.
import icons { Icon }
import ./forecast
import ./play
import ./plotter
import ./words

pub view Fuel() {
  live tank = F64(play.game.harbor.fuel)
  live planned = if plotter.job == :sweeping and play.takes_orders {
    forecast.cost else 0
  } else {
    0
  }

  <section class="fuel" aria-label="Fuel">
    <p>
      <span><Icon name={icons.fuel}/>"Fuel"</span>
      <strong>"{play.game.fuel} L"</strong>
    </p>
    <div class="tank" aria-hidden="true">
      <div class="spending" style.width="{100.0 * F64(play.game.fuel) / @tank}%"></div>
      <div class="left" style.width="{100.0 * F64(play.game.fuel - @planned) / @tank}%"></div>
    </div>
    if not play.game.harbor.is_charter() { <StarMarks tank={@tank}/> }
  </section>
}

view StarMarks(tank: F64) {
  live marks = play.game.star_marks()

  <p class="marks">
    for (liters, stars) in [(@marks.0, 2), (@marks.1, 3)] key stars {
      <span
        tabindex="0"
        role="img"
        aria-label="{stars} stars"
        style.left="{100.0 * F64(liters) / tank}%"
        data-tip="Finish with {liters} L for {stars} stars"
        class.missed={play.game.fuel < liters}
      >
        {"★".repeat(stars)}
      </span>
    }
  </p>
}

pub view Logbook() {
  live reports = play.voyage.reports

  <section class="log" aria-label="Log">
    <h2>"Log"</h2>
    if @reports.is_empty() { <p class="muted">"Your sweeps will be entered here."</p> }
    <ol reversed tabindex="0" aria-label="Sweeps">
      for at in reverse 0..@reports.size {
        report = @reports.get(at) else continue
        <li class.snagged={report.sweep.snag is not none}>
          <b>"{report.sweep.depth} m"</b>
          <span>{words.outcome(report, play.game.harbor.seabed)}</span>
          <small>"+{report.gained.with_noun("square", "squares")} · {report.liters} L"</small>
        </li>
      }
    </ol>
  </section>
}
