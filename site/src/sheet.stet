// The chart on the screen. It's a stack of canvases, so that the printed ones are seldom painted
// again.
import browser
import ./choices
import ./cursor { moved }
import ./picture/brush { Brush }
import ./picture/figures
import ./picture/frame { Frame }
import ./picture/paper
import ./picture/plans
import ./picture/routes
import ./picture/scene
import ./play
import ./plotter
import ./rules/grid { Point, Square }
import ./rules/line
import ./rules/seabed { Meters }
import ./words

var frame: Frame? = none

// Where the keyboard is pointing, once an arrow key has been pressed on the chart.
var cursor: Point? = none

live soundings = play.game.harbor.soundings_without(scene.rocks)

live rock_figures = if @frame is some(size) {
  figures.place(scene.rocks, play.game.harbor, size)
} else {
  []
}

pub view Sheet() {
  task print {
    restart on @frame, play.voyage.number, @soundings

    await next_draw()
    brush = brush_for(document.element("canvas#paper")) else return
    paper.paint(brush, play.game.harbor, soundings: @soundings)
  }

  task draw {
    restart on @frame, @cursor, scene.inputs

    await next_draw()
    brush = brush_for(document.element("canvas#chart")) else return
    scene.paint(brush, @rock_figures)
    if @cursor is some(point) { plans.paint_cursor(brush, point) }
  }

  <div class="sheet" on.mount={measure(element)}>
    <canvas id="paper" aria-hidden="true"></canvas>
    if play.game.is_won() { <TrueSeabed/> }
    <canvas
      id="chart"
      role="application"
      tabindex="0"
      aria-label="Chart. The arrow keys move a cursor, and Space adds a point there."
      on.keydown={steer(event)}
      on.blur={@cursor = none}
      on.pointerdown={press(event)}
      on.pointermove={plotter.drag(event.id, point_of(event))}
      on.pointerup={plotter.release(event.id)}
      on.pointercancel={plotter.interrupt(event.id)}
    ></canvas>
    <p class="sr-only cursor" aria-live="polite">
      if @cursor is some(point) and Square.under(point) is some(square) {
        {words.square(square, play.game)}
      }
    </p>
  </div>
}

// This is wiped in over the printed chart.
view TrueSeabed() {
  task print {
    restart on @frame, play.voyage.number

    await next_draw()
    brush = brush_for(document.element("canvas#seabed")) else return
    harbor = play.game.harbor
    draft = Meters(play.delivery?.limit else harbor.ships[0].draft)
    paper.paint(brush, harbor, seabed_for: draft)
    if harbor.charter is some(charter) {
      routes.paint_best_route(brush, harbor.ships[0], charter.best_route)
    }
  }

  <canvas id="seabed" aria-hidden="true"></canvas>
}

fn measure(element: HTMLElement) {
  ResizeObserver(_ => {
    box = element.get_bounding_client_rect()
    @frame = Frame { width: box.width, height: box.height }
  }).observe(element)
}

fn brush_for(canvas: HTMLCanvasElement) -> Brush? { brush.start(canvas, try @frame) }

fn frame_of(event: PointerEvent) -> Frame { Frame { width: event.width, height: event.height } }

fn point_of(event: PointerEvent) -> Point {
  line.nearest_on_chart(frame_of(event).place_at(event.x, event.y))
}

// How near a press has to be to take hold of something. A finger is less exact than a mouse.
fn reach_of(event: PointerEvent) -> F64 {
  (if event.touch { 18.0 } else { 12.0 }) / frame_of(event).scale()
}

fn press(event: PointerEvent) {
  @cursor = none
  if event.button == 0 { plotter.press(event.id, point_of(event), reach_of(event)) }
}

fn steer(event: KeyEvent) {
  match event.key {
    "ArrowLeft" => move_cursor(-1.0, 0.0, event.shift)
    "ArrowRight" => move_cursor(1.0, 0.0, event.shift)
    "ArrowUp" => move_cursor(0.0, -1.0, event.shift)
    "ArrowDown" => move_cursor(0.0, 1.0, event.shift)
    " " => if @cursor is some(point) { plotter.add_point(point) }
    else => return
  }

  event.prevent_default()
}

// The cursor starts on the ship.
fn move_cursor(right: F64, down: F64, is_fine: Bool) {
  way = (@frame else return).way(right, down)
  @cursor = moved(@cursor else choices.ship.anchorage, way, is_fine)
}
