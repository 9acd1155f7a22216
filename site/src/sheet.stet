// The chart on the screen. It's a stack of canvases, so that the printed ones are seldom painted
// again.
import browser
import ./picture/brush { Brush }
import ./picture/frame { Frame }
import ./picture/paper
import ./picture/scene
import ./play
import ./plotter
import ./rules/grid { Point }
import ./rules/line

var frame: Frame? = none

pub view Sheet() {
  task print {
    restart on @frame, play.voyage.number

    await next_draw()
    brush = brush_for(document.element("canvas#paper")) else return
    paper.paint(brush, play.game.harbor)
  }

  task draw {
    restart on @frame,
      play.voyage,
      play.is_busy,
      play.seconds,
      plotter.sketch,
      plotter.spread,
      plotter.depth,
      plotter.job,
      plotter.ship

    await next_draw()
    scene.paint(brush_for(document.element("canvas#chart")) else return)
  }

  <div class="sheet" on.mount={measure(element)}>
    <canvas id="paper" aria-hidden="true"></canvas>
    if play.game.is_won() { <TrueSeabed/> }
    <canvas
      id="chart"
      role="img"
      aria-label="Chart"
      on.pointerdown={
        if event.button == 0 { plotter.press(event.id, point_of(event), reach_of(event)) }
      }
      on.pointermove={plotter.drag(event.id, point_of(event))}
      on.pointerup={plotter.release(event.id)}
      on.pointercancel={plotter.cancel()}
    ></canvas>
  </div>
}

// This is wiped in over the printed chart.
view TrueSeabed() {
  task print {
    restart on @frame, play.voyage.number

    await next_draw()
    brush = brush_for(document.element("canvas#seabed")) else return
    paper.paint(brush, play.game.harbor, shows_seabed: true)
  }

  <canvas id="seabed" aria-hidden="true"></canvas>
}

fn measure(element: HTMLElement) {
  ResizeObserver(_ => {
    box = element.get_bounding_client_rect()
    @frame = Frame { width: box.width, height: box.height }
  }).observe(element)
}

fn brush_for(canvas: HTMLCanvasElement) -> Brush? { brush.start(canvas, try @frame) }

fn frame_of(event: PointerEvent) -> Frame { Frame { width: event.width, height: event.height } }

fn point_of(event: PointerEvent) -> Point {
  line.nearest_on_chart(frame_of(event).place_at(event.x, event.y))
}

// How near a press has to be to take hold of something. A finger is less exact than a mouse.
fn reach_of(event: PointerEvent) -> F64 {
  (if event.touch { 18.0 } else { 12.0 }) / frame_of(event).scale()
}
