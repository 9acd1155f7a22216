// The chart on the screen.
import browser
import ./harbors/catalog
import ./harbors/generator
import ./picture/brush
import ./picture/frame { Frame }
import ./picture/paper

var harbor = generator.build(catalog.find(1).recipe)
var frame: Frame? = none

fn measure(element: HTMLElement) {
  ResizeObserver(_ => {
    box = element.get_bounding_client_rect()
    @frame = Frame { width: box.width, height: box.height }
  }).observe(element)
}

pub view Sheet() {
  task paint_paper {
    restart on @frame

    await next_draw()
    canvas = document.element("canvas#paper")
    paper.paint(brush.start(canvas, @frame else return) else return, @harbor)
  }

  <div class="sheet" on.mount={measure(element)}>
    <canvas id="paper" role="img" aria-label="Chart"></canvas>
  </div>
}
