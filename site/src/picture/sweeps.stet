// A sweep that's under way, and the marks that a snag leaves on the chart.
import ../rules/grid { Square }
import ../rules/line { Vector, vector, vector_of }
import ../rules/seabed { Seabed }
import ../rules/wire { Wire }
import ../towing { Launches, Towing }
import ../voyage { Report }
import ./brush { Brush, cream, ink, sans }
import ./figures { Figure, font_size }
import ./vessels { green, red }

const dark_red = "#a8281c"

pub fn paint_towing(brush: Brush, tow: Towing, figures: [Figure], seabed: Seabed, seconds: F64) {
  paint_wakes(brush, tow, seconds)
  ending = tow.ending(seconds)
  if ending > 0.0 and towing.vee(tow.report, seabed, strain_at(ending)) is some(vee) {
    paint_splash(brush, vee.point, ending)
    vessels.paint_wire(brush, vee.bends())
    paint_launches(brush, vee.launches)
    brush.faded(
      3.0 * ending - 1.2,
      () => paint_rocks(brush, [vee.rock], figures.filter(it => it.rock == vee.rock), seabed),
    )
    return
  }

  launches = tow.launches_at(seconds)
  vessels.paint_wire(brush, [launches.red.place, launches.green.place])
  brush.faded(1.0 - ending, () => paint_launches(brush, launches))
}

// Each end has its launch's color, since a launch can carry on only from its own.
pub fn paint_wire_down(brush: Brush, wire: Wire) {
  vessels.paint_wire(brush, [vector_of(wire.red), vector_of(wire.green)])
  for (end, color) in [(wire.red, red), (wire.green, green)] {
    brush.disc(vector_of(end), 12.0, color)
    brush.stroke(ink, 3.0)
  }
}

// The wire stretches, springs back a little, and settles.
fn strain_at(ending: F64) -> F64 { 1.0 - (-5.0 * ending).exp() * (7.0 * ending).cos() }

fn paint_launches(brush: Brush, launches: Launches) {
  vessels.paint_launch(brush, launches.red, red)
  vessels.paint_launch(brush, launches.green, green)
}

fn paint_wakes(brush: Brush, tow: Towing, seconds: F64) {
  made = tow.report.sweep.steps[..tow.steps_made(seconds).floor().to_int_clamped(0)]
  brush.faded(1.0 - tow.ending(seconds), () => {
    brush.line(made.map(step => vector_of(step.to.red)), red, 3.0)
    brush.line(made.map(step => vector_of(step.to.green)), green, 3.0)
    for age, step in made[max(made.size - 10, 0)..].reversed() {
      for end in [step.from.red, step.from.green] {
        brush.disc(
          vector_of(end),
          9.0 + 1.8 * F64(age),
          "rgb(255 255 255 / {0.6 - 0.06 * F64(age)})",
        )
      }
    }
  })
}

fn paint_splash(brush: Brush, place: Vector, ending: F64) {
  for delay in [0.0, 0.15, 0.3] {
    spread = (ending - delay) / 0.7
    if 0.0 < spread < 1.0 {
      brush.faded(1.0 - spread, () => brush.ring(place, 150.0 * spread, red, 6.0))
    }
  }
}

// Each snag leaves its V in pencil, and the latest one is the darkest.
pub fn paint_snags(brush: Brush, reports: [Report], seabed: Seabed) {
  for at, report in reports {
    vee = towing.vee(report, seabed, 1.0) else continue
    brush.faded(if at == reports.size - 1 { 0.85 } else { 0.3 }, () => {
      brush.line(vee.bends(), ink, 3.5)
      brush.disc(vee.launches.red.place, 8.0, red)
      brush.disc(vee.launches.green.place, 8.0, green)
    })
  }
}

// The chart symbol for a sunken rock is a cross in a dotted ring, with its depth. Neighbors' rings
// can overlap, so the crosses go on after all of them.
pub fn paint_rocks(brush: Brush, rocks: [Square], figures: [Figure], seabed: Seabed) {
  peaks = rocks.map(rock => vector_of(seabed.peak_point(rock)))
  for peak in peaks {
    brush.disc(peak, 23.0, "#ffd9cf")
    brush.stroke(ink, 4.0, dashes: [0.1, 7.9])
  }

  for peak in peaks {
    for arm in [vector(13.0, 0.0), vector(0.0, 13.0)] {
      brush.line([peak - arm, peak + arm], red, 6.0)
    }
  }

  for figure in figures {
    brush.line(
      [vector_of(figure.rim), vector_of(figure.tip)],
      dark_red,
      4.0 * brush.frame.text_scale(),
    )
    brush.text(
      figure.text,
      vector_of(figure.center),
      "bold {font_size}px {sans}",
      dark_red,
      halo: cream,
    )
  }
}
