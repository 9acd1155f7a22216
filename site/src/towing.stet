// A sweep as it's played out on the screen. The rules have already settled what happens.
import ./rules/chart { Chart }
import ./rules/grid { Square, last_spot, side }
import ./rules/line { Pose, Vector, vector_of }
import ./rules/seabed { Seabed }
import ./rules/wire { Step }
import ./voyage { Report }

const steps_a_second = 26.0
const longest_tow_seconds = 6.0
const snag_seconds = 1.5
const fade_seconds = 0.4

// How far the launches run on before a snagged wire stops them.
const overrun = 1.6 * F64(side)

pub data Launches { red: Pose, green: Pose }

// `crossings` gives each square that's proved, and how many steps it takes to cross it.
pub data Towing { report: Report, crossings: List<(Square, Int)> }

pub fn Towing.new(report: Report) -> Towing {
  steps = report.sweep.steps
  Towing {
    report,
    crossings: wire.crossed_squares(steps).map(square => (square, steps_to_cross(steps, square))),
  }
}

fn steps_to_cross(steps: [Step], square: Square) -> Int {
  var most = 0
  for (across, down) in [(0, 0), (0, last_spot), (last_spot, 0), (last_spot, last_spot)] {
    first = steps.find_where(step => step.passes_over(square.spot(across, down)))
    most = max(most, 1 + (first else panic("a crossed square has a corner that no step passed")))
  }

  most
}

// When the launches reach the snag, or the end of their courses.
pub fn Towing.tow_seconds(self) -> F64 {
  min(F64(@report.sweep.steps.size + 1) / steps_a_second, longest_tow_seconds)
}

pub fn Towing.total_seconds(self) -> F64 {
  @tow_seconds() + if @report.sweep.snag is none { fade_seconds } else { snag_seconds }
}

// This goes from 0 to 1 once the tow has ended.
pub fn Towing.ending(self, seconds: F64) -> F64 {
  ((seconds - @tow_seconds()) / (@total_seconds() - @tow_seconds())).clamp(0.0, 1.0)
}

pub fn Towing.steps_made(self, seconds: F64) -> F64 {
  F64(@report.sweep.steps.size) * min(seconds / @tow_seconds(), 1.0)
}

pub fn Towing.chart_at(self, before: Chart, seconds: F64) -> Chart {
  var chart = copy before
  crossed = @crossings.filter(((_, steps)) => F64(steps) <= @steps_made(seconds))
  chart.record(crossed.map(crossing => crossing.0), @report.sweep.depth)
  chart
}

pub fn Towing.launches_at(self, seconds: F64) -> Launches {
  made = @steps_made(seconds)
  if @report.sweep.steps.get(made.floor().to_int_clamped(0)) is some(step) {
    launches_during(step, made - made.floor())
  } else {
    launches_during(@report.last_step, if @report.sweep.snag is none { 1.0 } else { 0.0 })
  }
}

fn launches_during(step: Step, share: F64) -> Launches {
  Launches {
    red: pose_between(vector_of(step.from.red), vector_of(step.to.red), share, step),
    green: pose_between(vector_of(step.from.green), vector_of(step.to.green), share, step),
  }
}

// A launch that's hardly moving faces the way that the wire goes.
fn pose_between(from: Vector, to: Vector, share: F64, step: Step) -> Pose {
  way = to - from + forward(step) * 4.0
  Pose { place: from.mix(to, share), heading: way.y.atan2(way.x) }
}

// The way that a wire is going, at right angles to it.
fn forward(step: Step) -> Vector {
  across =
    (vector_of(step.from.green) - vector_of(step.from.red)).perpendicular().normalize_or_zero()
  motion = vector_of(step.to.middle()) - vector_of(step.from.middle())
  if across.dot(motion) < 0.0 { across * -1.0 } else { across }
}

// A snagged wire runs from each launch back to the rock.
pub data Vee { launches: Launches, rock: Square, point: Vector }

pub fn Vee.bends(self) -> List<Vector> { [@launches.red.place, @point, @launches.green.place] }

// As `strain` goes from 0 to 1, the launches run on past the rock and the wire draws them together.
pub fn vee(report: Report, seabed: Seabed, strain: F64) -> Vee? {
  rock = try report.sweep.snag
  point = vector_of(seabed.peak_point(rock))
  caught = launches_during(report.last_step, 0.0)
  ahead = forward(report.last_step) * overrun
  (red, green) = (caught.red.place, caught.green.place)
  launches = Launches {
    red: Pose { ..caught.red, place: red.mix(red.mix(point, 0.2) + ahead, strain) },
    green: Pose { ..caught.green, place: green.mix(green.mix(point, 0.2) + ahead, strain) },
  }

  Vee { launches, rock, point }
}
