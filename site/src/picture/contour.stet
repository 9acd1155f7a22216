// Smooth contours of a value that's known for each square, found by marching squares.
import shading
import ../rules/grid
import ../rules/line { Vector, vector }

const samples_a_side = 4
const sample_columns = grid.columns * samples_a_side + 1
const sample_rows = grid.rows * samples_a_side + 1

pub type Field { samples: List<F64> }

// `values` has one number for each square. `roughness` adds wiggles, as a real coast has.
pub fn Field.new(values: [F64], roughness: F64) -> Field {
  samples = List.filled_by(sample_columns * sample_rows, at => {
    place = vector(F64(at % sample_columns), F64(at / sample_columns)) / F64(samples_a_side)
    wiggle = F64(shading.noise((place * 1.3).to_f32())) - 0.5
    blend(values, place) + roughness * wiggle
  })

  Field { samples }
}

// A quadratic B-spline through the nine squares round a place, which counts squares.
fn blend(values: [F64], place: Vector) -> F64 {
  (column, row) = (place.x.floor().to_int_clamped(0), place.y.floor().to_int_clamped(0))
  (across, down) = (spline_weights(place.x - F64(column)), spline_weights(place.y - F64(row)))
  var total = 0.0
  for j in 0..3 {
    for i in 0..3 {
      index = (row + j - 1).clamp(0, grid.rows - 1) * grid.columns
        + (column + i - 1).clamp(0, grid.columns - 1)
      total += values[index] * across[i] * down[j]
    }
  }

  total
}

fn spline_weights(t: F64) -> [F64; 3] {
  [(1.0 - t) * (1.0 - t) / 2.0, 0.5 + t * (1.0 - t), t * t / 2.0]
}

// `patches` tile the area that's above a level, and `edges` are the pieces of its outline.
pub data Contour { patches: List<List<Vector>> = [], edges: List<List<Vector>> = [] }

pub fn Field.above(self, level: F64) -> Contour {
  var contour = Contour {}
  for row in 0..sample_rows - 1 {
    var column = 0
    while column < sample_columns - 1 {
      // A run of cells that are wholly inside makes one patch.
      var end = column
      while end < sample_columns - 1 and @corners_above(end, row, level) == 4 { end += 1 }
      if end > column {
        contour.patches.push([
          position(column, row),
          position(end, row),
          position(end, row + 1),
          position(column, row + 1),
        ])
      } else if @corners_above(column, row, level) > 0 {
        @cut_cell(column, row, level, edit contour)
      }

      column = max(end, column + 1)
    }
  }

  contour
}

const corner_offsets = [(0, 0), (1, 0), (1, 1), (0, 1)]

fn Field.sample(self, column: Int, row: Int) -> F64 { @samples[row * sample_columns + column] }

fn Field.corners_above(self, column: Int, row: Int, level: F64) -> Int {
  corner_offsets.count(((right, down)) => @sample(column + right, row + down) > level)
}

fn position(column: Int, row: Int) -> Vector {
  vector(F64(column), F64(row)) * F64(grid.side / samples_a_side)
}

// Walks round a cell, keeping the corners that are above the level and the places that cross it.
fn Field.cut_cell(self, column: Int, row: Int, level: F64, edit contour: Contour) {
  var patch = List<Vector>(), crossings = List<Vector>()
  for at, (right, down) in corner_offsets {
    (next_right, next_down) = corner_offsets[(at + 1) % 4]
    here = @sample(column + right, row + down) - level
    next = @sample(column + next_right, row + next_down) - level
    corner = position(column + right, row + down)
    if here > 0.0 { patch.push(corner) }
    if (here > 0.0) != (next > 0.0) {
      crossing = corner.mix(position(column + next_right, row + next_down), here / (here - next))
      patch.push(crossing)
      crossings.push(crossing)
    }
  }

  contour.patches.push(patch)
  for pair in crossings.chunks(2) { contour.edges.push(pair) }
}

test "the contour between two halves of the chart runs along the line where they meet" {
  halves = Field(grid.all_squares().map(it => if it.column() < 10 { 1.0 } else { -1.0 }), 0.0)
  edges = halves.above(0.0).edges
  expect edges.size == sample_rows - 1
  expect edges.all(edge => edge.all(end => end.x.is_near(640.0, 0.001)))
}
