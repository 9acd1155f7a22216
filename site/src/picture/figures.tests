import random
import ../harbors/catalog { HarborNumber }
import ../harbors/generator
import ../harbors/layout
import ../rules/fixtures { harbor_with, square }

// The sheet in a window that's 1280 wide, and in one that's 390 wide.
const frames = [Frame { width: 916.0, height: 623.0 }, Frame { width: 320.0, height: 471.0 }]

// Every square on a ledge's crest that could stop the deepest ship, in any order.
fn ledge_rocks(number: HarborNumber, harbor: Harbor) -> List<Square> {
  recipe = catalog.find(number).recipe
  var rng = random.new(recipe.seed)
  ledges = layout.lay_out(recipe, edit rng).ledges
  var rocks = grid.all_squares().filter(square => {
    at = layout.place_of(square.center())
    not harbor.seabed.is_land(square)
      and not harbor.seabed.is_deeper_than(square, harbor.ships[0].draft)
      and ledges.any(ledge => (at.x - ledge.x_at(at.y)).abs() < 0.7)
  })

  rng.shuffle(edit rocks)
  rocks
}

fn harbor_numbered(number: HarborNumber) -> Harbor { generator.build(catalog.find(number).recipe) }

fn points_along(figure: Figure) -> List<Point> {
  List.filled_by(
    41,
    at => nearest_point(vector_of(figure.rim).mix(vector_of(figure.tip), F64(at) / 40.0)),
  )
}

test "each figure on Pilchard Cove's ledge has its own rock's depth, and is nearest to that rock" {
  harbor = harbor_numbered(1)
  rocks = ["L18", "M18", "N18", "O18"].map(square)
  placed = place(rocks, harbor, frames[each(0, 1)])
  expect placed.map(figure => figure.text) == ["6.9", "6.4", "5.9", "5.4"]
  for at, figure in placed {
    expect figure.rock == rocks[at] and not figure.box.meets(square("P18").bounds())
    expect rocks.min_by(rock => line.distance(figure.center, harbor.seabed.peak_point(rock)))
      == rocks[at]
  }
}

test "there's room for the figures of a dozen rocks on a harbor's ledges" {
  number = each(1..=40)
  harbor = harbor_numbered(number)
  var rocks = ledge_rocks(number, harbor)
  rocks.truncate(12)
  for frame in frames {
    expect place(rocks, harbor, frame).map(figure => figure.rock) == rocks
  }
}

test "in any crowd, a leader joins each figure to its rock, and touches nothing of another's" {
  set_time_limit(120s)
  number = each(1..=20)
  harbor = harbor_numbered(number)
  rocks = ledge_rocks(number, harbor)
  placed = place(rocks, harbor, frames[number % 2])
  expect placed.size * 5 >= rocks.size * 4
  for figure in placed {
    expect line.distance(figure.rim, harbor.seabed.peak_point(figure.rock)) < 26.0
    expect figure.box.has(figure.tip)
    for point in points_along(figure) {
      expect rocks.all(rock => line.distance(point, harbor.seabed.peak_point(rock)) > 23.0)
      expect placed.all(other => other == figure or not is_well_inside(point, other.box))
    }

    for other in placed.filter(it => it != figure and line.distance(it.rim, figure.rim) < 400.0) {
      expect not leaders_cross(figure, other)
    }
  }
}

// A leader's points are rounded, so one that only skirts a box may land on its edge.
fn is_well_inside(point: Point, box: Bounds) -> Bool {
  box.left < point.x < box.right and box.top < point.y < box.bottom
}

// This solves for where the two lines meet, as a share of each one's length.
fn leaders_cross(one: Figure, other: Figure) -> Bool {
  (ours, theirs) =
    (vector_of(one.tip) - vector_of(one.rim), vector_of(other.tip) - vector_of(other.rim))
  apart = vector_of(other.rim) - vector_of(one.rim)
  0.0 < apart.cross(theirs) / ours.cross(theirs) < 1.0
    and 0.0 < apart.cross(ours) / ours.cross(theirs) < 1.0
}

test "a rock that's hemmed in gets no figure, and those after it still get theirs" {
  block = grid.all_squares().filter(it => 8 <= it.column() <= 12 and 8 <= it.row() <= 12)
  rocks = [square("K11")] + block.filter(it => it != square("K11"))
  placed = place(rocks, harbor_with([]), frames[each(0, 1)]).map(figure => figure.rock)
  expect not placed.has(square("K11")) and placed.has(square("I9")) and placed.has(square("M13"))
}

test "a rock in a corner has its figure on the chart" {
  corner = square(each("A1", "A36", "X1", "X36"))
  for frame in frames {
    box = place([corner], harbor_with([]), frame)[0].box
    expect box.left >= 0 and box.top >= 0 and box.right <= grid.width and box.bottom <= grid.height
  }
}
