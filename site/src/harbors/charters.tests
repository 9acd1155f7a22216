import ../rules/fixtures { points, square }
import ../rules/game { Delivery, Game, TowOrder }
import ../rules/ship { Load }
import ../voyage { Voyage }
import ./catalog { last_charter }

test "the first charter's ledge has gaps of 10.4 m and 8.4 m, in water that's deeper than 12 m" {
  harbor = first()
  ledge = [94, 99, 104, 104, 104, 104, 99, 94, 89, 84, 79, 74, 69, 74, 79, 84, 84, 84, 84, 79]
  for it in grid.all_squares().filter(it => 2 <= it.row() <= 21 and it.column() < 34) {
    if it.column() == 17 {
      expect harbor.seabed.depth(it) == ledge[it.row() - 2]
      expect harbor.seabed.peak_point(it) == it.center()
    } else {
      expect harbor.seabed.is_deeper_than(it, 12)
    }
  }

  expect harbor.seabed.is_land(square("B18")) and harbor.seabed.is_land(square("W18"))
  expect harbor.soundings.is_empty()
}

test "the first charter starts with L2 to R6 and M29 to Q33 proved to 12 m, and nothing else" {
  game = Game(first())
  (roads, berth) = (
    square("L2").bounds().joining(square("R6").bounds()),
    square("M29").bounds().joining(square("Q33").bounds()),
  )

  for it in grid.all_squares() {
    is_swept = roads.has(it.center()) or berth.has(it.center())
    expect game.survey.chart.depth(it) == if is_swept { 12 } else { 0 }
  }

  ship = game.harbor.ships[0]
  expect [ship.anchorage, ship.berth] == points([(3.5, 14.5), (30.5, 14.5)])
}

test "the first charter's limit is 10 m, by the north tow and the north route" {
  var game = Game(first())
  tow = points([(3.5, 14.5), (14.0, 6.0), (21.0, 6.0), (30.5, 14.5)])
  _ = game.sweep(TowOrder(:abreast(tow, 4), 10))
  route = points([(14.0, 6.5), (21.0, 6.5), (30.5, 14.5)])
  expect game.sail(copy game.harbor.ships[0], route, load: 10)
  expect game.fuel == 163 and game.delivery() == Delivery { load: 10, limit: 10 }
}

// This is README.md's rule for a charter's limit, worked out the slow way: water spreads until it
// can go no further.
fn is_joined(harbor: Harbor, depth: Int) -> Bool {
  var wet = Set.of([Square.under(harbor.ships[0].anchorage)].filter_map(it => it))
  deep = grid.all_squares().filter(it => harbor.seabed.depth(it) > 10 * depth)
  loop {
    before = wet.size
    for it in deep {
      beside = [(1, 0), (-1, 0), (0, 1), (0, -1)].filter_map(
        ((right, down)) => Square.at(it.column() + right, it.row() + down)
      )
      if beside.any(other => wet.has(other)) { wet.add(it) }
    }

    if wet.size == before {
      return Square.under(harbor.ships[0].berth) is some(end) and wet.has(end)
    }
  }
}

fn limit_of(harbor: Harbor) -> Load {
  limit = [12, 11, 10, 9, 8].first_where(depth => is_joined(harbor, depth))
  expect not is_joined(harbor, 13)
  Load(limit else panic("the limit is under 8 m"))
}

fn plan_of(number: CharterNumber) -> Plan {
  var dice = Dice(number)
  if number == first_charter { first_plan() } else { random_plan(edit dice) }
}

test "every charter can be won at its limit on half the tank, by the route that it shows" {
  set_time_limit(120s)
  number = each(first_charter..=last_charter)
  harbor = build(number)
  (limit, route) = (limit_of(harbor), harbor.charter?.best_route else [])
  var game = Game(harbor)
  expect game.fuel == 240 and game.survey.rocks().is_empty()
  expect grid.all_squares().count(it => game.survey.chart.depth(it) == 12) == 5 * 7 + 5 * 5

  _ = game.sweep(TowOrder(plan_of(number).channel.courses(), limit))
  expect game.sail(harbor.ships[0], route, load: limit) and game.fuel >= 120
  expect game.delivery() == Delivery { load: limit, limit } and game.stars() == 3
}

test "each limit from 8 m to 12 m is that of at least ten charters" {
  set_time_limit(120s)
  limits = List.filled_by(100, at => limit_of(build(first_charter + at)))
  for limit in 8..=12 { expect limits.count(it => it == limit) >= 10 }
}

test "a straight route passes over a square that's too shallow for two stars" {
  set_time_limit(120s)
  harbor = build(each(first_charter..=last_charter))
  (ship, limit) = (harbor.ships[0], limit_of(harbor))
  expect ship.passage([ship.berth]).squares().any(it => harbor.seabed.depth(it) <= 10 * (limit - 1))
}

test "each charter's one ship has Northern Star's outline, and is listed at 6 m" {
  [ship] = build(each(first_charter..=last_charter)).ships else panic("there isn't just one ship")
  expect ship.outline() == Voyage(2).game.harbor.ships[0].outline() and ship.draft == 6
}

// The depths down a column, from shore to shore.
fn depths_down(seabed: Seabed, column: Int) -> List<Int> {
  grid.all_squares()
    .filter(it => it.column() == column and not seabed.is_land(it))
    .map(it => Int(seabed.depth(it)))
}

// This reads the seabed alone, and not the plan that it was made from.
test "the other charters have two or three ledges with two gaps each, and lone rocks" {
  set_time_limit(120s)
  seabed = build(each(first_charter + 1..=last_charter)).seabed
  columns =
    List.filled_by(34, at => at).filter(at => depths_down(seabed, at).all(depth => depth < 130))
  expect columns.size is 2 | 3

  for column in columns {
    depths = depths_down(seabed, column)
    expect depths.size == 20

    // A gap is four rows of one depth. Every other row is half a meter above a neighbor.
    gaps = List.filled_by(17, at => at).filter(at => depths[at..at + 4].all(it => it == depths[at]))
    [north, south] = gaps else panic("there aren't two gaps")
    expect (depths[north] - depths[south]).abs() >= 10
    for at, depth in depths {
      deeper = max(depths[max(at - 1, 0)], depths[min(at + 1, 19)])
      expect deeper - depth == if gaps.any(top => top <= at < top + 4) { 0 } else { 5 }
    }
  }

  shoals = grid.all_squares().filter(it => not seabed.is_deeper_than(it, 12))
  rocks = shoals.filter(it => not seabed.is_land(it) and not columns.has(it.column()))
  expect rocks.size >= 3
  for rock in rocks {
    expect shoals.count(it => it.bounds().meets(rock.bounds())) == 1
  }
}

test "a charter starts out looking the same, whatever its limit, its gaps and its rocks" (
  number: CharterNumber,
  seed: u16,
) {
  one = generated(Dice(number))
  other = generated(Dice { ..Dice(number), hidden: random.new(seed) })
  expect one.seabed.coast() == other.seabed.coast()
  expect Harbor { ..one, seabed: other.seabed, charter: other.charter } == other
}
