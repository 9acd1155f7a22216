import ../rules/fixtures { points, square }
import ../rules/game { Delivery, Game }

test "the first charter's ledge is as the ticket lays it out, in water that's deeper than 12 m" {
  harbor = first()
  ledge = [94, 99, 104, 104, 104, 104, 99, 94, 89, 84, 79, 74, 69, 74, 79, 84, 84, 84, 84, 79]
  for it in grid.all_squares().filter(it => 2 <= it.row() <= 21 and it.column() < 34) {
    if it.column() == 17 {
      expect harbor.seabed.depth(it) == ledge[it.row() - 2]
      expect harbor.seabed.peak_point(it) == it.center()
    } else {
      expect harbor.seabed.is_deeper_than(it, 12)
    }
  }

  expect harbor.seabed.is_land(square("B18")) and harbor.seabed.is_land(square("W18"))
  expect harbor.soundings.is_empty()
}

test "the first charter starts with L2 to R6 and M29 to Q33 proved to 12 m, and nothing else" {
  game = Game(first())
  (roads, berth) = (
    square("L2").bounds().joining(square("R6").bounds()),
    square("M29").bounds().joining(square("Q33").bounds()),
  )

  for it in grid.all_squares() {
    is_swept = roads.has(it.center()) or berth.has(it.center())
    expect game.survey.chart.depth(it) == if is_swept { 12 } else { 0 }
  }

  ship = game.harbor.ships[0]
  expect [ship.anchorage, ship.berth] == points([(3.5, 14.5), (30.5, 14.5)])
}

test "the first charter's limit is 10 m, by the north tow and the north route" {
  var game = Game(first())
  tow = points([(3.5, 14.5), (14.0, 6.0), (21.0, 6.0), (30.5, 14.5)])
  _ = game.sweep(:abreast(tow, 4), 10)
  route = points([(14.0, 6.5), (21.0, 6.5), (30.5, 14.5)])
  expect game.sail(copy game.harbor.ships[0], route, load: 10)
  expect game.fuel == 163 and game.delivery() == Delivery { load: 10, limit: 10 }
}
