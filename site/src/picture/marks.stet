// What the survey has added to the chart.
import ../rules/chart { Chart }
import ../rules/game { Game }
import ../rules/grid { Square }
import ../rules/line { vector_of }
import ../rules/seabed { Meters, Seabed }
import ../rules/ship { Ship }
import ../words
import ./brush { Brush, cream, ink, sans, serif }
import ./vessels

pub const magenta = "#b0258a"

// How far a square's number and its sounding move apart, when it shows both.
fn parting(brush: Brush) -> F64 { 15.0 * brush.frame.text_scale() }

// Deeper water is bluer, and water that's too shallow for `draft` is gray. The squares in `sounded`
// leave room for a sounding under their numbers.
pub fn paint_proved(brush: Brush, chart: Chart, draft: Meters, sounded: [Square]) {
  squares = grid.all_squares().filter(square => chart.depth(square) > 0)
  for depth in Set.of(squares.map(square => chart.depth(square))) {
    alike = squares.filter(square => chart.depth(square) == depth)
    fill = if depth < draft {
      "hsl(170 14% {86 - depth}%)"
    } else {
      "hsl({162 + 4 * depth} 62% {81 - 3 * depth / 2}%)"
    }

    brush.squares(alike, fill, inset: 1.0)
    for square in alike {
      lift = brush.frame.way(0.0, if sounded.has(square) { -parting(brush) } else { 0.0 })
      brush.text(
        "{depth}",
        vector_of(square.center()) + lift,
        "600 26px {sans}",
        "rgb(12 45 75 / 0.62)",
      )
    }
  }
}

pub fn paint_uncovered_soundings(brush: Brush, seabed: Seabed, squares: [Square]) {
  for square in squares {
    place = vector_of(square.center()) + brush.frame.way(0.0, parting(brush))
    brush.text(words.depth(seabed.depth(square)), place, "italic 29px {serif}", ink, halo: cream)
  }
}

// This lets the seabed show through.
pub fn paint_swept_water(brush: Brush, chart: Chart) {
  brush.squares(
    grid.all_squares().filter(square => chart.depth(square) > 0),
    "rgb(255 255 255 / 0.2)",
    inset: 2.0,
  )
}

pub fn paint_berths(brush: Brush, game: Game, chosen: Ship?) {
  for ship in game.waiting() {
    place = vector_of(ship.berth)
    brush.faded(if ship == chosen { 1.0 } else { 0.75 }, () => {
      brush.disc(place, 46.0, "rgb(255 255 255 / 0.75)")
      brush.stroke(magenta, 5.0, dashes: [14.0, 10.0])
      brush.disc(place, 17.0, "#ffb52e")
      brush.stroke(ink, 3.0)
      brush.ring(place, 6.0, ink, 3.0)
      brush.text(
        ship.name,
        place + brush.frame.way(0.0, 74.0),
        "italic bold 33px {serif}",
        magenta,
        halo: cream,
      )
    })
  }
}

// `under_way` is left out, since she's drawn as she moves.
pub fn paint_ships(brush: Brush, game: Game, chosen: Ship?, under_way: Ship?) {
  for ship in game.waiting() {
    if ship == under_way { continue }
    if ship == chosen and game.harbor.ships.size > 1 {
      brush.shape(ship.hull(ship.at_anchor()).corners.map(vector_of), "white")
      brush.stroke("white", 22.0)
    }

    vessels.paint_ship(brush, ship, ship.at_anchor())
  }

  for arrival in game.arrivals {
    poses = arrival.ship.poses(arrival.route)
    brush.line(
      poses.map(pose => pose.place),
      if game.is_won() { cream } else { magenta },
      5.0,
      dashes: [2.0, 14.0],
    )
    vessels.paint_ship(brush, arrival.ship, poses[poses.size - 1])
  }
}
