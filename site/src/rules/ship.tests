import ./fixtures { Drawn, collier, line_of, points }

fn names_under(route: [(F64, F64)]) -> List<Text> {
  collier().passage(points(route)).squares().sorted_by(it => it.index).map(it => it.name())
}

test "a ship that hasn't moved is over the squares from her stern to her bow" {
  expect names_under([]) == ["F2", "F3", "F4", "F5"]
}

test "a straight route covers her length beyond each end" {
  expect names_under([(6.0, 5.5)]) == ["F2", "F3", "F4", "F5", "F6", "F7", "F8"]
}

test "a ship that turns round sweeps the water on both sides of her" {
  under = names_under([(2.9, 5.5)])
  expect ["E3", "E4", "G3", "G4"].all(name => under.has(name))
}

// Rounding the corners to whole units mustn't dent the outline, or part of it wouldn't count.
test "a hull is convex and clockwise at any heading" (degrees: u16) {
  corners = collier()
    .hull(Pose { place: line.vector(500.3, 400.6), heading: F64(degrees).to_radians() }).corners
  for at in 0..5 {
    expect grid.turn(corners[at], corners[(at + 1) % 5], corners[(at + 2) % 5]) > 0
  }
}

// The tested claims on poses, hulls and passages are checked on these calls too.
test "on any route, her hull has her length and beam all the way" (drawn: Drawn) {
  for hull in collier().passage(line_of(drawn)).hulls {
    [port_quarter, port_bow, bow, starboard_bow, starboard_quarter] =
      hull.corners.map(vector_of) else panic("a hull has five corners")
    expect ((bow - port_quarter.mix(starboard_quarter, 0.5)).length() - 192.0).abs() < 1.5
    expect ((port_quarter - starboard_quarter).length() - 48.0).abs() < 1.5
    expect ((port_bow - starboard_bow).length() - 48.0).abs() < 1.5
    expect ((port_bow - port_quarter).length() - 168.0).abs() < 1.5
  }
}

// So a square that's all but under her is within 1/64 of a unit of her hull.
test "no corner of the largest ship goes more than 16 units in one move" (drawn: Drawn) {
  ship = Ship { ..collier(), length: 255, beam: 64 }
  for move in ship.passage(line_of(drawn)).moves() {
    expect move.slides().all(slide => slide.travel() <= 16)
  }
}

test "she ends a long leg bow first, whichever way it goes" (drawn: Drawn) {
  drawn_line = ([collier().anchorage] + line_of(drawn)).map(vector_of)
  [.., from, to] = drawn_line else return
  if (to - from).length() < 64.0 { return }

  hulls = collier().passage(line_of(drawn)).hulls
  bow = to + (to - from) * (96.0 / (to - from).length())
  expect (vector_of(hulls[hulls.size - 1].corners[2]) - bow).length() < 0.71
}

// Row F runs from 320 to 384, and she's 48 wide.
test "she needs the next row as soon as her side touches it" {
  for (y, rows) in [(344, "EF"), (345, "F"), (359, "F"), (360, "FG")] {
    ship = Ship { ..collier(), anchorage: Point { x: 192, y } }
    under = ship.passage([Point { x: 900, y }]).squares()
    expect Set.of(under.map(it => "{grid.row_letter(it.row())}")).keys().sorted().join("") == rows
  }
}
