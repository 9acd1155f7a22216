import ./fixtures { collier, points }

fn names_under(route: [(F64, F64)]) -> List<Text> {
  collier().passage(points(route)).squares().sorted_by(it => it.index).map(it => it.name())
}

test "a ship that hasn't moved is over the squares from her stern to her bow" {
  expect names_under([]) == ["F2", "F3", "F4", "F5"]
}

test "a straight route covers her length beyond each end" {
  expect names_under([(6.0, 5.5)]) == ["F2", "F3", "F4", "F5", "F6", "F7", "F8"]
}

test "a ship that turns round sweeps the water on both sides of her" {
  under = names_under([(2.9, 5.5)])
  expect ["E3", "E4", "G3", "G4"].all(name => under.has(name))
}

// Rounding the corners to whole units mustn't dent the outline, or part of it wouldn't count.
test "a hull is convex and clockwise at any heading" (degrees: u16) {
  corners = collier()
    .hull(Pose { place: line.vector(500.3, 400.6), heading: F64(degrees).to_radians() }).corners
  for at in 0..5 {
    expect grid.turn(corners[at], corners[(at + 1) % 5], corners[(at + 2) % 5]) > 0
  }
}
