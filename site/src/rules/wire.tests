fn wire(red_x: Int, red_y: Int, green_x: Int, green_y: Int) -> Wire {
  Wire { red: Point { x: red_x, y: red_y }, green: Point { x: green_x, y: green_y } }
}

fn crossed_names(wires: [Wire]) -> List<Text> {
  crossed_squares(steps_between(wires)).map(square => square.name())
}

test "a wire that runs along the grid's lines crosses the squares between them" {
  expect crossed_names([wire(64, 64, 64, 192), wire(192, 64, 192, 192)]) == ["B2", "B3", "C2", "C3"]
}

test "a square that's missed by one unit isn't crossed" {
  expect crossed_names([wire(64, 65, 64, 192), wire(192, 65, 192, 192)]) == ["C2", "C3"]
  expect crossed_names([wire(64, 64, 64, 192), wire(191, 64, 191, 192)]) == ["B2", "C2"]
}

test "a square can be crossed a little at a time, and in either direction" {
  wires = List.filled_by(12, at => wire(60 + 7 * at, 60, 60 + 7 * at, 130))
  expect crossed_names(wires) == ["B2"]
  expect crossed_names(wires.reversed()) == ["B2"]
}

test "a wire that backs out of a square hasn't crossed it" {
  expect crossed_names([wire(0, 0, 0, 64), wire(40, 0, 40, 64), wire(0, 0, 0, 64)]) == []
}

test "a launch that swerves into a square leaves it uncrossed, though its corners are swept" {
  expect crossed_names([wire(0, 0, 0, 64), wire(32, 20, 32, 64), wire(64, 0, 64, 64)]) == []
}

test "a wire that's towed along its own length, or not at all, crosses nothing" {
  expect crossed_names([wire(0, 0, 128, 128), wire(256, 256, 384, 384)]) == []
  expect crossed_names([wire(0, 0, 128, 128)]) == []
  expect crossed_names([]) == []
}

test "a wire that swings round one launch crosses a fan" {
  expect crossed_names([wire(0, 0, 192, 0), wire(0, 0, 0, 192)]) == ["A1", "A2", "B1"]
}

// A slanting strip is convex, so a square is inside it exactly when its four corners are.
test "a straight tow crosses just the squares inside its strip" (top: u8, span: u8, slope: i8) {
  drop = Int(slope) / 16
  wires = List.filled_by(33, at => {
    y = 256 + Int(top) + drop * at
    wire(64 + 16 * at, y, 64 + 16 * at, y + span)
  })

  inside = grid.all_squares().filter(square => {
    [(0, 0), (0, 8), (8, 0), (8, 8)].all(((across, down)) => {
      corner = square.spot(across, down)
      below = 16 * (corner.y - 256 - top) - drop * (corner.x - 64)
      64 <= corner.x <= 576 and 0 <= below <= 16 * Int(span)
    })
  })

  expect crossed_squares(steps_between(wires)) == inside
}
