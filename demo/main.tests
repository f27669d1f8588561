test "the sheet has three solved mazes, which the seed chooses" {
  svg = sheet(1).xml()
  expect svg.count("<polyline") == 3 and svg.contains("with 6 loops")
  expect sheet(1).xml() == svg and sheet(2).xml() != svg
}

// Each piece of a wall begins with a move.
fn count_walls(picture: Html) -> Int { picture.xml().count("M") }

test "a grid's outer wall has one gap for each door" {
  var rng = random.new(each(0..10))
  (square, honeycomb) = (Grid.square(5, 4), Grid.hexagonal(5, 4))
  maze = carve(square.layout, :merging, edit rng, doors: doors_among(square.rim()))
  expect count_walls(drawing.square(square, maze)) == maze.walls().size + 2 * (5 + 4) - 2

  other = carve(honeycomb.layout, :merging, edit rng, doors: doors_among(honeycomb.rim()))
  outer_sides = 6 * 5 * 4 - 2 * honeycomb.layout.borders.size
  expect count_walls(drawing.hexagonal(honeycomb, other)) == other.walls().size + outer_sides - 2
}

test "a circle's outer wall has gaps at the doors, and nowhere else" {
  var rng = random.new(1)
  circle = Circle.new(3)
  doors = Doors { entrances: [circle.cell(2, 0)], exits: [circle.cell(2, 3)] }
  svg = drawing.circular(circle, carve(circle.layout, :merging, edit rng, doors: doors)).xml()
  expect svg.count("A50.00,50.00") == 12 - 2

  // The doors' slots begin at the right and at the bottom, and another begins at the left.
  expect not svg.contains("M100.00,50.00A") and not svg.contains("M50.00,100.00A")
  expect svg.contains("M0.00,50.00A")
}
