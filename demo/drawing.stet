// Draws mazes as SVG shapes, using only what any program that imports the package can see.

import markup
import math { tau }
import mazes { Cell, Circle, Grid, Maze }

// A place in a drawing, which goes from 0 to 100 both ways.
type Point { x: F64, y: F64 }

pub fn square(grid: Grid, maze: Maze) -> Html {
  side = 100.0 / F64(max(grid.columns, grid.rows))
  var walls = "", centers = List<Point>()
  for cell in 0..grid.layout.cell_count {
    (column, row) = grid.place(cell)
    center = Point { x: (F64(column) + 0.5) * side, y: (F64(row) + 0.5) * side }
    beside = [(column + 1, row), (column, row + 1), (column - 1, row), (column, row - 1)]
    walls.add(polygon_walls(grid, maze, cell, center, side, beside))
    centers.push(center)
  }

  picture(maze, walls, centers)
}

pub fn hexagonal(grid: Grid, maze: Maze) -> Html {
  row_height = (0.75).sqrt()
  width = 100.0 / max(F64(grid.columns) + 0.5, (F64(grid.rows) + 0.34) * row_height)
  var walls = "", centers = List<Point>()
  for cell in 0..grid.layout.cell_count {
    (column, row) = grid.place(cell)
    center = Point {
      x: (F64(column) + 0.5 + F64(row % 2) / 2.0) * width,
      y: (F64(row) + 0.67) * row_height * width,
    }

    right = column + row % 2
    below = [(right, row + 1), (right - 1, row + 1)]
    above = [(right - 1, row - 1), (right, row - 1)]
    beside = [(column + 1, row), below[0], below[1], (column - 1, row), above[0], above[1]]
    walls.add(polygon_walls(grid, maze, cell, center, width, beside))
    centers.push(center)
  }

  picture(maze, walls, centers)
}

// `beside` has the column and row beyond each side of the cell, clockwise from the right. A door
// is a gap in the first of its cell's sides that's on the outer wall.
fn polygon_walls(
  grid: Grid,
  maze: Maze,
  cell: Cell,
  center: Point,
  width: F64,
  beside: [(Int, Int)],
) -> Text {
  sides = F64(beside.size)
  radius = width / 2.0 / (tau / 2.0 / sides).cos()
  var walls = "", needs_gap = is_door(maze, cell)
  for side, (column, row) in beside {
    if 0 <= column < grid.columns and 0 <= row < grid.rows {
      // The lower of two cells draws the wall between them.
      other = grid.cell(column, row)
      if other < cell or maze.is_open(cell, other) { continue }
    } else if needs_gap {
      needs_gap = false
      continue
    }

    from = center.toward((F64(side) - 0.5) / sides, radius)
    to = center.toward((F64(side) + 0.5) / sides, radius)
    walls.add("M{from}L{to}")
  }

  walls
}

pub fn circular(circle: Circle, maze: Maze) -> Html {
  middle = Point { x: 50.0, y: 50.0 }
  depth = 50.0 / F64(circle.rings)
  var walls = "", centers: List<Point> = [middle]
  for cell in 1..circle.layout.cell_count {
    (ring, slot) = circle.place(cell)
    slots = circle.ring_size(ring)
    (from, to, radius) = (F64(slot) / F64(slots), F64(slot + 1) / F64(slots), F64(ring) * depth)
    centers.push(middle.toward((from + to) / 2.0, radius + depth / 2.0))

    if not maze.is_open(cell, circle.cell(ring - 1, slot * circle.ring_size(ring - 1) / slots)) {
      walls.add(arc(middle, radius, from, to))
    }

    if ring == circle.rings - 1 and not is_door(maze, cell) {
      walls.add(arc(middle, radius + depth, from, to))
    }

    if not maze.is_open(cell, circle.cell(ring, (slot + 1) % slots)) {
      walls.add("M{middle.toward(to, radius)}L{middle.toward(to, radius + depth)}")
    }
  }

  picture(maze, walls, centers)
}

fn arc(center: Point, radius: F64, from: F64, to: F64) -> Text {
  size = radius.to_fixed(2)
  "M{center.toward(from, radius)}A{size},{size} 0 0 1 {center.toward(to, radius)}"
}

fn is_door(maze: Maze, cell: Cell) -> Bool {
  cell == maze.solution.entrance or cell == maze.solution.exit
}

// The entrance is green, and the exit is red.
fn picture(maze: Maze, walls: Str, centers: [Point]) -> Html {
  route = maze.solution.route.map(cell => "{centers[cell]}").join(" ")
  (entrance, exit) = (centers[maze.solution.entrance], centers[maze.solution.exit])
  """
    <g fill="none" stroke-linecap="round" stroke-linejoin="round">
    <polyline points="{route}" stroke="#f2b84b" stroke-width="1"/>
    <path d="{walls}" stroke="#27303f" stroke-width="0.6"/>
    <circle cx="{entrance.x.to_fixed(2)}" cy="{entrance.y.to_fixed(2)}" r="1.5" fill="#2a9d5c"/>
    <circle cx="{exit.x.to_fixed(2)}" cy="{exit.y.to_fixed(2)}" r="1.5" fill="#d1404a"/>
    </g>
    """
}

// `turns` is the direction, as a fraction of a full turn clockwise from the right.
fn Point.toward(self, turns: F64, distance: F64) -> Point {
  Point { x: @x + distance * (turns * tau).cos(), y: @y + distance * (turns * tau).sin() }
}

Point is Shown {
  fn text(self) -> Text { "{@x.to_fixed(2)},{@y.to_fixed(2)}" }
}
