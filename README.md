# mazes
This is a Stet package for people who make maze puzzles. You give it some cells and say which of them
touch, or use its squares, hexagons or circles. It carves a maze through them, suggests an entrance
and an exit, and gives you the solution and a measure of how hard that is to find. You can fix walls
and passages beforehand, and add loops and rooms afterward.

## Carve and solve a maze
Add the package to your program with `stet add PATH/TO/mazes puzzles/mazes`. It uses no ports, so you
pass in the random numbers.

```stet
import puzzles/mazes { Grid, carve }
import random

fn main() {
  grid = Grid.square(4, 3)
  var rng = random.new(2027)
  maze = carve(grid.layout, :merging, edit rng)
  Console.print("passages: {maze.passages()}")

  solution = maze.solution
  Console.print("from {solution.entrance} to {solution.exit}: {solution.route}")
  Console.print("{solution.steps()} steps, and a difficulty of {solution.difficulty()}")
}
```

That prints:

```text
passages: [(0, 1), (1, 2), (1, 5), (2, 3), (3, 7), (4, 5), (5, 6), (6, 10), (7, 11), (8, 9), (9, 10)]
from 11 to 8: [11, 7, 3, 2, 1, 5, 6, 10, 9, 8]
9 steps, and a difficulty of 2
```

Cells are numbered from 0, so this is the maze. Its two wrong turns are the steps to cells 0 and 4.

```text
0 - 1 - 2 - 3
    |       |
4 - 5 - 6   7
        |   |
8 - 9 - 10  11
```

A *border* is a pair of cells that touch. It's a *passage* if it's open, and a *wall* if it's shut. In
a maze that has just been carved, exactly one route joins any two cells. Whenever you give a list of
cells or pairs for walls, passages, doors or a room, its order and any repeats don't matter, and a
pair may be either way round.

The program in demo/ draws a solved maze on each built-in layout, with gaps in the outer wall for its
doors. Run it with `stet run demo/main.stet -- 7 > mazes.svg`.

## Reading a maze
| Of a maze | What it gives |
|-|-|
| `passages()`, `walls()` | These list the borders that are open, and those that are shut. |
| `is_open(a, b)`, `neighbors(cell)`, `dead_ends()` | These tell you where you can go. |
| `solution` | It has the suggested `entrance` and `exit`, the `route`, and the `wrong_turns` at each cell of the route. `difficulty()` is their total. |
| `solve_between(entrance, exit)` | It gives the same for any two cells that you choose. |
| `loop_count` | It counts the passages beyond those needed to join the cells. |

The route is a shortest one. Of equally short routes, you always get the one whose every step goes to
the lowest cell that's nearer the exit.

A wrong turn is a passage off the route that brings you no nearer to the exit, so one that begins
another route, just as short, isn't wrong. Nor is the passage that you came in by, or one at the exit.

## Layouts
| Call | Its cells |
|-|-|
| `Grid.square(columns, rows).layout` | They're squares. `grid.cell(column, row)` and `grid.place(cell)` convert between places and numbers. |
| `Grid.hexagonal(columns, rows).layout` | They're hexagons, with the odd rows half a cell to the right. |
| `Circle.new(rings).layout` | They lie in rings, of which the first is the center cell. A circle has `cell(ring, slot)`, `place(cell)` and `ring_size(ring)`. |
| `Layout.new(cell_count, pairs)` | They're your own, by number. The pairs say which touch, in any order and with any repeats. |
| `Layout.of(cells, neighbors)` | They're your own, of any type that can be a key. Each is numbered by its place in the list. A neighbor that isn't listed is beyond the edge. |

`grid.rim()` and `circle.rim()` list the cells on the outer wall, once each and in ascending order.
For a grid those are the first and last rows and columns, and it also has `top()`, `bottom()`,
`left()` and `right()`. For a circle it's the outermost ring.

## Styles
| Style | Its mazes |
|-|-|
| `:backtracking` | They have long winding routes, and few dead ends. |
| `:loop_erased_walk` | Every maze that meets the request is equally likely. |
| `:merging` | They have many short dead ends. |

## Fixed walls, fixed passages and doors
`Fixed { walls, passages }` lists the borders that have to stay shut, and those that have to be open.

`Doors { entrances, exits }` lists the cells that may be the entrance and the exit, on any layout. The
lists may overlap, and one that you leave out allows every cell. You get the allowed pair that's
farthest apart through the maze. Of equal pairs, that's the one with the lowest entrance, and then
the lowest exit. Doors don't change the passages.

```stet
import puzzles/mazes { Doors, Fixed, Grid, carve }
import random

fn main() {
  grid = Grid.square(12, 8)
  fixed = Fixed {
    walls: [(grid.cell(0, 0), grid.cell(1, 0))],
    passages: [(grid.cell(5, 4), grid.cell(6, 4))],
  }

  // The way in is along the top, and the way out is anywhere on the outer wall.
  doors = Doors { entrances: grid.top(), exits: grid.rim() }

  var rng = random.new(2027)
  var maze = carve(grid.layout, :backtracking, edit rng, fixed, doors)
  Console.print("from {grid.place(maze.solution.entrance)} to {grid.place(maze.solution.exit)}")
  Console.print("{maze.solution.steps()} steps, {maze.solution.difficulty()} wrong turns")

  loops = maze.remove_dead_ends(edit rng, max_loops: 3, keep_solution: true)
  Console.print("{loops} loops, {maze.passages().size} passages, {maze.dead_ends().size} dead ends")
}
```

## Refusals
`carve` fails with a `Refusal` if no maze can meet the request, and `refusal.cells()` gives the cells
responsible. `fixed.check(layout, doors)` asks without carving, and `doors` is optional.

| Case | What it means |
|-|-|
| `unknown_cells` | A wall, a passage or a list of doors names cells that the layout doesn't have. |
| `not_touching` | A wall or a passage is fixed between cells that don't touch. |
| `wall_and_passage` | A border is fixed both ways. |
| `passage_loop` | Fixed passages form a loop. Loops can only be added after carving. |
| `cut_off` | Some cells can't be joined to the largest part. It also has the walls that cut them off. |
| `no_entrance`, `no_exit` | That list of doors is empty. |

```stet
import puzzles/mazes { Fixed, Layout, carve }
import random

fn main() {
  // An L, cut from a square grid.
  cells = [(0, 0), (0, 1), (0, 2), (1, 2)]
  layout = Layout.of(cells, ((x, y)) => [(x + 1, y), (x, y + 1)])

  var rng = random.new(1)
  maze = carve(layout, :merging, edit rng, Fixed { walls: [(2, 3)] }) catch refusal {
    // This prints "these cells are cut off from the rest: 3, at [(1, 2)]".
    Console.print("{refusal}, at {refusal.cells().map(cell => cells[cell])}")
    return
  }

  Console.print("{maze.passages()}")
}
```

## Loops
`maze.remove_dead_ends(edit rng, max_loops, leave, keep_solution)` opens walls at dead ends, and
returns how many it opened. Each is a loop. It stops once this call has added `max_loops`, or once at
most `leave` dead ends remain. If you give neither, it removes all that it can. A dead end stays if
it has no wall that may be opened.

A loop can be a shortcut, so here's what becomes of the solution when one is added. Its wrong turns
are always counted afresh.

| You asked for | The entrance and exit | The route |
|-|-|-|
| `keep_solution: true`, with or without doors | They stay. | It stays. No wall is opened that would give a new way that's as short or shorter, so some dead ends may be left. |
| Either list of doors | They stay. | It's a shortest way between them, which may be much shorter than before. |
| Neither | They stay, the same way round, unless some cell is now farther from either of them than they are from each other. Then they're suggested afresh. | It's a shortest way between them. |

## Rooms
`maze.open_room(cells)` makes a clearing for a picture, a title or a treasure, on any layout.

```stet
import puzzles/mazes { Doors, Fixed, Grid, carve }
import random

fn main() {
  // 0 - 1 - 2          0 - 1 - 2
  //         |                  |
  // 3 - 4   5    =>    3 - 4 - 5
  // |       |          |   |   |
  // 6 - 7 - 8          6 - 7 - 8
  grid = Grid.square(3, 3)
  spiral = Fixed { passages: [(0, 1), (1, 2), (2, 5), (5, 8), (8, 7), (7, 6), (6, 3), (3, 4)] }
  var rng = random.new(1)
  var maze = carve(grid.layout, :merging, edit rng, spiral, Doors { entrances: [0], exits: [3] })

  // The room is the four cells at the bottom right.
  opened = maze.open_room([grid.cell(1, 1), grid.cell(2, 1), grid.cell(1, 2), grid.cell(2, 2)])
  Console.print("{opened}")  // [(4, 5), (4, 7)]
  Console.print("{maze.solution.route}")  // [0, 1, 2, 5, 4, 3]
}
```

- The walls between any two of the cells that touch are opened, but **a wall that you fixed stays
  shut**. The cells needn't be in one piece. Two cells open one wall, so you can touch up a maze by
  hand.
- You get the walls that were opened, once each, with the lower cell first and in ascending order.
  Each is a loop, and adds one to `loop_count`.
- The solution follows as in the last two rows of the table under [Loops](#loops). If there's nothing
  to open, the maze stays exactly as it was.
- A room with cells that don't exist fails with the `Refusal` `unknown_cells`, which names them all,
  and the maze stays as it was.
- It takes no random numbers. You may open several rooms, and remove dead ends before or after. But
  **open rooms before you add loops that keep the solution**, since a room may be a shortcut.
- Steps aside in a room count as wrong turns, so a room can shorten the solution and yet raise its
  difficulty.

## Saving a maze
A seed need not give the same maze in later versions. To keep a maze, save its passages, its
entrance, its exit and any fixed walls. `restore` brings it back on the same layout, with its loops
and rooms, and takes no random numbers.

```stet
import puzzles/mazes { Fixed, Grid, carve, restore }
import random

fn main() {
  layout = Grid.square(12, 8).layout
  var rng = random.new(2027)
  var maze = carve(layout, :merging, edit rng, Fixed { walls: [(0, 1)] })
  _ = maze.open_room([41, 42, 53, 54])

  // These are plain numbers, so save them however you like.
  (passages, walls) = (maze.passages(), maze.fixed.walls)
  (entrance, exit) = (maze.solution.entrance, maze.solution.exit)

  var back = restore(layout, passages, entrance, exit, walls)
  Console.print("{back.solution == maze.solution}")  // true
  _ = back.remove_dead_ends(edit rng, max_loops: 3)
}
```

- `walls` is optional. Give it just the walls that should stay fixed: with all of `maze.walls()`, no
  later loop or room could open anything.
- Each passage beyond those needed to join the cells counts as a loop.
- Your walls are in its `fixed`, and none of its passages are.
- The two ends are its doors, so later loops and rooms don't move them, even if the maze had no doors
  when you saved it.
- It fails with the `Refusal` `unknown_cells`, `not_touching`, `wall_and_passage` or `cut_off`, as
  `carve` would. `cut_off` is for cells that your passages don't reach, and has all the walls between
  the parts, fixed or not.

## How long it takes
These times were measured, and yours will differ with the machine.

| Job | Its time |
|-|-|
| Carving a million cells | It takes about half a second to a second, and up to 400 MB. Doors add about a third to the time. |
| Opening a room of a million cells | It takes less than half a second. Each call looks over the whole maze, however small the room is. |
| Bringing back a million cells | It takes about half a second. |
| Removing all dead ends while keeping the solution | It takes about 0.1 seconds on 300 by 300 squares. On a million it usually takes 2 to 10, but it can take longer. |

### Where loop-erased walking is slow
It's slow where a long, narrow way has forks all along it. A strip of 2 by 50,000 cells takes about
20 seconds, and twice the length takes four times as long. A lane 5 cells wide that winds through 500
by 500 squares took 16 seconds, with seed 1. It's also slow between large rooms that several long
corridors join. Use another style for those.

### Where keeping the solution is slow
Even a million open squares can take more than 10 seconds. With merging, seed 1, entrance 0 and exit
500, they took 13.

Long, narrow parts that lead nowhere are quick: a lane 5 cells wide that winds through a million
squares takes under 2 seconds. It's slower where a wall that's far from the solution could still be a
shortcut, as when long corridors form a ring, or a lane is wide enough for long side branches to
meet. Those times vary greatly with the doors, the style and the seed, so if one seed is slow,
another may be quick. These are the least and the most that were measured over five seeds, in
seconds:

| Layout | Cells | Merging | Backtracking |
|-|-|-|-|
| A square frame 5 wide, with sides of 25,000, and doors at the two ends of one side | 500,000 | 0.3 to 28 | 0.1 to 13 |
| The same, with no doors, or doors at opposite corners | 500,000 | 0.2 to 0.6 | 0.1 to 0.2 |
| Streets 5 wide, around 2 by 2 blocks with sides of 10,000, and no doors | 600,000 | 0.4 to 43 | 0.1 to 5 |
| Streets 5 wide, around 10 by 10 blocks with sides of 1,000, and no doors | 1,100,000 | 34 to 73 | 9 to 46 |
| A lane 100 wide that winds through 1,000 by 1,000 squares, with the exit halfway | 1,000,000 | 1 to 2 | 5 to 18 |

## What's proved
These hold in any maze that the package returns, for every layout, style and run of random numbers.
Each wall that a room opens counts as a loop. The proofs are about calls that return or refuse, so
they don't rule out a panic or a call that never ends. They rely on the claims of Stet's own
libraries.

### Layouts, walls and passages
- `Layout.new` makes just the given pairs of different cells touch, and refuses only an unknown cell,
  no cells, or too many cells or pairs. `Layout.touches` says which cells touch.
- Fixed walls are shut, fixed passages are open, and passages only join cells that touch in the
  layout, before and after loops are added.
- `passages()` lists each passage once, and there are `cell_count - 1 + loop_count` of them.

### The solution
- A solution leads from its entrance to its exit through open passages, and no way is shorter. Any
  other that's as short goes to a higher cell where it first parts from the solution.
- The wrong turns at each cell of a solution but the exit are its passages that lead no nearer to
  the exit, apart from the one that you came in by.
- The same passages, entrance and exit give the same route and wrong turns, whether the ends were
  suggested or you chose them.

### The entrance and the exit
- The suggested entrance and exit are cells that you allowed, and before loops are added no allowed
  pair is farther apart. With no doors, that's any two cells.
- With doors, a tie goes to the lowest entrance and then the lowest exit, and loops never move them.
- With no doors, every cell leads to the suggested exit, and none is farther from it than the
  entrance is. Once there are loops, another two cells may be farther apart, but at most twice as far.
- Loops and rooms never move or swap the ends while no cell is farther from either end than the
  other end is.

### Loops
- Adding loops shuts no passage. The number that `remove_dead_ends` returns is the number of
  passages that it opened, and is at most `max_loops`.
- A call with `keep_solution: true` leaves the entrance, exit and route as they were, and makes no
  new way between those ends that's as short or shorter. A later room, or a call without it, still may.

### Rooms
- A room shuts no passage, and changes no border unless both of its cells are in the room. The only
  walls that it leaves between its cells are fixed ones.
- `open_room` returns just the new passages, once each, lower cell first and in ascending order, and
  `loop_count` rises by that many.
- A room with unknown cells is refused, and no other room is. The refusal names exactly those cells.
  If a room is refused or opens nothing, the maze is exactly as it was.

### Refusals
Whenever `carve` or `fixed.check` refuses a request, all of these hold.
- No loopless maze could meet it. A wall is a border that's shut, so no maze has one between cells
  that don't touch. Nor can any maze offer a door at a cell that it doesn't have.
- The reason is true, and names one of these:
  - all of the unknown cells, including doors
  - all of the pairs that don't touch
  - all of the borders that are fixed both ways
  - one loop of fixed passages
  - all of the cells that are cut off from a largest part, and all of the fixed walls between parts
  - a list of doors that's empty.
- `refusal.cells()` gives just the cells that the reason names. Where cells are cut off, it has
  none from the largest part.
- None of the random numbers were used.

### Saved mazes
A maze that `restore` returns has exactly the passages, entrance, exit and fixed walls that you gave,
and every cell leads to its exit. When `restore` refuses, the reason is true and names all of its
cases, as above, and is never a loop.

## What's checked on every call
Before loops are added, exactly one route joins any two cells. The carving styles aren't proved, so
`carve` checks what they made, and would panic rather than return a bad maze. It's proved that a maze
which passes that check has the rule.

## What's only tested
- Every request ends in a maze or a refusal, and `fixed.check` passes only those that can be met.
  Every request on four cells is compared with a search of all possible mazes, and thousands of
  larger ones with a slow model.
- `restore` ends in a maze or a refusal, and any maze which the package made comes back.
- Tests check which reason is given when several apply, which of two equal parts counts as the
  largest, and the order of a refusal's lists.
- Each style has the right odds. On four small requests, three of them with fixed walls or passages,
  `carve` makes each maze as often as its style should, and the other styles' odds don't fit.
  Loop-erased walking is tried on more, with corridors and with rooms that have one way in.
- Loops are added at all, they're at dead ends which are chosen evenly, and they stop at `leave`.
  While the solution is kept, a dead end only stays if each of its walls is fixed or would spoil the
  solution.
- With no doors, the ends do move when a cell is farther from the entrance than the exit is.
- A wall gives the same ends whether a room opens it or a dead end does, and the order of a room's
  cells doesn't change them.
- Doors don't change the passages.
- Carving is quick along corridors, and around the walls of an earlier maze. Scripts time doors, rooms
  and keeping the solution on large mazes, but not on the slow shapes above.
- Tests check `steps()`, `difficulty()`, `dead_ends()`, the built-in layouts and their rims, and
  `Layout.of`.
