# mazes
A Stet package that carves mazes through any set of adjoining cells. It keeps the walls and passages
that you fix, can add loops and open rooms, and suggests an entrance and an exit among the cells
that you allow, with the solution and its wrong turns. It uses no ports, so you pass in the random
numbers. A seed need not give the same maze in later versions, so [save](#keeping-a-maze) the
passages and the ends of a maze that you want to keep.

Add it to your program with `stet add PATH/TO/mazes puzzles/mazes`.

```stet
import puzzles/mazes { Doors, Fixed, Grid, carve }
import random

fn main() {
  grid = Grid.square(12, 8)
  fixed = Fixed {
    walls: [(grid.cell(0, 0), grid.cell(1, 0))],
    passages: [(grid.cell(5, 4), grid.cell(6, 4))],
  }

  // The way in is along the top, and the way out is anywhere on the outer wall.
  doors = Doors { entrances: grid.top(), exits: grid.rim() }

  var rng = random.new(2027)
  var maze = carve(grid.layout, :backtracking, edit rng, fixed, doors)
  Console.print("from {grid.place(maze.solution.entrance)} to {grid.place(maze.solution.exit)}")
  Console.print("{maze.solution.steps()} steps, {maze.solution.difficulty()} wrong turns")

  loops = maze.remove_dead_ends(edit rng, max_loops: 3, keep_solution: true)
  Console.print("{loops} loops, {maze.passages().size} passages, {maze.dead_ends().size} dead ends")
}
```

demo/ draws a solved maze on each built-in layout, with gaps in the outer wall for its doors:
`stet run demo/main.stet -- 7 > mazes.svg`.

## Layouts
Cells are numbered from 0, and a border is a pair of cells that touch. In any list of pairs that you
give, a pair may be repeated or either way round, and their order doesn't matter.

| Call | Its cells |
|-|-|
| `Grid.square(columns, rows).layout` | Squares. `grid.cell(column, row)` and `grid.place(cell)` convert. |
| `Grid.hexagonal(columns, rows).layout` | Hexagons, with the odd rows half a cell to the right. |
| `Circle.new(rings).layout` | Rings, of which the first is the center cell. It has `cell(ring, slot)`, `place(cell)` and `ring_size(ring)`. |
| `Layout.new(cell_count, pairs)` | Your own, by number. |
| `Layout.of(cells, neighbors)` | Your own, of any type that can be a key. Each is numbered by its place in the list. A neighbor that isn't listed is beyond the edge. |

`grid.rim()` and `circle.rim()` list the cells on the outer wall, once each and in ascending order.
For a grid those are the first and last rows and columns, and it also has `top()`, `bottom()`,
`left()` and `right()`. For a circle it's the outermost ring.

```stet
import puzzles/mazes { Fixed, Layout, carve }
import random

fn main() {
  // An L, cut from a square grid.
  cells = [(0, 0), (0, 1), (0, 2), (1, 2)]
  layout = Layout.of(cells, ((x, y)) => [(x + 1, y), (x, y + 1)])

  var rng = random.new(1)
  maze = carve(layout, :merging, edit rng, Fixed { walls: [(2, 3)] }) catch refusal {
    // This prints "these cells are cut off from the rest: 3, at [(1, 2)]".
    Console.print("{refusal}, at {refusal.cells().map(cell => cells[cell])}")
    return
  }

  Console.print("{maze.passages()}")
}
```

## Carving
| Style | Its mazes |
|-|-|
| `:backtracking` | Long winding routes, and few dead ends. |
| `:loop_erased_walk` | Every maze that meets the request is equally likely. |
| `:merging` | Many short dead ends. |

`carve` fails with a `Refusal` if no maze can meet the request, and `refusal.cells()` gives the cells
responsible. The cases are `unknown_cells`, `not_touching`, `wall_and_passage`, `passage_loop`,
`cut_off`, which also has the walls that do the cutting, and `no_entrance` and `no_exit`, for an
empty list of doors. `fixed.check(layout, doors)` asks without carving, and `doors` is optional.

`Doors { entrances, exits }` lists the cells that may be the entrance and the exit, on any layout. A
list that you leave out allows every cell. The lists may overlap, and order and repeats don't matter.
You get the allowed pair that's farthest apart through the maze. Of equal pairs, that's the one with
the lowest entrance, and then the lowest exit. Doors don't change the passages.

| Of a maze | What it gives |
|-|-|
| `passages()`, `walls()` | The borders that are open, and those that are shut. |
| `is_open(a, b)`, `neighbors(cell)`, `dead_ends()` | Where you can go. |
| `solution` | The suggested `entrance` and `exit`, the `route`, the `wrong_turns` at each of its cells, and their total, `difficulty()`. |
| `solve_between(entrance, exit)` | The same for any two cells that you choose. |
| `remove_dead_ends(edit rng, max_loops, leave, keep_solution)` | Adds loops until it has added `max_loops`, or at most `leave` dead ends remain. With neither, it removes all that it can. |
| `open_room(cells)` | Opens the walls between those cells, and returns them. See [Rooms](#rooms). |

Of equally short routes, you always get the one whose every step goes to the lowest cell that's
nearer the exit.

A loop can be a shortcut, so here's what becomes of the solution when one is added. Its wrong turns
are always counted afresh.

| You asked for | The entrance and exit | The route |
|-|-|-|
| `keep_solution: true`, with or without doors | Stay. | Stays. No wall is opened that would give a new way that's as short or shorter, so some dead ends may be left. |
| Either list of doors | Stay. | Is a shortest way between them, which may be much shorter than before. |
| Neither | Stay, the same way round, unless some cell is now farther from either of them than they are from each other. Then they're suggested afresh. | Is a shortest way between them. |

A million cells take about half a second to a second, and up to 400 MB. Loop-erased walking is slow
where a long, narrow way has forks all along it: a strip of 2 by 50,000 cells takes about 20
seconds, and twice the length takes four times as long. It's also slow between large rooms that
several long corridors join. Use another style for those.

Doors add about a third to the time of carving. Removing all dead ends while keeping the solution
takes about 0.1 seconds on 300 by 300 squares, and 2 to 10 on a million. Long, narrow parts that lead
nowhere are quick: a lane 5 cells wide that winds through a million squares takes under 2 seconds.

It's slower where a wall that's far from the solution could still be a shortcut, as when long
corridors form a ring, or a lane is wide enough for long side branches to meet. Those times vary
greatly with the doors, the style and the seed, so if one seed is slow, another may be quick. These
are the least and the most that were measured over five seeds, in seconds:

| Layout | Cells | Merging | Backtracking |
|-|-|-|-|
| A square frame 5 wide, with sides of 25,000, and doors at the two ends of one side | 500,000 | 0.3 to 28 | 0.1 to 13 |
| The same, with no doors, or doors at opposite corners | 500,000 | 0.2 to 0.6 | 0.1 to 0.2 |
| Streets 5 wide, around 2 by 2 blocks with sides of 10,000, and no doors | 600,000 | 0.4 to 43 | 0.1 to 5 |
| Streets 5 wide, around 10 by 10 blocks with sides of 1,000, and no doors | 1,100,000 | 34 to 73 | 9 to 46 |
| A lane 100 wide that winds through 1,000 by 1,000 squares, with the exit halfway | 1,000,000 | 1 to 2 | 5 to 18 |

## Rooms
`maze.open_room(cells)` makes a clearing for a picture, a title or a treasure, on any layout.

```stet
import puzzles/mazes { Doors, Fixed, Grid, carve }
import random

fn main() {
  // 0 - 1 - 2          0 - 1 - 2
  //         |                  |
  // 3 - 4   5    =>    3 - 4 - 5
  // |       |          |   |   |
  // 6 - 7 - 8          6 - 7 - 8
  grid = Grid.square(3, 3)
  spiral = Fixed { passages: [(0, 1), (1, 2), (2, 5), (5, 8), (8, 7), (7, 6), (6, 3), (3, 4)] }
  var rng = random.new(1)
  var maze = carve(grid.layout, :merging, edit rng, spiral, Doors { entrances: [0], exits: [3] })

  // The room is the four cells at the bottom right.
  opened = maze.open_room([grid.cell(1, 1), grid.cell(2, 1), grid.cell(1, 2), grid.cell(2, 2)])
  Console.print("{opened}")  // [(4, 5), (4, 7)]
  Console.print("{maze.solution.route}")  // [0, 1, 2, 5, 4, 3]
}
```

- The walls between any two of the cells that touch are opened, but **a wall that you fixed stays
  shut**. Order and repeats don't matter, and the cells needn't be in one piece. Two cells open one
  wall, so you can touch up a maze by hand.
- You get the walls that were opened, once each, with the lower cell first and in ascending order.
  Each adds one to `loop_count`.
- The solution follows as in the last two rows of the table above. If there's nothing to open, the
  maze stays exactly as it was.
- A room with cells that don't exist fails with the `Refusal` `unknown_cells`, which names them all,
  and the maze stays as it was.
- It takes no random numbers. You may open several rooms, and remove dead ends before or after.

A room of a million cells takes less than half a second. Each call looks over the whole maze,
however small the room is.

## Keeping a maze
Save its passages, its entrance, its exit and any fixed walls. `restore` brings it back on the same
layout, with its loops and rooms, and takes no random numbers.

```stet
import puzzles/mazes { Fixed, Grid, carve, restore }
import random

fn main() {
  layout = Grid.square(12, 8).layout
  var rng = random.new(2027)
  var maze = carve(layout, :merging, edit rng, Fixed { walls: [(0, 1)] })
  _ = maze.open_room([41, 42, 53, 54])

  // These are plain numbers, so save them however you like.
  (passages, walls) = (maze.passages(), maze.fixed.walls)
  (entrance, exit) = (maze.solution.entrance, maze.solution.exit)

  var back = restore(layout, passages, entrance, exit, walls)
  Console.print("{back.solution == maze.solution}")  // true
  _ = back.remove_dead_ends(edit rng, max_loops: 3)
}
```

- Order and repeats don't matter, and `walls` is optional. Give it just the walls that should stay
  fixed: with all of `maze.walls()`, no later loop or room could open anything.
- Each passage beyond those needed to join the cells counts as a loop.
- Your walls are in its `fixed`, and none of its passages are.
- The two ends are its doors, so later loops and rooms don't move them, even if the maze had no doors
  when you saved it.
- It fails with the `Refusal` `unknown_cells`, `not_touching`, `wall_and_passage` or `cut_off`, as
  `carve` would. `cut_off` is for cells that your passages don't reach, and has all the walls between
  the parts, fixed or not.

A million cells come back in about half a second.

## What's proved
These hold in any maze that the package returns, for every layout, style and run of random numbers.
Each wall that a room opens counts as a loop.
- Fixed walls are shut, fixed passages are open, and passages only join cells that touch in the
  layout, before and after loops are added.
- A solution leads from its entrance to its exit through open passages, and no way is shorter. Any
  other that's as short goes to a higher cell where it first parts from the solution.
- The wrong turns at each cell of a solution but the exit are its passages that lead no nearer to
  the exit, apart from the one that you came in by.
- The same passages, entrance and exit give the same route and wrong turns, whether the ends were
  suggested or you chose them.
- The suggested entrance and exit are cells that you allowed, and before loops are added no allowed
  pair is farther apart. With no doors, that's any two cells.
- With doors, a tie goes to the lowest entrance and then the lowest exit, and loops never move them.
- With no doors, every cell leads to the suggested exit, and none is farther from it than the
  entrance is. Once there are loops, another two cells may be farther apart, but at most twice as far.
- Loops and rooms never move or swap the ends while no cell is farther from either end than the
  other end is.
- A call with `keep_solution: true` leaves the entrance, exit and route as they were, and makes no
  new way between those ends that's as short or shorter. A later room, or a call without it, still may.
- Adding loops shuts no passage. The number that `remove_dead_ends` returns is the number of
  passages that it opened, and is at most `max_loops`.
- A room shuts no passage, and changes no border unless both of its cells are in the room. The only
  walls that it leaves between its cells are fixed ones.
- `open_room` returns just the new passages, once each, lower cell first and in ascending order, and
  `loop_count` rises by that many.
- A room with unknown cells is refused, and no other room is. The refusal names exactly those cells.
  If a room is refused or opens nothing, the maze is exactly as it was.
- `passages()` lists each passage once, and there are `cell_count - 1 + loop_count` of them.

Whenever `carve` or `fixed.check` refuses a request:
- No loopless maze could meet it. A wall is a border that's shut, so no maze has one between cells
  that don't touch. Nor can any maze offer a door at a cell that it doesn't have.
- The reason is true, and names one of these:
  - all of the unknown cells, including doors
  - all of the pairs that don't touch
  - all of the borders that are fixed both ways
  - one loop of fixed passages
  - all of the cells that are cut off from a largest part, and all of the fixed walls between parts
  - a list of doors that's empty.
- `refusal.cells()` gives just the cells that the reason names. Where cells are cut off, it has
  none from the largest part.
- None of the random numbers were used.

A maze that `restore` returns has exactly the passages, entrance, exit and fixed walls that you gave,
and every cell leads to its exit. When `restore` refuses, the reason is true and names all of its
cases, as above, and is never a loop.

`Layout.new` is proved to make just the given pairs of different cells touch, and to refuse only an
unknown cell, no cells, or too many cells or pairs. `Layout.touches` is proved to say which touch.

The proofs are about calls that return or refuse, so they don't rule out a panic or a call that
never ends. They rely on the claims of Stet's own libraries.

**Checked on every call:** before loops are added, exactly one route joins any two cells. The carving
styles aren't proved. `carve` checks what they made, and would panic rather than return a bad maze.
It's proved that a maze which passes that check has the rule.

**Only tested:**
- That every request ends in a maze or a refusal, and that `fixed.check` passes only those that can
  be met. Every request on four cells is compared with a search of all possible mazes, and thousands
  of larger ones with a slow model.
- That `restore` ends in a maze or a refusal, and that any maze which the package made comes back.
- Which reason is given when several apply, which of two equal parts counts as the largest, and the
  order of a refusal's lists.
- Each style's odds. On four small requests, three of them with fixed walls or passages, `carve`
  makes each maze as often as its style should, and the other styles' odds don't fit. Loop-erased
  walking is tried on more, with corridors and with rooms that have one way in.
- That carving is quick along corridors, and around the walls of an earlier maze.
- That loops are added at all, that they're at dead ends which are chosen evenly, and that they stop
  at `leave`. While the solution is kept, that a dead end only stays if each of its walls is fixed or
  would spoil the solution.
- That with no doors, the ends do move when a cell is farther from the entrance than the exit is.
- That a wall gives the same ends whether a room opens it or a dead end does, and that the order of a
  room's cells doesn't change them.
- That doors don't change the passages, and the time that doors, rooms and keeping the solution
  take.
- `steps()`, `difficulty()`, `dead_ends()`, the built-in layouts and their rims, and `Layout.of`.
