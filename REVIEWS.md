# Reviews

## 2027-01-06, at b8455f8
One bug was found.

### What was tried
All of it was done from a separate program that added the package as the README says.
- The README's three examples.
- 30,000 random requests on small square, hexagonal, circular and custom layouts, in all styles. They
  had fixed walls and passages, doors, repeats, empty lists and unknown cells up to Int's limits.
  Each of the 21,877 mazes then had five random calls: rooms, removing dead ends and `solve_between`.
  An independent model agreed on the layouts, rims, refusals, ends, shortest routes, wrong turns,
  opened walls and limits on loops.
- Each of those mazes again, with its fixed pairs and rooms in another order. That found the bug.
- Saving a maze and getting it back, by its passages and by its walls.
- Times on up to a million cells: grids, a circle, a line, hubs, fixed rows, a frame, a cross, a strip
  and a winding lane.

### Bug: the order of the fixed passages changes the solution and its difficulty
```stet
var rng = random.new(1)
fixed = Fixed { passages: [(1, 4), (3, 4), (0, 1), (1, 2), (2, 5)] }
doors = Doors { entrances: [0], exits: [4] }
var maze = carve(Grid.square(3, 2).layout, :merging, edit rng, fixed, doors)
_ = maze.open_room([0, 3])
```
Run that, and then run it with the first two pairs swapped.

**The right answer** is the same solution both times. Either shortest route would do, but NOTES.md
says that "the order of the pairs doesn't change the maze", and a maze includes its solution.

**What it did:** the passages were the same, but the first route was `[0, 1, 4]` with difficulty 1,
and the second was `[0, 3, 4]` with difficulty 0. It also happens in every style with
`remove_dead_ends` in place of the room and the list reversed. It showed in 649 of the random mazes.

An author who saves a maze as the README advises can see the same thing. Carve 20 by 20 squares by
merging, with the rim for both lists of doors. Carve it again with `Fixed { passages: maze.passages() }`,
and open columns and rows 7 to 12 as a room in both. Over seeds 0 to 999, the two routes differed 322
times, and the difficulty 258 times, by up to 11 wrong turns.

### For the owner to decide
README.md or NOTES.md names each of these gaps, so they aren't counted as bugs.

1. **Keeping the solution can take minutes, where the README's worst example is 15 seconds.** Take
   1,000 by 1,000 squares, with fixed walls that make one winding lane 5 cells wide: a wall under
   every fifth row, with a gap of 5 at alternate ends. The entrance is cell 0, and the exit is at
   column and row 500. After merging with seed 1, `remove_dead_ends` took 357 s with `keep_solution`,
   and 0.6 s without. On 500 by 500 it took 27 s.
   - It needs no doors. A cross with four arms of about 25,000 by 5 cells took 135 s.
   - The README's own strip of 100,000 by 3 took 23 s and 52 s in two runs of the same input, so the
     machine was noisy and all of these times are rough.
2. **Loop-erased walking can take minutes on a square grid too.** On that lane it hadn't finished
   after 400 s, where the other styles take 1 to 2 s. On 500 by 500 it took 14 s.
3. **A maze with a room or a loop can't be carved again from its saved passages.** The README says to
   save them, but fixing them is refused as `passage_loop`. The author would have to pick a loopless
   part, fix that, and open each of the rest as a room.
4. **A room leaves fixed walls shut without saying so,** which is the open question in NOTES.md. In a
   maze that's brought back by `Fixed { walls: maze.walls() }`, no room opens anything. The 6 by 6
   room above opened 33 walls in the original of seed 1, and none in its copy.
5. **With no doors, a room can leave the ends short of the farthest pair.** With that room after
   backtracking, they fell short in 7 of 100 mazes. The worst was 126 steps where 143 were possible,
   which is well within the promised half.

## 2027-01-06, at 7a143df
No new bug was found. The code hasn't changed since the review above, so its bug and its five points
are still open.

### What was tried
This looked where that review didn't, again from a separate program that added the package.
- **The styles' odds.** On 400 random small layouts, with corridors, bridges and fixed walls and
  passages, each style carved 20,000 mazes. They fit the exact odds from an independent model.
- **`Layout.of`,** with pairs and with text for cells. On 1,000 shuffled shapes with negative and huge
  coordinates, its borders were right. It refused a repeated cell and no cells, and a million cells
  took under a second. Sizes beyond the limits were refused for each kind of layout.
- **The demo,** with odd seeds and bad arguments. In 600 drawings, no solution crossed a drawn wall.
  `stet release` passes too.
- **The README's times and memory.** A million cells took 0.4 to 1.3 s and at most 363 MiB on each
  built-in layout, and nine million took up to 9 s and 2.2 GiB. The limit of 2^30 cells needs more
  memory than there was, so it wasn't tried.
- **Keeping the solution** on up to a million cells, in every style: the built-in layouts with and
  without doors, a ring, a wheel, a cube, a floor plan and two joined halls. None took over 9 s.
- **Carving again** by loop-erased walking, around an earlier maze's solution, or from 10% to 99.9% of
  its walls, or from half to 99.9% of its passages. A million squares took at most 1.5 s.
- **Many small edits** to one maze, and what each does to its ends and its difficulty.

### For the owner to decide
README.md or NOTES.md allows each of these, so they aren't counted as bugs.

1. **With no doors, opening any wall usually swaps the entrance and the exit,** even if the way
   between them is no shorter. The README only says that they're "suggested afresh", so an author
   who has drawn the start and then touches up a corner would be surprised. Carve 20 by 20 squares by
   merging with seed 0, and the solution has 108 steps from 252 to 359. After the room
   `[0, 1, 20, 21]`, it has 108 steps from 359 to 252.
   - Over seeds 0 to 999, that room swapped the ends 919 times, and never left them as they were. In
     86 of those the difficulty changed too. One loop by `remove_dead_ends` swapped them 800 times.
   - The next room swaps them back. So opening that corner and `[378, 379, 398, 399]` in two calls or
     in one gave the same passages, but another entrance in 999 mazes and another difficulty in 105.
2. **A room can make the solution shorter and yet raise its difficulty,** since every step aside in
   an open room is a wrong turn. The ticket's first case counts them that way, but it could mislead
   an author who grades puzzles by `difficulty()`. Carve 20 by 20 squares by backtracking, with the rim
   for both lists of doors, and open columns and rows 7 to 12. Over seeds 0 to 999 that halved the
   solution on average, and 346 mazes were shorter but rated harder.
3. **Touching up a very large maze a wall at a time takes minutes.** The README says that each call
   looks over the whole maze. On a million squares, 1,000 rooms of two cells took 102 s in each of two
   runs, and on 300 by 300 they took 5 s. One call for them all takes 0.2 s, but also opens the walls
   between pairs that touch each other.
4. **Loop-erased walking between two large halls depends greatly on the seed.** The README calls it
   slow, but gives no time. Two halls of 700 by 700 squares, joined by two corridors 700 cells long,
   took from 2 to 37 s over seeds 0 to 5. The other styles take under a second.
