# Reviews

## 2027-01-06, at b8455f8
One bug was found.

### What was tried
All of it was done from a separate program that added the package as the README says.
- The README's three examples.
- 30,000 random requests on small square, hexagonal, circular and custom layouts, in all styles. They
  had fixed walls and passages, doors, repeats, empty lists and unknown cells up to Int's limits.
  Each of the 21,877 mazes then had five random calls: rooms, removing dead ends and `solve_between`.
  An independent model agreed on the layouts, rims, refusals, ends, shortest routes, wrong turns,
  opened walls and limits on loops.
- Each of those mazes again, with its fixed pairs and rooms in another order. That found the bug.
- Saving a maze and getting it back, by its passages and by its walls.
- Times on up to a million cells: grids, a circle, a line, hubs, fixed rows, a frame, a cross, a strip
  and a winding lane.

### Bug: the order of the fixed passages changes the solution and its difficulty
```stet
var rng = random.new(1)
fixed = Fixed { passages: [(1, 4), (3, 4), (0, 1), (1, 2), (2, 5)] }
doors = Doors { entrances: [0], exits: [4] }
var maze = carve(Grid.square(3, 2).layout, :merging, edit rng, fixed, doors)
_ = maze.open_room([0, 3])
```
Run that, and then run it with the first two pairs swapped.

**The right answer** is the same solution both times. Either shortest route would do, but NOTES.md
says that "the order of the pairs doesn't change the maze", and a maze includes its solution.

**What it did:** the passages were the same, but the first route was `[0, 1, 4]` with difficulty 1,
and the second was `[0, 3, 4]` with difficulty 0. It also happens in every style with
`remove_dead_ends` in place of the room and the list reversed. It showed in 649 of the random mazes.

An author who saves a maze as the README advises can see the same thing. Carve 20 by 20 squares by
merging, with the rim for both lists of doors. Carve it again with `Fixed { passages: maze.passages() }`,
and open columns and rows 7 to 12 as a room in both. Over seeds 0 to 999, the two routes differed 322
times, and the difficulty 258 times, by up to 11 wrong turns.

### For the owner to decide
README.md or NOTES.md names each of these gaps, so they aren't counted as bugs.

1. **Keeping the solution can take minutes, where the README's worst example is 15 seconds.** Take
   1,000 by 1,000 squares, with fixed walls that make one winding lane 5 cells wide: a wall under
   every fifth row, with a gap of 5 at alternate ends. The entrance is cell 0, and the exit is at
   column and row 500. After merging with seed 1, `remove_dead_ends` took 357 s with `keep_solution`,
   and 0.6 s without. On 500 by 500 it took 27 s.
   - It needs no doors. A cross with four arms of about 25,000 by 5 cells took 135 s.
   - The README's own strip of 100,000 by 3 took 23 s and 52 s in two runs of the same input, so the
     machine was noisy and all of these times are rough.
2. **Loop-erased walking can take minutes on a square grid too.** On that lane it hadn't finished
   after 400 s, where the other styles take 1 to 2 s. On 500 by 500 it took 14 s.
3. **A maze with a room or a loop can't be carved again from its saved passages.** The README says to
   save them, but fixing them is refused as `passage_loop`. The author would have to pick a loopless
   part, fix that, and open each of the rest as a room.
4. **A room leaves fixed walls shut without saying so,** which is the open question in NOTES.md. In a
   maze that's brought back by `Fixed { walls: maze.walls() }`, no room opens anything. The 6 by 6
   room above opened 33 walls in the original of seed 1, and none in its copy.
5. **With no doors, a room can leave the ends short of the farthest pair.** With that room after
   backtracking, they fell short in 7 of 100 mazes. The worst was 126 steps where 143 were possible,
   which is well within the promised half.
