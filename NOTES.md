# Notes

## Rules that must always hold
1. Before loops are added, exactly one route joins any two cells.
2. A wall that I fixed stays shut and a passage that I fixed stays open, whatever doors, loops and
   rooms I ask for.
3. A passage only joins cells that touch.
4. My request is refused only if no maze could meet it, and I'm told which cells are responsible.
5. The entrance and exit are cells that I allowed, and before loops are added no allowed pair is
   farther apart. With no doors, every cell is allowed.
6. The solution leads from the entrance to the exit through open passages, and no way is shorter.
7. Adding loops never shuts a passage, and never adds more loops than I allowed.
8. Loops that keep the solution leave it as it was, and never make another way from the entrance to
   the exit that's as short or shorter.
9. A room shuts no passage, and changes no border unless both of its cells are in the room.
10. The walls that I'm told a room opened are exactly the new passages, and the count of loops rises
    by that many.
11. The same passages, entrance and exit always give the same solution and wrong turns, however the
    maze came by them. Each step goes to the lowest cell that's nearer the exit.
12. Loops and rooms never move or swap the ends while no cell is farther from either end than the
    other end is.
13. A maze that's brought back has exactly the passages, entrance and exit that I gave.

## Other rules
- A layout has from 1 to 2^30 cells, and at most 2^30 borders. One cell is a maze, with a solution of
  no steps.
- A pair may be given twice or either way round, and the order of the pairs doesn't change the maze.
- A cell that's said to touch itself is accepted, and that has no effect. A wall or a passage that's
  fixed between cells which don't touch is refused, since it's likely to be a slip.
- A layout that's in several parts is refused when it's carved, even with nothing fixed.
- Fixed passages that form a loop are refused, even if I meant to add loops later.
- A refusal gives one kind of reason. It names every case of that kind, but only one loop.
- A list of doors or a room that has an unknown cell is refused, even if its other cells exist. No
  maze can offer a cell that it doesn't have, so that's within rule 4.
- Unknown doors are named together with the unknown cells of fixed walls and passages.
- An empty list of doors is refused only if there's no other reason, and that names no cells. If both
  lists are empty, the reason is the entrance's.
- The cells that are cut off are all but the largest part. Of equal parts, the one with the lowest
  cell counts as the largest.
- A refusal uses none of the random numbers.
- When saved passages leave cells cut off, the refusal's walls are all the borders between the
  parts, whether or not I fixed them, since any of them may be the passage that's missing.
- A maze that's brought back has my walls in `fixed`, and no fixed passages.
- Cells that fixed passages join are carved as one, so backtracking may leave them by any border.
- With no doors, the entrance and exit may be anywhere, even in the middle.
- A list of doors that names every cell still counts as doors: the lowest of equal pairs is taken,
  and loops don't move the ends.
- One cell may be both the entrance and the exit, if no allowed pair is farther apart.
- A dead end is any cell with one passage, even the entrance or the exit.
- Dead ends are removed in a random order, so even a few loops are spread over the whole maze.
- A loop joins two dead ends where it can, so one fewer than `leave` may remain. A dead end stays if
  it has no wall that may be opened.
- While the solution is kept, a wall may be opened unless it's fixed, or would give a new way that's
  as short as the solution or shorter. All loops so far count, including those of earlier calls.
- Keeping the solution is asked for one call at a time. If an earlier call made another way that's
  just as short, that way stays, and so does the solution.
- Each wall that a room opens is a loop, so a room may be a shortcut, even past a solution that
  earlier loops kept. Its loops don't count toward a later `max_loops`.
- Whether the ends can stay is decided once for each call, after all of its walls are open. A call
  that opens nothing leaves them, and so does one that keeps the solution.
- Ends that are suggested afresh in a maze with loops may have a cell that's farther from the
  entrance than the exit is. The next wall that's opened may then move them again.
- Once a maze with no doors has loops, no cell is farther from the exit than the entrance is. Another
  two cells may be farther apart, but no more than twice as far.
- A wrong turn is a passage that brings you no nearer to the exit, so one that begins another route,
  just as short as the solution, isn't wrong. Nor is the passage that you came in by, or one at the
  exit.
- Asking for the place, the neighbors or a solution of a cell that doesn't exist is the caller's
  mistake, and panics. `is_open` and `touches` just answer false.
