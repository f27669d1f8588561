# Notes

## Rules that must always hold
1. Before loops are added, exactly one route joins any two cells.
2. A wall that I fixed stays shut and a passage that I fixed stays open, whatever doors, loops and
   rooms I ask for.
3. A passage only joins cells that touch.
4. My request is refused only if no maze could meet it, and I'm told which cells are responsible.
5. The entrance and exit are cells that I allowed, and before loops are added no allowed pair is
   farther apart. With no doors, every cell is allowed.
6. The solution is a shortest way from the entrance to the exit through open passages, and each step
   goes to the lowest cell that's nearer the exit. So the same passages, entrance and exit always
   give the same solution and wrong turns, however the maze came by them.
7. Loops and rooms never shut a passage. They never move or swap the ends while no cell is farther
   from either end than the other end is.
8. Removing dead ends never adds more loops than I allowed.
9. Loops that keep the solution leave it as it was, and never make another way from the entrance to
   the exit that's as short or shorter.
10. A room changes no border unless both of its cells are in the room. The walls that I'm told it
    opened are exactly the new passages, and the count of loops rises by that many.
11. A maze that's brought back has exactly the passages, entrance and exit that I gave.

## Other rules
- A layout has from 1 to 2^30 cells, and at most 2^30 borders. A cell that's said to touch itself is
  accepted, and that has no effect.
- A layout that's in several parts is refused when it's carved, even with nothing fixed. Of equal
  parts, the one with the lowest cell counts as the largest.
- An empty list of doors is refused only if there's no other reason, and that names no cells. If both
  lists are empty, the reason is the entrance's.
- Cells that fixed passages join are carved as one, so backtracking may leave them by any border.
- A list of doors that names every cell still counts as doors: the lowest of equal pairs is taken,
  and loops don't move the ends.
- One cell may be both the entrance and the exit, if no allowed pair is farther apart, as in a maze
  of one cell. The solution then has no steps.
- A dead end is any cell with one passage, even the entrance or the exit.
- Dead ends are removed in a random order, so even a few loops are spread over the whole maze. A loop
  joins two dead ends where it can, so one fewer than `leave` may remain.
- While the solution is kept, all loops so far count, including those of earlier calls. If an earlier
  call made another way that's just as short, that way stays, and so does the solution.
- Whether the ends can stay is decided once for each call, after all of its walls are open. A call
  that opens nothing leaves them.
- Ends that are suggested afresh in a maze with loops may have a cell that's farther from the
  entrance than the exit is. The next wall that's opened may then move them again.
- Asking for the place, the neighbors or a solution of a cell that doesn't exist is the caller's
  mistake, and panics. `is_open` and `touches` just answer false.
