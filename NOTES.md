# Notes

## Open questions about the spec
- **Must the entrance and exit be on the maze's edge?** The spec only asks that they be as far apart
  as possible, and cells that an author supplies have no edge. So either may be in the middle. An
  author who wants doors in the outer wall picks two cells, and asks for the solution between them.
- **What if the fixed passages form a loop?** They can't all stay open while exactly one route joins
  any two cells, so the request is refused, even if the author meant to add loops later. That also
  means that a maze with loops can't be rebuilt by fixing its passages.
- **Can a maze keep a wall between cells that don't touch?** No passage could ever go there, so you
  might say that every maze does. Here a wall is a border that's shut, and those cells have no
  border, so no maze has that wall and the request is refused. Rule 4 depends on this reading.
- **What is a wrong turn once there are loops?** Here it's a passage that brings you no nearer to the
  exit. One that begins another route, just as short as the solution, isn't wrong.
- **May loop-erased walking be slow on long, narrow layouts?** A strip of 2 by 50,000 cells takes 20
  seconds, and one of 20 by 50,000 takes 30, where the other styles take under one. It's kept, so
  that every maze is equally likely. The alternative is to give up those odds on such layouts.
- **Should a seed give the same maze in later versions?** The spec doesn't say, and nothing here
  keeps it so. An author who wants to keep a maze saves its passages.
- **Once there are loops, should the entrance and exit still be as far apart as possible?** The spec
  only asks for that without loops, and it could take a search from every cell. In small mazes with
  loops, about one in eight has a pair that's farther apart.
- **Should `Layout.of` refuse a neighbor that isn't listed?** It takes one to be beyond the edge, so
  that a shape can be cut from a grid. So a misspelled name loses its border without warning.

## Rules that must always hold
1. Before loops are added, exactly one route joins any two cells.
2. A wall that I fixed stays shut and a passage that I fixed stays open, even after loops are added.
3. A passage only joins cells that touch.
4. My request is refused only if no maze could meet it, and I'm told which cells are responsible.
5. In a maze with no loops, no two cells are farther apart than the entrance and the exit.
6. The solution leads from the entrance to the exit through open passages, and no way is shorter.
7. Adding loops never shuts a passage, and never adds more loops than I allowed.

## Other rules
- A layout has from 1 to 2^30 cells, and at most 2^30 borders. One cell is a maze, with a solution of
  no steps.
- A pair may be given twice or either way round, and the order of the pairs doesn't change the maze.
- A cell that's said to touch itself is accepted, and that has no effect. A wall or a passage that's
  fixed between cells which don't touch is refused, since it's likely to be a slip.
- A layout that's in several parts is refused when it's carved, even with nothing fixed.
- A refusal gives one kind of reason. It names every case of that kind, but only one loop.
- The cells that are cut off are all but the largest part. Of equal parts, the one with the lowest
  cell counts as the largest.
- A refusal uses none of the random numbers.
- Cells that fixed passages join are carved as one, so backtracking may leave them by any border.
- A dead end is any cell with one passage, even the entrance or the exit.
- Dead ends are removed in a random order, so even a few loops are spread over the whole maze.
- A loop joins two dead ends where it can, so one fewer than `leave` may remain. A dead end stays if
  it has no wall that may be opened.
- Once there are loops, no cell is farther from the exit than the entrance is. Another two cells may
  be farther apart, but no more than twice as far.
- Neither the passage that you came in by nor one at the exit is a wrong turn.
- Asking for the place, the neighbors or a solution of a cell that doesn't exist is the caller's
  mistake, and panics. `is_open` and `touches` just answer false.
