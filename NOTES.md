# Notes

## Open questions about the spec
- **Must the entrance and exit be on the maze's edge?** The spec only asks that they be as far apart
  as possible, and cells that an author supplies have no edge. So either may be in the middle. An
  author who wants doors in the outer wall picks two cells, and asks for the solution between them.
- **What if the fixed passages form a loop?** They can't all stay open while exactly one route joins
  any two cells, so the request is refused, even if the author meant to add loops later.
- **What is a wrong turn once there are loops?** Here it's a passage that brings you no nearer to the
  exit. One that begins another route, just as short as the solution, isn't wrong.

## Rules that must always hold
1. Before loops are added, exactly one route joins any two cells.
2. A wall that I fixed stays shut and a passage that I fixed stays open, even after loops are added.
3. A passage only joins cells that touch.
4. My request is refused only if no maze could meet it, and I'm told which cells are responsible.
5. In a maze with no loops, no two cells are farther apart than the entrance and the exit.
6. The solution leads from the entrance to the exit through open passages, and no way is shorter.
7. Adding loops never shuts a passage, and never adds more loops than I allowed.
