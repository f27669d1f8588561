// Carves mazes through any set of adjoining cells.

pub module

import random { Rng }
import ./core/carving { carve_passages }
import ./core/counting { count_open, count_tells_tree }
import ./core/distances { measures_walks }
import ./core/doors as door_lists
import ./core/ends { is_best_pair, is_far_apart, suggest, suggest_among }
import ./core/fixed as fixing
import ./core/impossible { is_impossible, meets }
import ./core/keeping { Keeper }
import ./core/layout as layouts { is_ascending, lists }
import ./core/loops { open_dead_ends }
import ./core/parts { find_cut_off }
import ./core/passages { Passages }
import ./core/reasons { explains, explains_saved }
import ./core/refusals
import ./core/revising { solve_again }
import ./core/rooms { open_walls_among }
import ./core/routes { are_mutually_farthest, is_longest, is_perfect, is_within }
import ./core/shapes
import ./core/slips { refuse_slips, unknown_among }
import ./core/solution as solving { solve, solves }
import ./core/styles
import ./core/survey { Survey }
import ./core/tidying { tidy }
import ./core/trees { tree_is_perfect }
import ./core/uniqueness { has_no_new_way }

pub type Cell = layouts.Cell
pub type Pair = layouts.Pair
pub type Layout = layouts.Layout
pub type LayoutError = layouts.LayoutError
pub type Grid = shapes.Grid
pub type Circle = shapes.Circle
pub type Style = styles.Style
pub type Fixed = fixing.Fixed
pub type Doors = door_lists.Doors
pub type Refusal = refusals.Refusal
pub type CutOff = refusals.CutOff
pub type Solution = solving.Solution

pub type Maze {
  pub readonly layout: Layout,
  pub readonly fixed: Fixed,
  pub readonly doors: Doors,
  // The suggested entrance and exit, and the way between them.
  pub readonly solution: Solution,
  pub readonly loop_count: Size = 0,
  open: Passages,
}
  claim @open.exits.size == @layout.cell_count
  // Fixed walls are borders that are shut, and fixed passages are open.
  claim every (a, b) in @fixed.walls { lists(@layout.borders, a, b) and not @open.joins(a, b) }
  claim every (a, b) in @fixed.passages { @open.joins(a, b) }
  // A passage only joins cells that touch.
  claim @open.fit(@layout)
  // Before loops are added, exactly one route joins any two cells.
  claim if @loop_count == 0 { is_perfect(@open) }
  // Each loop is one passage more than it takes to join the cells.
  claim count_open(@layout, @open) == @layout.cell_count - 1 + @loop_count
  // The solution is the lowest of the shortest routes from the entrance to the exit, with its wrong
  // turns. The passages and the ends allow just one, as `solution_is_unique` shows.
  claim solves(@solution, @open)
  // The entrance and exit are allowed, and before loops are added no allowed pair is farther apart.
  claim @doors.allow(@solution.entrance, @solution.exit)
  claim if @loop_count == 0 and @doors.are_given() { is_best_pair(@solution, @open, @doors) }
  claim if @loop_count == 0 and not @doors.are_given() { is_longest(@open, @solution.route) }
  // With no doors, they're at least half as far apart as possible even with loops.
  claim if not @doors.are_given() { is_far_apart(@solution, @open) }
  // No change moves or swaps the ends, unless it leaves a cell farther from one than the other is.
  claim every pub method {
    if are_mutually_farthest(@open, old @solution.entrance, old @solution.exit) {
      @solution.entrance == old @solution.entrance and @solution.exit == old @solution.exit
    }
  }

// Carves a maze in which exactly one route joins any two cells. The same request and random numbers
// give the same maze, and a refusal uses none of the numbers. Doors only decide where the entrance
// and the exit are, and don't change the passages.
pub fn carve(
  layout: Layout,
  style: Style,
  edit rng: Rng,
  fixed: Fixed = Fixed {},
  doors: Doors = Doors {},
) -> Maze fails Refusal {
  claim if succeeds {
    result.layout == layout
      and result.fixed == fixed
      and result.doors == doors
      and result.loop_count == 0
  }

  claim if succeeds {
    meets(result.open, layout, fixed) and doors.fit(layout)
  } else {
    is_impossible(layout, fixed, doors)
  }

  claim if fails refusal {
    explains(refusal, layout, fixed, doors) and identical(rng, old rng)
  }

  fixed.check(layout, doors)
  open = carve_passages(layout, style, fixed, edit rng)

  // The styles aren't proved, so what they made is checked. The proofs start from this check.
  survey = Survey.of(open, 0)
  if not survey.reaches_all() or not survey.uses_all(open) {
    panic("carving left a cell out, or made a loop")
  }

  proof tree_is_perfect(survey, open)
  proof count_tells_tree(layout, survey, open)
  solution = if doors.are_given() {
    suggest_among(doors, open, survey)
  } else {
    suggest(open, survey)
  }

  Maze { layout, fixed, doors, solution, open }
}

// Brings back a maze that was saved, with just these passages and ends. The pairs may be in any
// order, with repeats. Each passage beyond those needed to join the cells is a loop. The two ends
// are the maze's doors, and `walls` are fixed, so later loops and rooms leave them as they are.
//
// It's refused as `carve` would refuse it with every border fixed, except that loops are allowed.
pub fn restore(
  layout: Layout,
  passages: [Pair],
  entrance: Cell,
  exit: Cell,
  walls: [Pair] = [],
) -> Maze fails Refusal {
  spec ends = Doors { entrances: [entrance], exits: [exit] }

  claim if succeeds {
    result.layout == layout
      and result.fixed == Fixed { walls }
      and result.doors == ends
      and result.solution.entrance == entrance
      and result.solution.exit == exit
  }

  claim if succeeds {
    every a: Cell {
      every b: Cell { result.open.joins(a, b) == lists(passages, a, b) }
    }
  }

  claim if succeeds {
    every cell in 0..layout.cell_count {
      any steps: Int { is_within(result.open, cell, exit, steps) }
    }
  }

  claim if fails refusal { explains_saved(refusal, layout, walls, passages, ends) }

  doors = Doors { entrances: [entrance], exits: [exit] }
  refuse_slips(layout, tidy(walls), tidy(passages), doors)
  open = Passages.of(layout.cell_count, passages)
  survey = Survey.of(open, exit)
  if not survey.reaches_all() {
    shut = layout.borders.filter(((a, b)) => not open.is_open(a, b))
    cut_off = find_cut_off(layout, shut) else panic("no cell is cut off")
    fail :cut_off(cut_off)
  }

  loop_count = layout.borders.count(((a, b)) => open.is_open(a, b)) - (layout.cell_count - 1)
  solution = solve(open, survey, entrance)

  proof measures_walks(survey, open)
  prove every cell in 0..layout.cell_count { is_within(open, cell, exit, survey.distances[cell]) }

  // With no loops it's a tree, and its doors allow just the one route.
  proof count_tells_tree(layout, survey, open)
  prove if loop_count == 0 { is_perfect(open) and is_best_pair(solution, open, doors) } by {
    tree_is_perfect(survey, open)
  }

  Maze { layout, fixed: Fixed { walls }, doors, solution, loop_count, open }
}

// Opens walls at dead ends, in a random order. Each adds one loop, and this returns how many it
// added. It stops after `max_loops`, or once no more than `leave` dead ends are left. A dead end
// stays if it has no wall that may be opened.
//
// A loop may be a shortcut between the entrance and the exit. If the maze has doors, they stay
// where they are, however near each other that leaves them.
//
// With no doors, it suggests new ends, but only if it adds loops and some cell is then farther from
// one end than the other is. Such a maze never has a cell that's farther from the exit than the
// entrance is, but another two may be farther apart.
//
// With `keep_solution`, the entrance, the exit and the route all stay as they are. A wall may then
// be opened only if it gives no new way between them that's as short as the route, or shorter.
pub fn Maze.remove_dead_ends(
  edit self,
  edit rng: Rng,
  max_loops: Size = layouts.max_size,
  leave: Size = 0,
  keep_solution: Bool = false,
) -> Size {
  claim @layout == old @layout and @fixed == old @fixed and @doors == old @doors
  claim if @doors.are_given() or keep_solution {
    @solution.entrance == old @solution.entrance and @solution.exit == old @solution.exit
  }

  claim if keep_solution {
    @solution.route == old @solution.route and has_no_new_way(@solution, (old self).open, @open)
  }

  claim result <= max_loops and @loop_count == old @loop_count + result
  claim @passages().size == (old self).passages().size + result
  claim @open.includes((old self).open)

  keeper = if keep_solution { Keeper.of(@open, @solution) } else { Keeper.nothing }
  added = open_dead_ends(edit @open, @layout, @fixed, max_loops, leave, keeper, edit rng)
  if added > 0 {
    @loop_count += added
    @solution = solve_again(@solution, @doors, proof_only((old self).open), @open, keep_solution)
  }

  added
}

// Opens the walls between any two of these cells, and returns those walls in ascending order. Each
// adds one loop. A fixed wall stays shut, even inside a room. The cells may be in any order, with
// repeats, and needn't be in one piece. If any are unknown, it fails and changes nothing.
//
// If it opens any walls, the solution follows as it does when `remove_dead_ends` doesn't keep it.
pub fn Maze.open_room(edit self, cells: [Cell]) -> List<Pair> fails Refusal {
  claim @layout == old @layout and @fixed == old @fixed and @doors == old @doors
  claim if @doors.are_given() {
    @solution.entrance == old @solution.entrance and @solution.exit == old @solution.exit
  }

  // It's refused just if it has unknown cells, and it names all of those.
  claim fails == cells.any(cell => not @layout.has(cell))
  claim if fails refusal {
    refusal is :unknown_cells(named) and every cell: Cell {
      named.has(cell) == (cells.has(cell) and not @layout.has(cell))
    }
  }

  claim if fails or result.is_empty() { identical(self, old self) }

  // No passage is shut, and a border only changes if both of its cells are in the room.
  claim @open.includes((old self).open)
  claim every a: Cell {
    every b: Cell {
      if @open.joins(a, b) and not (old self).open.joins(a, b) { cells.has(a) and cells.has(b) }
    }
  }

  // The only walls that are left inside the room are fixed ones.
  claim if succeeds {
    every (a, b) in @layout.borders {
      if cells.has(a) and cells.has(b) { @open.joins(a, b) or lists(@fixed.walls, a, b) }
    }
  }

  // It returns just the new passages, once each, and each of them is a loop.
  claim if succeeds {
    @loop_count == old @loop_count + result.size
      and is_ascending(result)
      and every (a, b) in result { a < b }
  }

  claim if succeeds {
    every a: Cell {
      every b: Cell {
        lists(result, a, b) == (@open.joins(a, b) and not (old self).open.joins(a, b))
      }
    }
  }

  unknown = unknown_among(@layout, cells)
  if not unknown.is_empty() { fail :unknown_cells(unknown) }

  opened = open_walls_among(edit @open, @layout, @fixed, cells)
  if not opened.is_empty() {
    @loop_count += opened.size
    @solution = solve_again(@solution, @doors, proof_only((old self).open), @open)
  }

  opened
}

// Whether a passage joins two cells. None leads to a cell that the layout doesn't have.
pub fn Maze.is_open(self, a: Cell, b: Cell) -> Bool {
  claim result == @open.joins(a, b)

  @open.is_open(a, b)
}

// Returns the cells that are one step from this one, in no particular order.
pub fn Maze.neighbors(self, cell: Cell) -> [Cell] {
  require @layout.has(cell)
  claim every other: Cell { result.has(other) == @open.joins(cell, other) }

  @open.exits[cell]
}

// Returns the borders that are open, in ascending order.
pub fn Maze.passages(self) -> List<Pair> {
  claim result.size == @layout.cell_count - 1 + @loop_count and is_ascending(result)
  claim every a: Cell {
    every b: Cell { lists(result, a, b) == @open.joins(a, b) }
  }

  @layout.borders.filter(((a, b)) => @is_open(a, b))
}

// Returns the borders that are shut, in ascending order.
pub fn Maze.walls(self) -> List<Pair> {
  claim is_ascending(result)
  claim every a: Cell {
    every b: Cell {
      lists(result, a, b) == (lists(@layout.borders, a, b) and not @open.joins(a, b))
    }
  }

  @layout.borders.filter(((a, b)) => not @is_open(a, b))
}

// Returns the cells that have just one passage, in ascending order. The entrance and exit count
// too.
pub fn Maze.dead_ends(self) -> List<Cell> { @open.dead_ends() }

// Returns a shortest way between an entrance and an exit of the author's own choosing.
pub fn Maze.solve_between(self, entrance: Cell, exit: Cell) -> Solution {
  require @layout.has(entrance), @layout.has(exit)
  claim result.entrance == entrance and result.exit == exit and solves(result, @open)

  solve(@open, Survey.of(@open, exit), entrance)
}
