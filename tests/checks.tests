// Checks that several files of tests share. Each compares what the package did with the model.

import mazes { CutOff, Maze, Pair, Refusal, Solution }
import random { Rng }
import ./model {
  Request, dead_ends, distance, find_slip, is_outdone, joins, reachable, routes, short_ways, tidy,
  would_spoil,
}

// Checks that a refusal gives the first reason that applies, and names just the cells behind it.
pub fn check_refusal(request: Request, refusal: Refusal) {
  passages = tidy(request.fixed.passages)
  if find_slip(request) is some((slip, cells)) {
    expect refusal == slip and refusal.cells() == cells
  } else if passages.any(((a, b)) => routes(passages, a, b).size > 1) {
    check_loop(request, refusal)
  } else if reachable(request.free_borders(), 0).size < request.cell_count {
    check_cut_off(request, refusal)
  } else if request.doors.entrances is some([]) {
    expect refusal == :no_entrance and refusal.cells() == []
  } else {
    expect request.doors.exits is some([]) and refusal == :no_exit and refusal.cells() == []
  }
}

fn check_loop(request: Request, refusal: Refusal) {
  :passage_loop(cells) = refusal else panic("the passages form a loop, but {refusal}")
  expect cells.size >= 3 and Set.of(cells).size == cells.size and refusal.cells() == cells.sorted()
  for at, cell in cells {
    expect joins(request.fixed.passages, cell, cells[(at + 1) % cells.size])
  }
}

pub fn check_cut_off(request: Request, refusal: Refusal) {
  parts = List.filled_by(request.cell_count, cell => reachable(request.free_borders(), cell))
  largest = parts.sorted_by(part => (-part.size, part[0]))[0]
  cells = List.filled_by(request.cell_count, cell => cell).filter(cell => not largest.has(cell))
  walls = tidy(request.fixed.walls).filter(((a, b)) => parts[a] != parts[b])
  expect not cells.is_empty()
  expect refusal == :cut_off(CutOff { cells, walls }) and refusal.cells() == cells
}

// Checks that a solution is a shortest route, whose every step goes to the lowest cell that's
// nearer the exit, and counts its wrong turns again.
pub fn check_solution(passages: [Pair], cell_count: Int, solution: Solution) {
  route = solution.route
  expect routes(passages, solution.entrance, solution.exit).has(route)
  expect solution.steps() == distance(passages, solution.entrance, solution.exit)

  var wrong_turns = List.filled(route.size, 0)
  for at in 0..route.size - 1 {
    for other in 0..cell_count {
      if not joins(passages, route[at], other) or route[..at].has(other) { continue }
      if at + 1 + distance(passages, other, solution.exit) > solution.steps() {
        wrong_turns[at] += 1
      } else {
        expect route[at + 1] <= other
      }
    }
  }

  expect solution.wrong_turns == wrong_turns and solution.difficulty() == wrong_turns.sum()
}

pub type Few = Int where 0 <= it <= 4

// The arguments for one call of `remove_dead_ends`.
pub data Round { max_loops: Few, leave: Few, keep_solution: Bool }

pub fn remove_and_check(request: Request, edit maze: Maze, round: Round, edit rng: Rng) {
  before = copy maze
  added = maze.remove_dead_ends(edit rng, round.max_loops, round.leave, round.keep_solution)
  passages = maze.passages()
  left = dead_ends(passages, request.cell_count)

  expect request.is_respected_by(passages)
  expect before.passages().all(passage => passages.has(passage))
  expect added <= round.max_loops and passages.size == before.passages().size + added
  expect maze.loop_count == passages.size - (request.cell_count - 1)
  expect maze.dead_ends() == left

  // Each loop removed a dead end, and the last of them was needed.
  expect left.size <= before.dead_ends().size - added
  if before.dead_ends().size <= round.leave { expect added == 0 }
  if added > 0 { expect left.size >= round.leave - 1 }

  // It only stops short of both limits if no dead end has a wall that may be opened.
  if added < round.max_loops and left.size > round.leave {
    for (a, b) in maze.walls() {
      if not left.has(a) and not left.has(b) { continue }
      expect joins(request.fixed.walls, a, b)
        or (round.keep_solution and would_spoil(passages, (a, b), before.solution))
    }
  }

  check_new_solution(request, before, maze, round.keep_solution)
  for cell in 0..request.cell_count {
    check_solution(passages, request.cell_count, maze.solve_between(cell, 0))
  }
}

pub fn open_and_check(request: Request, edit maze: Maze, room: [Int]) {
  before = copy maze
  opened = maze.open_room(room)
  passages = maze.passages()

  expect opened == request.walls_in_room(before.passages(), room)
  expect passages == (before.passages() + opened).sorted() and request.is_respected_by(passages)
  expect maze.loop_count == before.loop_count + opened.size
  expect maze.dead_ends() == dead_ends(passages, request.cell_count)
  check_new_solution(request, before, maze, is_kept: false)
}

// Checks what became of the solution and its ends in a call that may have opened walls.
fn check_new_solution(request: Request, before: Maze, after: Maze, is_kept: Bool) {
  (passages, earlier, solution) = (after.passages(), before.solution, after.solution)
  check_solution(passages, request.cell_count, solution)
  expect solution.steps() >= distance(passages, earlier.entrance, earlier.exit)

  have_moved = (solution.entrance, solution.exit) != (earlier.entrance, earlier.exit)
  if passages == before.passages() {
    expect solution == earlier
  } else if is_kept {
    expect solution.route == earlier.route
    expect short_ways(passages, solution) == short_ways(before.passages(), earlier)
  } else if not request.has_doors() {
    expect have_moved == is_outdone(passages, request.cell_count, earlier)
  }

  if request.has_doors() {
    expect not have_moved
  } else {
    for cell in 0..request.cell_count {
      expect distance(passages, cell, solution.exit) <= solution.steps()
    }
  }
}
