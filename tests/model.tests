// Small requests, and slow, plain answers to questions about them. It's written from the spec, and
// uses none of the package's logic.

import mazes { Doors, Fixed, Layout, Pair, Refusal, Solution }
import random { Rng }

pub type Border = apart | free | wall | passage

pub data Request {
  cell_count: Int,
  touching: List<Pair> = [],
  fixed: Fixed = Fixed {},
  doors: Doors = Doors {},
}

// `borders` describes the pairs (0, 1), (0, 2), (1, 2), (0, 3) and so on. Any others are free.
pub fn Request.new(cell_count: Int, borders: [Border]) -> Request {
  var request = Request { cell_count }, position = 0
  for b in 0..cell_count {
    for a in 0..b {
      border = borders.get(position) else Border.free
      if border != :apart { request.touching.push((a, b)) }
      if border == :wall { request.fixed.walls.push((b, a)) }
      if border == :passage { request.fixed.passages.push((b, a)) }
      position += 1
    }
  }

  request
}

// Returns all 4,096 requests on four cells.
pub fn tiny_requests() -> List<Request> {
  List.filled_by(4_096, code => {
    Request.new(4, List.filled_by(6, digit => Border.all[(code >> (2 * digit)) & 3]))
  })
}

// A request that's generated. Its borders are mostly apart or free, so that most have a maze, and
// those have few enough routes to list.
pub data Sketch { seed: u32, cell_count: u8 } where 1 <= cell_count <= 10

pub fn Sketch.request(self) -> Request {
  var rng = random.new(@seed)
  odds: List<Border> = [
    :apart,
    :apart,
    :apart,
    :apart,
    :apart,
    :free,
    :free,
    :free,
    :wall,
    :passage,
  ]
  Request.new(@cell_count, List.filled_by(45, _ => odds[rng.below(odds.size)]))
}

// Each list is left out, or has a few cells in any order, perhaps with repeats.
pub fn draw_doors(cell_count: Int, edit rng: Rng) -> Doors {
  Doors { entrances: draw_cells(cell_count, edit rng), exits: draw_cells(cell_count, edit rng) }
}

fn draw_cells(cell_count: Int, edit rng: Rng) -> List<Int>? {
  if rng.chance(0.3) { return none }
  List.filled_by(rng.between(1, cell_count), _ => rng.below(cell_count))
}

pub fn Request.has_doors(self) -> Bool { @doors != Doors {} }

// Tries every allowed pair in ascending order, and returns the first of those that are farthest
// apart.
pub fn Request.best_doors(self, passages: [Pair]) -> (Int, Int) {
  var best = (0, 0), most_steps = -1
  for entrance in 0..@cell_count {
    if @doors.entrances is some(cells) and not cells.has(entrance) { continue }
    for exit in 0..@cell_count {
      if @doors.exits is some(cells) and not cells.has(exit) { continue }
      steps = distance(passages, entrance, exit)
      if steps > most_steps {
        best = (entrance, exit)
        most_steps = steps
      }
    }
  }

  best
}

pub fn Request.layout(self) -> Layout { Layout.new(@cell_count, @touching) }

// Returns the borders that aren't fixed walls.
pub fn Request.free_borders(self) -> List<Pair> {
  @touching.filter(((a, b)) => not joins(@fixed.walls, a, b))
}

// Returns the walls that a room should open, in ascending order.
pub fn Request.walls_in_room(self, passages: [Pair], room: [Int]) -> List<Pair> {
  var walls = List<Pair>()
  for a in 0..@cell_count {
    for b in a + 1..@cell_count {
      if not room.has(a) or not room.has(b) or not joins(@touching, a, b) { continue }
      if not joins(passages, a, b) and not joins(@fixed.walls, a, b) { walls.push((a, b)) }
    }
  }

  walls
}

pub fn joins(pairs: [Pair], a: Int, b: Int) -> Bool { pairs.has((a, b)) or pairs.has((b, a)) }

// Returns each pair once with its lower cell first, in ascending order.
pub fn tidy(pairs: [Pair]) -> List<Pair> {
  Set.of(pairs.map(((a, b)) => (min(a, b), max(a, b)))).keys().sorted()
}

fn cells_in(pairs: [Pair]) -> List<Int> {
  Set.of(pairs.flat_map(((a, b)) => [a, b])).keys().sorted()
}

// Returns the first reason to refuse a request's cells and pairs, and the cells behind it.
pub fn find_slip(request: Request) -> (Refusal, List<Int>)? {
  (walls, passages) = (tidy(request.fixed.walls), tidy(request.fixed.passages))
  doors = (request.doors.entrances else []) + (request.doors.exits else [])
  named = cells_in(walls + passages + doors.map(cell => (cell, cell)))
  unknown = named.filter(cell => not 0 <= cell < request.cell_count)
  apart = tidy(walls + passages).filter(((a, b)) => not joins(request.touching, a, b))
  both = walls.filter(wall => passages.has(wall))
  if not unknown.is_empty() { return (:unknown_cells(unknown), unknown) }
  if not apart.is_empty() { return (:not_touching(apart), cells_in(apart)) }
  if not both.is_empty() { return (:wall_and_passage(both), cells_in(both)) }
  none
}

// Returns every way from one cell to another that visits no cell twice.
pub fn routes(passages: [Pair], from: Int, to: Int) -> List<List<Int>> {
  var found = List<List<Int>>(), begun: List<List<Int>> = [[from]]
  while begun.pop() is some(route) {
    last = route[route.size - 1]
    if last == to {
      found.push(route)
      continue
    }

    for (a, b) in passages {
      if a == last and not route.has(b) { begun.push(route + [b]) }
      if b == last and not route.has(a) { begun.push(route + [a]) }
    }
  }

  found
}

// Whether these passages are a loopless maze that meets the request.
pub fn Request.is_met_by(self, passages: [Pair]) -> Bool {
  @is_respected_by(passages) and every a in 0..@cell_count {
    every b in 0..a { routes(passages, a, b).size == 1 }
  }
}

// A wall can only stand between cells that touch.
pub fn Request.is_respected_by(self, passages: [Pair]) -> Bool {
  passages.all(((a, b)) => joins(@touching, a, b) and not joins(@fixed.walls, a, b))
    and @fixed.walls.all(((a, b)) => joins(@touching, a, b))
    and @fixed.passages.all(((a, b)) => joins(passages, a, b))
}

// Tries every set of passages, and returns those that meet the request.
pub fn Request.mazes(self) -> List<List<Pair>> {
  var choices: List<List<Pair>> = [[]]
  for pair in @touching { choices = choices + choices.map(choice => choice + [pair]) }
  choices.filter(choice => @is_met_by(choice))
}

pub fn Request.can_be_met(self) -> Bool { not @mazes().is_empty() }

// Returns the cells that these passages lead to from a cell, and that cell, in ascending order.
pub fn reachable(passages: [Pair], from: Int) -> List<Int> {
  var cells: List<Int> = [from]
  while passages.first_where(((a, b)) => cells.has(a) != cells.has(b)) is some((a, b)) {
    cells.push(if cells.has(a) { b } else { a })
  }

  cells.sorted()
}

// Returns the fewest steps from one cell to another.
pub fn distance(passages: [Pair], from: Int, to: Int) -> Int {
  fewest_cells = routes(passages, from, to).map(route => route.size).min() else panic("no route")
  fewest_cells - 1
}

// Returns every way between a solution's ends that's as short as it is, or shorter.
pub fn short_ways(passages: [Pair], solution: Solution) -> List<List<Int>> {
  ways = routes(passages, solution.entrance, solution.exit)
  ways.filter(way => way.size <= solution.route.size).sorted()
}

// Whether opening this wall would give another of those.
pub fn would_spoil(passages: [Pair], wall: Pair, solution: Solution) -> Bool {
  short_ways(passages + [wall], solution) != short_ways(passages, solution)
}

// Whether some cell is farther from one of a solution's ends than the other end is.
pub fn is_outdone(passages: [Pair], cell_count: Int, solution: Solution) -> Bool {
  steps = distance(passages, solution.entrance, solution.exit)
  any cell in 0..cell_count {
    distance(passages, cell, solution.entrance) > steps
      or distance(passages, cell, solution.exit) > steps
  }
}

pub fn dead_ends(passages: [Pair], cell_count: Int) -> List<Int> {
  cells = List.filled_by(cell_count, cell => cell)
  cells.filter(cell => passages.count(((a, b)) => a == cell or b == cell) == 1)
}
