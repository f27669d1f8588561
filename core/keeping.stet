// What new loops have to leave as it is: the solution, or nothing.

import ./layout { Cell }
import ./passages { Passages }
import ./shortcuts { Shortcuts }
import ./solution { Solution }
import ./uniqueness { has_no_new_way }

// Says which walls may be opened, and opens them, so that its caller needn't ask which case it is.
pub type Keeper = nothing | solution(Shortcuts)

pub spec fn Keeper.describes(self, passages: Passages) -> Bool {
  if self is :solution(shortcuts) { shortcuts.describes(passages) }
}

pub spec fn Keeper.kept(self) -> Solution? {
  if self is :solution(shortcuts) { shortcuts.solution } else { none }
}

pub spec fn Keeper.allows(self, a: Int, b: Int) -> Bool {
  if self is :solution(shortcuts) { shortcuts.shows_harmless(a, b) }
}

// Whether the new passages haven't spoiled what's kept.
pub spec fn Keeper.accepts(self, before: Passages, after: Passages) -> Bool {
  if @kept() is some(solution) { has_no_new_way(solution, before, after) }
}

pub fn Keeper.of(passages: Passages, solution: Solution) -> Keeper {
  claim result.kept() == solution and result.describes(passages)

  // A corridor's updates cost about the square of the margin, which is here as much as one survey.
  :solution(Shortcuts.of(passages, solution, passages.exits.size.isqrt()))
}

// Returns just those of `others` whose walls with `cell` may be opened.
pub fn Keeper.allowed_among(
  edit self,
  passages: Passages,
  cell: Cell,
  others: [Cell],
) -> List<Cell> {
  proved require @describes(passages)
  claim @kept() == (old self).kept() and @describes(passages)
  claim every other in result { others.has(other) and @allows(cell, other) }

  match edit self {
    :nothing => copy others
    :solution(shortcuts) => shortcuts.harmless_among(passages, cell, others)
  }
}

pub fn Keeper.open(edit self, edit passages: Passages, a: Cell, b: Cell) {
  proved require @describes(passages), @allows(a, b)
  claim passages.adds(old passages, a, b) and @accepts(old passages, passages)
  claim @kept() == (old self).kept() and @describes(passages)

  match edit self {
    :nothing => passages.open(a, b)
    :solution(shortcuts) => shortcuts.open(edit passages, a, b)
  }
}
