// Solves a maze again once walls have been opened, and decides whether its ends stay.

import ./distances {
  depth_limits_distances, is_within_depths, measures_walks, second_survey_reaches_all,
}
import ./doors { Doors }
import ./ends { is_far_apart, suggest }
import ./layout { Cell }
import ./passages { Passages }
import ./routes { are_mutually_farthest, is_within }
import ./solution { Solution, solve, solves }
import ./survey { Survey }
import ./uniqueness { has_no_new_way, route_stays }

// Returns the solution that takes an earlier one's place once loops have been added to the passages
// from `before`. Doors stay where they are, and so do the ends of a solution that the loops kept.
// So do other ends, unless a cell is now farther from one of them than the other is.
pub fn solve_again(
  earlier: Solution,
  doors: Doors,
  before: ProofOnly<Passages>,
  passages: Passages,
  is_kept: Bool = false,
) -> Solution {
  spec have_stayed = result.entrance == earlier.entrance and result.exit == earlier.exit

  proved require solves(earlier, before), passages.includes(before)
  proved require doors.are_given() or is_far_apart(earlier, before)
  proved require if is_kept { has_no_new_way(earlier, before, passages) }
  claim solves(result, passages)
  claim if doors.are_given() { have_stayed } else { is_far_apart(result, passages) }
  claim if is_kept { have_stayed and result.route == earlier.route }
  claim if are_mutually_farthest(passages, earlier.entrance, earlier.exit) { have_stayed }

  // No passage was shut, so every cell is still within reach of the old exit.
  prove if not doors.are_given() { is_far_apart(earlier, passages) } by {
    still_far_apart(earlier, before, passages)
  }

  survey = Survey.of(passages, earlier.exit)
  if doors.are_given() or is_kept {
    solution = solve(passages, survey, earlier.entrance)
    prove if is_kept { solution.route == earlier.route } by {
      route_stays(earlier, solution, before, passages)
    }

    return solution
  }

  proof measures_walks(survey, passages)
  if not ends_can_stay(passages, survey, earlier.entrance) { return suggest(passages, survey) }

  // No cell is farther from the exit than the entrance is, so the ends are still far apart.
  proof depth_limits_distances(survey, passages, survey.distances[earlier.entrance])
  solve(passages, survey, earlier.entrance)
}

// Whether no cell is farther from the entrance, or from the survey's goal, than those two are from
// each other.
fn ends_can_stay(passages: Passages, to_exit: Survey, entrance: Cell) -> Bool {
  proved require to_exit.describes(passages), to_exit.reaches_all()
  require passages.has_cell(entrance)
  claim if result {
    every distance in to_exit.distances { distance <= to_exit.distances[entrance] }
  }

  claim if are_mutually_farthest(passages, entrance, to_exit.goal) { result }

  proof measures_walks(to_exit, passages)
  prove is_within(passages, entrance, to_exit.goal, to_exit.distances[entrance])
  if not to_exit.has_none_beyond(entrance) { return false }

  to_entrance = Survey.of(passages, entrance)
  proof second_survey_reaches_all(to_exit, to_entrance, passages)
  proof measures_walks(to_entrance, passages)
  proof is_within_depths(
    to_entrance,
    passages,
    entrance,
    to_exit.goal,
    to_entrance.distances[to_exit.goal],
  )
  to_entrance.has_none_beyond(to_exit.goal)
}

// More passages put no cell farther from another.
proof fn still_far_apart(solution: Solution, before: Passages, after: Passages) {
  require is_far_apart(solution, before), after.includes(before)
  claim is_far_apart(solution, after)
}
