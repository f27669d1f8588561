// Compares how often each outcome came up with how often it should.

import mazes { Pair }

// An outcome is a list of passages, in ascending order.
pub type Odds = Map<List<Pair>, F64>
pub type Tally = Map<List<Pair>, Int>

// Whether just the possible outcomes came up, each within five standard deviations of its share. A
// fair tally passes with nearly any seed, so there's no need to look for a lucky one.
pub fn fits(tally: Tally, odds: Odds) -> Bool {
  tries = F64(tally.values().sum())
  tally.keys().sorted() == odds.keys().sorted() and odds.all((outcome, chance) => {
    (F64(tally[outcome]) - tries * chance).abs() <= 5.0 * (tries * chance * (1.0 - chance)).sqrt()
  })
}

pub fn even_odds(outcomes: [List<Pair>]) -> Odds {
  Map.of(outcomes, outcome => (outcome.sorted(), 1.0 / F64(outcomes.size)))
}
