// The player's best score in each spring that she has finished.
import json { Json }
import ./pool { SpringNumber }
import ./round { round_ticks }

pub type Score = Int where 0 <= it <= round_ticks

pub type Records { best_scores: Map<Int, Score> = Map() }
pub Records is Json

pub fn Records.new() -> Records { Records {} }

pub fn Records.best(self, spring: Int) -> Score? { @best_scores.get(spring) }

pub fn Records.add(edit self, spring: SpringNumber, score: Score) {
  claim @best(spring) == max(score, old @best(spring) else 0)
  claim every other: Int { other == spring or @best(other) == old @best(other) }

  @best_scores[spring] = max(score, @best(spring) else 0)
}

test "a worse round leaves the record alone" {
  var records = Records()
  for (spring, score) in [(3, 400), (3, 100), (5, 0)] { records.add(spring, score) }
  expect [3, 4, 5].map(spring => records.best(spring)) == [400, none, 0]
}
