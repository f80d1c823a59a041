// The player's best score in each spring of one kind that she has finished.
import json { Json }
import ./pool { SpringNumber }
import ./round { round_ticks }

pub type Score = Int where 0 <= it <= round_ticks

pub type Records { best_scores: Map<Int, Score> = Map() }
  // Nothing lowers or loses a record.
  claim every method {
    every spring, score in old @best_scores { (@best_scores.get(spring) else -1) >= score }
  }

pub Records is Json

pub fn Records.new() -> Records { Records {} }

pub fn Records.best(self, spring: Int) -> Score? { @best_scores.get(spring) }

// Returns true for her best here yet. A tie isn't that, and nor is a score of nothing.
pub fn Records.add(edit self, spring: SpringNumber, score: Score) -> Bool {
  claim result == (score > 0 and score > (old @best_scores.get(spring) else -1))
  claim @best(spring) == max(score, old @best(spring) else 0)
  claim every other: Int { other == spring or @best(other) == old @best(other) }

  record = @best(spring) else 0
  @best_scores[spring] = max(score, record)
  score > record
}

test "a worse round leaves the record alone" {
  var records = Records()
  for (spring, score) in [(3, 400), (3, 100), (5, 0)] { _ = records.add(spring, score) }
  expect [3, 4, 5].map(spring => records.best(spring)) == [400, none, 0]
}

test "only a score that beats the record in its own spring is her best yet" {
  var records = Records()
  rounds = [(3, 0), (3, 400), (3, 399), (3, 400), (3, 401), (5, 1)]
  expect rounds.map(((spring, score)) => records.add(spring, score))
    == [false, true, false, false, true, true]
}
