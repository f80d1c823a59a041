// A round earns up to three yuzu, for time in the best seat.
import ./ticks { ticks_a_second }

pub const seconds_needed: List<Int> = [10, 30, 50]

pub fn yuzu_for(score: Int) -> Size {
  seconds_needed.count(seconds => score >= seconds * ticks_a_second)
}

// The seconds that the next yuzu takes, or none if she has them all.
pub fn next_goal(score: Int) -> Int? { seconds_needed.get(yuzu_for(score)) }

expect [0, 299, 300, 899, 900, 1499, 1500, 2700].map(yuzu_for) == [0, 0, 1, 1, 2, 2, 3, 3]
expect next_goal(299) == 10 and next_goal(300) == 30 and next_goal(1500) is none
