// Whatever can lie over the picture keeps to the side that's away from the best seat. Each side has
// a class in style.css, such as `at-top`.
import ./rules/grid
import ./rules/round { Round }
import ./rules/shore

pub type Side = top | bottom | left | right

// The hint and a finger's button lie along the picture's edges, so they go by the picture's middle.
pub fn hint(round: Round) -> Side {
  away_from(round.best_seat_place().y, grid.height / 2.0, (:top, :bottom))
}

pub fn finger_button(round: Round) -> Side {
  away_from(round.best_seat_place().x, grid.width / 2.0, (:left, :right))
}

// The start button has to leave room for the signs of both the best seat and the great vent. Those
// stand toward the pool's middle, so it goes by that, which is 6 units below the picture's.
pub fn start_button(round: Round) -> Side {
  between = (round.pool.great_vent() + round.best_seat_place()) / 2.0
  away_from(between.y, shore.middle.y, (:top, :bottom))
}

// `sides` are those before and after the middle line.
fn away_from(position: F64, middle_line: F64, sides: (Side, Side)) -> Side {
  if position > middle_line { sides.0 } else { sides.1 }
}

test "each keeps to the other side from the best seat" {
  (top_left, bottom_right) = (Round(1), Round(3))
  expect [hint(top_left), start_button(top_left), finger_button(top_left)]
    == [:bottom, :bottom, :right]
  expect [hint(bottom_right), start_button(bottom_right), finger_button(bottom_right)]
    == [:top, :top, :left]
}

// Spring 24's best seat is at y = 363, and in spring 58 it's 364 halfway to the great vent.
test "between the two middle lines, the hint is at the top and the start button at the bottom" {
  expect hint(Round(24)) == :top and start_button(Round(58)) == :bottom
}
