import ./players { dash_to_best_seat, hold, swim_to }
import ./shore { middle }

test "following the hints wins the seat, until an elder comes back for it" {
  set_time_limit(120s)
  var round = Round(1)
  (vent, seat) = (round.pool.great_vent(), round.best_seat_place())
  expect hint(round) == :fill_wake
  swim_to(edit round, vent, 120.0)
  hold(edit round, vent, 20)
  expect hint(round) is :pass_by(:kenta) | :lead_away(:kenta)
  swim_to(edit round, seat + (middle - seat).with_length(110.0), 38.0)
  expect hint(round) == :lead_away(:kenta)
  swim_to(edit round, middle + (middle - seat) * 0.6, 38.0)
  expect hint(round) == :take_seat
  dash_to_best_seat(edit round)

  var later = List<Hint>()
  while round.youngster_has_best_seat() and not round.is_over() {
    round.advance(seat)
    if later.last() != hint(round) { later.push(hint(round)) }
  }

  holder = round.troop.monkeys[round.holder() else 0].character
  expect later.has(:enjoy) and later.any(it => it is :beware(_))
  expect later.last() == :turned_out(holder)
}
