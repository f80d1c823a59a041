import ./players { dash_to_best_seat, hold, swim_to }
import ./pool { Kind, Pool }
import ./round { staged }
import ./shore { middle }
import ./snowmelt { water_with_full_wake }
import ./troop { Troop }
import ./vector { Vector }
import ./warmth

test "following the hints wins the seat, until an elder comes back for it" {
  set_time_limit(120s)
  var round = Round(1)
  (vent, seat) = (round.pool.great_vent(), round.best_seat_place())
  expect hint(round) == :fill_wake
  swim_to(edit round, vent, 120.0)
  hold(edit round, vent, 20)
  expect hint(round) is :pass_by(:kenta) | :lead_away(:kenta)
  swim_to(edit round, seat + (middle - seat).with_length(110.0), 38.0)
  expect hint(round) == :lead_away(:kenta)
  swim_to(edit round, middle + (middle - seat) * 0.6, 38.0)
  expect hint(round) == :take_seat
  dash_to_best_seat(edit round)

  var later = List<Hint>()
  while round.youngster_has_best_seat() and not round.is_over() {
    round.advance(seat)
    if later.last() != hint(round) { later.push(hint(round)) }
  }

  holder = round.troop.monkeys[round.holder() else 0].character
  expect later.has(:enjoy) and later.any(it => it is :beware(_))
  expect later.last() == :turned_out(holder)
}

test "the hint doesn't call the seat free while an elder who has got up is still at it" {
  (distance, expected) = each((20.0, Hint.lead_away(:kenta)), (40.0, Hint.take_seat))
  start = Round(1)
  var troop = copy start.troop
  place = start.best_seat_place() + Vector { x: distance }
  troop.make(troop.monkeys.size - 1, :swim(place, Vector {}), boulders: [])
  round = staged(start.pool, start.water, troop)
  expect hint(round) == expected
}

test "with an elder in the water, the hint leads clear of the snowmelt only in the mountains" {
  (kind, words) = each(
    (Kind.mountain, "Hana is in the water. Lead the way, clear of the snowmelt."),
    (Kind.valley, "Hana is in the water. Lead the way across the pool."),
  )
  spring = Pool(1, kind: kind)
  seat = spring.seat_by_great_vent()
  var water = water_with_full_wake(middle), troop = Troop()
  while water.wake > 80_000 { water.stir(middle, 0.1) }
  troop.join(:mame, middle)
  troop.join(:hana, seat + (middle - seat).with_length(80.0))
  round = staged(spring, water, troop)
  expect round.holder() is none and round.chill() == 0.0
  expect warmth.degrees(round.water.wake).round() == 42.0
  expect hint(round).words() == words
}
