// What the claims about a tick say. None of this is run: `Round.advance` is proved to keep it.
import ./boulder { is_outside, is_safe_step }
import ./currents { calm_velocity }
import ./feeling { feel_alike }
import ./grid { Cell }
import ./pool { Pool }
import ./round { Round }
import ./swimming { is_beside }
import ./troop { Monkey, Troop }
import ./vector { Vector }
import ./water { Water }

// A monkey as her turn finds her, once her seniors have had theirs.
pub spec fn made_way(monkey: Monkey, seniors: [Monkey]) -> Monkey {
  is_turned_out = monkey.seat is not none and any senior in seniors { senior.seat == monkey.seat }
  if is_turned_out { Monkey { ..monkey, seat: none, ticks: 0 } } else { monkey }
}

// An elder once she has had her turn too.
pub spec fn after_turn(round: Round, who: Int, seniors: [Monkey]) -> Monkey {
  opaque

  require 0 <= who < round.troop.monkeys.size
  claim if result.seat is some(seat) {
    0 <= seat < round.pool.seats.size
      and is_beside(round.troop.monkeys[who], round.pool.seats[seat])
  }

  claim waited(round.troop.monkeys[who], result, seniors, round.pool)

  elder = made_way(round.troop.monkeys[who], seniors)
  wish = feeling.wish(elder, seniors, round.pool, round.water)
  current = calm_velocity(round.pool, grid.cell_at(elder.position))
  move = swimming.elder_move(elder, wish, round.pool.shore, round.pool.boulders, current)

  // She only tries a seat that she may have, so she's never refused and left as she was.
  prove if move is :sit(seat, place) {
    wish is some(spot)
      and spot.seat == seat
      and identical(spot.place, place)
      and is_beside(elder, place)
  }

  prove if move is :sit(seat, place) {
    0 <= seat < round.pool.seats.size
      and identical(place, round.pool.seats[seat])
      and elder.may_sit(seat, place, seniors)
  }

  elder.after(move, seniors, round.pool.boulders)
}

pub spec fn elders_took_turns(before: Round, after: Troop) -> Bool {
  after.monkeys.size == before.troop.monkeys.size and every who in 1..after.monkeys.size {
    identical(after.monkeys[who], after_turn(before, who, after.monkeys[who + 1..]))
  }
}

pub spec fn youngster_took_turn(before: Round, after: Troop, aim: Vector?) -> Bool {
  [was, ..] = before.troop.monkeys else return false
  [now, ..] = after.monkeys else return false
  elders = after.monkeys[1..]
  youngster = made_way(was, elders)
  current = before.currents.velocity(grid.cell_at(youngster.position))
  move = swimming.youngster_move(youngster, elders, aim, before.pool, before.water, current)
  identical(now, youngster.after(move, elders, before.pool.boulders))
}

pub spec fn keeps_ranks(before: Troop, after: Troop) -> Bool {
  after.monkeys.size == before.monkeys.size and every who, was in before.monkeys {
    after.monkeys[who].rank == was.rank and after.monkeys[who].character == was.character
  }
}

pub spec fn is_out_of_boulders(troop: Troop, pool: Pool) -> Bool {
  every monkey in troop.monkeys { is_outside(pool.boulders, monkey.position) }
}

pub spec fn crossed_no_boulder(before: Round, after: Troop) -> Bool {
  after.monkeys.size == before.troop.monkeys.size and every who, now in after.monkeys {
    is_safe_step(before.pool.boulders, before.troop.monkeys[who].position, now.position)
  }
}

// Whoever ends a tick in a seat began it beside that seat, so nobody is turned out from afar.
pub spec fn sat_from_beside(before: Round, after: Troop) -> Bool {
  after.monkeys.size == before.troop.monkeys.size and every who, now in after.monkeys {
    if now.seat is some(seat) {
      0 <= seat < before.pool.seats.size
        and is_beside(before.troop.monkeys[who], before.pool.seats[seat])
    }
  }
}

// Whoever climbs into a seat finds no senior at it, not even one who has just got up.
pub spec fn waited_for_seniors(before: Round, after: Troop) -> Bool {
  after.monkeys.size == before.troop.monkeys.size and every who, now in after.monkeys {
    waited(before.troop.monkeys[who], now, after.monkeys[who + 1..], before.pool)
  }
}

pub spec fn waited(was: Monkey, now: Monkey, seniors: [Monkey], pool: Pool) -> Bool {
  seat = now.seat else return true
  place = pool.seats.get(seat) else return false
  was.seat == seat or every senior in seniors { not is_beside(senior, place) }
}

// An elder who's settled in a seat has it after the tick too, unless a monkey of strictly higher
// rank now does, or she could feel warmer water than her own.
pub spec fn left_with_cause(before: Round, after: Troop) -> Bool {
  after.monkeys.size == before.troop.monkeys.size and every who in 1..after.monkeys.size {
    had_cause(before, before.troop.monkeys[who], after.monkeys[who], after.monkeys[who + 1..])
  }
}

pub spec fn had_cause(before: Round, was: Monkey, now: Monkey, seniors: [Monkey]) -> Bool {
  is_outranked = any senior in seniors { senior.seat == was.seat and senior.rank > was.rank }
  if is_settled(was, before.pool) {
    now.seat == was.seat or is_outranked or feels_warmer_water(was, before.pool, before.water)
  }
}

pub spec fn is_settled(monkey: Monkey, pool: Pool) -> Bool {
  seat = monkey.seat else return false
  feeling.feels_own_seat(monkey, pool) and is_beside(monkey, pool.seats[seat])
}

pub spec fn feels_warmer_water(monkey: Monkey, pool: Pool, water: Water) -> Bool {
  any cell: Cell {
    feeling.is_nearby(monkey, cell)
      and feeling.is_in_view(monkey, cell, pool.boulders)
      and water.at(cell) > water.at(grid.cell_at(monkey.position))
  }
}

// Take two rounds with the same pool, which agree on the elders from `who` up and on the warmth
// that's near them and in their view. Those elders end the tick alike in both, wherever their
// juniors are, however the player has stirred the currents, and however warm the rest of the water
// is.
pub proof fn juniors_and_far_water_move_no_elder(
  one: Round,
  one_after: Troop,
  other: Round,
  other_after: Troop,
  who: Int,
) {
  require elders_took_turns(one, one_after) and elders_took_turns(other, other_after)
  require identical(one.pool, other.pool)
  require 1 <= who <= one.troop.monkeys.size and one.troop.monkeys.size == other.troop.monkeys.size
  require every i in who..one.troop.monkeys.size {
    identical(one.troop.monkeys[i], other.troop.monkeys[i])
      and feel_alike(one.troop.monkeys[i], one.pool, one.water, other.water)
  }

  claim identical(one_after.monkeys[who..], other_after.monkeys[who..])
  decreases one.troop.monkeys.size - who

  if who < one.troop.monkeys.size {
    juniors_and_far_water_move_no_elder(one, one_after, other, other_after, who + 1)
    seniors = one_after.monkeys[who + 1..]
    elder = made_way(one.troop.monkeys[who], seniors)
    feeling.far_water_is_ignored(elder, seniors, one.pool, one.water, other.water)
    prove identical(after_turn(one, who, seniors), after_turn(other, who, seniors))
  }
}
