// What the rules give when the rest of a round is played out with nobody leading her, as in a soak.
import ./award
import ./diary { Spell }
import ./players { attentive_aims, suited_aims }
import ./round { Round, round_ticks, youngster_index }
import ./vector { Vector }
import ../wording

fn follow(edit round: Round, aims: [Vector]) {
  for aim in aims { round.advance(aim) }
}

fn soak(edit round: Round) {
  while not round.is_over() { round.advance(none) }
}

fn her_spells(round: Round) -> List<Spell> {
  round.diary.spells().filter(it => it.holder == youngster_index)
}

test "a soak from tick 600 of mountain spring 2 ends just as waiting there would" {
  set_time_limit(120s)
  var round = Round(2, kind: :mountain)
  follow(edit round, suited_aims()[..600])
  expect round.youngster_has_best_seat() and round.score() == 260

  var waited = copy round
  players.hold(edit waited, round.best_seat_place(), 2100)
  soak(edit round)
  expect round.score() == 260 + 2100 and round.diary == waited.diary
  expect wording.seconds(round.score()) == "78.6 s" and award.yuzu_for(round.score()) == 3
  expect wording.degrees(round.mean_warmth(round.best_seat)) == "40.3°"
}

test "a soak in her third spell of valley spring 1 runs that spell to the round's end" {
  set_time_limit(120s)
  var round = Round(1)
  follow(edit round, attentive_aims(1)[..2400])
  expect round.youngster_has_best_seat() and round.score() == 1348 and her_spells(round).size == 3
  soak(edit round)
  spells = her_spells(round)
  expect wording.seconds(round.score()) == "54.9 s"
  expect spells.size == 3 and spells[2].start + spells[2].ticks == round_ticks
}

test "a soak from tick 2,400 of valley spring 42 earns two yuzu" {
  set_time_limit(120s)
  var round = Round(42)
  follow(edit round, attentive_aims(42)[..2400])
  expect round.youngster_has_best_seat() and round.score() == 1153
  soak(edit round)
  expect wording.seconds(round.score()) == "48.4 s" and award.yuzu_for(round.score()) == 2
}
