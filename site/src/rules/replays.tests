// A record is only worth something while its spring plays as it did when the record was set. So
// these figures are those of each kind's release. If one fails, mend the code, and leave the
// figure.
import ./players
import ./round { Round }

test "the attentive player scores what she always has in the valley" {
  set_time_limit(120s)
  (number, ticks) = each((1, 1648), (8, 1380), (42, 1453))
  var round = Round(number)
  players.play_attentively(edit round)
  expect round.score() == ticks
}

fn mix(edit digest: u64, value: Int) { digest = digest *% 1_000_003 +% u64.wrap(value) }

// A sine's last digit may change, so this goes by thousandths.
fn mix_roughly(edit digest: u64, value: F64) {
  mix(edit digest, (value * 1000.0).round().to_int_clamped())
}

// Sums up a wild round: every monkey and the wake at each tick, and all the water at each second.
fn digest_of(take round: Round) -> u64 {
  var digest: u64 = 0
  players.play_wildly(edit round, round.pool.number, now => {
    for monkey in now.troop.monkeys {
      mix_roughly(edit digest, monkey.position.x)
      mix_roughly(edit digest, monkey.position.y)
      mix(edit digest, monkey.seat else -1)
    }

    mix_roughly(edit digest, now.churn)
    mix(edit digest, now.water.wake)
    if now.tick % 30 == 0 {
      mix(edit digest, now.score())
      for warmth in now.water.cells { mix(edit digest, warmth) }
    }
  })

  digest
}

test "a wild round in the valley goes as it always has, tick for tick" {
  set_time_limit(120s)
  (number, digest) = each(
    (1, "f62696cc6eedf79e"),
    (8, "aed24698216b9d8a"),
    (42, "c1e9e8a870de9462"),
    (9998, "ddb5059e0bd93b7e"),
  )
  expect digest_of(Round(number)).hex(16) == digest
}

test "a wild round in the mountains goes as it always has, tick for tick" {
  set_time_limit(120s)
  (number, digest) = each(
    (1, "0211c1c53b9c384f"),
    (8, "dc89a5ed787d91f1"),
    (23, "bd79a64e417e517b"),
    (42, "78e4dd266656dddf"),
    (9998, "114097aedd5d55bf"),
  )
  expect digest_of(Round(number, kind: :mountain)).hex(16) == digest
}
