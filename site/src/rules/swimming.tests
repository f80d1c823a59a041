import ./cast { Character }
import ./pool { SpringNumber }
import ./shore { middle }

const spring = Pool(1)

fn swimmer(character: Character, position: Vector) -> Monkey {
  Monkey { character, rank: 1, position }
}

fn beside_seat(distance: F64) -> Vector {
  spring.seats[2] + (middle - spring.seats[2]).with_length(distance)
}

test "an elder climbs into a seat from 28 units away, and no further" {
  (distance, is_in_reach) = each((0.0, true), (27.9, true), (28.1, false), (80.0, false))
  seat = Spot { place: spring.seats[2], seat: 2 }
  move = elder_move(swimmer(:goro, beside_seat(distance)), seat, spring.shore, [], Vector {})
  expect (move == :sit(2, seat.place)) == is_in_reach
}

fn sits(distance: F64, aim: Vector?, elders: [Monkey]) -> Bool {
  youngster = swimmer(:mame, beside_seat(distance))
  youngster_move(youngster, elders, aim, spring, Water(), Vector {}) == :sit(2, spring.seats[2])
}

test "the youngster sits only if she's beside a seat that's free, and isn't being led past it" {
  seat = spring.seats[2]
  sitter = Monkey { ..swimmer(:goro, seat), rank: 2, seat: 2 }
  expect sits(27.9, seat, []) and sits(27.9, none, []) and sits(27.9, beside_seat(39.0), [])
  expect not sits(28.1, seat, [])
  expect not sits(27.9, beside_seat(40.0), [])
  expect not sits(27.9, seat, [sitter])
  expect not sits(27.9, seat, [Monkey { ..sitter, seat: none }])
}

test "with no wish, an elder goes at the current's speed and in its direction" (
  number: SpringNumber,
  character: Character,
  degrees: u16,
) {
  current = Vector.from_angle(F64(degrees).to_radians()) * 30.0
  shore = Pool(number).shore
  var elder = swimmer(character, middle)
  for _ in 0..60 {
    elder = elder.after(elder_move(elder, none, shore, [], current), [], [])
  }

  expect elder.velocity.distance_to(current) < 0.001

  // She takes a moment to get going, so she covers a little less than two seconds' worth.
  expect elder.position.distance_to(middle + current * 1.848) < 0.1
}

test "an elder swims to what she chose against any current, and never outdoes her pace" (
  number: SpringNumber,
  character: Character,
  from: u16,
  to: u16,
  current: Vector,
) {
  shore = Pool(number).shore
  goal = shore.place(F64(to).to_radians(), 0.9)
  var elder = swimmer(character, shore.place(F64(from).to_radians(), 0.9))
  for _ in 0..500 {
    was = elder.position
    elder = elder.after(elder_move(elder, Spot { place: goal }, shore, [], current), [], [])
    expect was.distance_to(elder.position) <= character.pace / 30.0 + 0.001
    expect shore.extent(elder.position) <= 0.9301
  }

  expect elder.position.distance_to(goal) < 0.1
}

test "an elder who meets a boulder head on slides round it, whether she swims or drifts" {
  (character, is_drifting) = (each(Character.all), each(false, true))
  rock = Boulder { center: middle, radius: 56.0 }
  wish = if is_drifting { none } else { some(Spot { place: middle + Vector { x: 120.0 } }) }
  var elder = swimmer(character, middle - Vector { x: 120.0 })
  for _ in 0..400 {
    was = elder.position
    elder =
      elder.after(elder_move(elder, wish, spring.shore, [rock], Vector { x: 25.0 }), [], [rock])
    expect was.distance_to(elder.position) <= character.pace / 30.0 + 0.001
    expect elder.position.distance_to(middle) >= 56.0
  }

  expect elder.position.x > middle.x + 100.0
}
