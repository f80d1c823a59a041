// Rank, and who may sit where. Only this file can change a monkey.
import ./boulder { Boulder }
import ./cast { Character }
import ./vector { Vector }

// A monkey who is this close to a seat is at it, and can climb in.
pub const seat_radius = 28.0

// Two swimmers may overlap a little, as they would when they huddle.
const elbow_room = 0.9

// The part of an overlap that's undone each tick. It's gentle, so a crowd can't box anyone in.
const firmness = 0.12

// A greater rank is a higher one. `ticks` counts from when she last sat down or got up.
pub data Monkey {
  character: Character,
  rank: Int,
  position: Vector,
  velocity: Vector = Vector {},
  seat: Int? = none,
  ticks: Int = 0,
}

pub type Troop { pub readonly monkeys: List<Monkey> }
  // The monkeys are listed from the lowest rank up, and no two share a rank.
  claim every senior in 0..@monkeys.size {
    every junior in 0..senior { @monkeys[junior].rank < @monkeys[senior].rank }
  }
  // No two share a seat.
  claim every i, one in @monkeys {
    every j, other in @monkeys { i == j or one.seat is none or one.seat != other.seat }
  }
  // No change, of any kind, alters a rank or hands a monkey's seat straight to her junior.
  claim every method {
    every i, was in old @monkeys {
      i < @monkeys.size and @monkeys[i].rank == was.rank and every now in @monkeys {
        was.seat is none or now.seat != was.seat or now.rank >= was.rank
      }
    }
  }

pub fn Troop.new() -> Troop { Troop { monkeys: [] } }

// Adds a swimmer who outranks all those before her.
pub fn Troop.join(edit self, character: Character, position: Vector) {
  claim @monkeys.size == old @monkeys.size + 1
  claim every i, monkey in old @monkeys { identical(@monkeys[i], monkey) }

  rank = (@monkeys.last()?.rank else 0) + 1
  @monkeys.push(Monkey { character, rank, position })
}

pub fn Troop.sitter(self, seat: Int) -> Int? { @monkeys.find_where(monkey => monkey.seat == seat) }

// A monkey's move is worked out from herself and these, so a junior can't come into it.
pub fn Troop.seniors_of(self, who: Int) -> [Monkey] {
  require 0 <= who < @monkeys.size

  @monkeys[who + 1..]
}

pub fn is_held_by(seniors: [Monkey], seat: Int) -> Bool {
  seniors.any(senior => senior.seat == seat)
}

// A senior who gets up hasn't left the seat until she has swum clear of it. But one who only swims
// by turns nobody out.
pub fn Monkey.may_sit(self, seat: Int, place: Vector, seniors: [Monkey]) -> Bool {
  not is_held_by(seniors, seat)
    and (@seat == seat or not seniors.any(senior => senior.is_at(place)))
}

pub fn Monkey.is_at(self, seat: Vector) -> Bool { @position.distance_to(seat) <= seat_radius }

// All that a monkey can do in a tick. To sit is to settle into the seat at `place`.
pub type Move = swim(place: Vector, velocity: Vector) | sit(seat: Int, place: Vector)

// Only the mover and her juniors can be affected, and a junior only by losing her seat to the
// mover.
pub spec fn respects_rank(before: Troop, after: Troop, mover: Int) -> Bool {
  after.monkeys.size == before.monkeys.size and every i, was in before.monkeys {
    now = after.monkeys[i]
    gave_way = was.rank < before.monkeys[mover].rank
      and was.seat is not none
      and after.monkeys[mover].seat == was.seat
      and identical(now, Monkey { ..was, seat: none, ticks: 0 })
    now.rank == was.rank and (i == mover or identical(now, was) or gave_way)
  }
}

// A monkey who tries a senior's seat, or one that a senior is at, stays as she was.
pub fn Troop.make(edit self, who: Int, move: Move, boulders: [Boulder]) {
  require 0 <= who < @monkeys.size
  claim respects_rank(old self, self, who)

  // Whatever a junior does, no senior is moved or loses her seat.
  claim every i, was in old @monkeys {
    if was.rank > old @monkeys[who].rank { identical(@monkeys[i], was) }
  }

  claim if move is :swim(_, _) { @monkeys[who].seat is none }
  claim if move is :sit(seat, place) {
    is_seniors = any other in old @monkeys {
      is_in_the_way = other.is_at(place) and old @monkeys[who].seat != seat
      other.rank > @monkeys[who].rank and (other.seat == seat or is_in_the_way)
    }

    if is_seniors { identical(self, old self) } else { @monkeys[who].seat == seat }
  }

  claim identical(
    @monkeys[who],
    (old @monkeys[who]).after(move, (old self).seniors_of(who), boulders),
  )

  moved = @monkeys[who].after(move, @seniors_of(who), boulders)
  if moved.seat is some(seat) and @sitter(seat) is some(junior) and junior != who {
    @monkeys[junior] = Monkey { ..@monkeys[junior], seat: none, ticks: 0 }
  }

  @monkeys[who] = moved
}

pub spec fn is_clear_of(monkey: Monkey, seniors: [Monkey], place: Vector) -> Bool {
  every senior in seniors {
    senior.position.distance_to(place) >= senior.character.size + monkey.character.size
  }
}

// How a move leaves the monkey who makes it.
pub fn Monkey.after(self, move: Move, seniors: [Monkey], boulders: [Boulder]) -> Monkey {
  claim result.rank == @rank and result.character == @character
  claim boulder.is_safe_step(boulders, @position, result.position)

  // A swimmer gets just where she's going, unless she'd touch a senior there or a boulder is in the
  // way.
  claim if move is :swim(place, velocity) {
    is_free =
      is_clear_of(self, seniors, place) and boulder.is_clear_line(boulders, @position, place)
    identical(result.velocity, velocity) and (identical(result.position, place) or not is_free)
  }

  match move {
    :swim(place, velocity) => @moved(@clear_of(seniors, place), velocity, none, boulders)
    :sit(seat, place) if not @may_sit(seat, place, seniors) => self
    :sit(seat, place) => @moved(@position + (place - @position) * 0.2, Vector {}, seat, boulders)
  }
}

// The boulders have the last word, so that not even a nudge can put her inside one.
fn Monkey.moved(self, place: Vector, velocity: Vector, seat: Int?, boulders: [Boulder]) -> Monkey {
  position = boulder.step(boulders, @position, place)
  Monkey { ..self, position, velocity, seat, ticks: if seat == @seat { @ticks + 1 } else { 0 } }
}

// When two monkeys meet, it's always the junior who is nudged aside.
fn Monkey.clear_of(self, seniors: [Monkey], place: Vector) -> Vector {
  claim if is_clear_of(self, seniors, place) { identical(result, place) }

  var position = place
  for senior in seniors {
    room = (senior.character.size + @character.size) * elbow_room
    away = position - senior.position
    prove 20.0 <= senior.character.size <= 32.0 and 20.0 <= @character.size <= 32.0
    prove room <= senior.character.size + @character.size
    if away.length() < room {
      direction = if away.length() > 0.0 { away } else { Vector { y: 1.0 } }
      position += direction.with_length((room - away.length()) * firmness)
    }
  }

  position
}
