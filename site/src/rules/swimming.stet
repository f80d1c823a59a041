// Turns what a monkey wants into her next move.
import ./boulder { Boulder }
import ./feeling { Spot }
import ./pool { Pool, swimming_extent }
import ./shore { Shore, middle }
import ./ticks { tick_seconds }
import ./troop { Monkey, Move, is_held_by, seat_radius }
import ./vector { Vector }
import ./water { Water }

// The youngster's speed, for each unit that the pointer leads her by.
const eagerness = 1.7
const drifting_speed = 24.0

// Up to this speed she glides, and keeps the heat in her wake.
pub const gliding_speed = 110.0

// Unless she's led further than this from her seat, she stays in it.
pub const staying_distance = seat_radius * 1.4

// What the claims mean by being at a seat. It's spelled out, so that no one slip can widen both it
// and the code.
pub spec fn is_beside(monkey: Monkey, seat: Vector) -> Bool {
  (across, down) = (seat.x - monkey.position.x, seat.y - monkey.position.y)
  (across * across + down * down).sqrt() <= 28.0
}

// An elder with no wish goes with the `current`, which is the pool's own circling where she is.
// She's given the shore and the boulders, and not the pool, so that no vent can draw her from afar.
pub fn elder_move(
  elder: Monkey,
  wish: Spot?,
  shore: Shore,
  boulders: [Boulder],
  current: Vector,
) -> Move {
  // She sits in the seat that she wishes for once she's beside it, and otherwise swims to her wish.
  claim identical(result, match wish {
    some(Spot { place, seat: some(seat) }) if is_beside(elder, place) => Move.sit(seat, place)
    some(spot) => swim(elder, toward(elder, spot.place), shore, boulders)
    none => swim(elder, current, shore, boulders)
  })

  // In still water, nothing moves an elder who has no wish.
  claim if wish is none and current == Vector {} and is_floating(elder, shore) {
    result is :swim(place, _) and place == elder.position
  }

  spot = wish else return swim(elder, current, shore, boulders)
  if spot.seat is some(seat) and elder.is_at(spot.place) { return :sit(seat, spot.place) }

  swim(elder, toward(elder, spot.place), shore, boulders)
}

spec fn is_floating(monkey: Monkey, shore: Shore) -> Bool {
  monkey.velocity == Vector {}
    and is_in_picture(monkey.position)
    and shore.extent(monkey.position) <= swimming_extent
}

spec fn is_in_picture(place: Vector) -> Bool { 0.0 <= place.x <= 864.0 and 0.0 <= place.y <= 720.0 }

// The velocity that takes an elder to a place. She slows down as she arrives.
fn toward(elder: Monkey, place: Vector) -> Vector {
  // It's the way there times a positive number, so it points straight at the place.
  spec way = place - elder.position
  claim if is_in_picture(place) and is_in_picture(elder.position) and way.length() >= 1.0 {
    any scale: F64 {
      0.01 <= scale <= 1.01 and identical(result, way * 3.0 * scale)
    }
  }

  // The scale is at most her pace over this length, and both are in a modest range.
  spec length = (way * 3.0).length()
  prove 54.0 <= elder.character.pace <= 270.0
  prove if is_in_picture(place) and is_in_picture(elder.position) and way.length() >= 1.0 {
    1.0 <= length <= 4000.0
  }

  ((place - elder.position) * 3.0).at_most(elder.character.pace)
}

// `aim` is where the player is leading her. Without one, she drifts toward warmth as the others do.
pub fn youngster_move(
  youngster: Monkey,
  elders: [Monkey],
  aim: Vector?,
  pool: Pool,
  water: Water,
  current: Vector,
) -> Move {
  claim if result is :sit(seat, place) {
    0 <= seat < pool.seats.size
      and identical(place, pool.seats[seat])
      and is_beside(youngster, place)
      and not is_held_by(elders, seat)
  }

  // Beside just one seat, she sits or stays sitting exactly when she may and isn't being led away.
  claim every seat, place in pool.seats {
    is_only_seat = every i, other in pool.seats { is_beside(youngster, other) == (i == seat) }
    is_led_away = aim is some(target) and not (target.distance_to(place) <= 28.0 * 1.4)
    if is_only_seat and is_in_picture(place) {
      (result is :sit(_, _)) == (youngster.may_sit(seat, place, elders) and not is_led_away)
    }
  }

  if pool.seat_near(youngster.position, seat_radius) is some(seat)
      and youngster.may_sit(seat, pool.seats[seat], elders) {
    place = pool.seats[seat]
    if (aim else place).distance_to(place) <= staying_distance { return :sit(seat, place) }
  }

  velocity = if aim is some(target) {
    led_to(youngster, target)
  } else if feeling.wish(youngster, elders, pool, water) is some(spot) {
    (spot.place - youngster.position).at_most(drifting_speed)
  } else {
    current
  }

  swim(youngster, velocity, pool.shore, pool.boulders)
}

fn led_to(youngster: Monkey, target: Vector) -> Vector {
  ((target - youngster.position) * eagerness).at_most(youngster.character.pace)
}

// Eases toward the wanted velocity, so that nobody starts or stops dead.
fn swim(monkey: Monkey, wanted: Vector, shore: Shore, boulders: [Boulder]) -> Move {
  claim if wanted == Vector {} and is_floating(monkey, shore) {
    result is :swim(end, _) and end == monkey.position
  }

  velocity = monkey.velocity + (steer(monkey, wanted, boulders) - monkey.velocity) * 0.18
  in_water = shore.confine(monkey.position + velocity * tick_seconds, swimming_extent)
  prove if wanted == Vector {} and is_floating(monkey, shore) { in_water == monkey.position } by {
    next = monkey.position + velocity * tick_seconds
    prove velocity == Vector {}
    prove next == monkey.position
    prove identical(next.x - middle.x, monkey.position.x - middle.x)
    prove identical(next.y - middle.y, monkey.position.y - middle.y)
    prove identical(shore.extent(next), shore.extent(monkey.position))
  }

  place = boulder.step(boulders, monkey.position, in_water)
  :swim(place, (place - monkey.position) / tick_seconds)
}

// She looks as far ahead as a pointer would be that led her at the wanted speed.
fn goal_of(monkey: Monkey, wanted: Vector) -> Vector { monkey.position + wanted / eagerness }

// The nearest boulder that's in her way, with the berth that she gives it.
fn obstacle(monkey: Monkey, wanted: Vector, boulders: [Boulder]) -> Boulder? {
  if wanted == Vector {} { return none }

  (here, goal) = (monkey.position, goal_of(monkey, wanted))
  boulders
    .map(rock => with_berth(rock, monkey, goal))
    .filter(rock => wanted.dot(rock.center - here) > 0.0 and rock.blocks(here, goal))
    .min_by(rock => rock.gap_to(here).to_int_clamped())
}

// She leaves room for her shoulders, but less where that would keep her from her goal.
fn with_berth(rock: Boulder, monkey: Monkey, goal: Vector) -> Boulder {
  berth = 0.5 * min(monkey.character.size, rock.gap_to(goal).abs())
  Boulder { ..rock, radius: rock.radius + berth }
}

// Turns the wanted velocity just far enough to miss a boulder, and never makes it faster.
fn steer(monkey: Monkey, wanted: Vector, boulders: [Boulder]) -> Vector {
  rock = obstacle(monkey, wanted, boulders) else return wanted
  goal = goal_of(monkey, wanted)
  ahead = (rock.center - monkey.position).with_length(1.0)
  right = ahead.turned()

  // She keeps to the side that she's already going round, and head on she bears right.
  leaning = wanted + right * min(goal.distance_to(rock.center) / 3.0, 4.0)
  side = if (leaning + monkey.velocity * 2.0).dot(right) >= 0.0 { 1.0 } else { -1.0 }
  sine = min(rock.radius / monkey.position.distance_to(rock.center), 1.0)
  cosine = (1.0 - sine * sine).sqrt()
  course = ahead * cosine + right * (side * sine)
  if not rock.holds(goal) { return course * wanted.length() }

  // She only keeps abreast of a goal that's on the boulder, and so comes to rest if it does.
  lag = leaning.dot(ahead) * cosine * cosine + leaning.dot(right) * side * sine
  course * min(3.0 * max(lag, 0.0), wanted.length())
}

// Whether a boulder turns the youngster from where she's being led.
pub fn is_on_detour(youngster: Monkey, aim: Vector?, boulders: [Boulder]) -> Bool {
  aim is some(target) and obstacle(youngster, led_to(youngster, target), boulders) is not none
}

// How roughly a stroke treats the water, from 0 to 1. Speed churns it, and so does a sharp turn.
pub fn churn(before: Vector, after: Vector) -> F64 {
  haste = (after.length() - gliding_speed) / 120.0
  swerve = (after.x * before.y - after.y * before.x).abs() / tick_seconds / 40_000.0 - 0.4
  max(haste, swerve).clamp(0.0, 1.0)
}

// The same on the way round a boulder. The turning isn't her doing, and since the way round is half
// as long again, it takes that much more speed to keep up with a glide. A dash is as rough as ever.
pub fn detour_churn(velocity: Vector) -> F64 {
  ((velocity.length() - 1.5 * gliding_speed) / 65.0).clamp(0.0, 1.0)
}

expect churn(Vector { x: 100.0 }, Vector { x: 100.0, y: 3.0 }) == 0.0
expect churn(Vector { x: 170.0 }, Vector { x: 170.0 }) == 0.5
expect churn(Vector { x: 100.0 }, Vector { x: 95.0, y: 15.0 }) > 0.5
