// The geometry here is the tests' own, so that a slip in shapes.stet can't hide itself.
import ../rules/cast
import ../rules/pool { Kind, Pool, last_spring }
import ../rules/round { Round }

fn gap_to(area: Area, place: Vector) -> F64 {
  offset = place - area.center
  Vector {
    x: max(offset.x.abs() - area.half.x, 0.0),
    y: max(offset.y.abs() - area.half.y, 0.0),
  }.length()
}

fn gap_between(one: Area, other: Area) -> F64 {
  gap_to(Area { ..one, half: one.half + other.half }, other.center)
}

// Places along a sign's line, from its tip to the edge of its tag.
fn line_of(sign: Sign) -> List<Vector> {
  way = sign.tag.center - sign.tip
  List
    .filled_by((way.length() / 4.0).to_int_clamped(), i => sign.tip + way.with_length(4.0 * F64(i)))
    .filter(place => gap_to(sign.tag, place) > 0.0)
}

// All that's painted of an elder is within this distance of her middle.
fn outline_of(monkey: Monkey) -> F64 { 1.2 * monkey.character.size }

// This stands in for a font. `breadth` is the mean width of a letter over its height.
fn guess_width(words: Str, size: F64, breadth: F64) -> F64 { breadth * size * F64(words.size) }

pub fn guess_signs(landmarks: Landmarks, button: Area?, size: F64, breadth: F64) -> Signs {
  lay_out(landmarks, button, size, (words, height) => guess_width(words, height, breadth))
}

fn names_as_placed(landmarks: Landmarks, size: F64, breadth: F64) -> List<Area> {
  landmarks.monkeys[1..].map(elder => {
    name_area(
      elder,
      elder.position,
      landmarks,
      size,
      (words, _) => guess_width(words, size, breadth),
    )
  })
}

// Each is below its elder, unless it would hide the great vent there.
pub fn names_as_expected(landmarks: Landmarks, size: F64, breadth: F64) -> List<Area> {
  placed = names_as_placed(landmarks, size, breadth)
  List.filled_by(placed.size, i => {
    elder = landmarks.monkeys[i + 1]
    width = guess_width("{elder.rank} {elder.character.title}", size, breadth)
    below = Area {
      center: elder.position + Vector { y: elder.character.size + 0.7 * size },
      half: Vector { x: width / 2.0 + 0.6 * size, y: 0.75 * size },
    }

    if gap_to(below, landmarks.great_vent) > 16.0 { below } else { placed[i] }
  })
}

// These say what a player would find wrong with a first screen, if anything.
fn flaw_in_names(landmarks: Landmarks, names: [Area]) -> Str? {
  elders = landmarks.monkeys[1..]
  for i, name in names {
    elder = elders[i]
    if gap_to(name, landmarks.great_vent) < 16.0 { return "a name hides the great vent" }
    if gap_to(name, elder.position) > outline_of(elder) { return "a name is away from its elder" }
    if elders.any(it => gap_to(name, it.position) < 0.9 * it.character.size) {
      return "a name hides a face"
    }

    if names[..i].any(other => gap_between(name, other) == 0.0) { return "two names touch" }
  }

  none
}

// Even corner to corner, this leaves 3 units across and 3 down.
const least_gap = 4.25

// `others` are the name tags, and any start button.
fn flaw_in_signs(landmarks: Landmarks, signs: Signs, others: [Area]) -> Str? {
  all = [
    (signs.vent.tag, line_of(signs.vent)),
    (signs.seat.tag, line_of(signs.seat)),
    (signs.youngster_tag, List<Vector>()),
  ]
  for (tag, line) in all {
    (first, last) = (tag.center - tag.half, tag.center + tag.half)
    if min(first.x, first.y) < 0.0 or last.x > 864.0 or last.y > 720.0 {
      return "a sign is cut off"
    }

    if gap_to(tag, landmarks.great_vent) < 16.0 { return "a sign hides the great vent" }
    for other in others + all.map(it => it.0).filter(it => it != tag) {
      if gap_between(tag, other) < least_gap { return "a sign touches another tag" }
      if line.any(place => gap_to(other, place) < least_gap) { return "a line touches a tag" }
    }

    for monkey in landmarks.monkeys {
      if gap_to(tag, monkey.position) < outline_of(monkey) { return "a monkey is on a sign" }
      if line.any(place => place.distance_to(monkey.position) < outline_of(monkey)) {
        return "a monkey is on a line"
      }
    }
  }

  flaw_in_pointing(landmarks, signs)
}

fn flaw_in_pointing(landmarks: Landmarks, signs: Signs) -> Str? {
  for (sign, thing, rim) in [
    (signs.vent, landmarks.great_vent, 16.0),
    (signs.seat, landmarks.best_seat_place, 44.0),
  ] {
    if sign.tip.distance_to(thing) > rim + 1.0 { return "a line ends short" }
    if gap_to(sign.tag, sign.tip) < 13.0 { return "a line is too short to see" }
    if sign.tip.distance_to(sign.tag.center) >= 260.0 { return "a line is too long" }
  }

  for place in line_of(signs.seat) {
    if place.distance_to(landmarks.great_vent) < 16.0 { return "the seat's line crosses the vent" }
    if place.distance_to(place.nearest_between(signs.vent.tip, signs.vent.tag.center)) < 3.0 {
      return "the lines cross"
    }
  }

  none
}

test "with the elders in their real seats, the signs are in the clear in letters of any size" {
  set_time_limit(120s)
  landmarks = Landmarks(Round(each(1..=40), kind: each(Kind.all)))
  for size in [12.0, 15.0, 18.0, 22.0] {
    for breadth in [0.48, 0.56, 0.64] {
      names = names_as_expected(landmarks, size, breadth)
      expect flaw_in_signs(landmarks, guess_signs(landmarks, none, size, breadth), names) == none
    }
  }
}

// Finding out who sits where takes too long for 19,998 springs, so this fills every seat.
fn crowded_landmarks(spring: Pool) -> Landmarks {
  elders = List.filled_by(spring.seats.size, seat => Monkey {
    character: spring.elders[(seat + spring.elders.size - 1) % spring.elders.size],
    rank: 7,
    position: spring.seats[seat],
    seat,
  })

  Landmarks {
    best_seat_place: spring.seat_by_great_vent(),
    great_vent: spring.great_vent(),
    monkeys: [Monkey { character: cast.youngster, rank: 1, position: shore.middle }] + elders,
  }
}

// Where style.css puts the start button in a wide window, if the picture is this many pixels wide.
// In the tests' font it's 172 pixels long, and this allows for a broader one.
fn start_button(spring: Pool, pixels: F64) -> Area {
  pixel = 864.0 / pixels
  half = Vector { x: 99.0, y: 27.0 } * pixel
  (x, y) = match (
    spring.kind,
    (spring.great_vent().y + spring.seat_by_great_vent().y) / 2.0 > 366.0,
  ) {
    (:valley, false) => (432.0, 432.0 + 33.0 * pixel)
    (:valley, true) => (432.0, 302.4 - 23.0 * pixel)
    (:mountain, false) => (109.0 * pixel, 720.0 - 37.0 * pixel)
    (:mountain, true) => (109.0 * pixel, 37.0 * pixel)
  }

  Area { center: Vector { x, y }, half }
}

test "in every spring, each sign is whole and in the clear, and plainly points at its own thing" {
  set_time_limit(10m)
  kind = each(Kind.all)
  for number in 1..=last_spring {
    spring = Pool(number, kind: kind)
    landmarks = crowded_landmarks(spring)

    // The smallest picture with the broadest letters, and then one of the rest.
    for (pixels, breadth) in [
      (268.0, 0.64),
      (268.0 + F64(number % 499), 0.48 + 0.04 * F64(number % 5)),
    ] {
      size = (9.5 * 864.0 / pixels).clamp(12.0, 22.0)
      names = names_as_placed(landmarks, size, breadth)
      expect flaw_in_names(landmarks, names).map(it => "{number} at {pixels} pixels: {it}") == none
      for button in [none, some(start_button(spring, pixels))] {
        signs = guess_signs(landmarks, button, size, breadth)
        flaw = flaw_in_signs(landmarks, signs, names + [button].filter_map(it => it))
        expect flaw.map(it => "{number} at {pixels} pixels: {it}") == none
      }
    }
  }
}
