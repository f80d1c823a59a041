import test_tabs { BrowserTab, css, wait }
import ../browsing { hex_at }
import ../rules/pool { Kind, Pool, last_spring }

fn is_within(area: Area, place: Vector, slack: F64) -> Bool {
  offset = place - area.center
  offset.x.abs() < area.half.x + slack and offset.y.abs() < area.half.y + slack
}

// Places all over an area, from edge to edge.
fn lattice(area: Area, steps: Int) -> List<Vector> {
  List.filled_by(3 * (steps + 1), i => {
    (across, down) = (2.0 * F64(i / 3) / F64(steps) - 1.0, F64(i % 3 - 1))
    area.center + Vector { x: across * area.half.x, y: down * area.half.y }
  })
}

// `breadth` is the mean width of a letter over its height.
fn names_as_placed(tableau: Tableau, size: F64, breadth: F64) -> List<Area> {
  tableau.monkeys[1..].map(elder => {
    name_area(elder, elder.position, tableau, size, (words, _) => breadth * size * F64(words.size))
  })
}

// Each is below its elder, unless it would hide the great vent there.
fn name_tags(round: Round, size: F64, breadth: F64) -> List<Area> {
  placed = names_as_placed(Tableau(round), size, breadth)
  List.filled_by(placed.size, i => {
    elder = round.troop.monkeys[i + 1]
    below = Area {
      center: elder.position + Vector { y: elder.character.size + 0.7 * size },
      half: Vector { x: breadth * F64(elder.character.title.size + 2) / 2.0 + 0.6, y: 0.75 } * size,
    }

    if gap_to(below, round.pool.great_vent()) > 16.0 { below } else { placed[i] }
  })
}

test "in letters of any size and breadth, no sign or its line covers a name tag or another sign" {
  set_time_limit(120s)
  round = Round(each(1..=40), kind: each(Kind.all))
  for size in [12.0, 15.0, 18.0, 22.0] {
    for breadth in [0.48, 0.56, 0.64] {
      signs =
        signs_for(Tableau(round), none, size, (words, height) => breadth * height * F64(words.size))
      for sign in [signs.seat, signs.vent, signs.youngster] {
        line = List.filled_by(51, i => sign.tip + (sign.tag.center - sign.tip) * (F64(i) / 50.0))
        for name in name_tags(round, size, breadth) {
          expect not (line + lattice(sign.tag, 10)).any(place => is_within(name, place, 3.0))
        }

        expect sign.tip.distance_to(sign.tag.center) < 260.0
      }

      expect not lattice(signs.seat.tag, 10).any(place => is_within(signs.vent.tag, place, 0.0))
    }
  }
}

fn gap_to(area: Area, place: Vector) -> F64 {
  offset = place - area.center
  Vector {
    x: max(offset.x.abs() - area.half.x, 0.0),
    y: max(offset.y.abs() - area.half.y, 0.0),
  }.length()
}

fn gap_between(one: Area, other: Area) -> F64 {
  gap_to(Area { ..one, half: one.half + other.half }, other.center)
}

// Places along a sign's line, from its tip to the edge of its tag.
fn line_of(sign: Sign) -> List<Vector> {
  way = sign.tag.center - sign.tip
  List
    .filled_by((way.length() / 4.0).to_int_clamped(), i => sign.tip + way.with_length(4.0 * F64(i)))
    .filter(place => gap_to(sign.tag, place) > 0.0)
}

// All that's painted of an elder is within this distance of her middle.
fn outline_of(monkey: Monkey) -> F64 { 1.2 * monkey.character.size }

// What a player would find wrong with a first screen, if anything.
fn flaw_in(tableau: Tableau, button: Area?, size: F64, breadth: F64) -> Str? {
  signs = signs_for(tableau, button, size, (words, height) => breadth * height * F64(words.size))
  elders = tableau.monkeys[1..]
  names = names_as_placed(tableau, size, breadth)
  for i, name in names {
    elder = elders[i]
    if gap_to(name, tableau.great_vent) < 16.0 { return "a name hides the great vent" }
    if gap_to(name, elder.position) > outline_of(elder) { return "a name is away from its elder" }
    if elders.any(it => gap_to(name, it.position) < 0.9 * it.character.size) {
      return "a name hides a face"
    }

    if names[..i].any(other => gap_between(name, other) == 0.0) { return "two names touch" }
  }

  all = [signs.vent, signs.seat, signs.youngster]
  for sign in all {
    (first, last) = (sign.tag.center - sign.tag.half, sign.tag.center + sign.tag.half)
    if min(first.x, first.y) < 0.0 or last.x > 864.0 or last.y > 720.0 {
      return "a sign is cut off"
    }

    if gap_to(sign.tag, tableau.great_vent) < 16.0 { return "a sign hides the great vent" }

    line = line_of(sign)
    for tag in names
        + [button].filter_map(it => it)
        + all.filter(other => other != sign).map(other => other.tag) {
      if gap_between(sign.tag, tag) < 3.0 { return "a sign touches another tag" }
      if line.any(place => gap_to(tag, place) < 3.0) { return "a line touches a tag" }
    }

    for monkey in tableau.monkeys {
      if gap_to(sign.tag, monkey.position) < outline_of(monkey) { return "a monkey is on a sign" }
      if line.any(place => place.distance_to(monkey.position) < outline_of(monkey)) {
        return "a monkey is on a line"
      }
    }
  }

  for (sign, thing, rim) in [
    (signs.vent, tableau.great_vent, 16.0),
    (signs.seat, tableau.best_seat, 44.0),
  ] {
    if sign.tip.distance_to(thing) > rim + 1.0 { return "a line ends short" }
    if gap_to(sign.tag, sign.tip) < 13.0 { return "a line is too short to see" }
    if sign.tip.distance_to(sign.tag.center) > 260.0 { return "a line is too long" }
  }

  for place in line_of(signs.seat) {
    if place.distance_to(tableau.great_vent) < 16.0 { return "the seat's line crosses the vent" }
    if place.distance_to(place.nearest_between(signs.vent.tip, signs.vent.tag.center)) < 3.0 {
      return "the lines cross"
    }
  }

  none
}

// Finding out who sits where takes too long for 19,998 springs, so this fills every seat. The best
// is always the first, by the great vent.
fn crowded_tableau(spring: Pool) -> Tableau {
  elders = List.filled_by(spring.seats.size, seat => Monkey {
    character: spring.elders[(seat + spring.elders.size - 1) % spring.elders.size],
    rank: 7,
    position: spring.seats[seat],
    seat,
  })

  Tableau {
    best_seat: spring.seat_by_great_vent(),
    great_vent: spring.great_vent(),
    monkeys: [Monkey { character: cast.youngster, rank: 1, position: shore.middle }] + elders,
  }
}

// Where style.css puts the start button in a wide window, if the picture is this many pixels wide.
// In the tests' font it's 172 pixels long, and this allows for a broader one.
fn start_button(spring: Pool, pixels: F64) -> Area {
  pixel = 864.0 / pixels
  half = Vector { x: 99.0, y: 27.0 } * pixel
  (x, y) = match (
    spring.kind,
    (spring.great_vent().y + spring.seat_by_great_vent().y) / 2.0 > 366.0,
  ) {
    (:valley, false) => (432.0, 432.0 + 33.0 * pixel)
    (:valley, true) => (432.0, 302.4 - 23.0 * pixel)
    (:mountain, false) => (109.0 * pixel, 720.0 - 37.0 * pixel)
    (:mountain, true) => (109.0 * pixel, 37.0 * pixel)
  }

  Area { center: Vector { x, y }, half }
}

test "in every spring, each sign is whole and in the clear, and plainly points at its own thing" {
  set_time_limit(10m)
  kind = each(Kind.all)
  for number in 1..=last_spring {
    spring = Pool(number, kind: kind)
    tableau = crowded_tableau(spring)

    // The smallest picture with the broadest letters, and then one of the rest.
    for (pixels, breadth) in [
      (268.0, 0.64),
      (268.0 + F64(number % 499), 0.48 + 0.04 * F64(number % 5)),
    ] {
      size = (9.5 * 864.0 / pixels).clamp(12.0, 22.0)
      for button in [none, some(start_button(spring, pixels))] {
        flaw = flaw_in(tableau, button, size, breadth)
        expect flaw.map(it => "{number} at {pixels} pixels: {it}") == none
      }
    }
  }
}

fn is_gold_at(tab: BrowserTab, place: Vector) -> Bool { hex_at(tab, place) == gold }

// The ring round the best seat is gold too, and runs behind its sitter's tag.
fn is_on_gold_ring(round: Round, place: Vector) -> Bool {
  offset = place - round.best_seat_place()
  Vector { x: offset.x / 41.0, y: (offset.y - 8.0) / 30.0 }.length().is_near(1.0, 0.07)
}

// A rough measure of the page's font.
fn guess_signs(round: Round, size: F64) -> Signs {
  signs_for(Tableau(round), none, size, (words, height) => 0.6 * height * F64(words.size))
}

test "on the first screen, the page has no sign's gold on or around a name tag" with test_tabs {
  set_time_limit(5m)
  (kind, name) = each((Kind.valley, "spring"), (Kind.mountain, "mountain"))
  number = each(1..=12)
  round = Round(number, kind: kind)
  tab = browsing.open("/?{name}={number}")
  for (width, size) in [(1280, 12.0), (390, 21.95)] {
    tab.resize(width, 800)
    wait(400ms)

    // Name tags are painted last, so a sign that met one would show just outside its edge.
    for tag in name_tags(round, size, 0.55) {
      around = Area { ..tag, half: tag.half + Vector { x: 2.0, y: 2.0 } }
      expect not lattice(around, 2)
        .any(place => not is_on_gold_ring(round, place) and is_gold_at(tab, place))
    }
  }
}

fn shows(tab: BrowserTab, sign: Sign) -> Bool {
  lattice(Area { ..sign.tag, half: sign.tag.half * 0.7 }, 3).any(place => is_gold_at(tab, place))
}

test "the great vent is signed whenever the hint names it, and in play only then" with test_tabs {
  set_time_limit(120s)
  (kind, address) = each((Kind.valley, "/"), (Kind.mountain, "/?mountain=1"))
  round = Round(1, kind: kind)
  signs = guess_signs(round, 12.0)
  tab = browsing.open(address)
  expect shows(tab, signs.vent) and shows(tab, signs.seat) and shows(tab, signs.youngster)
  tab.click("Start paddling")
  wait(400ms)
  expect tab.has_text(css(".hint"), "great vent") and shows(tab, signs.vent)
  expect not shows(tab, signs.seat)

  browsing.point_at(tab, round.pool.great_vent())
  expect test_tabs.becomes_true(4s, () => not tab.has_text(css(".hint"), "great vent"))
  wait(200ms)
  expect not shows(tab, signs.vent)

  // She splashes her heat away.
  browsing.point_at(tab, shore.middle * 2.0 - round.pool.great_vent())
  wait(2s)
  expect tab.has_text(css(".hint"), "great vent") and shows(tab, signs.vent)
}
