import test_tabs { BrowserTab, css, wait }
import ../browsing { color_at }
import ../rules/pool { Kind }

fn is_within(area: Area, place: Vector, slack: F64) -> Bool {
  offset = place - area.center
  offset.x.abs() < area.half.x + slack and offset.y.abs() < area.half.y + slack
}

// Places all over an area, from edge to edge.
fn lattice(area: Area, steps: Int) -> List<Vector> {
  List.filled_by(3 * (steps + 1), i => {
    (across, down) = (2.0 * F64(i / 3) / F64(steps) - 1.0, F64(i % 3 - 1))
    area.center + Vector { x: across * area.half.x, y: down * area.half.y }
  })
}

// `breadth` is the mean width of a letter over its height.
fn name_tags(round: Round, size: F64, breadth: F64) -> List<Area> {
  round.troop.monkeys[1..].map(elder => Area {
    center: elder.position + Vector { y: elder.character.size + 0.7 * size },
    half: Vector { x: breadth * F64(elder.character.title.size + 2) / 2.0 + 0.6, y: 0.75 } * size,
  })
}

test "in letters of any size and breadth, no sign or its line covers a name tag or another sign" {
  set_time_limit(120s)
  round = Round(each(1..=40), kind: each(Kind.all))
  for size in [12.0, 15.0, 18.0, 22.0] {
    for breadth in [0.48, 0.56, 0.64] {
      signs = signs_for(round, size, (words, height) => breadth * height * F64(words.size))
      for sign in [signs.seat, signs.vent, signs.youngster] {
        line = List.filled_by(51, i => sign.tip + (sign.tag.center - sign.tip) * (F64(i) / 50.0))
        for name in name_tags(round, size, breadth) {
          expect not (line + lattice(sign.tag, 10)).any(place => is_within(name, place, 3.0))
        }

        expect sign.tip.distance_to(sign.tag.center) < 260.0
      }

      expect not lattice(signs.seat.tag, 10).any(place => is_within(signs.vent.tag, place, 0.0))
    }
  }
}

fn is_gold_at(tab: BrowserTab, place: Vector) -> Bool {
  color = color_at(tab, place)
  "#{color.r.hex(2)}{color.g.hex(2)}{color.b.hex(2)}" == gold
}

// The ring round the best seat is gold too, and runs behind its sitter's tag.
fn is_on_gold_ring(round: Round, place: Vector) -> Bool {
  offset = place - round.pool.seats[round.best_seat]
  Vector { x: offset.x / 41.0, y: (offset.y - 8.0) / 30.0 }.length().is_near(1.0, 0.07)
}

// A rough measure of the page's font.
fn guess_signs(round: Round, size: F64) -> Signs {
  signs_for(round, size, (words, height) => 0.6 * height * F64(words.size))
}

test "on the first screen, the page has no sign's gold on or around a name tag" with test_tabs {
  set_time_limit(5m)
  (kind, name) = each((Kind.valley, "spring"), (Kind.mountain, "mountain"))
  number = each(1..=12)
  round = Round(number, kind: kind)
  tab = browsing.open("/?{name}={number}")
  for (width, size) in [(1280, 12.0), (390, 21.95)] {
    tab.resize(width, 800)
    wait(400ms)

    // Name tags are painted last, so a sign that met one would show just outside its edge.
    for tag in name_tags(round, size, 0.55) {
      around = Area { ..tag, half: tag.half + Vector { x: 2.0, y: 2.0 } }
      expect not lattice(around, 2)
        .any(place => not is_on_gold_ring(round, place) and is_gold_at(tab, place))
    }
  }
}

fn shows(tab: BrowserTab, sign: Sign) -> Bool {
  lattice(Area { ..sign.tag, half: sign.tag.half * 0.7 }, 3).any(place => is_gold_at(tab, place))
}

test "the great vent is signed whenever the hint names it, and in play only then" with test_tabs {
  set_time_limit(120s)
  (kind, address) = each((Kind.valley, "/"), (Kind.mountain, "/?mountain=1"))
  round = Round(1, kind: kind)
  signs = guess_signs(round, 12.0)
  tab = browsing.open(address)
  expect shows(tab, signs.vent) and shows(tab, signs.seat) and shows(tab, signs.youngster)
  tab.click("Start paddling")
  wait(400ms)
  expect tab.has_text(css(".hint"), "great vent") and shows(tab, signs.vent)
  expect not shows(tab, signs.seat)

  browsing.point_at(tab, round.pool.vents[0].place)
  expect test_tabs.becomes_true(4s, () => not tab.has_text(css(".hint"), "great vent"))
  wait(200ms)
  expect not shows(tab, signs.vent)

  // She splashes her heat away.
  browsing.point_at(tab, shore.middle * 2.0 - round.pool.vents[0].place)
  wait(2s)
  expect tab.has_text(css(".hint"), "great vent") and shows(tab, signs.vent)
}
