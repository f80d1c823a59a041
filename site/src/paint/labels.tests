// What the page paints of the signs. signs.tests checks their layout.
import test_tabs { BrowserTab, css, wait }
import ../browsing { hex_at }
import ../rules/pool { Kind }
import ../rules/round { Round }
import ../rules/shore
import ./shapes { Area }
import ./signs { guess_signs, names_as_expected }

// Places all over an area, from edge to edge.
fn lattice(area: Area, steps: Int) -> List<Vector> {
  List.filled_by(3 * (steps + 1), i => {
    (across, down) = (2.0 * F64(i / 3) / F64(steps) - 1.0, F64(i % 3 - 1))
    area.center + Vector { x: across * area.half.x, y: down * area.half.y }
  })
}

fn is_gold_at(tab: BrowserTab, place: Vector) -> Bool { hex_at(tab, place) == gold }

// The ring round the best seat is gold too, and runs behind its sitter's tag.
fn is_on_gold_ring(round: Round, place: Vector) -> Bool {
  offset = place - round.best_seat_place()
  Vector { x: offset.x / 41.0, y: (offset.y - 8.0) / 30.0 }.length().is_near(1.0, 0.07)
}

test "on the first screen, the page has no sign's gold on or around a name tag" with test_tabs {
  set_time_limit(5m)
  (kind, name) = each((Kind.valley, "spring"), (Kind.mountain, "mountain"))
  number = each(1..=12)
  round = Round(number, kind: kind)
  tab = browsing.open("/?{name}={number}")
  for (width, size) in [(1280, 12.0), (390, 21.95)] {
    tab.resize(width, 800)
    wait(400ms)

    // Name tags are painted last, so a sign that met one would show just outside its edge.
    for tag in names_as_expected(Landmarks(round), size, 0.55) {
      around = Area { ..tag, half: tag.half + Vector { x: 2.0, y: 2.0 } }
      expect not lattice(around, 2)
        .any(place => not is_on_gold_ring(round, place) and is_gold_at(tab, place))
    }
  }
}

fn shows(tab: BrowserTab, tag: Area) -> Bool {
  lattice(Area { ..tag, half: tag.half * 0.7 }, 3).any(place => is_gold_at(tab, place))
}

test "the great vent is signed whenever the hint names it, and in play only then" with test_tabs {
  set_time_limit(120s)
  (kind, address) = each((Kind.valley, "/"), (Kind.mountain, "/?mountain=1"))
  round = Round(1, kind: kind)

  // The page's letters are about 0.6 as wide as they're high.
  signs = guess_signs(Landmarks(round), none, 12.0, 0.6)
  tab = browsing.open(address)
  expect shows(tab, signs.vent.tag)
    and shows(tab, signs.seat.tag)
    and shows(tab, signs.youngster_tag)
  tab.click("Start paddling")
  wait(400ms)
  expect tab.has_text(css(".hint"), "great vent") and shows(tab, signs.vent.tag)
  expect not shows(tab, signs.seat.tag)

  browsing.point_at(tab, round.pool.great_vent())
  expect test_tabs.becomes_true(4s, () => not tab.has_text(css(".hint"), "great vent"))
  wait(200ms)
  expect not shows(tab, signs.vent.tag)

  // She splashes her heat away.
  browsing.point_at(tab, shore.middle * 2.0 - round.pool.great_vent())
  wait(2s)
  expect tab.has_text(css(".hint"), "great vent") and shows(tab, signs.vent.tag)
}
