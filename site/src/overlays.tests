// What lies over the picture in play, in any window and wherever the best seat is.
import test_tabs { BoundingBox, BrowserTab, becomes_true, css }
import ./browsing { box_around, is_in_window, open }
import ./rules/bank
import ./rules/pool { Pool }
import ./rules/vector { Vector }

with test_tabs

// The smallest, those on either side of each change of layout, and some in common use.
const windows: List<(Int, Int)> = [
  (320, 256), (320, 480), (320, 568), (360, 340), (360, 372), (360, 500), (390, 664), (400, 320),
  (568, 320), (639, 256), (639, 480), (640, 256), (640, 360), (640, 480), (640, 481), (640, 512),
  (640, 513), (720, 620), (844, 390), (1280, 800),
]

// In these, the hint is below the pool, where there's no room for all of it.
const cramped_windows: List<(Int, Int)> = [
  (320, 256), (360, 340), (360, 372), (360, 500), (400, 320), (568, 320), (639, 256), (639, 480),
]

// Their best seats go round the shore, and those of 14 and 19 are the nearest to its middle line.
const springs: List<Int> = [14, 23, 25, 19, 16, 20]

// Carrying on after a pause brings the pool into view, as starting does.
fn carry_on_in(tab: BrowserTab, width: Int, height: Int) {
  tab.press("p")
  tab.resize(width, height)
  tab.scroll_by(css("body"), 0.0, -2000.0)
  tab.press("p")
}

fn widened(box: BoundingBox, by: F64) -> BoundingBox {
  BoundingBox {
    x: box.x - by,
    y: box.y - by,
    width: box.width + 2.0 * by,
    height: box.height + 2.0 * by,
  }
}

test "each button is in view and off the hint, and a finger's is well away from the best seat" {
  set_time_limit(10m)
  number = each(springs)
  seat = Pool(number).seat_by_great_vent()
  tab = open("/?spring={number}", has_touch_screen: true)
  browsing.take_best_seat(tab, Pool(number))
  expect tab.count(css(".soak")) == 1
  for (width, height) in windows {
    carry_on_in(tab, width, height)
    expect is_in_window(tab, css(".over-pool .soak"), width, height)
    expect not tab.bounding_box(css(".soak")).overlaps(tab.bounding_box(css(".hint")))
  }

  browsing.tap_at(tab, seat)
  for (width, height) in windows {
    carry_on_in(tab, width, height)
    expect is_in_window(tab, css(".soak"), width, height)
    expect tab.bounding_box(css(".soak")).height >= 44.0
    expect is_hint_clear_of(tab, seat) and is_hint_in_view(tab, width, height)
    for _ in 0..4 {
      button = tab.bounding_box(css(".soak"))
      expect not button.overlaps(tab.bounding_box(css(".hint")))

      // A browser gives a button the taps that nearly hit it. She's 20 units across each way, and
      // within 28 of the seat.
      expect not widened(button, 20.0).overlaps(box_around(tab, seat, 48.0))
      tab.scroll_by(css(".soak"), 0.0, -50.0)
    }
  }
}

fn is_hint_in_view(tab: BrowserTab, width: Int, height: Int) -> Bool {
  cramped_windows.has((width, height)) or is_in_window(tab, css(".hint"), width, height)
}

// The gold ring is 44 units wide each way, and no elder's head reaches further.
fn is_hint_clear_of(tab: BrowserTab, seat: Vector) -> Bool {
  not tab.bounding_box(css(".hint")).overlaps(box_around(tab, seat, 44.0))
}

test "at 640 by 360 the hint can be read, and is off the best seat and its sitter" {
  set_time_limit(5m)
  (address, spring) = each(
    ("/?spring=2", Pool(2)),
    ("/?spring=12", Pool(12)),
    ("/?spring=14", Pool(14)),
    ("/?mountain=14", Pool(14, kind: :mountain)),
  )
  seat = spring.seat_by_great_vent()
  tab = open(address, width: 640, height: 360, has_touch_screen: true)
  tab.tap("Start paddling")
  expect tab.is_visible("Swim over the great vent to fill her wake with heat.")
  expect is_in_window(tab, css(".hint"), 640, 360) and is_hint_clear_of(tab, seat)
  lure_to_longest_hint(tab, spring)
  expect is_in_window(tab, css(".hint"), 640, 360) and is_hint_clear_of(tab, seat)
}

fn lure_to_longest_hint(tab: BrowserTab, spring: Pool) {
  _ = browsing.bring_heat_to_best_seat(tab, spring, 4s)
  expect becomes_true(5s, () => tab.has_text(css(".hint"), "is in the water. Lead the way"))
}

// Of all the springs, the mouse's button comes nearest to the top in valley 2844, and nearest to
// the bottom in valley 2502, while the seat is in the other half.
test "in any window, the longest hint is in view, and off the best seat and the place for its button" {
  set_time_limit(10m)
  (address, spring) = each(
    ("/?mountain=14", Pool(14, kind: :mountain)),
    ("/?mountain=6", Pool(6, kind: :mountain)),
    ("/?mountain=23", Pool(23, kind: :mountain)),
    ("/?spring=19", Pool(19)),
    ("/?spring=2844", Pool(2844)),
    ("/?spring=2502", Pool(2502)),
  )
  tab = open(address, has_touch_screen: true)
  tab.tap("Start paddling")
  lure_to_longest_hint(tab, spring)
  seat = spring.seat_by_great_vent()
  button = bank.button_place(spring, seat)
  for (width, height) in windows {
    carry_on_in(tab, width, height)
    expect is_hint_clear_of(tab, seat) and is_hint_in_view(tab, width, height)
    expect not tab.bounding_box(css(".hint")).overlaps(box_around(tab, button, bank.button_radius))
  }
}
