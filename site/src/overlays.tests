// What lies over the picture in play, in any window and wherever the best seat is.
import test_tabs { BoundingBox, BrowserTab, becomes_true, css, wait }
import ./browsing { box_around, canvas, is_in_window }
import ./rules/pool { Pool }

with test_tabs

// The smallest, those on either side of each change of layout, and some in common use.
const windows: List<(Int, Int)> = [
  (320, 256), (320, 480), (320, 568), (360, 340), (360, 372), (360, 500), (390, 664), (400, 320),
  (568, 320), (639, 256), (639, 480), (640, 256), (640, 360), (640, 480), (640, 481), (640, 512),
  (640, 513), (720, 620), (844, 390), (1280, 800),
]

// Their best seats go round the shore, and those of 14 and 19 are the nearest to its middle line.
const springs: List<Int> = [14, 23, 25, 19, 16, 20]

fn with_her_seated(number: Int) -> BrowserTab {
  tab = browsing.open_on_touch_screen(1280, 800, "/?spring={number}")
  tab.click("Start paddling")
  browsing.lure(tab, Pool(number))
  browsing.point_at(tab, Pool(number).seats[0])
  expect becomes_true(5s, () => tab.count(css(".soak")) == 1)
  tab
}

// Carrying on after a pause brings the pool into view, as starting does.
fn carry_on_in(tab: BrowserTab, width: Int, height: Int) {
  tab.press("p")
  tab.resize(width, height)
  tab.scroll_by(css("body"), 0.0, -2000.0)
  tab.press("p")
}

fn widened(box: BoundingBox, by: F64) -> BoundingBox {
  BoundingBox {
    x: box.x - by,
    y: box.y - by,
    width: box.width + 2.0 * by,
    height: box.height + 2.0 * by,
  }
}

test "a finger's button is in view, and a fingertip away from the best seat however it's scrolled" {
  set_time_limit(10m)
  number = each(springs)
  seat = Pool(number).seats[0]
  tab = with_her_seated(number)
  browsing.tap_at(tab, seat)
  for (width, height) in windows {
    carry_on_in(tab, width, height)
    button = tab.bounding_box(css(".soak"))
    expect is_in_window(tab, css(".soak"), width, height) and button.height >= 44.0

    // A browser gives a button the taps that nearly hit it. She's 20 units across each way, and
    // within 28 of the seat.
    for _ in 0..4 {
      fingertip = widened(tab.bounding_box(css(".soak")), 20.0)
      expect not fingertip.overlaps(box_around(tab, seat, 48.0))
      tab.scroll_by(css(".soak"), 0.0, -50.0)
    }
  }
}
