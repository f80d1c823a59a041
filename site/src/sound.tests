import test_tabs { css, wait }
import ./browsing
import ./rules/pool { Pool }
import ./rules/shore { middle }

pub data Silence {}

pub Silence is Chimes {
  fn ring(self, _tune: [Int], _loudness: F64) {}
}

test "after M a whole round rings no chime, and otherwise the same round rings some"
    with test_tabs, Chimes = Silence {} {
  set_time_limit(5m)
  is_pressed = each(false, true)
  tab = browsing.open("/?spring=1")
  if is_pressed { tab.press("m") }
  browsing.take_best_seat(tab, Pool(1))
  wait(3s)
  expect browsing.is_in_best_seat(tab)
  browsing.point_at(tab, middle)
  wait(85s)
  expect tab.is_visible(css(".report"))
  expect Chimes.ring.calls.is_empty() == is_pressed
}
