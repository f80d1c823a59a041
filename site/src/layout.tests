import test_tabs { css, wait }
import ./browsing { canvas, is_in_window, open }

with test_tabs

test "in a squarish window, a round begins with the whole pool and the clock in view" {
  set_time_limit(120s)
  tab = open("/", width: 720, height: 620)
  tab.click("Start paddling")
  wait(400ms)
  expect is_in_window(tab, canvas(), 720, 620) and is_in_window(tab, css(".gauges"), 720, 620)
}

test "in any window, and however it's scrolled, play begins with the whole pool in view" {
  set_time_limit(5m)
  width = each(320, 568, 640, 720, 1000)
  tab = open("/", width: width)
  for height in [256, 320, 480, 620, 850] {
    tab.resize(width, height)
    tab.click("Start paddling")
    expect is_in_window(tab, canvas(), width, height)
    expect tab.bounding_box(canvas()).height > 190.0

    // She reads the guide while it's paused.
    tab.press("p")
    tab.scroll_by(css(".shortcut-list"), 0.0, 2000.0)
    tab.press("p")
    expect is_in_window(tab, canvas(), width, height)
    tab.press("r")
  }
}

test "in any window and any spring, the legend hides no seat's figure on the heat map" {
  set_time_limit(5m)
  tab = open("/", width: 740, height: 340)
  tab.click("Start paddling")
  wait(91s)
  for (width, height) in [
    (740, 340), (640, 480), (800, 600), (1000, 540), (1280, 800), (390, 760),
  ] {
    tab.resize(width, height)
    expect browsing.is_legend_clear_of_figures(tab)
  }
}

test "with the longest label on the spring's button, the toolbar fits any window" {
  set_time_limit(120s)
  tab = open("/?mountain=9999", has_touch_screen: each(false, true))
  tab.store(:local, "mountain_records", `{"best_scores":[[9999,2400]]}`)
  expect tab.texts(css(".spring small")) == ["best 80.0 s"]
  for (width, height) in [(360, 640), (320, 568), (667, 375), (740, 340), (1000, 700)] {
    tab.resize(width, height)
    mute = tab.bounding_box("Mute")
    expect mute.x + mute.width <= F64(width) and not tab.overflows_horizontally(css("html"))
  }
}

test "the mountain springs' tiles fit the chooser on a narrow phone" {
  set_time_limit(120s)
  tab = open("/?mountain=1", width: each(320, 360, 390), height: 640)
  tab.store(:local, "mountain_records", `{"best_scores":[[10,2400],[11,2400],[12,2400]]}`)
  tab.click(css(".spring"))
  (tiles, last) = (tab.bounding_box(css(".tiles")), tab.bounding_box(css(".tiles > :last-child")))
  expect last.x + last.width <= tiles.x + tiles.width + 1.0
  expect not tab.overflows_horizontally(css("dialog"))
}
