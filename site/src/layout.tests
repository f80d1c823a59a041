import test_tabs { BrowserTab, css, open_blank_tab, wait }
import ./browsing { canvas }

with test_tabs

fn open_in(width: Int, height: Int, address: Str) -> BrowserTab {
  tab = open_blank_tab()
  tab.resize(width, height)
  tab.visit(address)
  tab.set_frame_rate(5)
  tab
}

fn is_in_window(tab: BrowserTab, target: Str, width: Int, height: Int) -> Bool {
  box = tab.bounding_box(target)
  box.x > -1.0
    and box.y > -1.0
    and box.x + box.width < F64(width) + 1.0
    and box.y + box.height < F64(height) + 1.0
}

test "in a squarish window, a round begins with the whole pool and the clock in view" {
  set_time_limit(120s)
  tab = open_in(720, 620, "/")
  tab.click("Start paddling")
  wait(400ms)
  expect is_in_window(tab, canvas(), 720, 620) and is_in_window(tab, css(".gauges"), 720, 620)
}
