// Steps and questions that the page tests share. Places are in the units of the picture.
import test_tabs { BrowserTab, TestColor, css, open_blank_tab, wait }
import ./rules/grid
import ./rules/vector { Vector }

pub fn canvas() -> Text { css(".stage > canvas") }

// Every frame has to be painted, so the tests ask for few of them.
pub fn open(address: Str) -> BrowserTab {
  tab = open_blank_tab()
  tab.resize(1280, 800)
  tab.visit(address)
  tab.set_frame_rate(5)
  tab
}

pub fn start() -> BrowserTab {
  tab = open("/")
  tab.click("Start paddling")
  tab
}

pub fn on_screen(tab: BrowserTab, place: Vector) -> Vector {
  place * (tab.bounding_box(canvas()).width / grid.width)
}

pub fn point_at(tab: BrowserTab, place: Vector) {
  pixel = on_screen(tab, place)
  tab.point_at(canvas(), pixel.x, pixel.y)
}

pub fn color_at(tab: BrowserTab, place: Vector) -> TestColor {
  pixel = on_screen(tab, place)
  tab.color_at(canvas(), pixel.x, pixel.y)
}

// Looks for the yellow fruit on her head.
pub fn shows_youngster_at(tab: BrowserTab, place: Vector) -> Bool {
  color = color_at(tab, place + Vector { x: 2.0, y: -26.0 })
  color.r > 240 and 180 < color.g < 215 and color.b < 80
}

pub fn gauge(tab: BrowserTab, name: Str) -> Text { tab.texts(css(".gauges .{name} dd"))[0] }
