// Steps and questions that the page tests share. Places are in the units of the picture.
import test_tabs { BoundingBox, BrowserTab, TestColor, css, open_blank_tab, wait }
import ./rules/grid
import ./rules/pool { Pool }
import ./rules/shore { middle }
import ./rules/vector { Vector }

pub fn canvas() -> Text { css(".stage > canvas") }

// Every frame has to be painted, so the tests ask for few of them.
pub fn open(address: Str) -> BrowserTab {
  tab = open_blank_tab()
  tab.resize(1280, 800)
  tab.visit(address)
  tab.set_frame_rate(5)
  tab
}

pub fn open_on_touch_screen(width: Int, height: Int, address: Str) -> BrowserTab {
  tab = open_blank_tab()
  tab.add_touch_screen()
  tab.resize(width, height)
  tab.visit(address)
  tab.set_frame_rate(5)
  tab
}

pub fn start() -> BrowserTab {
  tab = open("/")
  tab.click("Start paddling")
  tab
}

pub fn on_screen(tab: BrowserTab, place: Vector) -> Vector {
  place * (tab.bounding_box(canvas()).width / grid.width)
}

pub fn point_at(tab: BrowserTab, place: Vector) {
  pixel = on_screen(tab, place)
  tab.point_at(canvas(), pixel.x, pixel.y)
}

pub fn tap_at(tab: BrowserTab, place: Vector) {
  pixel = on_screen(tab, place)
  tab.finger_down(canvas(), pixel.x, pixel.y)
  tab.finger_up()
}

// The part of the window that shows everything within `reach` of a place.
pub fn box_around(tab: BrowserTab, place: Vector, reach: F64) -> BoundingBox {
  pool = tab.bounding_box(canvas())
  scale = pool.width / grid.width
  BoundingBox {
    x: pool.x + (place.x - reach) * scale,
    y: pool.y + (place.y - reach) * scale,
    width: 2.0 * reach * scale,
    height: 2.0 * reach * scale,
  }
}

pub fn color_at(tab: BrowserTab, place: Vector) -> TestColor {
  pixel = on_screen(tab, place)
  tab.color_at(canvas(), pixel.x, pixel.y)
}

pub fn is_in_window(tab: BrowserTab, target: Str, width: Int, height: Int) -> Bool {
  box = tab.bounding_box(target)
  box.x > -1.0
    and box.y > -1.0
    and box.x + box.width < F64(width) + 1.0
    and box.y + box.height < F64(height) + 1.0
}

// Looks for the yellow fruit on her head.
pub fn shows_youngster_at(tab: BrowserTab, place: Vector) -> Bool {
  color = color_at(tab, place + Vector { x: 2.0, y: -26.0 })
  color.r > 240 and 180 < color.g < 215 and color.b < 80
}

pub fn gauge(tab: BrowserTab, name: Str) -> Text { tab.texts(css(".gauges .{name} dd"))[0] }

// Moves the pointer along a line at a gliding pace, as a hand would.
pub fn glide(tab: BrowserTab, from: Vector, to: Vector) {
  steps = (from.distance_to(to) / 28.0).ceil()
  for step in 1..=steps.to_int_clamped() {
    point_at(tab, from + (to - from) * (F64(step) / steps))
    wait(400ms)
  }
}

// Fills her wake at the great vent, and leads the top elder across the pool.
pub fn lure(tab: BrowserTab, spring: Pool) {
  (vent, seat) = (spring.vents[0].place, spring.seats[0])
  beside_seat = seat + (middle - seat).with_length(60.0)
  point_at(tab, vent)
  wait(3s)
  glide(tab, vent, beside_seat)
  glide(tab, beside_seat, middle + (middle - seat) * 0.3)
}
