// Steps and questions that the page tests share. Places are in the units of the picture.
import test_tabs { BoundingBox, BrowserTab, TestColor, becomes_true, css, open_blank_tab, wait }
import ./rules/grid
import ./rules/pool { Pool }
import ./rules/shore { middle }
import ./rules/vector { Vector }

pub fn canvas() -> Text { css(".stage > canvas") }

// Every frame has to be painted, so the tests ask for few of them.
pub fn open(
  address: Str,
  width: Int = 1280,
  height: Int = 800,
  has_touch_screen: Bool = false,
) -> BrowserTab {
  tab = open_blank_tab()
  if has_touch_screen { tab.add_touch_screen() }
  tab.resize(width, height)
  tab.visit(address)
  tab.set_frame_rate(5)
  tab
}

pub fn start() -> BrowserTab {
  tab = open("/")
  tab.click("Start paddling")
  tab
}

pub fn on_screen(tab: BrowserTab, place: Vector) -> Vector {
  place * (tab.bounding_box(canvas()).width / grid.width)
}

pub fn point_at(tab: BrowserTab, place: Vector) {
  pixel = on_screen(tab, place)
  tab.point_at(canvas(), pixel.x, pixel.y)
}

pub fn tap_at(tab: BrowserTab, place: Vector) {
  pixel = on_screen(tab, place)
  tab.finger_down(canvas(), pixel.x, pixel.y)
  tab.finger_up()
}

// The part of the window that shows everything within `reach` of a place.
pub fn box_around(tab: BrowserTab, place: Vector, reach: F64) -> BoundingBox {
  pool = tab.bounding_box(canvas())
  scale = pool.width / grid.width
  BoundingBox {
    x: pool.x + (place.x - reach) * scale,
    y: pool.y + (place.y - reach) * scale,
    width: 2.0 * reach * scale,
    height: 2.0 * reach * scale,
  }
}

pub fn color_at(tab: BrowserTab, place: Vector) -> TestColor {
  pixel = on_screen(tab, place)
  tab.color_at(canvas(), pixel.x, pixel.y)
}

// The color as the painters write it, such as "#ffd977".
pub fn hex_at(tab: BrowserTab, place: Vector) -> Text {
  color = color_at(tab, place)
  "#{color.r.hex(2)}{color.g.hex(2)}{color.b.hex(2)}"
}

pub fn is_in_window(tab: BrowserTab, target: Str, width: Int, height: Int) -> Bool {
  box = tab.bounding_box(target)
  box.x > -1.0
    and box.y > -1.0
    and box.x + box.width < F64(width) + 1.0
    and box.y + box.height < F64(height) + 1.0
}

// No shore bulges far enough to put a seat above y = 77, and a tag reaches 17 above its seat.
pub fn is_legend_clear_of_figures(tab: BrowserTab) -> Bool {
  (legend, map) = (tab.bounding_box(css(".legend")), tab.bounding_box(canvas()))
  tag_top = map.y + on_screen(tab, Vector { y: 77.0 - 17.0 }).y
  legend.y + legend.height <= tag_top or legend.y >= map.y + map.height
}

// Looks for the yellow fruit on her head.
pub fn shows_youngster_at(tab: BrowserTab, place: Vector) -> Bool {
  color = color_at(tab, place + Vector { x: 2.0, y: -26.0 })
  color.r > 240 and 180 < color.g < 215 and color.b < 80
}

pub fn gauge(tab: BrowserTab, name: Str) -> Text { tab.texts(css(".gauges .{name} dd"))[0] }

pub fn is_in_best_seat(tab: BrowserTab) -> Bool { tab.count(css(".counting")) == 1 }

// Opens the chooser to read a spring's tile: its small print, and how many yuzu it shows.
pub fn tile(tab: BrowserTab, kind: Str, number: Int) -> (Text, Int) {
  tab.click(css(".spring"))
  tab.click("{kind} springs")
  words = tab.texts(css(".tiles small"))[number - 1]
  yuzu = tab.count(css(".tiles > :nth-child({number}) .earned"))
  tab.click("Close")
  (words, yuzu)
}

// Moves the pointer along a line at a gliding pace, as a hand would.
pub fn glide(tab: BrowserTab, from: Vector, to: Vector) {
  steps = (from.distance_to(to) / 28.0).ceil()
  for step in 1..=steps.to_int_clamped() {
    point_at(tab, from + (to - from) * (F64(step) / steps))
    wait(400ms)
  }
}

// Fills her wake at the great vent, and glides up to the best seat. Returns where the glide ends.
pub fn bring_heat_to_best_seat(tab: BrowserTab, spring: Pool, filling_time: Duration) -> Vector {
  (vent, seat) = (spring.great_vent(), spring.seat_by_great_vent())
  doorstep = seat + (middle - seat).with_length(60.0)
  point_at(tab, vent)
  wait(filling_time)
  glide(tab, vent, doorstep)
  doorstep
}

// Leads the top elder out of the best seat, and across the pool.
pub fn lure(tab: BrowserTab, spring: Pool) {
  doorstep = bring_heat_to_best_seat(tab, spring, 3s)
  glide(tab, doorstep, middle + (middle - spring.seat_by_great_vent()) * 0.3)
}

// Plays from the first screen until she's in the best seat.
pub fn take_best_seat(tab: BrowserTab, spring: Pool) {
  tab.click("Start paddling")
  lure(tab, spring)
  point_at(tab, spring.seat_by_great_vent())
  expect becomes_true(5s, () => is_in_best_seat(tab))
}
