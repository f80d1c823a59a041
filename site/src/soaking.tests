import test_tabs { BrowserTab, becomes_true, css, role, wait }
import ./browsing { canvas, gauge, is_in_best_seat, open, point_at, take_best_seat, tile }
import ./rules/bank
import ./rules/grid
import ./rules/players
import ./rules/pool { Pool }
import ./rules/shore { middle }
import ./rules/ticks { tick_seconds }
import ./rules/vector { Vector }
import ./sound { Chimes, Silence }

with test_tabs

// Starts a round, and moves the mouse to each aim in time for its tick.
fn follow(tab: BrowserTab, aims: [Vector]) {
  scale = tab.bounding_box(canvas()).width / grid.width
  tab.set_frame_rate(30)
  tab.click("Start paddling")

  // A test's frames are a whole 33 ms apart, so now and then a tick takes two.
  var spare_seconds = 0.0
  for tick, aim in aims {
    if tick == 0 or aim != aims[tick - 1] { tab.point_at(canvas(), aim.x * scale, aim.y * scale) }
    while spare_seconds < tick_seconds {
      wait(33ms)
      spare_seconds += 0.033
    }

    spare_seconds -= tick_seconds
  }

  tab.set_frame_rate(5)
}

// She sits down at tick 340, and from then on the route rests the mouse on the seat.
fn at_tick_600_of_mountain_2() -> BrowserTab {
  tab = open("/?mountain=2")
  follow(tab, players.suited_aims()[..360])
  wait(8s)
  expect gauge(tab, "score") == "8.6 s"
  tab
}

// Even at five frames a second, a soak is four times as quick as waiting.
fn reported_time(tab: BrowserTab) -> Text {
  expect becomes_true(20s, () => tab.is_visible(css(".report")))
  tab.texts(css("h2 b"))[0]
}

fn is_offered(tab: BrowserTab) -> Bool { tab.is_visible(role(:button, "Soak to the end")) }

// The clock shows whether a soak has begun.
fn runs_at_usual_speed(tab: BrowserTab) -> Bool {
  before = seconds_left(tab)
  wait(2s)
  before - seconds_left(tab) == 2
}

fn seconds_left(tab: BrowserTab) -> Int {
  (minutes, seconds) = gauge(tab, "clock").cut(':')
  60 * (minutes.to_int() else panic("no minutes")) + (seconds?.to_int() else panic("no seconds"))
}

test "F soaks to an ordinary report, whatever the pointer and keys do, and saves its own record" {
  set_time_limit(10m)
  tab = at_tick_600_of_mountain_2()
  tab.press("f")
  point_at(tab, middle * 2.0 - Pool(2, kind: :mountain).seat_by_great_vent())
  wait(1s)
  expect gauge(tab, "clock") == "1:06" and tab.is_visible("Soaking to the end…")
  expect not is_offered(tab)
  tab.key_down("down")
  expect reported_time(tab) == "78.6 s"
  expect tab.is_visible(role(:img, "3 of 3 yuzu")) and tab.is_visible("Your best here yet")
  expect tab.texts(css(".verdict")) == ["The elders never knew what happened."]
  expect tab.is_visible(role(:img, "A heat map of the round. The best seat averaged 40.3 °C."))
  expect tab.attribute(css(".youngster rect"), "x") == "340"
  expect tab.attribute(css(".youngster rect"), "width") == "2360"

  // F does nothing on the report. If the round were saved again, it would only tie its record.
  expect not is_offered(tab)
  tab.press("f")
  wait(1s)
  expect reported_time(tab) == "78.6 s" and tab.is_visible("Your best here yet")
  tab.reload()
  expect tile(tab, "Mountain", 2) == ("3 elders, 78.6 s", 3)
  expect tile(tab, "Valley", 2) == ("3 elders", 0) and tab.stored(:local, "records") is none
}

test "an elder who comes back during a soak turns her out, and the record stands" {
  set_time_limit(5m)
  tab = open("/")
  tab.store(:local, "records", `{"best_scores":[[1,1800]]}`)
  take_best_seat(tab, Pool(1))
  expect seconds_left(tab) > 61
  tab.press("f")
  expect becomes_true(20s, () => tab.has_text(css(".hint"), "An elder has turned her out."))
  earned = gauge(tab, "score")
  expect reported_time(tab) == earned and not tab.is_visible("Your best here yet")
  expect tab.stored(:local, "records") == `{"best_scores":[[1,1800]]}`
}

test "a soak that's given up saves nothing, and the next round is an ordinary one" {
  set_time_limit(5m)
  tab = open("/?mountain=2")
  take_best_seat(tab, Pool(2, kind: :mountain))
  tab.press("f")
  expect not runs_at_usual_speed(tab)
  if each(false, true) {
    tab.click("Start over")
  } else {
    // The soak mustn't end behind the chooser.
    tab.click(css(".spring"))
    wait(20s)
    tab.click(css(".tiles button:nth-child(3)"))
  }

  wait(20s)
  expect (gauge(tab, "score"), gauge(tab, "clock")) == ("0.0 s", "1:30")
  expect tile(tab, "Mountain", 2) == ("3 elders", 0) and tab.stored_keys(:local).is_empty()
  tab.click("Start paddling")
  goal = middle + Vector { x: 60.0 }
  point_at(tab, goal)
  wait(1s)
  expect runs_at_usual_speed(tab) and browsing.shows_youngster_at(tab, goal)
}

test "a soak can be paused, and carries on as a soak" {
  set_time_limit(5m)
  tab = open("/")
  take_best_seat(tab, Pool(1))
  tab.press("f")
  wait(400ms)
  tab.press("p")
  left = seconds_left(tab)
  wait(2s)
  expect seconds_left(tab) == left
  tab.click("Carry on")
  point_at(tab, middle)
  wait(1s)
  expect is_in_best_seat(tab) and seconds_left(tab) < left - 2
}

test "there's no soak before the start, while she swims, in another seat, or in a pause" {
  set_time_limit(5m)
  tab = open("/")
  expect tab.texts(css(".shortcut-list > span"))[3] == "F Soak to the end"
  expect not is_offered(tab)
  tab.press("f")
  tab.click("Start paddling")
  expect not is_offered(tab)
  tab.press("f")
  point_at(tab, Pool(1).seats[6])
  wait(1s)
  expect runs_at_usual_speed(tab)
  expect becomes_true(3s, () => tab.texts(css(".doing"))[2] == "sitting")
  expect not is_offered(tab)
  tab.press("f")
  expect runs_at_usual_speed(tab)

  tab.press("r")
  take_best_seat(tab, Pool(1))
  tab.press("p")
  expect not is_offered(tab)
  tab.press("f")
  tab.click("Carry on")
  wait(1s)
  expect runs_at_usual_speed(tab) and is_offered(tab)
}

// Takes the mouse from the seat to the button's middle, in a straight line and in one second.
fn reach_for_button(tab: BrowserTab, seat: Vector) {
  (stage, button) = (tab.bounding_box(css(".stage")), tab.bounding_box(css(".soak")))
  start = browsing.on_screen(tab, seat) + Vector { x: tab.bounding_box(canvas()).x - stage.x }
  end = Vector {
    x: button.x + button.width / 2.0 - stage.x,
    y: button.y + button.height / 2.0 - stage.y,
  }

  tab.set_frame_rate(30)
  for step in 1..=30 {
    mouse = start + (end - start) * (F64(step) / 30.0)
    tab.point_at(css(".stage"), mouse.x, mouse.y)
    wait(33ms)
    expect is_in_best_seat(tab)
  }

  tab.set_frame_rate(5)
}

test "a mouse goes from the seat to the button without leading her off, and a click soaks" {
  set_time_limit(10m)
  tab = at_tick_600_of_mountain_2()
  reach_for_button(tab, Pool(2, kind: :mountain).seat_by_great_vent())
  tab.pointer_down()
  tab.pointer_up()
  expect reported_time(tab) == "78.6 s" and tab.count(css(".youngster rect")) == 1
}

test "in a small window too, the mouse can reach the button, and any other way leads her off" {
  set_time_limit(5m)
  (width, height) = each((390, 800), (844, 390))
  seat = Pool(1).seat_by_great_vent()
  tab = open("/")
  tab.resize(width, height)
  take_best_seat(tab, Pool(1))
  expect browsing.is_in_window(tab, css(".soak"), width, height)
  reach_for_button(tab, seat)
  point_at(tab, seat + (middle - seat).with_length(45.0))
  wait(200ms)
  expect not is_in_best_seat(tab) and not is_offered(tab)
}

test "a finger's button is in view and off the pool, so that taps at the seat start no soak" {
  set_time_limit(5m)
  (width, height) = each((390, 800), (844, 390))
  tab = open("/", width: width, height: height, has_touch_screen: true)
  tab.tap("Start paddling")
  browsing.lure(tab, Pool(1))

  // The finger is still down when she sits and the button appears.
  seat = browsing.on_screen(tab, Pool(1).seat_by_great_vent())
  tab.finger_down(canvas(), seat.x, seat.y)
  expect becomes_true(5s, () => is_offered(tab))
  tab.finger_up()
  tab.finger_down(canvas(), seat.x, seat.y)
  tab.finger_up()
  expect runs_at_usual_speed(tab) and is_offered(tab)

  (pool, button) = (tab.bounding_box(canvas()), tab.bounding_box(css(".soak")))
  expect button.x >= pool.x + pool.width or button.y >= pool.y + pool.height
  expect browsing.is_in_window(tab, css(".soak"), width, height) and button.height >= 44.0
  tab.tap(css(".soak"))
  expect reported_time(tab) != "0.0 s"
}

test "in a small touch window, taps at and around the best seat start no soak" {
  set_time_limit(5m)
  height = each(340, 372)
  seat = Pool(3).seat_by_great_vent()
  tab = open("/?spring=3", width: 360, height: height, has_touch_screen: true)
  tab.tap("Start paddling")
  browsing.lure(tab, Pool(3))
  browsing.tap_at(tab, seat)
  expect becomes_true(5s, () => is_offered(tab))
  wait(400ms)
  expect browsing.shows_youngster_at(tab, seat)
  expect not tab.bounding_box(css(".soak")).overlaps(browsing.box_around(tab, seat, 40.0))
  for (x, y) in [(0.0, 0.0), (-35.0, 0.0), (35.0, 0.0), (0.0, -35.0), (0.0, 35.0)] {
    browsing.tap_at(tab, seat + Vector { x, y })
    wait(200ms)
    expect is_offered(tab)
  }

  expect runs_at_usual_speed(tab) and browsing.is_in_window(tab, css(".soak"), 360, height)
  tab.tap(css(".soak"))
  expect not runs_at_usual_speed(tab)
}

test "a tap at the edge of the seat starts no soak while the mouse's button is beside it" {
  set_time_limit(5m)
  seat = Pool(1).seat_by_great_vent()
  tab = open("/", width: 320, height: 256, has_touch_screen: true)
  take_best_seat(tab, Pool(1))

  // The browser gives a tap that nearly hits a button to that button.
  edge = seat + (bank.button_place(Pool(1), seat) - seat).with_length(37.0)
  (stage, tap) = (tab.bounding_box(css(".stage")), browsing.box_around(tab, edge, 0.0))
  tab.finger_down(css(".stage"), tap.x - stage.x, tap.y - stage.y)
  tab.finger_up()
  expect runs_at_usual_speed(tab) and is_offered(tab)
}

test "a soak rings only the report's chime, though the seat changes hands"
    with Chimes = Silence {} {
  set_time_limit(5m)
  tab = open("/")
  take_best_seat(tab, Pool(1))
  seated = Chimes.ring.calls.size
  wait(2s)
  expect Chimes.ring.calls.size == seated + 2
  tab.press("f")
  expect becomes_true(20s, () => tab.has_text(css(".holder"), "Kenta"))
  _ = reported_time(tab)
  expect Chimes.ring.calls.size == seated + 3
}
