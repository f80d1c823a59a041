import test_tabs { css, wait }
import ./rules/pool { Pool }
import ./browsing { color_at, gauge, hex_at, open, point_at, shows_youngster_at, start }
import ./paint/monkey
import ./paint/ramp
import ./rules/grid
import ./rules/round { Round }
import ./rules/shore { middle }
import ./rules/vector { Vector }

with test_tabs

test "the water is painted in the color of its warmth" {
  set_time_limit(120s)
  tab = open("/")
  model = Round(1)
  for place in [middle + Vector { x: 90.0 }, model.pool.great_vent() + Vector { y: 45.0 }] {
    cell = grid.cell_at(place)
    (expected, seen) = (ramp.color_of(model.water.at(cell)), color_at(tab, cell.center()))
    expect (Int(seen.r) - expected.red).abs() < 12 and (Int(seen.b) - expected.blue).abs() < 12
  }
}

test "each monkey is painted where she is" {
  set_time_limit(120s)
  tab = open("/")
  for it in Round(1).troop.monkeys {
    face = it.position - Vector { y: 0.3 * it.character.size }
    expect hex_at(tab, face) == monkey.coat_of(it.character).face
  }
}

test "the clock waits for the start, and stops while the tab is hidden" {
  set_time_limit(120s)
  tab = open("/")
  wait(2s)
  expect gauge(tab, "clock") == "1:30"
  tab.click("Start paddling")
  wait(3500ms)
  expect gauge(tab, "clock") == "1:27"
  tab.hide()
  wait(5s)
  tab.show()
  wait(2s)
  expect gauge(tab, "clock") == "1:27"
  tab.click("Carry on")
  wait(2s)
  expect gauge(tab, "clock") == "1:25"
}

test "she swims to the pointer, and splashes only while it's far ahead" {
  set_time_limit(120s)
  tab = start()
  goal = middle + Vector { x: 230.0, y: -20.0 }
  expect not shows_youngster_at(tab, goal)
  point_at(tab, goal)
  wait(800ms)
  expect tab.is_visible("Splashing!")
  wait(4s)
  expect shows_youngster_at(tab, goal) and not tab.is_visible("Splashing!")
}

test "a key glides, Shift dashes, and a key that's let go with Shift held doesn't stick" {
  set_time_limit(120s)
  tab = start()
  tab.key_down("d")
  wait(1s)
  expect tab.is_visible("Her wake")
  tab.key_up("d")
  tab.key_down("a")
  tab.key_down("shift")
  wait(1s)
  expect tab.is_visible("Splashing!")
  tab.key_up("a")
  wait(800ms)
  expect tab.is_visible("Her wake")
}

test "on a phone the page fits, and a tap sends her to that place" {
  set_time_limit(120s)
  tab = open("/", width: 390, height: 760, has_touch_screen: true)
  expect not tab.overflows_horizontally(css("html"))
  tab.tap("Start paddling")
  goal = middle + Vector { x: 60.0, y: -130.0 }
  browsing.tap_at(tab, goal)
  wait(4s)
  expect shows_youngster_at(tab, goal)
}

test "a glide from the vent leaves a hot ribbon, and frees the best seat for her" {
  set_time_limit(120s)
  tab = start()
  expect gauge(tab, "wake") == "34.0 °C" and color_at(tab, middle + Vector { x: 40.0 }).r < 60
  expect tab.is_visible("Swim over the great vent to fill her wake with heat.")
  expect tab.texts(css(".ladder .rank")) == ["3", "2", "1"]
  expect tab.texts(css(".ladder small"))
    == ["a strong swimmer", "quick and curious", "the youngest"]
  expect tab.texts(css(".doing")) == ["best seat", "sitting", "swimming"]
  browsing.lure(tab, Pool(1))
  expect tab.is_visible("The best seat is free. Dash for it, and stop there!")
  expect "40.0 °C" < gauge(tab, "wake") < "44.0 °C"
  degrees = gauge(tab, "wake").strip_suffix(" °C")?.to_float() else 0.0
  (scale, mark) =
    (tab.bounding_box(css(".thermometer")), tab.bounding_box(css(".thermometer span")))
  expect (34.0 + 10.0 * (mark.x + mark.width / 2.0 - scale.x) / scale.width).is_near(degrees, 0.2)
  expect gauge(tab, "score") == "0.0 s"
  point_at(tab, Pool(1).seat_by_great_vent())
  wait(4s)
  expect shows_youngster_at(tab, Pool(1).seat_by_great_vent()) and browsing.is_in_best_seat(tab)
  expect tab.texts(css(".doing"))[2] == "best seat" and tab.has_text(css(".holder"), "Mame")
}

test "a mouse that leaves the pool stops leading her" {
  set_time_limit(120s)
  tab = start()
  goal = middle + Vector { x: 230.0, y: -20.0 }
  point_at(tab, goal)
  wait(400ms)
  tab.hover(css("h1"))
  wait(4s)
  expect not shows_youngster_at(tab, goal) and tab.is_visible("Her wake")
}

test "random clicks and keys never break the page" {
  set_time_limit(5m)
  tab = start()
  tab.run_random_steps(25)
  expect tab.is_visible("The Warmest Seat")
}

test "each key sends her its own way" {
  set_time_limit(5m)
  tab = open("/")
  ways = [("up", 0.0, -1.0), ("s", 0.0, 1.0), ("left", -1.0, 0.0), ("right", 1.0, 0.0)]
  for (key, x, y) in ways {
    tab.click("Start paddling")
    tab.key_down(key)
    wait(1400ms)
    tab.key_up(key)
    distances = [70.0, 80.0, 90.0, 100.0, 110.0]
    expect distances.any(distance => shows_youngster_at(tab, middle + Vector { x, y } * distance))
    tab.press("r")
  }
}
