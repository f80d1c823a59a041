import test_tabs { BrowserTab, css, role, wait }
import ./browsing { color_at, gauge, hex_at, point_at, start }
import ./paint/fixtures
import ./paint/ramp
import ./rules/grid
import ./rules/pool { Pool }
import ./rules/round { Round }
import ./rules/shore { middle }
import ./rules/vector { Vector }

with test_tabs

test "a round with nobody steering ends with the same times and heat map as the rules give" {
  set_time_limit(5m)
  var model = Round(1), seat_total = 0
  while not model.is_over() {
    model.advance(none)
    seat_total += model.water.at(grid.cell_at(model.best_seat_place()))
  }

  tab = start()
  wait(91s)
  expect tab.texts(css("h2")) == ["0.0 s in the best seat"]
  expect tab.texts(css(".timeline .name")) == ["Kenta", "Hana", "Mame"]
  expect tab.texts(css(".timeline .total")) == ["90.0 s", "0.0 s", "0.0 s"]
  expect tab.is_visible(role(:img, "0 of 3 yuzu"))
  expect tab.is_visible("A cold evening for Mame. The next yuzu takes 10 s.")

  mean = (34.0 + F64(seat_total) / 2700.0 / 10_000.0).to_fixed(1)
  expect tab.is_visible(role(:img, "A heat map of the round. The best seat averaged {mean} °C."))

  // The small vents come and go, so their mean differs from how they end.
  for vent in model.pool.vents[1..] {
    cell = grid.cell_at(vent.place)
    expected = ramp.color_of(model.diary.heat_map()[cell.index()])
    expect (Int(ramp.color_of(model.water.at(cell)).red) - expected.red).abs() > 40
    expect (Int(color_at(tab, cell.center()).r) - expected.red).abs() < 20
  }

  // Her path is a white line over the dark water where she began.
  expect color_at(tab, model.diary.entries[45].place).r > 100

  expect not tab.is_visible("Your best here yet")
  tab.click("Try again")
  expect gauge(tab, "clock") == "1:30" and tab.is_visible("Start paddling")
}

fn tenths(seconds: Str) -> Int {
  seconds.replace(".", "").strip_suffix(" s")?.to_int() else panic("{seconds} isn't a time")
}

test "her time in the seat is counted, drawn on the timeline, and kept as a record" {
  set_time_limit(5m)
  tab = start()
  browsing.lure(tab, Pool(1))
  point_at(tab, Pool(1).seat_by_great_vent())
  wait(4s)
  early = tenths(gauge(tab, "score"))
  elapsed_seconds = 30 - (gauge(tab, "clock").strip_prefix("1:")?.to_int() else 0)
  wait(2s)
  expect early > 0 and tenths(gauge(tab, "score")) == early + 20
  wait(80s)

  total = tab.texts(css(".youngster .total"))[0]
  expect tab.texts(css("h2")) == ["{total} in the best seat"] and tenths(total) >= early + 20
  var drawn_ticks = 0
  for i in 1..=tab.count(css(".youngster rect")) {
    drawn_ticks += tab.attribute(css(".youngster rect:nth-of-type({i})"), "width")?.to_int() else 0
  }

  expect drawn_ticks / 3 == tenths(total)
  sat_down = tab.attribute(css(".youngster rect:first-of-type"), "x")?.to_int() else 0
  expect (sat_down / 3 + early) / 10 == elapsed_seconds
  yuzu = [100, 300, 500].count(needed => tenths(total) >= needed)
  expect yuzu > 0 and tab.count(css(".earned")) == yuzu
  expect tab.is_visible("Your best here yet")

  tab.click("Next spring")
  expect tab.texts(css(".spring")) == ["Valley 2"] and gauge(tab, "score") == "0.0 s"
  tab.visit("/?spring=1")
  expect tab.texts(css(".spring small")) == ["best {total}"]
}

test "a round that falls short of another tab's record isn't called her best, and leaves it alone" {
  set_time_limit(5m)
  tab = start()
  browsing.lure(tab, Pool(1))
  point_at(tab, Pool(1).seat_by_great_vent())
  wait(4s)

  // This tab hasn't heard of the record yet when its round ends.
  records = `{"best_scores":[[1,2400],[2,30]]}`
  tab.store(:local, "records", records, is_heard: false)
  wait(82s)
  expect 0 < tenths(tab.texts(css("h2 b"))[0]) < 800
  expect not tab.is_visible("Your best here yet")
  expect tab.texts(css(".spring small")) == ["best 80.0 s"]
  expect tab.stored(:local, "records") == records
}

// How red the picture is at each pixel along a level line.
fn reds_along(tab: BrowserTab, from: Vector, length: Int) -> List<Int> {
  List.filled_by(length, step => color_at(tab, from + Vector { x: F64(step) }).r)
}

fn count_dots(reds: [Int]) -> Int {
  List.filled_by(reds.size - 1, i => reds[i] < 100 and reds[i + 1] >= 100).count(it => it)
}

test "the heat map has her splashes dotted, her glides solid, and a tag on each seat" {
  set_time_limit(5m)
  tab = start()

  // She sets off at a sprint, slows to a glide as she nears the pointer, and stays there.
  point_at(tab, middle + Vector { x: 250.0 })
  wait(91s)

  // 45 units have room for six dots, with dark water between them.
  splash = reds_along(tab, middle + Vector { x: 64.0 }, 45)
  expect splash.count(red => red < 40) > 20
  expect 5 <= count_dots(splash) <= 7

  // A dot on top of the line would be brighter than the rest of it.
  glide = reds_along(tab, middle + Vector { x: 224.0 }, 20)
  expect glide.all(red => red > 190 and (red - glide[0]).abs() <= 4)

  // This looks at each tag just above its letters.
  for seat, place in Pool(1).seats {
    spot = place + Vector { y: -7.0 }
    tag = color_at(tab, spot)
    is_gold = hex_at(tab, spot) == fixtures.gold
    is_dark = tag.r < 65 and tag.g < 65 and tag.b < 65
    expect if seat == 0 { is_gold } else { is_dark }
  }
}

test "a record goes under the spring that was played, and the first spring follows the last" {
  set_time_limit(5m)
  tab = browsing.open("/?spring=9999")
  tab.store(:local, "records", `{"best_scores":[[2,30]]}`)
  tab.click("Start paddling")
  point_at(tab, middle)
  wait(91s)
  expect tab.stored(:local, "records") == `{"best_scores":[[2,30],[9999,0]]}`
  expect tab.stored(:local, "mountain_records") is none
  tab.click("Next spring")
  expect tab.texts(css(".spring")) == ["Valley 1"] and tab.address() == "/?spring=1"
}

test "a mountain round leaves the valley's records alone, and the next spring is a mountain one" {
  set_time_limit(5m)
  tab = browsing.open("/?mountain=9999")
  tab.store(:local, "records", `{"best_scores":[[2,30]]}`)
  tab.click("Start paddling")
  point_at(tab, middle)
  wait(91s)
  expect tab.stored(:local, "records") == `{"best_scores":[[2,30]]}`
  expect tab.stored(:local, "mountain_records") == `{"best_scores":[[9999,0]]}`
  tab.click("Next spring")
  expect tab.texts(css(".spring")) == ["Mountain 1"] and tab.address() == "/?mountain=1"
}
