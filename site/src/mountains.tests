// What the page shows of a mountain spring.
import test_tabs { BrowserTab, css, wait }
import ./browsing { color_at, open, point_at }
import ./rules/pool { Pool }
import ./rules/shore { middle }
import ./rules/vector { Vector }

with test_tabs

// Looks for the snow on each boulder and the gray rock below it, and the blue of each tongue. Water
// has none of those colors at any temperature.
fn shows_terrain(tab: BrowserTab, spring: Pool) -> Bool {
  has_boulders = spring.boulders.all(boulder => {
    snow = color_at(tab, boulder.center + Vector { y: -0.4 * boulder.radius })
    rock = color_at(tab, boulder.center + Vector { y: 0.85 * boulder.radius })
    snow.r > 200 and snow.b > 230 and (rock.g - rock.r).abs() < 12 and rock.b > rock.g
  })

  has_boulders and spring.streams.all(stream => {
    ice = color_at(tab, (stream.mouth + stream.tip) / 2.0)
    ice.b > 160 and ice.b > ice.r
  })
}

test "the boulders and streams are painted and explained, but not in the valley of that number" {
  set_time_limit(120s)
  tab = open("/?spring=4")
  expect not tab.has_text(css(".guide"), "Boulders")
  expect not shows_terrain(tab, Pool(4, kind: :mountain))
  tab.click(css(".spring"))
  tab.click("Mountain springs")
  tab.click(css(".tiles button:nth-child(4)"))
  expect tab.has_text(css(".guide"), "Boulders") and tab.has_text(css(".guide"), "Snowmelt")
  tab.click("Start paddling")
  wait(400ms)
  expect shows_terrain(tab, Pool(4, kind: :mountain))
}

test "both addresses of mountain spring 42 show the same boulders and streams" {
  set_time_limit(120s)
  tab = open(each("/?mountain=42", "/?spring=7&mountain=42"))
  tab.click("Start paddling")
  wait(400ms)
  expect shows_terrain(tab, Pool(42, kind: :mountain))
}

test "the heat map has the boulders and streams, and its longer legend hides no seat's figure" {
  set_time_limit(5m)
  tab = open("/?mountain=4")
  tab.click("Start paddling")
  point_at(tab, middle)
  wait(91s)
  expect shows_terrain(tab, Pool(4, kind: :mountain))
  expect tab.has_text(css(".legend"), "boulder") and tab.has_text(css(".legend"), "snowmelt")
  for (width, height) in [(740, 340), (1100, 600), (1200, 705), (1280, 800), (390, 760)] {
    tab.resize(width, height)
    (legend, map) = (tab.bounding_box(css(".legend")), tab.bounding_box(browsing.canvas()))
    tag_top = map.y + browsing.on_screen(tab, Vector { y: 77.0 - 17.0 }).y
    expect legend.y + legend.height <= tag_top or legend.y >= map.y + map.height
  }
}

test "the hint speaks of the snowmelt when she takes a hot wake into it" {
  set_time_limit(120s)
  spring = Pool(4, kind: :mountain)
  tab = open("/?mountain=4")
  tab.click("Start paddling")
  point_at(tab, spring.vents[0].place)
  wait(4s)
  expect not tab.has_text(css(".hint"), "snowmelt")
  point_at(tab, (spring.streams[0].mouth + spring.streams[0].tip * 3.0) / 4.0)
  expect test_tabs.becomes_true(3s, () => tab.has_text(css(".hint"), "snowmelt"))
  wait(4s)
  expect browsing.gauge(tab, "wake") == "34.0 °C"
}

// The words and the yuzu on the third tile of one kind.
fn third_tile(tab: BrowserTab, kind: Str) -> (Text, Int) {
  tab.click(css(".spring"))
  tab.click("{kind} springs")
  tile = (tab.texts(css(".tiles small"))[2], tab.count(css(".tiles > :nth-child(3) .earned")))
  tab.click("Close")
  tile
}

test "12 seconds in mountain spring 3 is a record, beside an old one of 40 in the valley" {
  set_time_limit(5m)
  tab = open("/?mountain=3")
  tab.store(:local, "records", `{"best_scores":[[3,1200]]}`)
  expect third_tile(tab, "Valley") == ("3 elders, 40.0 s", 2)
  expect third_tile(tab, "Mountain") == ("3 elders", 0)

  spring = Pool(3, kind: :mountain)
  (vent, seat) = (spring.vents[0].place, spring.seats[0])
  doorstep = seat + (middle - seat).with_length(60.0)
  route = [vent, doorstep, Vector { x: 190.0, y: 480.0 }, Vector { x: 560.0, y: 345.0 }]
  tab.click("Start paddling")
  point_at(tab, vent)
  wait(4s)
  for i in 1..route.size { browsing.glide(tab, route[i - 1], route[i]) }
  point_at(tab, seat)
  tab.set_frame_rate(15)
  expect test_tabs.becomes_true(20s, () => browsing.gauge(tab, "score") == "12.0 s")
  point_at(tab, middle)
  tab.set_frame_rate(5)
  wait(70s)
  expect tab.texts(css("h2 b")) == ["12.0 s"] and tab.is_visible("Your best here yet")

  tab.reload()
  expect third_tile(tab, "Mountain") == ("3 elders, 12.0 s", 1)
  expect third_tile(tab, "Valley") == ("3 elders, 40.0 s", 2)
  expect tab.texts(css(".spring small")) == ["best 12.0 s"]
}
