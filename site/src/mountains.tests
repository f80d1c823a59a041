// What the page shows of a mountain spring.
import test_tabs { BrowserTab, css, wait }
import ./browsing { color_at, glide, open, point_at, tile }
import ./rules/pool { Pool }
import ./rules/shore { middle }
import ./rules/vector { Vector }

with test_tabs

// Looks for the snow on each boulder and the gray rock below it, and the blue of each tongue. Water
// has none of those colors at any temperature.
fn shows_terrain(tab: BrowserTab, spring: Pool) -> Bool {
  has_boulders = spring.boulders.all(boulder => {
    snow = color_at(tab, boulder.center + Vector { y: -0.4 * boulder.radius })
    rock = color_at(tab, boulder.center + Vector { y: 0.85 * boulder.radius })
    snow.r > 200 and snow.b > 230 and (rock.g - rock.r).abs() < 12 and rock.b > rock.g
  })

  has_boulders and spring.streams.all(stream => {
    ice = color_at(tab, (stream.mouth + stream.tip) / 2.0)
    ice.b > 160 and ice.b > ice.r
  })
}

test "the boulders and streams are painted and explained, but not in the valley of that number" {
  set_time_limit(120s)
  tab = open("/?spring=4")
  expect not tab.has_text(css(".guide"), "Boulders")
  expect not shows_terrain(tab, Pool(4, kind: :mountain))
  tab.click(css(".spring"))
  tab.click("Mountain springs")
  tab.click(css(".tiles button:nth-child(4)"))
  expect tab.has_text(css(".guide"), "Boulders") and tab.has_text(css(".guide"), "Snowmelt")
  tab.click("Start paddling")
  wait(400ms)
  expect shows_terrain(tab, Pool(4, kind: :mountain))
}

test "both addresses of mountain spring 42 show the same boulders and streams" {
  set_time_limit(120s)
  tab = open(each("/?mountain=42", "/?spring=7&mountain=42"))
  tab.click("Start paddling")
  wait(400ms)
  expect shows_terrain(tab, Pool(42, kind: :mountain))
}

test "the heat map has the boulders and streams, and its longer legend hides no seat's figure" {
  set_time_limit(5m)
  tab = open("/?mountain=4")
  tab.click("Start paddling")
  point_at(tab, middle)
  wait(91s)
  expect shows_terrain(tab, Pool(4, kind: :mountain))
  expect tab.has_text(css(".legend"), "boulder") and tab.has_text(css(".legend"), "snowmelt")
  for (width, height) in [(740, 340), (1100, 600), (1200, 705), (1280, 800), (390, 760)] {
    tab.resize(width, height)
    expect browsing.is_legend_clear_of_figures(tab)
  }
}

test "the hint speaks of the snowmelt when she takes a hot wake into it" {
  set_time_limit(120s)
  spring = Pool(4, kind: :mountain)
  tab = open("/?mountain=4")
  tab.click("Start paddling")
  point_at(tab, spring.great_vent())
  wait(4s)
  expect not tab.has_text(css(".hint"), "snowmelt")
  point_at(tab, (spring.streams[0].mouth + spring.streams[0].tip * 3.0) / 4.0)
  expect test_tabs.becomes_true(3s, () => tab.has_text(css(".hint"), "snowmelt"))
  wait(4s)
  expect browsing.gauge(tab, "wake") == "34.0 °C"
}

test "12 seconds in mountain spring 3 is a record, beside an old one of 40 in the valley" {
  set_time_limit(5m)
  tab = open("/?mountain=3")
  tab.store(:local, "records", `{"best_scores":[[3,1200]]}`)
  expect tile(tab, "Valley", 3) == ("3 elders, 40.0 s", 2)
  expect tile(tab, "Mountain", 3) == ("3 elders", 0)

  spring = Pool(3, kind: :mountain)
  (bend, end) = (Vector { x: 190.0, y: 480.0 }, Vector { x: 560.0, y: 345.0 })
  tab.click("Start paddling")
  doorstep = browsing.bring_heat_to_best_seat(tab, spring, 4s)
  glide(tab, doorstep, bend)
  glide(tab, bend, end)
  point_at(tab, spring.seat_by_great_vent())
  tab.set_frame_rate(15)
  expect test_tabs.becomes_true(20s, () => browsing.gauge(tab, "score") == "12.0 s")
  point_at(tab, middle)
  tab.set_frame_rate(5)
  wait(70s)
  expect tab.texts(css("h2 b")) == ["12.0 s"] and tab.is_visible("Your best here yet")
  expect tab.texts(css(".verdict")) == ["Warm to the shoulders. The next yuzu takes 30 s."]

  tab.reload()
  expect tile(tab, "Mountain", 3) == ("3 elders, 12.0 s", 1)
  expect tile(tab, "Valley", 3) == ("3 elders, 40.0 s", 2)
  expect tab.texts(css(".spring small")) == ["best 12.0 s"]
}
