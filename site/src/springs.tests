import test_tabs { css, wait }
import ./browsing { gauge, hex_at, open, start }
import ./paint/monkey
import ./rules/cast { Character }
import ./rules/vector { Vector }

with test_tabs

test "the address picks the spring, and a number that isn't one gives the first" {
  set_time_limit(120s)
  (query, name) = each(
    ("", "Valley 1"),
    ("?spring=42", "Valley 42"),
    ("?spring=0", "Valley 1"),
    ("?spring=soup", "Valley 1"),
    ("?mountain=42", "Mountain 42"),
    ("?spring=7&mountain=42", "Mountain 42"),
    ("?spring=7&mountain=0", "Valley 7"),
    ("?mountain=10000", "Valley 1"),
    ("?mountain=x", "Valley 1"),
  )
  expect open("/{query}").texts(css(".spring")) == [name]
}

// The tests of the rules run as native code, and this one checks the page's JavaScript.
test "a shared address shows the spring that it did in the first release" {
  set_time_limit(120s)
  tab = open("/?spring=42")
  sitters = [
    (Character.ume, 168.0, 224.0),
    (Character.hana, 724.0, 290.0),
    (Character.taro, 132.0, 400.0),
    (Character.kenta, 638.0, 542.0),
  ]
  for (elder, x, y) in sitters {
    expect hex_at(tab, Vector { x, y: y - 0.3 * elder.size }) == monkey.coat_of(elder).face
  }

  tab.click("Start paddling")
  expect tab.texts(css(".ladder .name")).map(name => name.first_bytes(3))
    == ["Ume", "Han", "Tar", "Ken", "Mam"]
}

test "opening the chooser pauses the round, and choosing a spring begins a new one" {
  set_time_limit(120s)
  tab = start()
  wait(1500ms)
  tab.click(css(".spring"))
  wait(2s)
  tab.press("escape")
  expect gauge(tab, "clock") == "1:29" and tab.is_visible("Carry on")

  tab.click(css(".spring"))
  tab.click(css(".tiles button:nth-child(8)"))
  expect tab.address() == "/?spring=8" and gauge(tab, "clock") == "1:30"
  tab.click("Start paddling")
  expect tab.texts(css(".ladder .rank")) == ["7", "6", "5", "4", "3", "2", "1"]
}

test "a typed number has to be that of a spring" {
  set_time_limit(120s)
  tab = open("/")
  tab.click(css(".spring"))
  for wrong in ["", "0", "10000", "two"] {
    tab.type(css("input"), wrong)
    expect tab.is_disabled("Go")
  }

  tab.type(css("input"), "9999")
  tab.press("enter")
  expect tab.texts(css(".spring")) == ["Valley 9999"] and tab.count(css("dialog")) == 0
}

test "saved records show on their own springs, and damaged ones are ignored" {
  set_time_limit(120s)
  tab = open("/")
  tab.store(:local, "records", `{"best_scores":[[2,915],[3,299]]}`)
  tab.click(css(".spring"))
  expect tab.texts(css(".tiles small"))[..4]
    == ["2 elders", "3 elders, 30.5 s", "3 elders, 9.9 s", "4 elders"]
  expect tab.count(css(".tiles :nth-child(2) .earned")) == 2 and tab.count(css(".earned")) == 2

  tab.store(:local, "records", `{"best_scores":[[1,-5]]}`)
  tab.reload()
  expect tab.texts(css(".spring")) == ["Valley 1"]
}

test "an impossible score hides every record of its own kind, and none of the other's" {
  set_time_limit(120s)
  tab = open("/?mountain=1")
  tab.store(:local, "records", `{"best_scores":[[1,600]]}`)
  tab.store(:local, "mountain_records", `{"best_scores":[[1,1500],[3,2701]]}`)
  tab.reload()
  expect tab.texts(css(".spring")) == ["Mountain 1"] and tab.count(css(".spring small")) == 0
  tab.visit("/?spring=1")
  expect tab.texts(css(".spring small")) == ["best 20.0 s"]
}

test "the chooser opens on the kind in play, and has tiles, a number and a surprise for each" {
  set_time_limit(120s)
  (from, kind, name) =
    each(("?spring=3", "Mountain", "mountain"), ("?mountain=3", "Valley", "spring"))
  tab = open("/{from}")
  tab.click(css(".spring"))
  expect tab.count(css(".tiles [aria-current=true]")) == 1
  tab.click("{kind} springs")
  expect tab.count(css(".tiles [aria-current=true]")) == 0
  expect tab.texts(css(".tiles b")) == List.filled_by(12, i => "{kind} {i + 1}")
  tab.click(css(".tiles button:nth-child(3)"))
  expect tab.address() == "/?{name}=3" and tab.texts(css(".spring")) == ["{kind} 3"]

  tab.click(css(".spring"))
  tab.type(css("input"), "777")
  tab.click("Go")
  expect tab.address() == "/?{name}=777"

  tab.click(css(".spring"))
  tab.click("Surprise me")
  expect tab.address().starts_with("/?{name}=") and tab.address() != "/?{name}=777"
}
