import test_tabs { wait }
import ./browsing { gauge, open, shows_youngster_at, start }
import ./rules/shore { middle }
import ./rules/vector { Vector }

with test_tabs

// A tab's keyboard is always a US one, so this makes the event by hand.
test "on a Colemak keyboard, the key that steers down doesn't start the round over" {
  expect command_for(KeyEvent { key: "r", code: "KeyS" }) is none
}

test "in any layout, a key that steers runs no command, and any other goes by its letter" {
  (command, letter) = (each(commands), each("ABCDEFGHIJKLMNOPQRSTUVWXYZ".bytes))
  found = command_for(KeyEvent { key: command.keys, code: "Key{Char(letter)}" })
  expect found == if "WASD".has(letter) { none } else { some(command.id) }
}

test "Shift and Caps Lock change no command, and the browser keeps its own keys" {
  (command, shift, is_capital) = (each(commands), each(false, true), each(false, true))
  capital = command.keys.upper_ascii()
  key = if is_capital { capital } else { command.keys }
  event = KeyEvent { key, code: "Key{capital}", shift }
  expect command_for(event) == command.id
  expect command_for(KeyEvent { ..event, ctrl: true }) is none
  expect command_for(KeyEvent { ..event, meta: true }) is none
  expect command_for(KeyEvent { ..event, alt: true }) is none
}

test "P and the button both pause and resume, but neither starts a round" {
  set_time_limit(120s)
  tab = open("/")
  tab.press("p")
  expect tab.is_visible("Start paddling") and tab.is_disabled("Pause")
  tab.click("Start paddling")
  wait(1500ms)
  tab.press("p")
  wait(2s)
  expect gauge(tab, "clock") == "1:29" and tab.is_visible("Carry on")
  tab.click("Pause")
  wait(1200ms)
  expect gauge(tab, "clock") == "1:28" and not tab.is_visible("Carry on")
}

test "P pauses in the middle of a dash" {
  set_time_limit(120s)
  tab = start()
  tab.key_down("shift")
  tab.key_down("right")
  wait(600ms)
  tab.press("p")
  expect tab.is_visible("Carry on")
}

test "starting over puts everything back, and forgets a key that was held" {
  set_time_limit(120s)
  tab = start()
  tab.key_down("right")
  wait(2s)
  expect not shows_youngster_at(tab, middle)
  tab.press("r")
  wait(400ms)
  expect gauge(tab, "clock") == "1:30" and shows_youngster_at(tab, middle)
  tab.click("Start paddling")
  wait(1500ms)
  expect gauge(tab, "clock") == "1:29"
  for x in 60..150 by 10 {
    expect not shows_youngster_at(tab, middle + Vector { x: F64(x) })
  }
}

test "muting lasts through a reload" {
  set_time_limit(120s)
  tab = open("/")
  expect tab.attribute("Mute", "aria-pressed") == "false"
  tab.press("m")
  tab.reload()
  expect tab.attribute("Mute", "aria-pressed") == "true"
}
