// The buttons beside the title, and the keys that do the same.
import icons { Icon }
import widgets/shortcuts
import ./controls
import ./game
import ./sound
import ./springs { SpringButton }

pub type Command = pause | restart | mute | soak

pub const commands = [
  shortcuts.Command { id: Command.pause, label: "Pause", keys: "p" },
  shortcuts.Command { id: Command.restart, label: "Start over", keys: "r" },
  shortcuts.Command { id: Command.mute, label: "Mute", keys: "m" },
  shortcuts.Command { id: Command.soak, label: "Soak to the end", keys: "f" },
]

// Some layouts, such as Colemak, have a command's letter on a key that steers. That key only
// steers.
fn command_for(event: KeyEvent) -> Command? {
  if event.repeat or controls.steers(event) { return none }

  // No command takes two keys in a row, so the listener has nothing to remember.
  var listener = shortcuts.Listener()

  // Shift may be held for a dash.
  listener.press(KeyEvent { ..event, shift: false }, commands)
}

pub fn press(event: KeyEvent) {
  command = command_for(event) else return
  match command {
    :pause => toggle_pause()
    :restart => game.restart()
    :mute => sound.toggle()
    :soak => game.soak()
  }
}

fn toggle_pause() {
  if game.phase == :paused { game.play() } else { game.pause() }
}

pub view Toolbar() {
  <div class="toolbar">
    <SpringButton/>
    <button
      class="ghost icon"
      aria-label="Pause"
      aria-pressed={game.phase == :paused}
      disabled={game.phase is :ready | :over}
      on.click={toggle_pause()}
    >
      <Icon name={icons.pause}/>
    </button>
    <button
      class="ghost icon"
      aria-label="Start over"
      disabled={game.phase == :ready}
      on.click={game.restart()}
    >
      <Icon name={icons.rotate_ccw}/>
    </button>
    <button
      class="ghost icon"
      aria-label="Mute"
      aria-pressed={sound.is_muted.value}
      on.click={sound.toggle()}
    >
      <Icon name={if sound.is_muted.value { icons.volume_x } else { icons.volume_2 }}/>
    </button>
  </div>
}
