// The round that's being played, and its clock.
import ./controls
import ./rules/round { Round }
import ./rules/ticks { tick_seconds }

// After a stall, the game catches up by no more than this.
const longest_frame_seconds = 0.25

pub type Phase = ready | playing | paused | over

pub var phase = Phase.ready
pub var round = Round(1)

// The time that has passed since the last tick.
pub var spare_seconds = 0.0

pub fn play() {
  if @phase is not (:ready | :paused) { return }
  controls.let_go()
  @phase = :playing
}

pub fn pause() {
  if @phase == :playing { @phase = :paused }
}

pub fn restart() {
  @round = Round(@round.pool.number)
  @spare_seconds = 0.0
  @phase = :ready
}

task keep_time {
  run while @phase == :playing

  var last_frame = await Window.next_frame()
  while not @round.is_over() {
    now = await Window.next_frame()
    @spare_seconds += min((now - last_frame) / 1000.0, longest_frame_seconds)
    last_frame = now
    while @spare_seconds >= tick_seconds {
      @round.advance(controls.aim(@round.youngster().position))
      @spare_seconds -= tick_seconds
    }
  }

  @phase = :over
}

// Nobody is steering while another window has the focus, and keys that are let go there aren't
// heard.
task pause_when_away {
  loop {
    await Window.wait_for(["blur", "visibilitychange"])
    pause()
  }
}
