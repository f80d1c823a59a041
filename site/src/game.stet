// The round that's being played, and its clock.
import router
import storage
import ./controls
import ./rules/pool { SpringNumber, last_spring }
import ./rules/records { Records }
import ./rules/round { Round }
import ./rules/ticks { tick_seconds }

// After a stall, the game catches up by no more than this.
const longest_frame_seconds = 0.25

pub type Phase = ready | playing | paused | over

pub var phase = Phase.ready

// Warming a spring up takes a moment, so the round is kept as it begins, for another try.
var untouched = Round(spring_in_address())
pub var round = @untouched

pub live records = storage.slot("records", Records())
pub var is_new_record = false

// The time that has passed since the last tick.
pub var spare_seconds = 0.0

pub fn play() {
  if @phase is not (:ready | :paused) { return }
  controls.let_go()
  @phase = :playing
}

pub fn pause() {
  if @phase == :playing { @phase = :paused }
}

fn spring_in_address() -> SpringNumber {
  SpringNumber.of(router.query("spring")?.to_int() else 1) else 1
}

pub fn visit(number: SpringNumber) {
  @untouched = Round(number)
  router.replace("?spring={number}")
  restart()
}

pub fn visit_next() { visit(@round.pool.number % last_spring + 1) }

pub fn restart() {
  @round = @untouched
  @spare_seconds = 0.0
  @phase = :ready
}

task keep_time {
  run while @phase == :playing

  var last_frame = await Window.next_frame()
  while not @round.is_over() {
    now = await Window.next_frame()
    @spare_seconds += min((now - last_frame) / 1000.0, longest_frame_seconds)
    last_frame = now
    while @spare_seconds >= tick_seconds {
      @round.advance(controls.aim(@round.youngster().position))
      @spare_seconds -= tick_seconds
    }
  }

  finish()
}

fn finish() {
  (number, score) = (@round.pool.number, @round.score())
  @is_new_record = @records.change(it => it.add(number, score))
  @phase = :over
}

// Nobody is steering while another window has the focus, and keys that are let go there aren't
// heard.
task pause_when_away {
  loop {
    await Window.wait_for(["blur", "visibilitychange"])
    pause()
  }
}
