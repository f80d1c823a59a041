// The round that's being played, and its clock.
import ./address
import ./controls
import ./record_book
import ./rules/coach { Hint }
import ./rules/pool { Kind, SpringNumber, last_spring }
import ./rules/round { Round }
import ./rules/ticks { tick_seconds }
import ./rules/vector { Vector }

// After a stall, the game catches up by no more than this.
const longest_frame_seconds = 0.25

// A soak runs this many times as fast as play. On a slow machine it falls behind that, so that no
// frame takes long.
const soaking_speed = 12.0
const longest_soaking_frame_seconds = 0.8

pub type Phase = ready | playing | paused | over

pub var phase = Phase.ready

// Warming a spring up takes a moment, so the round is kept as it begins, for another try.
pub var untouched = round_in_address()
pub var round = @untouched
pub var is_new_record = false

// The time that has passed since the last tick.
pub var spare_seconds = 0.0

// A soak is the rest of the round, sped up and with nobody leading her. It outlasts a pause.
pub var is_soaking = false

// Whether the player is leading her, with the round at its usual speed.
pub live is_steering = @phase == :playing and not @is_soaking
pub live can_soak = @is_steering and @round.youngster_has_best_seat()

pub fn play() {
  if @phase is not (:ready | :paused) { return }
  controls.let_go()
  @phase = :playing
}

pub fn pause() {
  if @phase == :playing { @phase = :paused }
}

pub fn soak() {
  if @can_soak { @is_soaking = true }
}

pub fn aim() -> Vector? {
  claim if @is_soaking { result is none }

  if @is_steering { controls.aim(@round.youngster().position) } else { none }
}

pub fn hint() -> Hint {
  if @is_soaking { coach.soaking_hint(@round) } else { coach.hint(@round) }
}

fn round_in_address() -> Round {
  (kind, number) = address.spring()
  Round(number, kind: kind)
}

pub fn visit(kind: Kind, number: SpringNumber) {
  @untouched = Round(number, kind: kind)
  address.show(kind, number)
  restart()
}

pub fn visit_next() {
  visit(@round.pool.kind, @round.pool.number % last_spring + 1)
}

pub fn restart() {
  @round = @untouched
  @spare_seconds = 0.0
  @is_soaking = false
  @phase = :ready
}

task keep_time {
  run while @phase == :playing

  var last_frame = await Window.next_frame()
  while not @round.is_over() {
    now = await Window.next_frame()
    @spare_seconds += seconds_to_play((now - last_frame) / 1000.0)
    last_frame = now
    while @spare_seconds >= tick_seconds {
      @round.advance(aim())
      @spare_seconds -= tick_seconds
    }
  }

  finish()
}

fn seconds_to_play(frame_seconds: F64) -> F64 {
  if not @is_soaking { return min(frame_seconds, longest_frame_seconds) }
  min(frame_seconds * soaking_speed, longest_soaking_frame_seconds)
}

fn finish() {
  @is_new_record = record_book.add(@round.pool.kind, @round.pool.number, @round.score())
  @phase = :over
}

// Nobody is steering while another window has the focus, and keys that are let go there aren't
// heard.
task pause_when_away {
  loop {
    await Window.wait_for(["blur", "visibilitychange"])
    pause()
  }
}
