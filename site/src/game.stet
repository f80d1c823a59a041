// The round that's being played, and its clock.
import router
import storage
import ./controls
import ./rules/pool { Kind, SpringNumber, last_spring }
import ./rules/records { Records, Score }
import ./rules/round { Round }
import ./rules/ticks { tick_seconds }

// After a stall, the game catches up by no more than this.
const longest_frame_seconds = 0.25

pub type Phase = ready | playing | paused | over

pub var phase = Phase.ready

// Warming a spring up takes a moment, so the round is kept as it begins, for another try.
pub var untouched = round_in_address()
pub var round = @untouched

// Each kind has a slot of its own. The valley's is the one from before there were two kinds.
live valley_records = storage.slot("records", Records())
live mountain_records = storage.slot("mountain_records", Records())
pub var is_new_record = false

// The time that has passed since the last tick.
pub var spare_seconds = 0.0

pub fn play() {
  if @phase is not (:ready | :paused) { return }
  controls.let_go()
  @phase = :playing
}

pub fn pause() {
  if @phase == :playing { @phase = :paused }
}

pub fn best(kind: Kind, number: SpringNumber) -> Score? {
  match kind {
    :valley => @valley_records.value.best(number)
    :mountain => @mountain_records.value.best(number)
  }
}

fn round_in_address() -> Round {
  if number_in_address("mountain") is some(number) { return Round(number, kind: :mountain) }
  Round(number_in_address("spring") else 1)
}

fn number_in_address(name: Str) -> SpringNumber? {
  SpringNumber.of(try router.query(name)?.to_int())
}

pub fn visit(kind: Kind, number: SpringNumber) {
  @untouched = Round(number, kind: kind)
  match kind {
    :valley => router.replace("?spring={number}")
    :mountain => router.replace("?mountain={number}")
  }

  restart()
}

pub fn visit_next() {
  visit(@round.pool.kind, @round.pool.number % last_spring + 1)
}

pub fn restart() {
  @round = @untouched
  @spare_seconds = 0.0
  @phase = :ready
}

task keep_time {
  run while @phase == :playing

  var last_frame = await Window.next_frame()
  while not @round.is_over() {
    now = await Window.next_frame()
    @spare_seconds += min((now - last_frame) / 1000.0, longest_frame_seconds)
    last_frame = now
    while @spare_seconds >= tick_seconds {
      @round.advance(controls.aim(@round.youngster().position))
      @spare_seconds -= tick_seconds
    }
  }

  finish()
}

fn finish() {
  (number, score) = (@round.pool.number, @round.score())
  @is_new_record = match @round.pool.kind {
    :valley => @valley_records.change(it => it.add(number, score))
    :mountain => @mountain_records.change(it => it.add(number, score))
  }

  @phase = :over
}

// Nobody is steering while another window has the focus, and keys that are let go there aren't
// heard.
task pause_when_away {
  loop {
    await Window.wait_for(["blur", "visibilitychange"])
    pause()
  }
}
