// Puts the whole picture together.
import browser
import ../rules/boulder
import ../rules/grid
import ../rules/pool { Pool }
import ../rules/round { Round }
import ../rules/ticks { ticks_a_second }
import ../rules/vector { Vector }
import ../rules/warmth { Warmth }
import ./chart
import ./cues
import ./fixtures
import ./heat { HeatPainter }
import ./labels { Signage }
import ./monkey
import ./pen { Pen }
import ./scenery
import ./shapes { Area }
import ./signs { Signs }
import ./streams
import ./tags { Landmarks }
import ./weather { Weather }

const isotherms: List<Warmth> = [3000, 10_000, 30_000, 50_000, 70_000]

// What's kept from frame to frame while one spring is on show. `time` is in seconds, and moves only
// what's for show.
pub type Scene {
  pen: Pen,
  heat: HeatPainter,
  scenery: HTMLCanvasElement,
  weather: Weather,
  time: F64 = 0.0,
}

// `scale` is the number of the canvas's pixels to each unit of the picture.
pub fn Scene.new(pen: Pen, pool: Pool, scale: F64) -> Scene {
  pen.canvas.width = (grid.width * scale).to_int_clamped()
  pen.canvas.height = (grid.height * scale).to_int_clamped()
  pen.scale(scale, scale)
  pen.line_cap = :round
  pen.line_join = :round
  Scene { pen, heat: HeatPainter(), scenery: scenery.paint(pool, scale), weather: Weather() }
}

pub fn Scene.advance(edit self, round: Round, seconds: F64) {
  @time += seconds
  @weather.advance(round, seconds)
}

// The monkeys are painted where they'll have got to in the `spare_seconds` since the last tick, so
// that they move smoothly on a fast screen. They swim over the signs.
pub fn Scene.paint(self, round: Round, aim: Vector?, spare_seconds: F64, signage: Signage) {
  @heat.paint(@pen, round.water.cells, isotherms)
  @weather.paint_streaks(@pen, round)
  fixtures.paint_seats(@pen, round, @time)
  fixtures.paint_vents(@pen, round, @time)
  cues.paint_reaches(@pen, round)
  @pen.draw_image(@scenery, 0, 0, grid.width, grid.height)
  streams.paint_ice(@pen, round.pool.streams, @time)
  fixtures.paint_lantern(@pen, round, @time)
  @weather.paint_steam(@pen, round)
  @weather.paint_snowfall(@pen, @time)
  labels.paint_signs(@pen, signage, @letter_size())
  if aim is some(place) { cues.paint_lead(@pen, round, place) }
  cues.paint_spray(@pen, round, @time)
  @paint_troop(round, spare_seconds)
}

// The youngster is painted last, so that a crowd never hides her.
fn Scene.paint_troop(self, round: Round, spare_seconds: F64) {
  back_to_front = round.troop.monkeys
    .sorted_by(it => (it.rank == 1, it.position.y.to_int_clamped()))
    .map(
      it => (
        it,
        boulder.step(round.pool.boulders, it.position, it.position + it.velocity * spare_seconds),
      )
    )
  landmarks = Landmarks(round)
  for (it, place) in back_to_front {
    monkey.paint(@pen, it, place, @time)
    labels.paint_name(@pen, it, place, landmarks, @letter_size())
    if round.tick > ticks_a_second + 1 { cues.paint_surprise(@pen, it, place) }
  }
}

pub fn Scene.paint_heat_map(self, round: Round) {
  @heat.paint(@pen, round.diary.heat_map(), chart.isotherms)
  @pen.draw_image(@scenery, 0, 0, grid.width, grid.height)
  streams.paint_ice(@pen, round.pool.streams, 0.0)
  chart.paint_path(@pen, round.diary.entries)
  chart.paint_seats(@pen, round, @letter_size())
}

pub fn Scene.lay_out_signs(self, round: Round, start_button: Area?) -> Signs {
  signs.lay_out(
    Landmarks(round),
    start_button,
    @letter_size(),
    (words, size) => labels.width_of(@pen, words, size),
  )
}

// Letters grow as the picture shrinks, so that they can be read on a phone.
fn Scene.letter_size(self) -> F64 {
  (9.5 * grid.width / F64(max(@pen.canvas.client_width, 1))).clamp(12.0, 22.0)
}
