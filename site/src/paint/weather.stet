// Snow, steam, and the flecks that show how the water is moving. None of it affects the game.
import browser
import math { tau }
import random { Rng }
import ../rules/grid
import ../rules/round { Round }
import ../rules/vector { Vector }
import ../rules/warmth { vent_warmth }
import ./pen { Pen, fill, glow, new_layer, stroke }

const flake_count = 110
const mote_count = 300
const mote_seconds = 4.0

// A speck that rides the current for a while. It shows as a streak, and as steam if the water is
// hot.
data Mote { place: Vector, age: F64 }

// `depth` runs from 0 for a far, slow flake to 1 for a near one.
data Flake { start: Vector, depth: F64 }

pub type Weather { rng: Rng, motes: List<Mote>, flakes: List<Flake>, puff: HTMLCanvasElement }

pub fn Weather.new() -> Weather {
  var rng = random.new(7)
  motes = List.filled_by(mote_count, _ => Mote {
    place: anywhere(edit rng),
    age: mote_seconds * rng.float(),
  })

  flakes = List.filled_by(flake_count, _ => Flake { start: anywhere(edit rng), depth: rng.float() })
  puff = new_layer(64, 64)
  glow(puff, Vector { x: 32.0, y: 32.0 }, 32.0, "255 248 240", 1.0)
  Weather { rng, motes, flakes, puff: puff.canvas }
}

pub fn anywhere(edit rng: Rng) -> Vector {
  Vector { x: rng.float() * grid.width, y: rng.float() * grid.height }
}

pub fn Weather.advance(edit self, round: Round, seconds: F64) {
  for edit mote in @motes {
    mote.place += round.currents.velocity(grid.cell_at(mote.place)) * seconds
    mote.age += seconds
    if mote.age > mote_seconds {
      mote = Mote { place: anywhere(edit @rng), age: mote.age - mote_seconds }
    }
  }
}

// It fades in, and then out again.
fn Mote.presence(self) -> F64 { 1.0 - (2.0 * @age / mote_seconds - 1.0).abs() }

pub fn Weather.paint_streaks(self, pen: Pen, round: Round) {
  pen.begin_path()
  for mote in @motes {
    tail = (round.currents.velocity(grid.cell_at(mote.place)) * 0.6).at_most(20.0) * mote.presence()
    pen.move_to(mote.place.x, mote.place.y)
    pen.line_to(mote.place.x - tail.x, mote.place.y - tail.y)
  }

  stroke(pen, "rgb(215 240 255 / 0.17)", 1.4)
}

pub fn Weather.paint_steam(self, pen: Pen, round: Round) {
  for mote in @motes {
    heat = F64(round.water.at(grid.cell_at(mote.place))) / F64(vent_warmth)
    if heat < 0.1 { continue }
    radius = 22.0 + 11.0 * mote.age
    middle = mote.place + Vector { x: 7.0 * (mote.age * 1.5).sin(), y: -17.0 * mote.age }
    pen.global_alpha = 0.5 * heat * mote.presence()
    pen.draw_image(@puff, middle.x - radius, middle.y - radius, radius * 2.0, radius * 2.0)
  }

  pen.global_alpha = 1
}

pub fn Weather.paint_snowfall(self, pen: Pen, time: F64) {
  pen.begin_path()
  for flake in @flakes {
    sway = 14.0 * (time * 0.7 + flake.start.y).sin()
    x = (flake.start.x + time * 6.0 + sway).floor_mod(grid.width)
    y = (flake.start.y + time * (14.0 + 26.0 * flake.depth)).floor_mod(grid.height)
    radius = 0.8 + 1.6 * flake.depth * flake.depth
    pen.move_to(x + radius, y)
    pen.arc(x, y, radius, 0, tau)
  }

  fill(pen, "rgb(255 255 255 / 0.7)")
}
