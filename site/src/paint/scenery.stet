// The snow, rocks and trees around the pool, and its boulders and streams. They never move, so
// they're painted once, on a layer that has a hole where the water is.
import browser
import math { tau }
import random { Rng }
import ./weather { anywhere }
import ../rules/grid
import ../rules/pool { Pool }
import ../rules/shore
import ../rules/vector { Vector }
import ./boulders
import ./pen { Pen, blob, fill, new_layer, oval }
import ./streams

const rock_colors: List<Text> = ["#3a4157", "#454b62", "#333a50", "#4f5369"]
const snow_color = "#e9eefa"

pub fn paint(pool: Pool, scale: F64) -> HTMLCanvasElement {
  pen = new_layer((grid.width * scale).to_int_clamped(), (grid.height * scale).to_int_clamped())
  pen.scale(scale, scale)
  var rng = random.stream(pool.number, 1)
  paint_snow(pen, edit rng)
  cut_out_water(pen, pool)
  for stream in pool.streams {
    streams.paint_tongue(pen, stream)
    streams.paint_bed(pen, stream)
  }

  paint_rocks(pen, pool, edit rng)
  paint_pines(pen, pool, edit rng)
  for boulder in pool.boulders { boulders.paint(pen, boulder, edit rng) }
  pen.canvas
}

fn paint_snow(pen: Pen, edit rng: Rng) {
  (x, y) = (shore.middle.x, shore.middle.y)
  dusk = pen.create_radial_gradient(x, y, 280, x, y, 600)
  dusk.add_color_stop(0, "#dfe5f5")
  dusk.add_color_stop(1, "#8e9cc6")
  pen.fill_style = dusk
  pen.fill_rect(0, 0, grid.width, grid.height)
  for _ in 0..70 {
    drift = anywhere(edit rng)
    length = 30.0 + 50.0 * rng.float()
    oval(pen, drift.x, drift.y + 4.0, length, length * 0.2, "rgb(90 105 165 / 0.08)")
    oval(pen, drift.x, drift.y, length, length * 0.2, "rgb(255 255 255 / 0.13)")
  }
}

fn outline(pool: Pool, extent: F64) -> List<Vector> {
  List.filled_by(90, i => pool.shore.place(tau * F64(i) / 90.0, extent))
}

// The snow has melted in a band around the pool, and the rocks shade the water's edge.
fn cut_out_water(pen: Pen, pool: Pool) {
  blob(pen, outline(pool, 1.085), "rgb(70 80 125 / 0.25)")
  blob(pen, outline(pool, 1.05), "#232940")
  pen.global_composite_operation = :destination_out
  for step in 0..8 {
    blob(pen, outline(pool, 1.01 - 0.008 * F64(step)), "rgb(0 0 0 / 0.45)")
  }

  blob(pen, outline(pool, 0.945), "black")
  pen.global_composite_operation = :source_over
}

fn is_clear_of_beds(pool: Pool, place: Vector, distance: F64) -> Bool {
  pool.streams.all(stream => {
    source = stream.mouth * 2.0 - shore.middle
    place.distance_to(place.nearest_between(stream.mouth, source)) > distance
  })
}

data Rock { place: Vector, size: F64 }

fn paint_rocks(pen: Pen, pool: Pool, edit rng: Rng) {
  var rocks = List<Rock>(), angle = 0.0
  while angle < tau {
    size = 13.0 + 19.0 * rng.float() * rng.float() + 5.0 * rng.float()
    rocks.push(Rock { place: pool.shore.place(angle, 1.0 + size / 520.0), size })
    if rng.chance(0.4) {
      rocks.push(Rock {
        place: pool.shore.place(angle + 0.03, 1.11),
        size: 7.0 + 13.0 * rng.float(),
      })
    }

    angle += size / 235.0
  }

  // Each stream comes in through a gap, with smaller rocks on either side.
  rocks.retain(rock => is_clear_of_beds(pool, rock.place, rock.size + 9.0))
  for stream in pool.streams {
    along = (stream.mouth - shore.middle).turned().with_length(1.0)
    for distance in [-52.0, -30.0, 30.0, 52.0] {
      far_out = (stream.mouth + along * distance) * 2.0 - shore.middle
      rocks.push(Rock { place: pool.shore.confine(far_out, 1.02), size: 14.0 + 4.0 * rng.float() })
    }
  }

  for rock in rocks.sorted_by(rock => rock.place.y.to_int_clamped()) {
    paint_rock(pen, rock, edit rng)
  }
}

fn paint_rock(pen: Pen, rock: Rock, edit rng: Rng) {
  (place, size) = (rock.place, rock.size)
  lumps = List.filled_by(7, i => {
    spoke = Vector.from_angle(tau * (F64(i) + 0.5 * rng.float()) / 7.0) * (0.95 + 0.3 * rng.float())
    Vector { x: spoke.x, y: spoke.y * 0.82 } * size
  })

  blob(pen, lumps.map(lump => place + lump + Vector { y: 4.0 }), "rgb(12 16 36 / 0.5)")
  blob(pen, lumps.map(lump => place + lump), rock_colors[rng.below(rock_colors.size)])
  top = place + Vector { y: -0.2 * size }
  blob(pen, lumps.map(lump => top + lump * 0.74), "rgb(255 255 255 / 0.09)")
  if rng.chance(0.75) {
    cap = lumps.map(lump => top + Vector { x: lump.x * 0.82, y: lump.y * 0.58 - 0.24 * size })
    blob(pen, cap.map(corner => corner + Vector { y: 2.0 }), "#a9b5d8")
    blob(pen, cap, snow_color)
  }
}

// Trees grow wherever there's room for one to stand clear of the water.
fn paint_pines(pen: Pen, pool: Pool, edit rng: Rng) {
  var feet = List<Vector>()
  for _ in 0..260 {
    foot = anywhere(edit rng) + Vector { y: 30.0 }
    is_clear = pool.shore.extent(foot) > 1.24
      and pool.shore.extent(foot - Vector { y: 75.0 }) > 1.17
      and is_clear_of_beds(pool, foot, 50.0)
    if is_clear and feet.all(other => other.distance_to(foot) > 46.0) { feet.push(foot) }
  }

  for foot in feet.sorted_by(foot => foot.y.to_int_clamped()) {
    paint_pine(pen, foot, 0.7 + 0.45 * rng.float())
  }
}

fn paint_pine(pen: Pen, foot: Vector, size: F64) {
  pen.save()
  pen.translate(foot.x, foot.y)
  pen.scale(size, size)
  oval(pen, 0.0, 0.0, 27.0, 8.0, "rgb(50 60 115 / 0.25)")
  for tier in 0..4 {
    (bottom, spread) = (-5.0 - 14.0 * F64(tier), 28.0 - 5.5 * F64(tier))
    paint_bough(pen, bottom, spread, 27.0, "#20394a")
    paint_bough(pen, bottom - 6.0, spread * 0.78, 21.0, "#d5ddf2")
  }

  pen.restore()
}

fn paint_bough(pen: Pen, bottom: F64, spread: F64, height: F64, color: Str) {
  pen.begin_path()
  pen.move_to(0, bottom - height)
  pen.quadratic_curve_to(spread * 0.4, bottom - height * 0.35, spread, bottom)
  for scallop in 0..3 {
    end = spread * (1.0 - 2.0 * F64(scallop + 1) / 3.0)
    pen.quadratic_curve_to(end + spread / 3.0, bottom + 7.0, end, bottom + 1.0)
  }

  pen.quadratic_curve_to(-spread * 0.4, bottom - height * 0.35, 0, bottom - height)
  fill(pen, color)
}
