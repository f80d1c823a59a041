// Paints a stream of snowmelt: its bed on the bank, its tongue in the pool, and the ice on it.
import browser
import math { tau }
import ../rules/shore
import ../rules/snowmelt { Stream, half_width }
import ../rules/vector { Vector }
import ./pen { Pen, disc, fill, stroke, trace_polygon }

const floe_count = 16
const floe_seconds = 16.0

// `part` runs from 0 at the mouth to 1 at the tip, and `side` from -1 to 1 across the tongue.
fn place_in(stream: Stream, part: F64, side: F64) -> Vector {
  spine = stream.tip - stream.mouth
  stream.mouth + spine * part + spine.turned().with_length(half_width(part)) * side
}

// At a `size` of 1, this is the edge of the water that the rules cool. Smaller ones meander inside
// it.
fn trace_tongue(pen: Pen, stream: Stream, size: F64) {
  trace_polygon(pen, List.filled_by(81, i => {
    from_tip = F64(i - 40) / 40.0
    part = 1.0 - 1.06 * from_tip * from_tip
    shortening = (stream.tip - stream.mouth) * (0.2 * part * (1.0 - size))
    meander = (1.0 - size) * 0.5 * (17.0 * part - 3.0 * size).sin()
    place_in(stream, part, meander + (if i < 40 { -size } else { size })) - shortening
  }))
}

pub fn paint_tongue(pen: Pen, stream: Stream) {
  for size in [0.35, 0.6, 0.82, 1.0] {
    trace_tongue(pen, stream, size)
    fill(pen, "rgb(140 200 255 / 0.2)")
  }

  stroke(pen, "rgb(215 240 255 / 0.4)", 1.2)
}

// The stream winds down from the edge of the picture, and foams where it falls in.
pub fn paint_bed(pen: Pen, stream: Stream) {
  for (width, color) in [
    (23.0, "rgb(70 80 125 / 0.25)"),
    (18.0, "#39486b"),
    (15.0, "#6cabdd"),
    (9.0, "#94cbf0"),
    (2.5, "#d3ecff"),
  ] {
    trace_polygon(pen, bank_of(stream, width) + bank_of(stream, -width).reversed())
    fill(pen, color)
  }

  inward = (shore.middle - stream.mouth).with_length(1.0)
  for bubble in 0..26 {
    offset = Vector.from_angle(2.4 * F64(bubble)) * (F64(bubble) / 26.0).sqrt()
    place = stream.mouth + inward * (12.0 + 9.0 * offset.x) + inward.turned() * (19.0 * offset.y)
    disc(pen, place, 6.5 - 3.5 * offset.length(), "rgb(238 248 255 / 0.8)")
  }
}

fn bank_of(stream: Stream, aside: F64) -> List<Vector> {
  uphill = (stream.mouth - shore.middle).with_length(1.0)
  List.filled_by(50, i => {
    distance = 6.0 * F64(i) - 10.0
    bend = min(distance / 5.0, 13.0) * (distance / 22.0).sin()
    stream.mouth + uphill * distance + uphill.turned() * (bend + aside * (1.0 - distance / 480.0))
  })
}

// Chips of ice float down the tongue, and melt as they go.
pub fn paint_ice(pen: Pen, streams: [Stream], time: F64) {
  for stream in streams {
    for floe in 0..floe_count {
      age = (time / floe_seconds + F64(floe) / F64(floe_count)).floor_mod(1.0)
      place = place_in(stream, 0.08 + 0.9 * age, 0.68 * (F64(floe) * 2.4).sin())
      size = F64(6 + floe % 4) * min(age * 12.0, (1.0 - age).sqrt())
      trace_polygon(pen, List.filled_by(5, i => {
        angle = tau * F64(i) / 5.0 + F64(floe) + 2.0 * age
        place + Vector.from_angle(angle) * (size * (0.75 + 0.25 * F64(i * i + floe).sin()))
      }))

      fill(pen, "rgb(232 246 255 / 0.85)")
    }
  }
}
