// Paints a boulder: a tall, snow-capped crag, which covers just the circle that the rules keep dry.
import browser
import math { tau }
import random { Rng }
import ../rules/boulder { Boulder }
import ../rules/vector { Vector }
import ./pen { Pen, blob, disc, fill, oval, ring, stroke, trace_polygon }

const corner_count = 13

pub fn paint(pen: Pen, boulder: Boulder, edit rng: Rng) {
  pen.save()
  pen.translate(boulder.center.x, boulder.center.y)
  pen.line_join = :round
  pen.line_cap = :round
  paint_waterline(pen, boulder.radius, edit rng)
  paint_faces(pen, boulder.radius, edit rng)
  paint_snow(pen, boulder.radius, edit rng)
  pen.restore()
}

fn paint_waterline(pen: Pen, radius: F64, edit rng: Rng) {
  disc(pen, Vector { x: 2.0, y: 5.0 }, radius + 6.0, "rgb(6 14 32 / 0.3)")
  disc(pen, Vector {}, radius + 4.0, "#1b2740")
  ring(pen, Vector {}, radius + 4.5, "rgb(215 235 255 / 0.45)", 1.5)
  for ripple in 0..4 {
    start = tau * (F64(ripple) + 0.4 * rng.float()) / 4.0
    pen.begin_path()
    pen.arc(0, 0, radius + 9.0 + 3.0 * rng.float(), start, start + 0.8)
    stroke(pen, "rgb(215 235 255 / 0.2)", 1.2)
  }
}

// The faces slope from the waterline up to a ridge, and the light comes from the upper left.
fn paint_faces(pen: Pen, radius: F64, edit rng: Rng) {
  spokes = List.filled_by(corner_count, i => {
    Vector.from_angle(tau * (F64(i) + 0.5 * rng.float()) / F64(corner_count))
  })

  feet = spokes.map(spoke => spoke * (radius + 1.5 + 2.5 * rng.float()))
  ridge = spokes.map(spoke => (spoke * (0.58 + 0.22 * rng.float()) + Vector { y: -0.16 }) * radius)
  for i, spoke in spokes {
    next = (i + 1) % corner_count
    color = "hsl(228 17% {33.0 - 9.0 * spoke.x - 6.0 * spoke.y + 7.0 * rng.float()}%)"
    paint_face(pen, [feet[i], feet[next], ridge[next], ridge[i]], color)
  }

  paint_face(pen, ridge, "hsl(228 16% 46%)")
}

fn paint_face(pen: Pen, corners: [Vector], color: Str) {
  trace_polygon(pen, corners)
  fill(pen, color)
  stroke(pen, "rgb(24 28 50 / 0.35)", 1.0)
}

fn paint_snow(pen: Pen, radius: F64, edit rng: Rng) {
  cap = List.filled_by(14, i => {
    spoke = Vector.from_angle(tau * F64(i) / 14.0) * (0.92 + 0.16 * rng.float())

    // It hangs in lobes down the near side.
    droop = if spoke.y > 0.0 and i % 2 == 0 { 0.2 } else { 0.0 }
    Vector { x: 0.72 * spoke.x - 0.03, y: 0.5 * spoke.y - 0.42 + droop } * radius
  })

  blob(pen, cap.map(corner => corner + Vector { x: 1.0, y: 3.5 }), "#9aa7cf")
  blob(pen, cap, "#e3e9f8")
  oval(pen, -0.15 * radius, -0.53 * radius, 0.42 * radius, 0.25 * radius, "rgb(255 255 255 / 0.6)")
}
