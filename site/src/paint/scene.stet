// Puts the whole picture together.
import browser
import ../rules/grid
import ../rules/pool { Pool }
import ../rules/round { Round }
import ../rules/warmth { Warmth }
import ./fixtures
import ./labels
import ./monkey
import ./heat { HeatPainter }
import ./pen { Pen }
import ./scenery

const isotherms: List<Warmth> = [3000, 10_000, 30_000, 50_000, 70_000]

// What's kept from frame to frame while one spring is on show.
pub type Scene { pen: Pen, heat: HeatPainter, scenery: HTMLCanvasElement }

// `scale` is the number of the canvas's pixels to each unit of the picture.
pub fn Scene.new(pen: Pen, pool: Pool, scale: F64) -> Scene {
  pen.canvas.width = (grid.width * scale).to_int_clamped()
  pen.canvas.height = (grid.height * scale).to_int_clamped()
  pen.scale(scale, scale)
  pen.line_cap = :round
  pen.line_join = :round
  Scene { pen, heat: HeatPainter(), scenery: scenery.paint(pool, scale) }
}

// `time` is in seconds, and moves what's only for show. The monkeys are painted where they'll have
// got to in the `spare_seconds` since the last tick, so that they move smoothly on a fast screen.
pub fn Scene.paint(self, round: Round, time: F64, spare_seconds: F64) {
  @heat.paint(@pen, round.water.cells, isotherms)
  fixtures.paint_seats(@pen, round, time)
  fixtures.paint_vents(@pen, round, time)
  @pen.draw_image(@scenery, 0, 0, grid.width, grid.height)
  fixtures.paint_lantern(@pen, round, time)
  @paint_troop(round, time, spare_seconds)
}

fn Scene.paint_troop(self, round: Round, time: F64, spare_seconds: F64) {
  back_to_front = round.troop.monkeys.sorted_by(it => it.position.y.to_int_clamped())
  for it in back_to_front {
    monkey.paint(@pen, it, it.position + it.velocity * spare_seconds, time)
  }

  for it in back_to_front {
    labels.paint_name(@pen, it, it.position + it.velocity * spare_seconds, 12.0)
  }
}
