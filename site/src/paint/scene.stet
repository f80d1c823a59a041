// Puts the whole picture together.
import browser
import ../rules/grid
import ../rules/pool { Pool }
import ../rules/round { Round }
import ../rules/warmth { Warmth }
import ./heat { HeatPainter }
import ./pen { Pen }
import ./scenery

const isotherms: List<Warmth> = [3000, 10_000, 30_000, 50_000, 70_000]

// What's kept from frame to frame while one spring is on show.
pub type Scene { pen: Pen, heat: HeatPainter, scenery: HTMLCanvasElement }

// `scale` is the number of the canvas's pixels to each unit of the picture.
pub fn Scene.new(pen: Pen, pool: Pool, scale: F64) -> Scene {
  pen.canvas.width = (grid.width * scale).to_int_clamped()
  pen.canvas.height = (grid.height * scale).to_int_clamped()
  pen.scale(scale, scale)
  pen.line_cap = :round
  pen.line_join = :round
  Scene { pen, heat: HeatPainter(), scenery: scenery.paint(pool, scale) }
}

pub fn Scene.paint(self, round: Round) {
  @heat.paint(@pen, round.water.cells, isotherms)
  @pen.draw_image(@scenery, 0, 0, grid.width, grid.height)
}
