// Which signs are on show: all of them on the first screen, and the great vent's whenever the hint
// names it.
import browser
import ./game
import ./paint/labels { Signage }
import ./paint/scene { Scene }
import ./paint/shapes { Area }
import ./rules/grid
import ./rules/vector { Vector }

// The focus ring adds this many pixels to the start button's width and height.
const focus_ring = 8

// In a wide window the start button lies over the picture, and the signs keep off it. Its place is
// remembered in play, so that the great vent's sign comes back to where it was.
var start_button: Area? = none

pub fn choose(picture: Scene, canvas: HTMLCanvasElement) -> Signage {
  if game.phase == :ready {
    @start_button = measure_start_button(canvas)
    return :everything(picture.lay_out_signs(game.untouched, @start_button))
  }

  if game.phase != :playing or game.hint() != :fill_wake { return :nothing }
  :vent_only(picture.lay_out_signs(game.untouched, @start_button).vent)
}

// The button shrinks a little while it's pressed, which its offset size leaves out.
fn measure_start_button(canvas: HTMLCanvasElement) -> Area? {
  button = try document.query_selector(".start")?.as<HTMLElement>()
  (pool, box) = (canvas.get_bounding_client_rect(), button.get_bounding_client_rect())
  center = Vector { x: box.x + box.width / 2.0 - pool.x, y: box.y + box.height / 2.0 - pool.y }
  (width, height) = (button.offset_width + focus_ring, button.offset_height + focus_ring)
  half = Vector { x: F64(width), y: F64(height) } / 2.0
  Area { center: center * (grid.width / pool.width), half: half * (grid.width / pool.width) }
}
