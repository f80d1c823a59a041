// Keeps the canvas painted, a frame at a time.
import browser
import ./game
import ./paint/scene { Scene }
import ./rules/grid
import ./rules/pool { Kind }
import ./signage

// After a stall, the snow and the steam move on by no more than this.
const longest_frame_milliseconds = 100.0

// How often the browser has restored the canvas after losing its graphics. That leaves it blank, as
// it does every layer that the scene keeps.
var restorations = 0

// The scene is set up afresh when any of these changes.
data Setting { kind: Kind, spring: Int, scale: F64, is_over: Bool, restorations: Int }

pub fn animate(canvas: HTMLCanvasElement) {
  pen = canvas.get_context("2d") else return
  canvas.on_contextrestored(_ => @restorations += 1)
  is_still = Window.matches_media("(prefers-reduced-motion: reduce)")
  var last_frame = 0.0
  loop {
    setting = setting_of(canvas)
    var picture = Scene(pen, game.round.pool, setting.scale)
    if setting.is_over { picture.paint_heat_map(game.round) }
    while setting_of(canvas) == setting {
      if not setting.is_over {
        picture.paint(game.round, game.aim(), game.spare_seconds, signage.choose(picture, canvas))
      }

      now = await Window.next_frame()
      if not is_still {
        picture.advance(game.round, min(now - last_frame, longest_frame_milliseconds) / 1000.0)
      }

      last_frame = now
    }
  }
}

fn setting_of(canvas: HTMLCanvasElement) -> Setting {
  Setting {
    kind: game.round.pool.kind,
    spring: game.round.pool.number,
    scale: scale_of(canvas),
    is_over: game.phase == :over,
    restorations: @restorations,
  }
}

// Enough pixels to be sharp. It moves in steps, so that resizing the window seldom repaints the
// scenery.
fn scale_of(canvas: HTMLCanvasElement) -> F64 {
  wanted = F64(canvas.client_width) * window.device_pixel_ratio / grid.width
  ((wanted * 4.0).ceil() / 4.0).clamp(1.0, 2.0)
}
