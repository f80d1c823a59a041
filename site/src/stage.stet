// The canvas, and the button that lies over it.
import browser
import icons { Icon }
import ./controls
import ./game
import ./paint/scene { Scene }
import ./rules/grid

pub view Stage() {
  <div class="stage">
    <canvas
      role="img"
      aria-label="The spring"
      on.mount={await animate(element)}
      on.pointerdown={controls.point(event)}
      on.pointermove={controls.point(event)}
      on.pointerleave={controls.leave(event)}
      on.pointercancel={controls.let_go()}
    ></canvas>
    if game.phase is :ready | :paused {
      <button class="primary start" autofocus on.click={game.play()}>
        <Icon name={icons.play}/>
        if game.phase == :ready { "Start paddling" } else { "Carry on" }
      </button>
    }
  </div>
}

fn animate(canvas: HTMLCanvasElement) {
  pen = canvas.get_context("2d") else return
  loop {
    (number, scale) = (game.round.pool.number, scale_of(canvas))
    picture = Scene(pen, game.round.pool, scale)
    var time = 0.0
    while (game.round.pool.number, scale_of(canvas)) == (number, scale) {
      picture.paint(game.round, time, game.spare_seconds)
      time = await Window.next_frame() / 1000.0
    }
  }
}

// Enough pixels to be sharp. It moves in steps, so that resizing the window seldom repaints the
// scenery.
fn scale_of(canvas: HTMLCanvasElement) -> F64 {
  wanted = F64(canvas.client_width) * window.device_pixel_ratio / grid.width
  ((wanted * 4.0).ceil() / 4.0).clamp(1.0, 2.0)
}
