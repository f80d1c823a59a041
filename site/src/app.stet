import browser
import ./paint/scene { Scene }
import ./rules/round { Round }

var round = Round(1)

fn animate(canvas: HTMLCanvasElement) {
  pen = canvas.get_context("2d") else return
  Scene(pen, @round.pool, 1.0).paint(@round, 0.0)
}

view Page() {
  <main>
    <h1>"The Warmest Seat"</h1>
    <canvas role="img" aria-label="The spring" on.mount={animate(element)}></canvas>
  </main>
}
