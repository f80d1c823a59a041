// The canvas, and what lies over it.
import browser
import icons { Icon }
import ./rules/shore
import ./wording
import ./controls
import ./game
import ./paint/labels { Signage }
import ./paint/scene { Scene }
import ./paint/shapes { Area }
import ./report { Legend }
import ./rules/coach { Hint }
import ./rules/grid
import ./rules/pool { Kind }
import ./rules/vector { Vector }
import ./soaking { BankButton }

// How often the browser has restored the canvas after losing its graphics. That leaves it blank, as
// it does every layer that the scene keeps.
var restorations = 0

// Where the start button was on the first screen. In a wide window it lies over the picture.
var start_area: Area? = none

pub view Stage() {
  <div class="stage {game.round.pool.kind.name}">
    <canvas
      id="pool"
      role="img"
      aria-label={description()}
      on.mount={await animate(element)}
      on.pointerdown={point(event)}
      on.pointermove={point(event)}
      on.pointerleave={controls.leave(event)}
      on.pointercancel={controls.let_go()}
    ></canvas>
    if game.phase == :playing {
      <p class="hint" class.low={is_hint_low()} role="status">{hint().words()}</p>
    }
    if soaking.is_on_bank { <BankButton/> }
    if game.phase == :over { <Legend/> }
    if game.phase is :ready | :paused {
      <button class="primary start" class.high={has_signs_below()} autofocus on.click={game.play()}>
        <Icon name={icons.play}/>
        if game.phase == :ready { "Start paddling" } else { "Carry on" }
      </button>
    }
  </div>
}

fn point(event: PointerEvent) {
  if not soaking.is_reaching_for_button(event) { controls.point(event) }
}

// The page may have been scrolled to the button or the guide, and in play the arrow keys can't
// scroll it back. If there isn't room for both, the pool wins.
task show_pool {
  run while game.phase == :playing

  await next_draw()
  Window.scroll_into_view("gauges")
  Window.scroll_into_view("pool")
}

fn hint() -> Hint {
  if game.is_soaking { coach.soaking_hint(game.round) } else { coach.hint(game.round) }
}

// Over the picture, the hint keeps to the half that the best seat and its button aren't in.
fn is_hint_low() -> Bool { game.untouched.best_seat_place().y < grid.height / 2.0 }

// The button keeps to the half of the pool that the signs aren't in.
fn has_signs_below() -> Bool {
  (game.round.pool.great_vent().y + game.untouched.best_seat_place().y) / 2.0 > shore.middle.y
}

fn description() -> Text {
  if game.phase != :over { return "The spring" }
  mean = game.round.mean_warmth(game.round.best_seat)
  "A heat map of the round. The best seat averaged {wording.temperature(mean)}."
}

// The scene is set up afresh when any of these changes.
data Setting { kind: Kind, spring: Int, scale: F64, is_over: Bool, restorations: Int }

fn setting_of(canvas: HTMLCanvasElement) -> Setting {
  Setting {
    kind: game.round.pool.kind,
    spring: game.round.pool.number,
    scale: scale_of(canvas),
    is_over: game.phase == :over,
    restorations: @restorations,
  }
}

fn animate(canvas: HTMLCanvasElement) {
  pen = canvas.get_context("2d") else return
  canvas.on_contextrestored(_ => @restorations += 1)
  is_still = Window.matches_media("(prefers-reduced-motion: reduce)")
  var last_frame = 0.0
  loop {
    setting = setting_of(canvas)
    var picture = Scene(pen, game.round.pool, setting.scale)
    if setting.is_over { picture.paint_heat_map(game.round) }
    while setting_of(canvas) == setting {
      if game.phase == :ready { @start_area = measure_start_button(canvas) }
      if not setting.is_over { paint(picture) }
      now = await Window.next_frame()
      if not is_still {
        picture.advance(game.round, min(now - last_frame, 100.0) / 1000.0)
      }

      last_frame = now
    }
  }
}

// This takes in the focus ring. The button shrinks a little while it's pressed, which its offset
// size leaves out.
fn measure_start_button(canvas: HTMLCanvasElement) -> Area? {
  button = try document.query_selector(".start")?.as<HTMLElement>()
  (pool, box) = (canvas.get_bounding_client_rect(), button.get_bounding_client_rect())
  center = Vector { x: box.x + box.width / 2.0 - pool.x, y: box.y + box.height / 2.0 - pool.y }
  half = Vector { x: F64(button.offset_width + 8), y: F64(button.offset_height + 8) } / 2.0
  Area { center: center * (grid.width / pool.width), half: half * (grid.width / pool.width) }
}

fn paint(picture: Scene) {
  picture.paint(game.round, game.aim(), game.spare_seconds, signs_on_show(picture))
}

// The great vent's sign comes back to the same place whenever the hint names it.
fn signs_on_show(picture: Scene) -> Signage {
  is_vent_named = game.phase == :playing and hint() == :fill_wake
  if game.phase != :ready and not is_vent_named { return :nothing }

  signs = picture.lay_out_signs(game.untouched, @start_area)
  if is_vent_named { :vent_only(signs.vent) } else { :everything(signs) }
}

// Enough pixels to be sharp. It moves in steps, so that resizing the window seldom repaints the
// scenery.
fn scale_of(canvas: HTMLCanvasElement) -> F64 {
  wanted = F64(canvas.client_width) * window.device_pixel_ratio / grid.width
  ((wanted * 4.0).ceil() / 4.0).clamp(1.0, 2.0)
}
