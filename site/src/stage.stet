// The canvas, and what lies over it.
import browser
import icons { Icon }
import ./animation { animate }
import ./controls
import ./game
import ./report { Legend }
import ./sides
import ./soaking { BankButton }
import ./wording

pub view Stage() {
  <div class="stage {game.round.pool.kind.name}">
    <canvas
      id="pool"
      role="img"
      aria-label={description()}
      on.mount={await animate(element)}
      on.pointerdown={point(event)}
      on.pointermove={point(event)}
      on.pointerleave={controls.leave(event)}
      on.pointercancel={controls.let_go()}
    ></canvas>
    if game.phase == :playing {
      <p class="hint at-{sides.hint(game.untouched).name}" role="status">{game.hint().words()}</p>
    }
    if soaking.is_on_bank { <BankButton/> }
    if game.phase == :over { <Legend/> }
    if game.phase is :ready | :paused {
      <button
        class="primary start at-{sides.start_button(game.untouched).name}"
        autofocus
        on.click={game.play()}
      >
        <Icon name={icons.play}/>
        if game.phase == :ready { "Start paddling" } else { "Carry on" }
      </button>
    }
  </div>
}

fn point(event: PointerEvent) {
  if not soaking.is_reaching_for_button(event) { controls.point(event) }
}

fn description() -> Text {
  if game.phase != :over { return "The spring" }
  mean = game.round.mean_warmth(game.round.best_seat)
  "A heat map of the round. The best seat averaged {wording.temperature(mean)}."
}
