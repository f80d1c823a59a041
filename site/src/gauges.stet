// The figures that change as she swims.
import ./game
import ./rules/round { round_ticks }
import ./rules/warmth { vent_warmth }
import ./wording

pub view Gauges() {
  live wake = game.round.water.wake

  <dl id="gauges" class="gauges">
    <div class="score" class.counting={game.round.youngster_has_best_seat()}>
      <dt>"In the best seat"</dt>
      <dd>{wording.seconds(game.round.score())}</dd>
    </div>
    <div class="clock">
      <dt>"Time left"</dt>
      <dd>{wording.countdown(round_ticks - game.round.tick)}</dd>
    </div>
    <div class="wake" class.splashing={not game.round.is_gliding()}>
      <dt>
        if game.round.is_gliding() { "Her wake" } else { "Splashing!" }
      </dt>
      <dd>{wording.temperature(@wake)}</dd>
      <dd class="thermometer" aria-hidden="true">
        <span style.left="{@wake * 100 / vent_warmth}%"></span>
      </dd>
    </div>
  </dl>
}
