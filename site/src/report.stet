// What's shown when a round is over.
import icons { Icon }
import ./game
import ./ladder { Portrait }
import ./rules/award
import ./rules/round { round_ticks, youngster_index }
import ./rules/warmth { vent_warmth }
import ./wording

pub view Report() {
  live score = game.round.score()

  <section class="panel report" aria-labelledby="outcome">
    <h2 id="outcome" tabindex="-1" autofocus>
      <b>{wording.seconds(@score)}</b>" in the best seat"
    </h2>
    <div class="row">
      <Yuzu count={award.yuzu_for(@score)}/>
      if game.is_new_record { <span class="record">"Your best here yet"</span> }
    </div>
    <p class="verdict">{verdict(@score)}</p>
    <div class="row">
      <button on.click={game.restart()}><Icon name={icons.rotate_ccw}/>"Try again"</button>
      <button class="primary" on.click={game.visit_next()}>
        "Next spring"<Icon name={icons.arrow_right}/>
      </button>
    </div>
    <Timeline/>
  </section>
}

fn verdict(score: Int) -> Text {
  goal = award.next_goal(score) else return praise(score)
  "{praise(score)} The next yuzu takes {goal} s."
}

fn praise(score: Int) -> Str {
  if score == 0 { return "A cold evening for Mame." }
  match award.yuzu_for(score) {
    0 => "A taste of the good life."
    1 => "Warm to the shoulders."
    2 => "Warm to the tips of her ears."
    else => "The elders never knew what happened."
  }
}

// These scores read 3.0, 15.1, 35.1 and 55.1 seconds.
test verdict {
  90   => "A taste of the good life. The next yuzu takes 10 s."
  453  => "Warm to the shoulders. The next yuzu takes 30 s."
  1053 => "Warm to the tips of her ears. The next yuzu takes 50 s."
  1653 => "The elders never knew what happened."
}

pub view Yuzu(count: Size) {
  <span class="yuzu" role="img" aria-label="{count} of {award.seconds_needed.size} yuzu">
    for i in 0..award.seconds_needed.size { <i class.earned={i < count}></i> }
  </span>
}

// Each monkey has a lane as long as the round, which is filled in where she had the best seat.
view Timeline() {
  live spells = game.round.diary.spells()

  <h3>"Who had it, and when"</h3>
  <ul class="timeline">
    for who, it in reverse game.round.troop.monkeys key it.character {
      <li class.youngster={who == youngster_index}>
        <Portrait character={it.character}/>
        <span class="name">{it.character.title}</span>
        <svg viewBox="0 0 {round_ticks} 1" preserveAspectRatio="none" aria-hidden="true">
          for spell in @spells.filter(spell => spell.holder == who) key spell.start {
            <rect x={spell.start} width={spell.ticks} height="1"/>
          }
        </svg>
        <span class="total">{wording.seconds(game.round.diary.ticks_in_best_seat(who))}</span>
      </li>
    }
  </ul>
}

pub view Legend() {
  <div class="legend">
    <b>"Mean temperature"</b>
    <span class="scale">
      {wording.degrees(0)}<span class="ramp"></span>{wording.degrees(vent_warmth)}
    </span>
    <span><span class="line"></span>"glides"</span>
    <span><span class="line dotted"></span>"splashes"</span>
    if game.round.pool.kind == :mountain {
      <span><span class="boulder-key"></span>"boulder"</span>
      <span><span class="snowmelt-key"></span>"snowmelt"</span>
    }
  </div>
}
