// Choosing a spring.
import icons { Icon }
import widgets/dialog
import widgets/tabs
import ./game
import ./record_book
import ./report { Yuzu }
import ./rules/award
import ./rules/pool { Kind, SpringNumber, last_spring }
import ./wording

const listed_springs = 12

pub view SpringButton() {
  var is_open = false
  live kind = game.round.pool.kind
  live number = game.round.pool.number

  <button
    class="spring"
    aria-label="{@kind.title} {@number}: choose another spring"
    on.click={
      game.pause()
      @is_open = true
    }
  >
    <span>
      "{@kind.title} {@number}"
      if record_book.best(@kind, @number) is some(best) {
        <small>"best {wording.seconds(best)}"</small>
      }
    </span>
    <Icon name={icons.chevron_down}/>
  </button>
  if @is_open { <Chooser on.close={@is_open = false}/> }
}

view Chooser(on.close) {
  var kind = game.round.pool.kind
  var typed: SpringNumber? = none

  fn visit(number: SpringNumber) {
    game.visit(@kind, number)
    on.close()
  }

  <dialog.Dialog class="chooser" aria-label="Choose a spring" on.close={on.close()}>
    <header>
      <h2>"Choose a spring"</h2>
      <button class="ghost icon" aria-label="Close" on.click={on.close()}>
        <Icon name={icons.x}/>
      </button>
    </header>
    <tabs.Tabs
      id="kinds"
      aria-label="Kinds of spring"
      items={Kind.all}
      selected={@kind}
      on.select={@kind = value}
    >
      view label(choice) { "{choice.title} springs" }
    </tabs.Tabs>
    <tabs.Panel id="kinds">
      <p class="keys">{about(@kind)}</p>
      <div class="tiles">
        for number in 1..=listed_springs {
          <Tile kind={@kind} number={number} on.choose={visit(number)}/>
        }
      </div>
      <form on.submit={if @typed is some(number) { visit(number) }}>
        <label>
          "Or any, 1 to {last_spring}" <input inputmode="numeric" value={edit @typed}/>
        </label>
        <button disabled={@typed is none}>"Go"</button>
        <button type="button" on.click={visit(1 + Random.below(last_spring))}>"Surprise me"</button>
      </form>
    </tabs.Panel>
    <p class="keys">
      "Earn a yuzu each for {award.seconds_needed[0]}, {award.seconds_needed[1]} and "
      "{award.seconds_needed[2]} seconds in the best seat. "
      "A number always gives the same spring, so you can send a friend the page's address."
    </p>
  </dialog.Dialog>
}

table about(kind: Kind) -> Str {
  :valley   => "Open water, from bank to bank."
  :mountain => "Boulders and snowmelt, and a route to find between them."
}

view Tile(kind: Kind, number: SpringNumber, on.choose) {
  live best = record_book.best(kind, number)

  <button
    aria-current={kind == game.round.pool.kind and number == game.round.pool.number}
    on.click={on.choose()}
  >
    <b>"{kind.title} {number}"</b>
    <Yuzu count={award.yuzu_for(@best else 0)}/>
    <small>
      "{pool.elder_count(number)} elders"
      if @best is some(score) { ", {wording.seconds(score)}" }
    </small>
  </button>
}
