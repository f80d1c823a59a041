import ./controls
import ./game
import ./gauges { Gauges }
import ./guide { Guide }
import ./ladder { Ladder }
import ./report { Report }
import ./soaking { FingerButton }
import ./sound { Chimes, Speaker }
import ./stage { Stage }
import ./toolbar { Toolbar }

with Chimes = Speaker {}

view Page() {
  <main
    class="dark {game.phase.name}-phase"
    on.keydown={
      toolbar.press(event)
      if game.phase == :playing { controls.press(event) }
    }
    on.keyup={controls.release(event)}
  >
    <header>
      <h1>"The Warmest Seat"</h1>
      <Toolbar/>
    </header>
    if game.phase != :over { <Gauges/> }
    <Stage/>
    if game.can_soak and not soaking.is_on_bank { <FingerButton/> }
    match game.phase {
      :ready | :paused => <Guide/>
      :playing => <Ladder/>
      :over => <Report/>
    }
  </main>
}

// The page may have been scrolled to the button or the guide, and in play the arrow keys can't
// scroll it back. If there isn't room for both, the pool wins.
task show_pool {
  run while game.phase == :playing

  await next_draw()
  Window.scroll_into_view("gauges")
  Window.scroll_into_view("pool")
}
