import ./controls
import ./game
import ./gauges { Gauges }
import ./guide { Guide }
import ./ladder { Ladder }
import ./report { Report }
import ./soaking { FingerButton }
import ./sound { Chimes, Speaker }
import ./stage { Stage }
import ./toolbar { Toolbar }

with Chimes = Speaker {}

view Page() {
  <main
    class="dark {game.phase.name}-phase"
    on.keydown={
      toolbar.press(event)
      if game.phase == :playing { controls.press(event) }
    }
    on.keyup={controls.release(event)}
  >
    <header>
      <h1>"The Warmest Seat"</h1>
      <Toolbar/>
    </header>
    if game.phase != :over { <Gauges/> }
    <Stage/>
    if game.can_soak and not soaking.is_on_bank { <FingerButton/> }
    match game.phase {
      :ready | :paused => <Guide/>
      :playing => <Ladder/>
      :over => <Report/>
    }
  </main>
}
