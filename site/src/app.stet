import ./controls
import ./game
import ./gauges { Gauges }
import ./guide { Guide }
import ./ladder { Ladder }
import ./report { Report }
import ./springs { SpringButton }
import ./stage { Stage }

view Page() {
  <main
    class="dark {game.phase.name}-phase"
    on.keydown={if game.phase == :playing { controls.press(event) }}
    on.keyup={controls.release(event)}
  >
    <header>
      <h1>"The Warmest Seat"</h1>
      <div class="toolbar"><SpringButton/></div>
    </header>
    if game.phase != :over { <Gauges/> }
    <Stage/>
    match game.phase {
      :ready | :paused => <Guide/>
      :playing => <Ladder/>
      :over => <Report/>
    }
  </main>
}
