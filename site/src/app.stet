import ./controls
import ./game
import ./gauges { Gauges }
import ./guide { Guide }
import ./ladder { Ladder }
import ./stage { Stage }

view Page() {
  <main
    class="dark {game.phase.name}-phase"
    on.keydown={if game.phase == :playing { controls.press(event) }}
    on.keyup={controls.release(event)}
  >
    <header><h1>"The Warmest Seat"</h1></header>
    <Gauges/>
    <Stage/>
    if game.phase is :ready | :paused { <Guide/> } else { <Ladder/> }
  </main>
}
