// How to play.
import widgets/shortcuts
import ./game
import ./ladder { Portrait }
import ./rules/cast
import ./toolbar

pub view Guide() {
  <section class="panel guide">
    <p class="story">
      <Portrait character={cast.youngster}/>
      <span>
        "Mame is the youngest, so she can't push anyone aside. But every monkey drifts toward warmer water…"
      </span>
    </p>
    <ol>
      <li><b>"Fill her wake."</b>" She follows your pointer. Lead her over the great vent."</li>
      <li>
        <b>"Lure the elders off."</b>
        " Glide past them and away. Slow curves carry heat far, and fast strokes mix it away."
      </li>
      <li>
        <b>"Take the best seat."</b>
        " Splash out the trail behind her, stop in the gold ring, and soak until someone turns her out."
      </li>
    </ol>
    if game.round.pool.kind == :mountain {
      <p class="hazard">
        <span class="boulder-key"></span><b>" Boulders"</b>
        " turn swimmers and heat aside. An elder can't feel what's behind one, as her dotted ring shows."
      </p>
      <p class="hazard">
        <span class="snowmelt-key"></span><b>" Snowmelt"</b>
        " drains Mame's wake. Carry heat round its icy blue tongues."
      </p>
    }
    <p class="keys">"The arrow keys or WASD steer too, and Shift dashes."</p>
    <p class="keys shortcut-list">
      for command in toolbar.commands key command.id {
        <span><shortcuts.KeyCaps keys={command.keys}/>" {command.label}"</span>
      }
    </p>
  </section>
}
