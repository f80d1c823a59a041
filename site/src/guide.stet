// How to play.
import widgets/shortcuts
import ./ladder { Portrait }
import ./rules/cast
import ./toolbar

pub view Guide() {
  <section class="panel guide">
    <p class="story">
      <Portrait character={cast.youngster}/>
      <span>
        "Mame is the youngest, so she can't push anyone aside. But every monkey drifts toward warmer water…"
      </span>
    </p>
    <ol>
      <li><b>"Fill her wake."</b>" She follows your pointer. Lead her over the great vent."</li>
      <li>
        <b>"Lure the elders off."</b>
        " Glide past them and away. Slow curves carry heat far, and fast strokes mix it away."
      </li>
      <li>
        <b>"Take the best seat."</b>
        " Splash out the trail behind her, stop in the gold ring, and soak until someone turns her out."
      </li>
    </ol>
    <p class="keys">"The arrow keys or WASD steer too, and Shift dashes."</p>
    <p class="keys shortcut-list">
      for command in toolbar.commands key command.id {
        <span><shortcuts.KeyCaps keys={command.keys}/>" {command.label}"</span>
      }
    </p>
  </section>
}
