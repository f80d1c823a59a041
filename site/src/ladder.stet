// The troop, from the highest rank down.
import browser
import ./game
import ./paint/monkey
import ./rules/cast { Character }
import ./rules/troop { Monkey }
import ./rules/vector { Vector }

pub view Ladder() {
  <section class="panel">
    <h2>"The troop, by rank"</h2>
    <ul class="ladder">
      for it in reverse game.round.troop.monkeys key it.character {
        <li class.holder={it.seat == game.round.best_seat}>
          <span class="rank">{it.rank}</span>
          <Portrait character={it.character}/>
          <span class="name">{it.character.title}<small>{it.character.habit}</small></span>
          <span class="doing">{doing(it.seat, game.round.best_seat)}</span>
        </li>
      }
    </ul>
  </section>
}

fn doing(seat: Int?, best_seat: Int) -> Str {
  if seat is none { "swimming" } else if seat == best_seat { "best seat" } else { "sitting" }
}

pub view Portrait(character: Character) {
  <canvas
    class="portrait"
    width="96"
    height="96"
    aria-hidden="true"
    on.mount={
      paint_portrait(element, character)

      // A browser that has lost its graphics gives the canvas back blank.
      element.on_contextrestored(_ => paint_portrait(element, character))
    }
  ></canvas>
}

fn paint_portrait(canvas: HTMLCanvasElement, character: Character) {
  pen = canvas.get_context("2d") else return
  scale = (if character == cast.youngster { 34.0 } else { 42.0 }) / character.size
  pen.translate(48, if character == cast.youngster { 64 } else { 57 })
  pen.scale(scale, scale)
  pen.line_cap = :round
  monkey.paint(pen, Monkey { character, rank: 1, position: Vector {} }, Vector {}, 0.0)
}
