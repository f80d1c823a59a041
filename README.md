# The Warmest Seat

A game on a canvas. Mame is the youngest snow monkey in the hot spring, so she can't push anyone
out of the best seat. But every monkey drifts toward warmer water, and her wake carries heat. Lead
her over the great vent, glide past her elders with a hot ribbon behind her, leave them across the
pool, and dash back. After 90 seconds you get a heat map, and her time in the best seat.

She follows the pointer or a finger, faster the further ahead it is. The arrow keys or WASD steer
too, and Shift dashes. P pauses, R starts over and M mutes. There are 9,999 springs, and a number
always gives the same one, as in `?spring=42`. Your best time in each is kept in the browser.

    stet run --watch    # serves it at http://127.0.0.1:8080
    stet prove          # proves the claims
    stet test           # runs the tests, which need Chromium
    stet release        # writes the site to site/dist

It's written in Stet, whose pages are experimental. This one has been tried only in Chromium.

## Where the brief was open

- An elder who leaves a seat for warmer water isn't giving it up to anyone, so whoever gets there
  next may have it. Otherwise Mame could never win.
- The best seat is the one that's warmest when the round begins, and it stays the best seat however
  the water is stirred.
- The heat map shows each place's mean temperature over the round, with Mame's path on top.
- A seat feels a little warmer than it is, a tired swimmer will settle for a cool one, and nobody
  chooses to wait in a vent's bubbles. Mame drifts by the same rules when nobody is leading her.

## The rules that it keeps

Distances are in the units of the picture, which is 864 by 720, and a cell of water is 6 by 6.

### Proved

- **No two monkeys share a rank,** or a seat, and no rank ever changes (`Troop`).
- **A monkey is turned out of a seat only by one of strictly higher rank,** who then sits in it. A
  senior who tries a junior's seat, or an empty one, always gets it (`Troop.make`). Whoever ends a
  tick in a seat began it within 28 units of that seat (`Round.advance`).
- **An elder who's at her seat keeps it,** unless a senior takes it or she can feel warmer water
  (`Round.advance`). That a sitter is always at her seat, and when Mame gets up, are only tested.
- **A junior never pushes a senior aside.** In a tick, each monkey makes her own move, and only her
  seniors can alter it (`Round.advance`). A swimmer who touches none of them isn't nudged
  (`Monkey.after`). How far a nudge takes her is only tested.
- **Elders choose from the water that they can feel nearby.** Given the same currents, an elder ends
  a tick in the same place and seat wherever her juniors are, wherever the player is pointing, and
  however warm the water is beyond her reach and her seniors' (`turns.stet`). Mame's heat and eddies
  still move her on later ticks, which is the game. Nearby means her own cell and those whose
  middles are within her reach, which is never more than 23 cells across or down
  (`feeling.is_nearby`).
- **What she chooses** is nearby, and unless it's a seat to rest in, it's warmer than where she is.
  She's tempted if any spot that she feels is more than 0.04 °C warmer, and if she picks open water,
  it's the warmest of them (`feeling.wish`). That those spots are close enough together to find a
  ribbon, and how she weighs a seat's comfort, are only tested.
- **Where she goes.** She steers straight for what she chose, and sits once she's beside the seat.
  With no wish she steers with the current, and if she's at rest in still water, she makes no move
  (`swimming.elder_move`). Turning that steering into motion (`swimming.swim`) is otherwise only
  tested: she arrives, keeps to her pace and stays in the water. So are the currents themselves.
- **Stirring never makes any water hotter than the vents.** No temperature can pass theirs
  (`Warmth`). Strokes, currents and cooling never even raise the hottest water in the pool
  (`Water`), and during a round heat is let in only around a vent (`Round.advance`). That includes
  the faint seep around the great vent, which spans the pool.
- **The best seat** is the warmest when the round begins (`Round.new`), and stays the best seat.
- **Her score** starts at 0, and goes up by one for each tick that she ends in the best seat, and
  for no other. A round stops after 2,700 ticks (`Round.advance`). That those take 90 seconds is
  only tested.
- **A record** is never lowered, and a round is her best yet just when it scores something and beats
  the record (`Records.add`). That the page saves it, and says so, is only tested.
- **On the canvas,** each seat's tag on the heat map is given that seat's own figure, and only the
  best seat's is gold (`chart.paint_seats`). A dotted ring around a monkey is given her reach as its
  radius (`cues.paint_reaches`). These two stop at the calls that paint, and that a seat's figure is
  its mean is only tested.

The proofs about the rules are about calls that return, and don't rule out a panic, except in
`water.stet` and `warmth.stet`. Elsewhere, an index or a sum that isn't proved safe is checked at
run time. So is a saved score, which has to be from 0 to 2,700 ticks when it's read.

### Only tested

- A number always gives the same spring. The layouts of all 9,999 are compared with the first
  release's, as are the starting seats and temperatures of three, and spring 42 on the page. How a
  round then plays isn't pinned, so retuning the game would change what a record is worth.
- A glide carries heat far and lures an elder away, and a sprint does neither.
- Left in peace, the top elder keeps the best seat, and a scripted player can win it from her. Both
  are tried on a few springs, so nothing promises that every spring can be won.
- In all 9,999 springs, the seats and vents are in the water and clear of each other.
- The controls, the clock, the hints, the saved records, and what the page shows. Page tests read
  back its figures, and sample the colors of the water, the monkeys and the heat map, where her
  glides have to be solid and her splashes dotted.

Nothing checks how the chimes sound, or reads back the letters on the canvas. Those, and the snow,
steam and signs, were only looked at.

## The code

- site/src/rules/ is the game, with no vars or views. `round.stet` runs a tick: the elders choose
  (`feeling`), everyone moves (`swimming`, `troop`), and the heat follows (`currents`, `water`).
  `turns.stet` spells out what's proved about a tick.
- site/src/paint/ draws it.
- site/src/ has the state (`game`, `controls`, `sound`) and the views.

The page uses Stet's look, icons, dialog and shortcuts. It leaves out extra/data_table, since the
troop and the timeline are short lists in a fixed order, with nothing to sort, filter or select.
