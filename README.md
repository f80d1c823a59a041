# The Warmest Seat

A game on a canvas. Mame is the youngest snow monkey in the hot spring, so she can't push anyone
out of the best seat. But every monkey drifts toward warmer water, and her wake carries heat. Lead
her over the great vent, glide past her elders with a hot ribbon behind her, leave them across the
pool, and dash back. After 90 seconds you get a heat map, and her time in the best seat.

She follows the pointer or a finger, faster the further ahead it is. The arrow keys or WASD steer
too, and Shift dashes. P pauses, R starts over and M mutes. There are 9,999 springs, and a number
always gives the same one, as in `?spring=42`. Your best time in each is kept in the browser.

    stet run --watch    # serves it at http://127.0.0.1:8080
    stet prove          # proves the claims
    stet test           # runs the tests, which need Chromium
    stet release        # writes the site to site/dist

It's written in Stet, whose pages are experimental. This one has been tried only in Chromium.

## Where the brief was open

- An elder who leaves a seat for warmer water isn't giving it up to anyone, so whoever gets there
  next may have it. Otherwise Mame could never win.
- The best seat is the one that's warmest when the round begins, and it stays the best seat however
  the water is stirred.
- The heat map shows each place's mean temperature over the round, with Mame's path on top.
- A seat feels a little warmer than it is, a tired swimmer will settle for a cool one, and nobody
  chooses to wait in a vent's bubbles. Mame drifts by the same rules when nobody is leading her.

## The rules that it keeps

These are proved:

- **No two monkeys share a rank,** or a seat (`Troop`).
- **A monkey is turned out of a seat only by one of strictly higher rank,** who then sits in it. A
  senior who tries a junior's seat, or an empty one, always gets it (`Troop.make`).
- **A junior never pushes a senior aside.** No move of hers changes a senior's place or seat
  (`Troop.make`, `Round.paddle`). That a swimmer is nudged only by her seniors is only tested.
- **An elder chooses from the water that she can feel.** However the water beyond her reach is
  changed, her choice is the same. What she chooses is within reach, and unless it's a seat to rest
  in, it's warmer than where she is (`feeling.wish`). That she's tempted at all, and that she then
  swims to what she chose, is only tested.
- **Stirring never makes any water hotter than the vents.** No temperature can pass theirs
  (`Warmth`), and strokes, currents and cooling never even raise the hottest water in the pool
  (`Water.stir`, `Water.flow`, `Water.settle`).
- **Her score** goes up by one for each tick that she ends in the best seat, and for no other
  (`Round.advance`). A worse round never lowers a record (`Records.add`).

These are only tested:

- A glide carries heat far and lures an elder away, and a sprint does neither.
- Left in peace, the top elder keeps the best seat, and a scripted player can win it from her. Both
  are tried on a few springs, so nothing promises that every spring can be won.
- In all 9,999 springs, the seats and vents are in the water and clear of each other.
- The controls, the clock, the hints, the saved records, and what the page shows. Page tests read
  back its figures, and sample the colors of the water, the monkeys and the heat map.

Nothing checks how the chimes sound, or the snow, steam and signs, which were only looked at.

## The code

- site/src/rules/ is the game, with no vars or views. `round.stet` runs a tick: the elders choose
  (`feeling`), everyone moves (`swimming`, `troop`), and the heat follows (`currents`, `water`).
- site/src/paint/ draws it.
- site/src/ has the state (`game`, `controls`, `sound`) and the views.

The page uses Stet's look, icons, dialog and shortcuts. It leaves out extra/data_table, since the
troop and the timeline are short lists in a fixed order, with nothing to sort, filter or select.
