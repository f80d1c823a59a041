# The Warmest Seat

A game on a canvas. Mame is the youngest snow monkey in the hot spring, so she can't push anyone
out of the best seat. But every monkey drifts toward warmer water, and her wake carries heat. Lead
her over the great vent, glide past her elders with a hot ribbon behind her, leave them across the
pool, and dash back. After 90 seconds you get a heat map, and her time in the best seat.

She follows the pointer or a finger, faster the further ahead it is. The arrow keys or WASD steer
too, and Shift dashes. P pauses, R starts over, M mutes and F soaks to the end. WASD go by their
place on the keyboard, and only ever steer, so on Colemak starting over takes the button.

    stet run --watch    # serves it at http://127.0.0.1:8080
    stet prove          # proves the claims
    stet test --scripts # runs the tests, which need Chromium, and Python for those in test/
    stet release        # writes the site to site/dist

It's written in Stet, whose pages are experimental. This one has been tried only in Chromium.

## Soak to the end

While a round is being played and she's in the best seat, "Soak to the end", or F, skips the wait.
The rest of the round plays out twelve times as fast, or less on a slow machine, with nobody leading
her and no chimes, and ends in an ordinary report. At any other time there's no button, and F does
nothing.

- **An elder can still turn her out.** All the time that was left is added to hers whenever she'd
  have kept the seat by waiting. But a senior who tries her seat gets it, and she scores only while
  she's in it, and those rules come first. Otherwise a moment in the seat would beat records that
  were earned. If she's turned out, the hint says so, and she drifts until the round ends.
- **A soak can't be called off.** The pointer and the steering keys no longer lead her. It can be
  paused, and carries on as a soak. Starting over or choosing another spring saves nothing.
- **For a mouse,** the button is on the bank beside the best seat, just beyond the 39.2 units within
  which the pointer keeps her seated. While it's offered, a mouse that's on it, or in the gap
  between it and the seat, doesn't lead her. Everywhere else the mouse leads her as ever.
- **For a finger,** the button is below or beside the pool, and in view without scrolling. In a very
  small window it covers a corner of the picture, on the side that the best seat isn't on.
- **A tap that keeps her in the best seat never starts a soak,** whichever button is on show.

## Two kinds of spring

Each number from 1 to 9,999 has a valley spring, as in `?spring=42`, and a mountain spring, as in
`?mountain=42`, and always gives the same two. If an address names both kinds, a valid mountain
number wins, and a bad one is ignored. "Next spring" keeps the kind. Each kind has its own records,
which are kept in the browser, and those from before there were two kinds are valley records. A
record has to keep its worth, so any change to how either kind plays must fail a test.

Only a mountain spring has boulders and snowmelt. Every other rule applies to both kinds.

- **Boulders.** There are two to five, of differing sizes, each at least 70 units across. They stand
  clear of the seats, the vents and Mame's starting place, and the largest elder can swim all the
  way round each. No monkey's middle is ever inside one. She slides round it, even head on, and
  gliding round one isn't splashing. Currents and heat go round too, and no ribbon or splash reaches
  through. Nobody feels water or a seat that's behind one, and an elder's dotted ring shows that.
- **Snowmelt.** One or two streams run in from the bank, each making a fixed tongue of icy water,
  clear of the seats and vents. It cools the water there and Mame's wake, never below 34 °C, and
  warms nothing and pushes nobody. Gliding across its middle costs a full wake at least half its
  heat, and the hint says when her wake is being drained. With an elder in the water, it says to
  lead the way clear of the snowmelt, where the valley's says across the pool.

### The puzzle, in mountain springs 1 to 24

Left in peace, the top elder keeps the best seat all round in each. A scripted player, who only
steers, gets these times (`puzzles.tests`):

| Route | Mean | Least | Springs with a yuzu |
|-|-|-|-|
| The valley's: great vent, past the best seat, straight across, dash back | 11.8 s | 0.4 s | 6 |
| One that suits the spring, the best of 32 tried | 59.6 s | 37.3 s | all 24 |

A tongue lies across the straight route wherever the shore has room for one, which it hasn't in
springs 2, 13 and 21. **Other numbers carry no such promise.**

## Keeping the picture in view

"Any window" means 320 by 256 or larger.

- **After the browser resets its graphics,** every picture comes back by itself, on any screen, and
  the round or the report is kept.
- **The hint is clear of the best seat, its sitter and the soak button,** in any window and spring.
  In a wide window it lies over the top of the picture, or over the bottom if the best seat is in
  the top half. Otherwise it's below the picture, with a finger's button beside it.
- **On the first screen, no sign touches a name tag,** another sign, a monkey or the start button,
  in any window and spring. Each is whole, with a clear line to what it names. A sitter's name that
  would hide the great vent goes above or beside her. The great vent is also signed whenever the
  hint names it.
- **In a light or dark contrast theme,** the yuzu, the thermometer and the keys to the map keep
  their own colors, with an edge in the theme's. The current spring's tile has the theme's
  highlight.

## Where the brief was open

- An elder who leaves a seat for warmer water isn't giving it up to anyone, so once she has swum
  clear, whoever gets there next may have it. Otherwise Mame could never win. The owner has settled
  that clear means 28 units, and that a seated Mame stays seated.
- Mame's eddies carry heat, but not her elders, since that would be pushing them.
- The best seat is the one that's warmest when the round begins, and it stays the best seat however
  the water is stirred.
- The heat map shows each place's mean temperature over the round, with Mame's path on top.
- A seat feels a little warmer than it is, a tired swimmer will settle for a cool one, and nobody
  chooses to wait in a vent's bubbles. Mame drifts by the same rules when nobody is leading her,
  until she comes to a seat.
- A bump counts as a stroke, so Mame may splash for a moment when an elder squeezes her against the
  shore.
- While a boulder is turning Mame, and for half a second after, turning doesn't splash, and she may
  go half as fast again as a glide, since the way round is longer. A dash still splashes. With the
  pointer held on a boulder, she comes to rest against it.
- The great vent's faint seep comes up through the floor, so it also reaches behind a boulder.
- The hint leaves out the snowmelt once her wake reads 34.0 °C, since there's nothing left to drain.

## The rules that it keeps

Distances are in the units of the picture, which is 864 by 720, and a cell of water is 6 by 6.

### Proved

A round is played in ticks, 30 to a second. A monkey within 28 units of a seat is *at* it.

**Rank and seats**

- **No two monkeys share a rank,** or a seat, and no rank ever changes (`Troop`).
- **A monkey is turned out of a seat only by one of strictly higher rank,** who then sits in it. A
  senior who tries a junior's seat, or an empty one, gets it unless someone higher still is at it
  (`Troop.make`). Nobody takes a seat without being at it (`Round.advance`).
- **Nobody takes a seat from under a senior.** No monkey climbs into a seat while a senior is at it
  (`Round.advance`). That a senior takes more than a tick to get clear, so that a seat never passes
  straight to a junior, is only tested.
- **An elder who's at her seat keeps it,** unless a senior takes it or she can feel warmer water
  (`Round.advance`). That a sitter is always at her seat, with no boulder near enough to hide it, is
  only tested.
- **Mame sits when she may.** At just one seat, she sits or stays sitting exactly when no senior is
  in her way and she isn't being led more than 39.2 units from it (`swimming.youngster_move`).
- **A junior never pushes a senior aside.** In a tick, each monkey makes her own move, and no junior
  can alter it (`Round.advance`). A swimmer who touches no senior and no boulder isn't nudged
  (`Monkey.after`).

**How the elders choose and move**

- **Elders choose from the water that they can feel nearby,** so Mame can move them only by changing
  the warmth near them. An elder's move doesn't depend on her juniors, the pointer or Mame's eddies,
  or on water that she and her seniors can't feel (`turns.stet`). She feels only what's within her
  reach, at most 23 cells across or down, and isn't behind a boulder (`feeling.is_nearby`).
- **An elder goes for warmth.** She tries the seats that she may take, and a scatter of spots in the
  open water. These rules are proved of the places that she tries (`feeling.wish`). Which spots
  those are, and so that she notices a ribbon at all, is only tested, as is how else she weighs a
  seat's comfort.
  - What she chooses is nearby, and not behind a boulder. Unless it's a seat to rest in, it's warmer
    than where she is. If it's open water, it's the warmest that she tried.
  - A swimmer always chooses somewhere if a place is over 0.04 °C warmer, though she may settle for
    a cooler seat.
  - A sitter who has rested for 11 seconds chooses to leave if a place is over 1.3 °C warmer.
- **She steers straight for what she chose,** and if it's a seat, sits once she's at it. With
  nothing chosen she goes with the pool's own circling, and at rest in still water she stays put
  (`swimming.elder_move`).
- **No monkey's middle is ever inside a boulder,** however she moves or is nudged, and she never
  passes through one (`Round.new` and `Round.advance`).

**Heat**

- **Stirring never makes any water hotter than the vents.** No temperature can pass theirs
  (`Warmth`). Strokes, currents and cooling never even raise the hottest water in the pool
  (`Water`). Only the vents add heat (`Round.advance`), but which water they warm is only tested.
- **A ribbon or a splash changes no water behind a boulder** (`Water.stir`). That a round gives the
  water the right boulders, and Mame's true place, is only tested. So is that a stroke draws no heat
  from behind one, and that currents carry none through.
- **Snowmelt never warms** any water or her wake, or takes either below 34 °C (`Water.chill` and
  `Water.chill_wake`). Where it cools, and by how much, are only tested.

**The score and the page**

- **The best seat** is the warmest when the round begins (`Round.new`), and stays the best seat.
- **Her score** starts at 0, and goes up by one for each tick that she ends in the best seat, and
  for no other. A round stops after 2,700 ticks (`Round.advance`). That those take 90 seconds is
  only tested.
- **A round never lowers a record,** and is her best yet just when it scores something and beats the
  record (`Records.add`). Saving it under its own kind, and showing it, are only tested. If a kind's
  saved records can't be read, as when one is outside 0 to 90 seconds, they all start afresh.
- **Nobody leads her during a soak.** It's proved that the controls then give no aim (`game.aim`),
  and only tested that the round takes its aim from there. A mouse that's near enough to keep her in
  the best seat is never taken to be on its way to the button (`bank.is_on_way`).
- **The canvas is asked to paint the right tags.** On the heat map, each seat's tag has that seat's
  own figure, and only the best seat's is gold (`chart.paint_seats`). That the figure is its mean is
  only tested. A name tag has that elder's own rank and name (`labels.paint_name`).
- **A dotted ring shows a monkey's reach.** There are as many rings as elders, and each is given
  some monkey's place and reach (`cues.paint_reaches`). Nothing checks that every elder gets her
  own. The bite that a boulder takes out of a ring is only tested.

**Gaps that these rules share**

- Whether a boulder lies between two places (`Boulder.blocks`) is only tested. Every rule about
  passing through a boulder, or being behind one, relies on it.
- How steering turns into motion is only tested: that a monkey arrives, gets round boulders, stays
  in the water and keeps to her pace, and how far a nudge takes her. So are the currents.
- The proofs don't rule out a panic, except in `water.stet` and `warmth.stet`. Elsewhere, an index
  or a sum that isn't proved safe is checked at run time.

### Only tested

- A number always gives the same spring. The layouts of all 9,999 of each kind are compared with
  their first release's, as are the starting seats and temperatures of three valley springs, and
  spring 42 on the page.
- Each kind plays as it did when it was released. Nine wild rounds are compared tick by tick
  (`replays.tests`), and 51 scripted ones by their scores. A change that none of those rounds meets
  could still get by.
- A glide carries heat far and lures an elder away, and a sprint does neither.
- Left in peace, the top elder keeps the best seat, and a scripted player can win it from her. Both
  are tried on a few valley springs and 24 mountain ones. In some others, such as valley spring 4,
  she gets up by herself, and nothing promises that every spring can be won.
- In all 9,999 springs of each kind, the seats and vents are in the water and clear of each other,
  and any boulders and streams have the numbers, sizes and room given above.
- The signs are in the clear in all 9,999 springs of each kind, with every seat filled, estimated
  letters and two sizes of picture for each. Real seatings are tried in springs 1 to 40, and the
  page's own letters and start button in 21 springs (test/signs.py). Letters that average over 0.64
  of their height in width, which is broader than DejaVu Sans Bold, may leave no room, and then the
  signs overlap what's there.
- The controls, the clock, the hints, the saved records, and what the page shows. Page tests read
  back its figures, and sample the colors of the water, the monkeys, the boulders, the streams and
  the heat map, where her glides have to be solid and her splashes dotted.
- A soak: when it's offered, its pace, its report and record, its silence, and giving it up. In all
  9,999 springs of each kind, the mouse's button is in the picture, with its middle beyond where
  anyone swims. No straight line to it from the seat leads her off. A finger's button is in view and
  well clear of the seat in 20 sizes of window, with the seat in six places (`overlays.tests`).
- The pool is in view when play begins, and the toolbar and the heat map's figures aren't hidden.
  Each is tried in several sizes of window.
- In 20 sizes of window, the longest hint is off the best seat in six springs, and the hint is off
  both soak buttons in six (`overlays.tests`).
- Every canvas on each screen looks the same after Chromium's GPU process is crashed
  (test/graphics_reset.py).
- With Chromium's light and dark forced colors, every word and mark stands out on the first screen,
  in play, on the report and in the chooser (test/forced_colors.py).

Nothing checks how the chimes sound, or reads back the heat map's figures on the canvas. Those, and
the snow, steam and ice, were only looked at.

## The code

- site/src/rules/ is the game, with no vars or views. `round.stet` runs a tick: the elders choose
  (`feeling`), everyone moves (`swimming`, `troop`), and the heat follows (`currents`, `water`).
  `turns.stet` spells out what's proved about a tick. `terrain` lays out a mountain spring's
  boulders (`boulder`) and streams (`snowmelt`), and `bank` places the mouse's button for a soak.
- site/src/paint/ draws it.
- site/src/ has the state (`game`, `controls`, `sound`) and the views.
- test/ has scripts that drive the built page in Chromium, for what a page test can't do.

The page uses Stet's look, icons, dialog, tabs and shortcuts. It leaves out extra/data_table, since
the troop and the timeline are short lists in a fixed order, with nothing to sort, filter or select.
