# The Warmest Seat

This is a game for the browser. You lead Mame, the youngest snow monkey in a hot spring, who wants
the best seat. She can't push her elders aside, but every monkey drifts toward warmer water, and her
wake carries heat.

## Playing a round

Lead Mame over the great vent to fill her wake. Glide past her elders with a hot ribbon behind her,
leave them across the pool, and dash back to the seat in the gold ring. Slow curves carry heat far,
and fast strokes splash it away. A hint says what to try next.

A round lasts 90 seconds, and her score is the time that she spends in the best seat. She earns a
yuzu, the yellow fruit that she wears, at **10 seconds**, a second at **30** and a third at **50**.
The round ends with a report and a heat map, and the browser keeps her record for each spring.

- **She follows the pointer or a finger,** and swims faster the further ahead it is.
- **The arrow keys or WASD steer too,** and Shift dashes. WASD go by their place on the keyboard and
  only ever steer, so on Colemak, starting over takes the button.
- **P pauses, R starts over and M mutes.** The round also pauses when its window loses the focus.
- **F, or "Soak to the end", skips the wait** once she's in the best seat. This is called a soak.

Each number from 1 to 9,999 has two springs, which you pick with the button beside the title, or by
the address. A valley spring, such as `?spring=42`, is open water. A mountain spring, such as
`?mountain=42`, also has boulders and snowmelt, and is otherwise played by the same rules.

### Limits that you may meet

- An elder often turns her out during an early soak, and the seat can't then be won back.
- After "Carry on", a mouse that crosses the pool to the soak button leads her off. F still works.
- A finger that's resting on the seat stops another from tapping the soak button.
- P, R, M and F go by their Latin letters, so they don't work in a layout such as Russian.
- In a short window, "Start paddling" can hide a name tag.
- The page has been tried only in Chromium.

## Running it

The game is written in Stet, whose pages are experimental. From this folder, run this, and then open
<http://127.0.0.1:8080/?mountain=2>:

    stet run --watch

A change has to pass both of these checks. The times are for a first run on four cores, and later
runs skip what hasn't changed.

    stet prove --thorough           # about a minute
    stet test --thorough --scripts  # about ten minutes, with Chromium and Python 3

While you work, `stet test site/src/rules/troop.tests` runs one file's tests in seconds.
`stet release` writes the finished site to site/dist.

## The rules that always hold

Each rule is either **proved** for every input, by the claims of the code that's named beside it, or
**only tested**. Distances are in the units of the picture, which is 864 by 720, and a cell of water
is 6 by 6. A round is played in ticks, 30 to a second. A monkey within 28 units of a seat is *at*
it.

The proofs share three gaps:

- Whether a boulder lies between two places (`Boulder.blocks`) is only tested. Every rule about
  passing through a boulder, or being behind one, relies on it.
- How steering turns into motion is only tested: that a monkey arrives, stays in the water and keeps
  to her pace, and how far a nudge takes her. So are the currents.
- They don't rule out a panic, except in `water.stet` and `warmth.stet`. Elsewhere, an index or a
  sum that isn't proved safe is checked at run time.

### Rank and seats

These are proved:

- **No two monkeys share a rank,** or a seat, and no rank ever changes (`Troop`).
- **A monkey is turned out of a seat only by one of strictly higher rank,** who then sits in it. A
  senior who tries a junior's seat, or an empty one, gets it unless someone higher still is at it
  (`Troop.make`). Nobody takes a seat without being at it (`Round.advance`).
- **No monkey climbs into a seat while a senior is at it** (`Round.advance`). An elder who has swum
  clear of her seat hasn't given it up to anyone, so whoever gets there next may have it. That she
  takes more than a tick to get clear, so that a seat never passes straight to a junior, is only
  tested.
- **An elder who's at her seat keeps it,** unless a senior takes it or she can feel warmer water
  (`Round.advance`). That a sitter is always at her seat, with no boulder near enough to hide it, is
  only tested.
- **Mame sits when she may.** At just one seat, she sits or stays sitting exactly when no senior is
  in her way and she isn't being led more than 39.2 units from it (`swimming.youngster_move`). Once
  she's seated, a senior who only swims by isn't in her way.
- **A junior never pushes a senior aside.** In a tick, each monkey makes her own move, and no junior
  can alter it (`Round.advance`). A swimmer who touches no senior and no boulder isn't nudged
  (`Monkey.after`).

### How the monkeys choose and move

These are proved:

- **Elders choose from the water that they can feel nearby,** so Mame can move them only by changing
  the warmth near them. An elder's move doesn't depend on her juniors, the pointer or Mame's eddies,
  or on water that she and her seniors can't feel (`turns.stet`). She feels only what's within her
  reach, at most 23 cells across or down, and isn't behind a boulder (`feeling.is_nearby`).
- **An elder goes for warmth.** She tries the seats that she may take, and a scatter of spots in the
  open water. These rules are proved of the places that she tries (`feeling.wish`). Which spots
  those are, and so that she notices a ribbon at all, is only tested.
  - What she chooses is nearby, and not behind a boulder. Unless it's a seat to rest in, it's warmer
    than where she is. If it's open water, it's the warmest that she tried.
  - A swimmer always chooses somewhere if a place is over 0.04 °C warmer, though she may settle for
    a cooler seat.
  - A sitter who has rested for 11 seconds chooses to leave if a place is over 1.3 °C warmer.
- **An elder steers straight for what she chose,** and if it's a seat, sits once she's at it. With
  nothing chosen she goes with the pool's own circling, and at rest in still water she stays put
  (`swimming.elder_move`).
- **No monkey's middle is ever inside a boulder,** however she moves or is nudged, and she never
  passes through one (`Round.new` and `Round.advance`).

These are only tested, some of them just by replaying whole rounds:

- A seat feels a little warmer than it is, a tired swimmer will settle for a cool one, and nobody
  chooses to wait in a vent's bubbles. When nobody is leading Mame, she drifts by the same rules
  until she comes to a seat.
- A monkey slides round a boulder, even head on. While one is turning Mame, and for half a second
  after, turning doesn't splash, and she may go half as fast again as a glide. A dash still
  splashes. With the pointer held on a boulder, she comes to rest against it.
- A bump counts as a stroke, so Mame may splash for a moment when an elder squeezes her against the
  shore.

### Heat

These are proved:

- **Stirring never makes any water hotter than the vents.** No temperature can pass theirs
  (`Warmth`). Strokes, currents and cooling never even raise the hottest water in the pool
  (`Water`). Only the vents add heat (`Round.advance`), but which water they warm is only tested.
- **A ribbon or a splash changes no water behind a boulder** (`Water.stir`). That a round gives the
  water the right boulders, and Mame's true place, is only tested.
- **Snowmelt never warms** any water or her wake, or takes either below 34 °C (`Water.chill` and
  `Water.chill_wake`).

These are only tested:

- A glide carries heat far and lures an elder away, and a sprint does neither. Mame's eddies carry
  heat too.
- Currents go round a boulder, and a stroke draws no heat from behind one. The great vent's faint
  seep comes up through the floor, so it does reach there.
- Snowmelt cools the water in its tongue, and pushes nobody. Gliding across a tongue's middle costs
  a full wake at least half its heat.

### The score and the records

These are proved:

- **The best seat is the warmest when the round begins** (`Round.new`), and it stays the best seat
  however the water is stirred. That it's the one by the great vent is only tested.
- **Her score counts just the ticks that she ends in the best seat,** from 0, and a round stops
  after 2,700 ticks (`Round.advance`). The clock and the yuzu are only tested.
- **A round never lowers a record,** and is her best yet just when it scores something and beats the
  record (`Records.add`).

These are only tested:

- Each kind of spring has its own records. Old records, which name no kind, are valley records.
- If a kind's saved records can't be read, as when one is outside 0 to 90 seconds, they all start
  afresh. The other kind's are kept.
- A record keeps its worth, so any change to how either kind plays must fail a test. Nine wild
  rounds are compared with the release's tick by tick (`replays.tests`), and 51 scripted ones by
  their scores. A change that none of those rounds meets could still get by.

### The springs

These are only tested, the first three in all 9,999 springs of each kind:

- **A number always gives the same two springs,** whose seats and vents are in the water and clear
  of each other. The starting seats and temperatures are checked in three valley springs.
- **A mountain spring has two to five boulders,** of differing sizes, each at least 70 units across.
  They stand clear of the seats, the vents and Mame's starting place, and the largest elder can swim
  all the way round each.
- **A mountain spring has one or two streams,** which run in from the bank. Each makes a fixed
  tongue of icy water, clear of the seats and vents.
- **If an address names both kinds,** a valid mountain number wins, and a bad one is ignored. "Next
  spring" keeps the kind.
- **Left in peace, the top elder keeps the best seat, and a scripted player can win it from her,**
  in mountain springs 1 to 24 and a few valley ones. Other springs carry no such promise, and in
  some, such as valley spring 4, she gets up by herself.
- **Mountain springs 1 to 24 are puzzles.** A tongue lies across the valley's straight route
  wherever the shore has room for one, which it hasn't in springs 2, 13 and 21. A scripted player,
  who only steers, gets these times in them (`puzzles.tests`):

| Route | Mean | Least | Springs with a yuzu |
|-|-|-|-|
| The valley's: great vent, past the best seat, straight across, dash back | 11.8 s | 0.4 s | 6 |
| One that suits the spring, the best of 32 tried | 59.6 s | 37.3 s | all 24 |

### A soak

These are proved:

- **Nobody leads her during a soak.** The controls then give no aim (`game.aim`). That the round
  takes its aim from there is only tested.
- **A mouse that's near enough to keep her in the best seat** is never taken to be on its way to the
  soak button (`bank.is_on_way`).

These are only tested:

- **A soak is offered only in play, while she's in the best seat.** At any other time there's no
  button, and F does nothing.
- **It plays out the rest of the round by the usual rules,** twelve times as fast, or less on a slow
  machine, with no chimes until an ordinary report. So she gets all the time that was left only if
  she'd have kept the seat by waiting. If she's turned out, the hint says so, and she drifts.
- **It can't be called off.** It can be paused, and carries on as a soak. Starting over or choosing
  another spring saves nothing.
- **The mouse's button is on the bank beside the best seat,** just beyond where the pointer keeps
  her seated. A mouse that's on it, or on a straight line to it from the seat, doesn't lead her, and
  anywhere else it does. It's inside the picture in every spring.
- **A finger's button is below or beside the pool,** and in view without scrolling. In a very small
  window it covers a corner of the picture, on the side that the best seat isn't on.
- **A tap that keeps her in the best seat never starts a soak,** whichever button is on show. The
  buttons are tried in 20 sizes of window, with the seat in six places (`overlays.tests`).

### What the page shows

It's proved that the canvas is asked to paint these:

- **Each elder has a dotted ring at her own place and with her own reach,** and Mame has none
  (`cues.paint_reaches`). That a ring fades in as Mame comes near, and has a bite out of it behind a
  boulder, is only tested.
- **A name tag has that elder's own rank and name** (`labels.paint_name`).
- **On the heat map, each seat's tag has that seat's own figure,** and only the best seat's is gold
  (`chart.paint_seats`).

These are only tested. "Any window" means one of 320 by 256 or larger.

- **The heat map shows each place's mean temperature over the round,** and so do the seats' figures.
  Mame's path lies on top, with her glides solid and her splashes dotted.
- **The hint says when snowmelt is draining her wake,** unless that already reads 34.0 °C. With an
  elder in the water, it says to lead the way across the pool in a valley spring, and clear of the
  snowmelt in a mountain one.
- **The hint is clear of the best seat, its sitter and the soak button,** in any window and spring.
  In a wide window it lies over the top of the picture, or over the bottom if the best seat is in
  the top half. Otherwise it's below the picture, with a finger's button beside it. This is tried in
  20 sizes of window, in six springs for the longest hint and six for the buttons.
- **On the first screen, no sign touches a name tag,** another sign, a monkey or the start button,
  in any window and spring. Each is whole, and the great vent's and the best seat's have a clear
  line to what they name. A sitter's name that would hide the great vent goes above or beside her.
  - This is tried in every spring with all its seats filled, in springs 1 to 40 with their real
    seating, and in 21 springs with the page's own letters and start button (test/signs.py).
  - Letters that average over 0.64 of their height in width, which is broader than DejaVu Sans Bold,
    may leave no room, and then the signs overlap what's there.
- **In play, the great vent is signed whenever the hint names it.**
- **The pool is in view when play begins,** and the toolbar and the heat map's figures aren't
  hidden. Each is tried in several sizes of window.
- **After the browser resets its graphics,** every picture comes back by itself, on any screen, and
  the round or the report is kept (test/graphics_reset.py).
- **In a light or dark contrast theme,** every word and mark stands out. The yuzu, the thermometer
  and the keys to the map keep their own colors, with an edge in the theme's, and the current
  spring's tile has the theme's highlight (test/forced_colors.py).
- **With reduced motion asked for,** the first screen keeps still, and a round runs as usual
  (test/stillness.py).

The controls, the gauges, the report and muting are only tested too. Nothing checks how the chimes
sound, or how the snow, steam and ice look.

## The code

- **site/src/rules/ is the game,** with no vars or views. `round.stet` runs a tick: the elders
  choose (`feeling`), everyone moves (`swimming`, `troop`), and the heat follows (`currents`,
  `water`). `turns.stet` spells out what's proved about a tick. `pool` lays out a spring, and
  `terrain` adds a mountain's boulders (`boulder`) and streams (`snowmelt`).
- **site/src/paint/ draws it,** starting from `scene.stet`. `tags` and `signs` work out where the
  words go, and `labels` paints them.
- **site/src/ has the state and the views,** starting from `app.stet`. The state is in `game`,
  `controls`, `address`, `record_book` and `sound`. `stage` is the canvas and what lies over it,
  `animation` paints each frame, `signage` chooses the signs, and `sides` keeps the hint and the
  buttons away from the best seat.
- **A module's tests are beside it,** in a .tests file. The page tests share `browsing.tests`, and
  the scripted players are in `rules/players.tests`.
- **test/ has scripts** that drive the built page in Chromium, for what a page test can't do.

The page uses Stet's look, icons, dialog, tabs and shortcuts. It leaves out extra/data_table, since
the troop and the timeline are short lists in a fixed order, with nothing to sort, filter or select.
