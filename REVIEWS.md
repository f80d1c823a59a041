# Reviews

## 2027-01-09, of commit 360cf29

### What I tried

- **The built page, in headless Chromium,** with a mouse, keys and an emulated touch screen: odd
  addresses and typed numbers, keys inside the chooser, F twice, a paused soak, a record saved by
  another tab during a soak, and full or damaged storage. The ticket's case 1 gave its figures. I
  measured where a finger's button falls in 24 sizes of window. No real phone was tried.
- **The rules, in a native build:** the best seat and the signs in all 9,999 springs of each kind,
  300 wild rounds, 400 with nobody steering, 400 scripted ones, and keys held against every boulder
  of mountain springs 1 to 24. In the wild rounds nobody entered a boulder or left the water, and no
  seat passed straight to a junior. In 48 springs, a soak scored just what waiting did.

### Bugs, worst first

1. **In a small touch window, a tap on the best seat starts a soak.**
   - Input: a touch screen of 360 by 340, about a phone in split screen. Open `?spring=3`, lure the
     elders off, and tap the best seat. Once she's in it, tap the same place again.
   - Right: she stays seated, and play goes on. README.md says that "no tap at the seat can land on"
     the button, and that at worst it covers a corner of the picture.
   - Seen: the button hides Mame and the whole seat, and the tap starts a soak, which can't be called
     off. The round ended at 12.4 s, where the same scripted player earns 38.5 s by playing on. By
     measurement, the button lies over the seat's middle in 209 of the first 3,000 springs at this
     size, and in 22 at 360 by 372. It's clear of the seat at 568 by 320 and 390 by 664.
2. **On a small phone on its side, the hint hides the best seat.**
   - Input: 640 by 360. Open `?spring=2`, and tap "Start paddling".
   - Right: the best seat and its sitter can be seen, since the game is to watch for her to get up.
   - Seen: the hint takes two lines, and its dark box hides the seat and Goro, all but the name tag.
     By measurement, it lies over the seat's middle in 171 of the first 3,000 springs, including
     valley 12 and 14, and mountain 14. At 667 by 375 it takes one line, and covers none.
3. **On a phone, a sign and a name tag overlap in about one spring in a hundred.**
   - Input: the first screen of `?mountain=215` or `?spring=298`, at 390 by 800.
   - Right: they're apart. README.md says "No sign covers a name tag on the first screen", of every
     spring, and the tests take that to mean any overlap.
   - Seen: "Great vent" runs under "5 Taro" or "3 Kenta", which darkens one of the sign's letters
     and hides its line, so that it seems to label the elder. With estimated letter widths, 206 of
     the 19,998 springs overlap, the first being valley 77. I opened 60 of them on the page, and 55
     did. None of the 20 that I opened at 1280 by 800 did.

### For the owner to decide

- **A soak seldom adds all the time that was left,** though the ticket says that it does. README.md
  gives the reason. In valley spring 1, F with 0.2 s scored and 1:18 left reported 21.9 s, and not
  78.2 s. Soaking at the scripted player's first sitting fell short in 47 of 48 springs. Once she's
  turned out, the player can't win the seat back, and nothing warns of that before the soak.
- **After "Carry on", a mouse can't go straight to the soak button.** Pause with her in the best
  seat of mountain spring 2, click "Carry on", and head for the button. She's off the seat in one
  tick, and the button goes. The ticket says that the mouse mustn't lead her off on its way there,
  but also that play without a soak mustn't change.
- **Left in peace, the top elder doesn't always keep the best seat.** With nobody steering, she left
  it in 44 of valley springs 1 to 200, and in 10 of the mountain ones, all above 24. In valley
  spring 4, Kenta gets up three times, and Goro has the seat for 2.5 s.
- **Some springs may be too hard to win.** The scripted player scores nothing in valley springs 49,
  55, 59, 122, 125, 182 and 200. I tried no other route there.
- **One bad saved score hides every record of its kind, with no warning.** With
  `{"best_scores":[[1,1500],[3,2701]]}` in `mountain_records`, mountain spring 1 shows no record.
  The next round starts the records afresh, and the old text goes to `mountain_records.unread`. I
  found no way for the page to write such a score itself.
- **On a Russian keyboard, the P key doesn't pause.** Commands go by their Latin letter, so R, M and
  F should fail alike, though WASD go by their place.

### What the proofs let through

In a scratch copy, `stet prove` passed with all five of these slips. README.md now names each gap.

- The top elder has no dotted ring, and Mame has one. I found no test of this either.
- Each vent's mouth heats water 100 times as far away.
- The round's water is made without the spring's boulders.
- No elder feels any open water.
- The clock steers her by the pointer during a soak.

## 2027-01-09, a second look, of commit ff8dc36

The program is the same as above, so those three bugs stand. I looked where that review didn't.

### What I tried

- **The built page, in headless Chromium:** a reset of the browser's graphics, a slowed processor,
  high-contrast colors, two fingers, a pen, storage that's refused, turning and resizing the window,
  a key held as the round ends, and what the start button covers in springs 1 to 40 of each kind.
  The ticket's cases 2 and 3 gave their times, yuzu and records when I soaked by the button. With
  storage refused, the page plays on, and says that it couldn't save. No real phone was tried.
- **The rules, in a native build:** 240 rounds, in springs 1 to 60 of each kind, scripted or with
  nobody steering. I looked for hints that mislead or flicker, seats that flicker, and elders who
  get stuck. I found no break of SPEC.md's rules, and no lost record.

### Bugs, worst first

1. **After the browser resets its graphics, the picture stays broken, and she isn't drawn where the
   pointer leads her.**
   - Input: `?spring=1` at 1280 by 800, with the canvas on the GPU. Start, pause, and restart
     Chromium's GPU process, as a driver's reset would. I used DevTools' `Browser.crashGpuProcess`,
     with `--use-gl=angle --use-angle=swiftshader --enable-unsafe-swiftshader
     --ignore-gpu-blocklist --enable-gpu-rasterization`. Then press R, and start again.
   - Right: the picture comes back, since the browser restores the canvas, and tells the page so.
     README.md says that she follows the pointer, and SPEC.md that a round ends with a heat map.
   - Seen: the shore is gone, and the rest shrinks into the top left corner, to 80% of its size.
     With the mouse at (626, 474), she comes to rest at about (503, 380). At a pixel ratio of 1.5,
     `?mountain=2` shrinks to 57%, and its boulders are only dark holes. Starting over doesn't mend
     it, though choosing another spring does. A reset on the report leaves the heat map and the
     portraits blank.
2. **With high-contrast colors, the yuzu and the heat map's scale can't be seen.**
   - Input: emulate `forced-colors: active`, which Windows' contrast themes turn on, and finish the
     ticket's case 3.
   - Right: the report shows two yuzu of three, and the legend says which color is which warmth.
   - Seen: the yuzu's row is empty, and there's a blank between "34.0°" and "44.0°". The map itself
     keeps its colors, and the times and the seats' figures can be read.

### For the owner to decide

- **A finger that's resting on the seat stops another from soaking.** At 390 by 800, hold one
  finger on the best seat of mountain spring 2, as she's led there, and tap "Soak to the end" with
  a second. Nothing happens. The same tap works once the first finger has lifted.
- **On a phone on its side, "Start paddling" can hide an elder's name and rank.** At 844 by 390,
  `?mountain=7` hides "4 Kenta" and half of Kenta. By measurement, a whole tag is hidden in 5 of
  mountain springs 1 to 40 at that size, and in 12 at 667 by 375. It's clear at 1024 by 600 and
  1280 by 800. README.md promises this only of the signs.
- **On a slow machine, a soak is hardly "several times quicker".** The last 78 seconds of mountain
  spring 2 took 7.6 s here, with no GPU. With the processor slowed four times they took 27 s, and
  at six times 38 s, with frames of up to 0.6 s. README.md allows for a slower soak.
- **An arrow key that's held as the round ends scrolls the heat map away.** At 900 by 900, half a
  second of the down arrow took the top quarter of the map out of the window.
- **Turning a small phone during a round can leave the pool partly out of view.** At 568 by 320,
  its bottom 40% and the hint are then below the window, and the clock runs on.
- **The heat map's figures don't always grow when the window shrinks.** On the report, going from
  900 by 700 to 420 by 800 left them about 6 pixels high, where the page aims for 9.5.
- **The hint can name the wrong threat, or change too fast to read.** With the scripted player in
  mountain spring 3, it says "Hana is close" until tick 646, when Goro turns her out. In mountain
  spring 31, it changes seven times in the second from tick 1,310.
