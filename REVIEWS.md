# Reviews

## 2027-01-09, of commit 360cf29

### What I tried

- **The built page, in headless Chromium,** with a mouse, keys and an emulated touch screen: odd
  addresses and typed numbers, keys inside the chooser, F twice, a paused soak, a record saved by
  another tab during a soak, and full or damaged storage. The ticket's case 1 gave its figures. I
  measured where a finger's button falls in 24 sizes of window. No real phone was tried.
- **The rules, in a native build:** the best seat and the signs in all 9,999 springs of each kind,
  300 wild rounds, 400 with nobody steering, 400 scripted ones, and keys held against every boulder
  of mountain springs 1 to 24. In the wild rounds nobody entered a boulder or left the water, and no
  seat passed straight to a junior. In 48 springs, a soak scored just what waiting did.

### Bugs, worst first

1. **In a small touch window, a tap on the best seat starts a soak.**
   - Input: a touch screen of 360 by 340, about a phone in split screen. Open `?spring=3`, lure the
     elders off, and tap the best seat. Once she's in it, tap the same place again.
   - Right: she stays seated, and play goes on. README.md says that "no tap at the seat can land on"
     the button, and that at worst it covers a corner of the picture.
   - Seen: the button hides Mame and the whole seat, and the tap starts a soak, which can't be called
     off. The round ended at 12.4 s, where the same scripted player earns 38.5 s by playing on. By
     measurement, the button lies over the seat's middle in 209 of the first 3,000 springs at this
     size, and in 22 at 360 by 372. It's clear of the seat at 568 by 320 and 390 by 664.
2. **On a small phone on its side, the hint hides the best seat.**
   - Input: 640 by 360. Open `?spring=2`, and tap "Start paddling".
   - Right: the best seat and its sitter can be seen, since the game is to watch for her to get up.
   - Seen: the hint takes two lines, and its dark box hides the seat and Goro, all but the name tag.
     By measurement, it lies over the seat's middle in 171 of the first 3,000 springs, including
     valley 12 and 14, and mountain 14. At 667 by 375 it takes one line, and covers none.
3. **On a phone, a sign and a name tag overlap in about one spring in a hundred.**
   - Input: the first screen of `?mountain=215` or `?spring=298`, at 390 by 800.
   - Right: they're apart. README.md says "No sign covers a name tag on the first screen", of every
     spring, and the tests take that to mean any overlap.
   - Seen: "Great vent" runs under "5 Taro" or "3 Kenta", which darkens one of the sign's letters
     and hides its line, so that it seems to label the elder. With estimated letter widths, 206 of
     the 19,998 springs overlap, the first being valley 77. I opened 60 of them on the page, and 55
     did. None of the 20 that I opened at 1280 by 800 did.

### For the owner to decide

- **A soak seldom adds all the time that was left,** though the ticket says that it does. README.md
  gives the reason. In valley spring 1, F with 0.2 s scored and 1:18 left reported 21.9 s, and not
  78.2 s. Soaking at the scripted player's first sitting fell short in 47 of 48 springs. Once she's
  turned out, the player can't win the seat back, and nothing warns of that before the soak.
- **After "Carry on", a mouse can't go straight to the soak button.** Pause with her in the best
  seat of mountain spring 2, click "Carry on", and head for the button. She's off the seat in one
  tick, and the button goes. The ticket says that the mouse mustn't lead her off on its way there,
  but also that play without a soak mustn't change.
- **Left in peace, the top elder doesn't always keep the best seat.** With nobody steering, she left
  it in 44 of valley springs 1 to 200, and in 10 of the mountain ones, all above 24. In valley
  spring 4, Kenta gets up three times, and Goro has the seat for 2.5 s.
- **Some springs may be too hard to win.** The scripted player scores nothing in valley springs 49,
  55, 59, 122, 125, 182 and 200. I tried no other route there.
- **One bad saved score hides every record of its kind, with no warning.** With
  `{"best_scores":[[1,1500],[3,2701]]}` in `mountain_records`, mountain spring 1 shows no record.
  The next round starts the records afresh, and the old text goes to `mountain_records.unread`. I
  found no way for the page to write such a score itself.
- **On a Russian keyboard, the P key doesn't pause.** Commands go by their Latin letter, so R, M and
  F should fail alike, though WASD go by their place.

### What the proofs let through

In a scratch copy, `stet prove` passed with all five of these slips. README.md now names each gap.

- The top elder has no dotted ring, and Mame has one. I found no test of this either.
- Each vent's mouth heats water 100 times as far away.
- The round's water is made without the spring's boulders.
- No elder feels any open water.
- The clock steers her by the pointer during a soak.
