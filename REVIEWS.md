# Reviews

## 2027-01-09, at e44044e

No bug was found in the rules, the clock or the records. The three below are all in what a small
phone shows. Moves are written as in the recordings, and each bug was seen in Chromium with touch.

### Bugs, worst first

1. **On a small phone on its side, the mark hides the spindle.**
   - Input: start Lark Mill at 568 by 260 or 568 by 320, and press nothing.
   - Right: the spindle can be seen. It's what the player steers, and the advice is telling them to
     lower it. README.md gives 568 by 260 as a window that the game fits.
   - Seen: the tag "Weakest · 198 g" lies across the spindle, and only a faint smudge shows through.
   - At 480 by 320 the signs bring it on too. Start Lark Mill, or play `22222bbb55` and hang until
     4.4 s. The mark's solid disc waits under the board, right on the spindle.
2. **A sign hides how strong the weakest stretch is, and how far away.**
   - Input: start Teasel Mill at 320 by 372, which is a 320 by 480 phone with about 110 pixels taken
     by the browser's bars. Or play the first 67 moves of Thrift Mill's demo, and resize to that.
   - Right: the mark's tag can be read. README.md says that under a sign the mark "says how far
     away it is", and that only the result covers it.
   - Seen: the tag is behind the board, and only "Wea" or "We" sticks out. At 480 by 320, the start
     of Teasel Mill has the advice over the bottom edge of the mark and its tag.
3. **The board's nails cover a sign's letters.**
   - Input: the first 67 moves of Thrift Mill's demo, at 480 by 320.
   - Right: the words are whole. The ticket asks for that "from the smallest phone", and this is its
     320 by 480 phone on its side.
   - Seen: nails lie on the "C" and the last "e" of "Counting house". At 480 by 310 they also blot
     out much of the "R" and the "s" of "Room 4 of 4 · 15.8 s".

### For the owner to decide

- **Should Climb be safer on hurried yarn?** README.md said that about one climb in twenty snaps on
  yarn under 180 g. After random moves and a 6 s hang, 276 of 778 climbs snapped on yarn under 90 g,
  64 of 1,425 from 90 to 119 g, and none of 2,163 on stronger yarn. For one, in Teasel Mill play
  `bbbbb`, hang 6 s, and hold Climb. The gauge shows 51 g, and 0.7 s later 105 g breaks 90 g.
- **Should kinks break the yarn while nothing is pressed?** README.md names this gap. In Thrift
  Mill, play `bbbb2222222222bbb2444444447773` and let go. Kinks form, and after 5 s a pull of 110 g
  breaks 108 g. The verdict blames the hurry, and doesn't mention them. It was 1 of 5,692 hangs.
- **Should a key that's still held scroll the result?** At 568 by 260, play
  `bbbbbbbb55444444666666` and hold ↓ until the result has opened. Its repeats scroll the top of the
  skein out of sight.
- **Should Esc pause while a tooltip is up?** With the mouse resting on Pause, Esc doesn't, and the
  clock runs on.

### What was tried

- 5,000 wild descents in all five mills, with 7,166 joins. On every tick the fleece added up, the
  yarn broke exactly when the pull was too much, the sign had the deepest room, and neither the
  spindle nor the yarn jumped. The yarn stayed out of the solids, and hung still after each join
  under a floor.
- About 8,000 climbs from random places. None snapped or stuck on yarn that held 180 g.
- 30,000 runs of short presses of Let out and Climb, none of which made a thin stretch.
- 150 s of random keys on the served page, in real time, with the gauges read back on each frame.
- Held and repeated keys in both dialogs, saving the picture twice, a hidden tab, two tabs that
  each land, full storage, and a record cut short. Laying out a skein with 300 tags.
- Pictures of the game in windows from 320 by 372 and 480 by 310 to 1280 by 800.

No other browser, real phone or sound was tried.
