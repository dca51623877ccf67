# Reviews

## 2027-01-09, at e44044e

No bug was found in the rules, the clock or the records. The three below are all in what a small
phone shows. Moves are written as in the recordings, and each bug was seen in Chromium with touch.

### Bugs, worst first

1. **On a small phone on its side, the mark hides the spindle.**
   - Input: start Lark Mill at 568 by 260 or 568 by 320, and press nothing.
   - Right: the spindle can be seen. It's what the player steers, and the advice is telling them to
     lower it. README.md gives 568 by 260 as a window that the game fits.
   - Seen: the tag "Weakest · 198 g" lies across the spindle, and only a faint smudge shows through.
   - At 480 by 320 the signs bring it on too. Start Lark Mill, or play `22222bbb55` and hang until
     4.4 s. The mark's solid disc waits under the board, right on the spindle.
2. **A sign hides how strong the weakest stretch is, and how far away.**
   - Input: start Teasel Mill at 320 by 372, which is a 320 by 480 phone with about 110 pixels taken
     by the browser's bars. Or play the first 67 moves of Thrift Mill's demo, and resize to that.
   - Right: the mark's tag can be read. README.md says that under a sign the mark "says how far
     away it is", and that only the result covers it.
   - Seen: the tag is behind the board, and only "Wea" or "We" sticks out. At 480 by 320, the start
     of Teasel Mill has the advice over the bottom edge of the mark and its tag.
3. **The board's nails cover a sign's letters.**
   - Input: the first 67 moves of Thrift Mill's demo, at 480 by 320.
   - Right: the words are whole. The ticket asks for that "from the smallest phone", and this is its
     320 by 480 phone on its side.
   - Seen: nails lie on the "C" and the last "e" of "Counting house". At 480 by 310 they also blot
     out much of the "R" and the "s" of "Room 4 of 4 · 15.8 s".

### For the owner to decide

- **Should Climb be safer on hurried yarn?** README.md said that about one climb in twenty snaps on
  yarn under 180 g. After random moves and a 6 s hang, 276 of 778 climbs snapped on yarn under 90 g,
  64 of 1,425 from 90 to 119 g, and none of 2,163 on stronger yarn. For one, in Teasel Mill play
  `bbbbb`, hang 6 s, and hold Climb. The gauge shows 51 g, and 0.7 s later 105 g breaks 90 g.
- **Should kinks break the yarn while nothing is pressed?** README.md names this gap. In Thrift
  Mill, play `bbbb2222222222bbb2444444447773` and let go. Kinks form, and after 5 s a pull of 110 g
  breaks 108 g. The verdict blames the hurry, and doesn't mention them. It was 1 of 5,692 hangs.
- **Should a key that's still held scroll the result?** At 568 by 260, play
  `bbbbbbbb55444444666666` and hold ↓ until the result has opened. Its repeats scroll the top of the
  skein out of sight.
- **Should Esc pause while a tooltip is up?** With the mouse resting on Pause, Esc doesn't, and the
  clock runs on.

### What was tried

- 5,000 wild descents in all five mills, with 7,166 joins. On every tick the fleece added up, the
  yarn broke exactly when the pull was too much, the sign had the deepest room, and neither the
  spindle nor the yarn jumped. The yarn stayed out of the solids, and hung still after each join
  under a floor.
- About 8,000 climbs from random places. None snapped or stuck on yarn that held 180 g.
- 30,000 runs of short presses of Let out and Climb, none of which made a thin stretch.
- 150 s of random keys on the served page, in real time, with the gauges read back on each frame.
- Held and repeated keys in both dialogs, saving the picture twice, a hidden tab, two tabs that
  each land, full storage, and a record cut short. Laying out a skein with 300 tags.
- Pictures of the game in windows from 320 by 372 and 480 by 310 to 1280 by 800.

No other browser, real phone or sound was tried.

## 2027-01-09, at f3acc48

This second review looked where the first didn't: a second press or finger, the browser's own
settings, large windows and the sound. Again no bug was found in the rules or the records. Each of
the four below was seen in the released site, in Chromium. The first review's three are still open.

### Bugs, worst first

1. **Pressing Enter twice on "Join the yarn" or "Carry on" throws the descent away,** if Restart
   was clicked before it began.
   - Input: start Teasel Mill, click Restart with the mouse, and play `2aaa888` on the keyboard. At
     the result, press Enter twice, 0.2 s apart. Or, after that click, play, press P, and press
     Enter twice.
   - Right: the yarn is joined, at 11.6 s with 1 of 5 tufts, and waits for the next press. That's
     what the same two presses do without the earlier click. The player asked to keep the descent.
   - Seen: the second Enter restarts, with no warning. The clock says 0.0 s, and the tufts 0 of 5.
2. **On a touch screen, Pause does nothing while a thumb is on a control.**
   - Input: start Lark Mill at 390 by 844 or 844 by 390. Hold Let out with one thumb, and at 0.8 s
     tap Pause with the other.
   - Right: the game pauses. It's played with two thumbs, and P pauses while a key is held.
   - Seen: the tap is lost. A second later the clock says 1.9 s, and the yarn is 3.1 m and growing.
     Restart and Sound ignore the tap too. All three work once the first thumb is lifted.
3. **With larger text, Pause goes off a phone's screen.**
   - Input: set the browser's font size to 20 pixels, in place of 16, and start Lark Mill at 360 by
     640 with touch. Or set it to 24, at 390 by 844.
   - Right: Pause can be seen. On a phone it's the only way from a descent to the menu, short of a
     snap, a landing or leaving the page.
   - Seen: at 20 only a sliver of its icon shows, and at 24 none does. The page doesn't scroll. At
     24 the figures also run together, as "YARNTUFTS" over "2.1 m1 of 3".
4. **In high contrast, the chosen mill's name can't be read, and the gauges' bars go blank.**
   - Input: open the menu at 1280 by 800 with `forced-colors: active`, which is what Windows'
     contrast themes turn on. Then start Lark Mill, and play `bbbbbbbb5`.
   - Right: the chosen mill is as plain as the other four, and the bars show how full they are.
   - Seen: "Lark Mill" is white on cream in the light theme, and black on near black in the dark
     one. The pull's bar shows little but the line at the yarn's strength. The figures can still be
     read. In the light theme, Sound's icon all but vanishes.

### For the owner to decide

- **Should Esc give up a descent that could be joined?** Everywhere else it pauses or carries on.
  In Teasel Mill, play `2aaa888`, and press Esc at the result. The menu opens, and the descent is
  gone for good, with its three joins.
- **Should Sound and Restart work in a pause?** They stay in sight, and M and R do work. But a click
  on either only ends the pause, so a player who pauses to turn the sound off sets the clock going,
  with the sound still on.
- **Should a double tap on "Join the yarn" start the clock?** At 844 by 390 and 568 by 320, Darn is
  under that button. At the first size, the second tap pressed it, and the clock ran on.
- **Should the advice send a player to a beam that's out of reach?** In Lark Mill, play `4` and wait
  95 s. It says "Climb or swing to a golden beam", but the loft has none. The way is to let out.

### What was tried

- 6,000 more wild descents, with 1,267 landings and 3,115 joins. The spindle changed rooms only by a
  hatch, and landed only over the basket's rim. No tuft was gathered through a floor, and no join
  went forward or passed up a floor for want of yarn.
- All five demos on the released site's keyboard. Lark Mill's gave the same result at five frame
  rates, from 12.5 to 250 a second.
- The gauges and buttons in 29 windows, from 320 by 480 to 3440 by 1440 and 1080 by 1920, at three
  font sizes. At the usual size none overlapped or left the screen. Nor did they on five phones'
  screens with the clock past 1,000 s.
- What lies under each of a snap's buttons for a second tap, a click outside each dialog, and
  storage that's refused, where the sound's setting and the records last for the visit.
- Counting the tones: there were none in the demo, in a pause, or with the sound off.
- Ten minutes of Old Titan's demo, over which the page's memory stayed at about 3 MB.

Touch, the font size and high contrast were emulated. No other browser or real phone was tried, and
nobody listened to the sound.
