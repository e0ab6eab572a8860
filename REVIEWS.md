# Reviews

## 2027-01-08, at 0b82205

"The tap" is `#mess_49.146.28_6.2.0.2.-5`. All of this was seen in the test browser, Chromium.

### Bug

**A mess that fits the elastic can lose most of itself when it's looped again.**
- Input: in the tap, scrub to frame 60, zoom out, and put ducks at (16.64, 14.58), (-0.75, 24.35)
  and (-0.75, 4.80). The elastic stretches to 11.8 and holds all four dollops, as
  `#mess_49.146.118_6.2.0.2.-5_5.2.0.-2.-9.60_5.2.1.6.-9.60_5.1.1.2.-1.60`. Press Take the elastic
  off, and then Find its twins. Or pick up the elastic, and draw a circle of radius 14.5 about
  (3.9, 14.6), which goes round all four.
- Right answer: a loop that holds all four, as one just did. README.md says that a loop that's drawn
  too wide "shrinks onto the mess inside it".
- What it did: either way, it made the tightest loop there is, `#mess_45.146.15_…`, round the tap
  alone, and no pane has a duck. The caption does say that 3 dollops are left out, and Undo goes
  back. The loop for Find its twins also left something out in 2 of 60 generated messes that a
  stretched elastic had held whole.

### For the owner to decide

Each of these follows from README.md's rules, or isn't covered by them.

1. **After frame 360, dollops are lost while the page says that they're recorded.** They all share
   that frame, so they displace each other, however far apart they were poured. The opening page
   gets there in 36 seconds. Open `#mess_off_6.2.0.2.-5.360`, and put a duck at (6.2, 15.0) in
   frames 380, 410 and 440. Three ducks swim, and each gets "That's recorded at frame 360". But the
   address and the replay have one, and one Undo takes away all three. Likewise, toothpaste in
   frame 480 erases from the mess the water that was poured on its tile in frame 380.
2. **A large mess holds the page up for far longer than a few seconds.** With 215 taps in a loop of
   7.8 and a duck at frame 360, opening it and scrubbing there took about 20 seconds. A drag of 4.4
   tile sides out through the elastic then took about 45 more, without lifting. README.md's "about
   a second" for each stretch is for frame 200.
3. **Pouring can replace a dollop that can't be seen.** In the tap with `_5.3.0.-6.-6` added, a duck
   is left out at (4.80, 17.84). Toothpaste there at frame 0 removes it from the mess without a
   word, though the sponge spares it. Undo is the only way back.
4. **A link that's cut off inside a number can open as another mess, with no warning.** "Wait for
   it" without its last digit lights the candle in frame 10, and not 100.
5. **A palm across three panes pours.** In the tap, with water, put a finger on each of three panes.
   The second takes back the first one's stroke, but the third pours, and stretches the elastic.
6. **Undo keeps only 100 steps,** which README.md doesn't say. After 110 pours, ten can't be undone.

### What else was tried, with nothing found

- Twelve random sessions of 45 steps on the page: strokes of everything in three of the panes, keys
  and Escape in mid-stroke, scrubbing, Undo and Redo. The twins, pins, ducks, counter and table
  always matched a fresh replay of the address, no stretch was more than was needed, and one Undo
  gave back each stroke.
- Sixty generated messes, out to 8,950 tile sides, with stretches and dollops at frames 0 to 360.
  Each read back from its link and had three twins, which matched home tile for tile in the frame
  before the pin. Widen, tried on up to half of them, never brought the first pin sooner.
- Damaged links, an empty loop at the floor's far corner, a loop that misses its mess, shortcuts
  while the slider has the focus, help opened in mid-stroke, and a phone's screen.
