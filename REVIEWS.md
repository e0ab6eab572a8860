# Reviews

## 2027-01-08, at 0b82205

"The tap" is `#mess_49.146.28_6.2.0.2.-5`. All of this was seen in the test browser, Chromium.

### Bug

**A mess that fits the elastic can lose most of itself when it's looped again.**
- Input: in the tap, scrub to frame 60, zoom out, and put ducks at (16.64, 14.58), (-0.75, 24.35)
  and (-0.75, 4.80). The elastic stretches to 11.8 and holds all four dollops, as
  `#mess_49.146.118_6.2.0.2.-5_5.2.0.-2.-9.60_5.2.1.6.-9.60_5.1.1.2.-1.60`. Press Take the elastic
  off, and then Find its twins. Or pick up the elastic, and draw a circle of radius 14.5 about
  (3.9, 14.6), which goes round all four.
- Right answer: a loop that holds all four, as one just did. README.md says that a loop that's drawn
  too wide "shrinks onto the mess inside it".
- What it did: either way, it made the tightest loop there is, `#mess_45.146.15_…`, round the tap
  alone, and no pane has a duck. The caption does say that 3 dollops are left out, and Undo goes
  back. The loop for Find its twins also left something out in 2 of 60 generated messes that a
  stretched elastic had held whole.

### For the owner to decide

Each of these follows from README.md's rules, or isn't covered by them.

1. **After frame 360, dollops are lost while the page says that they're recorded.** They all share
   that frame, so they displace each other, however far apart they were poured. The opening page
   gets there in 36 seconds. Open `#mess_off_6.2.0.2.-5.360`, and put a duck at (6.2, 15.0) in
   frames 380, 410 and 440. Three ducks swim, and each gets "That's recorded at frame 360". But the
   address and the replay have one, and one Undo takes away all three. Likewise, toothpaste in
   frame 480 erases from the mess the water that was poured on its tile in frame 380.
2. **A large mess holds the page up for far longer than a few seconds.** With 215 taps in a loop of
   7.8 and a duck at frame 360, opening it and scrubbing there took about 20 seconds. A drag of 4.4
   tile sides out through the elastic then took about 45 more, without lifting. README.md's "about
   a second" for each stretch is for frame 200.
3. **Pouring can replace a dollop that can't be seen.** In the tap with `_5.3.0.-6.-6` added, a duck
   is left out at (4.80, 17.84). Toothpaste there at frame 0 removes it from the mess without a
   word, though the sponge spares it. Undo is the only way back.
4. **A link that's cut off inside a number can open as another mess, with no warning.** "Wait for
   it" without its last digit lights the candle in frame 10, and not 100.
5. **A palm across three panes pours.** In the tap, with water, put a finger on each of three panes.
   The second takes back the first one's stroke, but the third pours, and stretches the elastic.
6. **Undo keeps only 100 steps,** which README.md doesn't say. After 110 pours, ten can't be undone.

### What else was tried, with nothing found

- Twelve random sessions of 45 steps on the page: strokes of everything in three of the panes, keys
  and Escape in mid-stroke, scrubbing, Undo and Redo. The twins, pins, ducks, counter and table
  always matched a fresh replay of the address, no stretch was more than was needed, and one Undo
  gave back each stroke.
- Sixty generated messes, out to 8,950 tile sides, with stretches and dollops at frames 0 to 360.
  Each read back from its link and had three twins, which matched home tile for tile in the frame
  before the pin. Widen, tried on up to half of them, never brought the first pin sooner.
- Damaged links, an empty loop at the floor's far corner, a loop that misses its mess, shortcuts
  while the slider has the focus, help opened in mid-stroke, and a phone's screen.

## 2027-01-08, second review, at b7e727c

The code is the same as for the review above, so its findings stand. This one ran the release build
in headless Chromium, in real time, with mouse, key and touch events. The window was 1400 by 900,
with scroll bars that take up room, unless another is named.

### Bugs

**1. In a timed mess, the floor jumps under the sponge, which then wipes a dollop that it wasn't
aimed at.**
- Input: open `#mess_49.146.28_1.4.0.-4.2_1.2.1.1.-4_4.4.1.-5.6.100`, which has two dollops of
  toothpaste, and a candle at frame 100. Pick up the sponge. In twin 1's pane, press on the left
  toothpaste at (6.15, 14.1), rub 12 pixels to the left and back, and lift.
- Right answer: only that dollop goes. The other, at (6.91, 13.81), is to the right of where the
  rub began. With the candle at frame 0, the very same rub leaves it.
- What it did: it wiped both, each time that it was tried, with no message. Undo is the only way back.
  As soon as the first dollop goes, the page gets two scroll bars, and the twin's floor moves 11
  pixels to the left, which is over a third of a tile side, until you lift.
- Sponging the duck in "Wait for it" does the same to the page. It becomes 65,657 pixels wide, the
  candle's mark leaves the timeline, and a scroll bar cuts into the third lane. On a phone's screen
  the page widened too, but the floor stayed put.

**2. While the sponge is down, the captions say that twins who part never do.**
- Input: open "Wait for it", pick up the sponge, and press on the duck without lifting.
- Right answer: "In step with yours, drop for drop.", as during a pour, or else the real outcome.
  These twins part at frames 49, 33 and 49, with or without the duck.
- What it did: all three said "Still in step when the replay runs out.", the timeline showed three
  lanes with no pin, and the counter said "Frame 0 of 0", while the table said "frame 33". A mess
  with no late dollop gets the same captions. It's right again when you lift.

### For the owner to decide

1. **All at once drops dollops without a word.** Solids that shared a tile at different frames
   displace each other. `#mess_49.146.28_6.2.0.2.-5_5.2.0.2.-5.100` runs the tap dry, and then
   floats a duck on its tile. All at once leaves a duck on a dry floor, and no tap. Three ducks that
   were put on one tile in frames 0, 40 and 80 become one. The rule follows from README.md, but
   neither it nor How it works warns of this.
2. **A stroke goes on beyond its pane's edge, where it can't be seen.** Open
   `#mess_49.146.38_5.2.0.2.-5_5.3.0.-6.-6`, and zoom in until the lower duck is out of sight. A rub
   of the sponge that runs off the bottom of the pane wipes that duck. In the tap, toothpaste that's
   dragged from home on into twin 1's pane stretches the elastic from 2.8 to 11.6.
3. **One press of Widen can hold the page up for a minute.** The loop, `49.146.28`, held one dollop
   of water and had no pin. It left out 248 taps at frame 60 and a duck at frame 360, on the nearest
   tiles over 2.9 from its center. Widen took 61 seconds, with no sign of progress, though the link
   that it led to opens in 12. With just 100 dollops of water left out, it took 10 seconds.

### What else was tried, with nothing found

- 37 random sessions of 40 steps in a window of 1000 by 640, with every tool, and with keys pressed
  in mid-stroke. None raised an error. At the end of each, undoing and redoing everything, and then
  opening the address afresh, gave the same twins, pins, marks and current row of the table.
- 120 generated messes, each widened until it could go no wider, with a Tighten tried from every
  step. In 825 steps, there were always three twins, the nearest never came nearer, and the first
  pin never came sooner. Twice, the last step, to the widest loop, changed neither twins nor pins.
- Shortcuts in an open menu, behind How it works, with a capital letter, and after the focused
  button was disabled. Dragging the slider during play, a click that closes a menu, and a link
  pasted in mid-stroke, followed by Back and Undo.
- Windows from 320 by 568 to 2560 by 560, dark mode, reduced motion, and a phone's menu of 58
  frames. Putting the elastic on and off 60 times, and running 249 taps without it for 1,100 frames,
  didn't make memory keep growing.
