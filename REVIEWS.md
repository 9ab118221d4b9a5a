# Reviews

## 2027-01-09, at a8476d5

I drove the built page in Chromium by mouse, keyboard, and an emulated finger and pen, and opened about
5,500 made-up strokes as links: loops at every pace, polygons, pairs of swings, rests, moves and
ten-minute strokes. I also tried odd typed numbers, a link that was cut short, Back and Forward,
reloads, five screen sizes, and about 600 random steps that compared the screen, the saved SVG and a
reload. The proved rules held on the page, and I found no bug in Web only.

### Bugs

Sizes are shares of the paper's width. Each was seen with the mouse, and its `judge` line shows it
again in `stet eval site/src/straying.tests`.

**1. A long move into small eights, or away from them, gives the wrong figure without warning.**

- *Input:* Draw five steady eights round the middle, 20% wide and 10% high, at 1.5 a second. Then
  take one second to drag straight to a point 42% to the right and 42% down, and let go.
- *Right answer:* 1.50 Hz at 20% and 3.00 Hz at 10%, round the middle, as without the drag. README.md
  says that "the pendulums are fitted to the loops, and the web goes back to them from the lifted
  pen", and that moving into the loops or out of them doesn't change the figure.
- *What it did:* 1.42 Hz at 13% and 3.00 Hz at 8%. The web is a tangle that lies 28% to the right of
  the eights and 28% below them, and never touches them.
- *A move in does it too.* Take 1.2 seconds to come from 42% left and 42% up, and draw four such
  eights. They read 1.38 Hz at 12% and 2.98 Hz at 7%.
- Of 1,520 circles and eights with a move, 37 were fitted wrongly. All were eights 15% or 20% wide,
  with a move of at least twice their width. Two more were refused, one of them after a quick move.

      judge(draw(4.333, t => hands.eight(1.5 * min(t, 3.333)) / 3.0 + vec2(4200.0, 4200.0) * max(t - 3.333, 0.0)))

**2. A large, slow swing can be lost beside one that's thirty times as fast.**

- *Input:* For 29 seconds, shade up and down 30% at 3.6 a second, while the hand also rises and falls
  30% at 0.12 a second. That's three and a half whole figures.
- *Right answer:* 0.12 Hz at 30% and 3.60 Hz at 30%. It meets every condition under which README.md's
  Limits say that two steady swings are both pendulums.
- *What it did:* 3.60 Hz at 0% and 3.60 Hz at 30%, with no warning. The slow swing is gone.
- It depends on where the swings start, so use the line below. Twenty seconds of 20% circles at six a
  second, which sway 30% sideways at 0.2 a second, lose their sway too. Four of 997 pairs failed, all
  at 1 : 30, and none at 1 : 20 or less.

      judge(draw(29.17, t => vec2(0.0, circle(1500.0, 0.12 * t + 0.125).y + circle(1500.0, 3.6 * t + 0.625).y)))

### For the owner to decide

- **Should a reload warn first?** It loses every plate but the one on the table, without a word.
  README.md's Limits say so.
- **Should a link hold its fitted pendulums?** It holds only the stroke and what was set, so mending
  either bug above will change the web of any link to such a stroke.
- **Is the line for "too little repetition" in the right place?** Of 40 shaky hands that drew four
  eights at five seconds each, 19 were refused. Of 40 aimless three-second scribbles, 7 were fitted.
- **Should Web only drop the line that leads in from the lift?** With 50% circles and both sizes set
  to 20%, a long tail is still shown and saved, and the figure sits off center.
- **Should a link with Web only on hold the scribble?** It does, and replays it to whoever opens it.
- **Should a resting palm block the pen?** While an earlier touch lies still on the paper, a second
  finger or a pen draws nothing, and the page doesn't say why. This was only emulated.
- **What should happen to a number that's typed but not entered?** Scribbling with the mouse sets it
  on the plate that's covered, but scribbling with a finger drops it. And on the circles, typing a
  first speed of 2 and then clicking *1 : 1* chooses 2 : 1, since the offers change under the press.

## 2027-01-09, again, at 9e1d6b5

The code is as it was above, and both of those bugs are still open. I looked where that review didn't,
in Chromium, by mouse and with about 3,000 made-up strokes opened as links: the timing that's read,
three swings at once, two swings with a rest or a move, flicks, coils, and loops that change midway.

I found nothing wrong in 13 saved PNGs, whose pixels matched their SVGs, or in 571 pairs of swings
with rests. Nor did I with a processor slowed twelve times, blocked storage, a refused clipboard,
double clicks, Ctrl+Z during a drag, or leaving the page and coming back.

### Bugs

Each was seen with the mouse, and a `judge` line shows it again in `stet eval site/src/straying.tests`.

**3. A round pendulum's timing is read wrongly, and choosing the manner that it reads turns the figure.**

- *Input:* For six seconds, draw petals that are a 40% clockwise circle at one a second plus a 30%
  anticlockwise one at 1.5 a second. Start and let go with both at the far right.
- *Right answer:* 0° and 0°. README.md says that for a circle "0° is the far right", and SPEC.md that
  the page estimates the swings' timing.
- *What it did:* 82° and 270°, with the right speeds and sizes. The web itself is right until a manner
  is chosen.
- *The examples show it.* Press Petals. Its circles are let go at 100° and 329°, and read 155° and
  280°. Now choose Clockwise for the first and Anticlockwise for the second, as they already read. No
  reading changes and both were all but round, yet the web's petals now lie between the hand's.
- Of 400 steady pairs with a circle in them, about three quarters had a timing over 30° out. Of 129
  pairs of straight swings, one did.

**4. A short, slow drag after loops within loops loses one of the two swings, without warning.**

- *Input:* For eight seconds, draw two 50% clockwise circles added together, at 1.2 and 1.8 a second.
  Then take two seconds to drag 10% straight down, and let go.
- *Right answer:* 1.20 Hz and 1.80 Hz at 50% each, and 2 : 3 offered, as without the drag. README.md
  says that moving out of the loops doesn't change the figure. Unlike the move in bug 1, this one is a
  tenth of the figure's width, well within what README.md calls tested.
- *What it did:* A plain circle at 1.21 Hz and 40%, with 1 : 1 offered and no 2 : 3.
- It depends on where the loops end, so use the line below. Of 579 pairs with a move of 10% to 30%, in
  or out, 10 had a speed over 4% out or a size over 5 points out. In another 672, none did.

      judge(draw(10.0, t => circle(2500.0, 1.2 * min(t - 8.0, 0.0) + 0.625) + circle(2500.0, 1.8 * min(t - 8.0, 0.0)) + vec2(0.0, 500.0) * max(t - 8.0, 0.0)))

**5. Three large, steady swings can be carried on as one small circle, without warning.**

- *Input:* For eight seconds, draw three clockwise circles added together: 25% at one a second, 30% at
  1.5 and 25% at two. That's four whole figures, 80% high.
- *Right answer:* Those three pendulums. README.md says that the page "finds two or three pendulums
  hidden in your motion". Its Limits are only about two swings, but any two of these meet them.
- *What it did:* A plain circle at 1.50 Hz and 30%, so the web is nothing like the scribble.
- Of 500 sets of three swings, each from 20% to 32% and in a simple rhythm, 73 lost one swing or two.

      judge(draw(8.0, t => circle(1250.0, t) + circle(1500.0, 1.5 * t) + circle(1250.0, 2.0 * t)))

**6. In a high-contrast theme the paper vanishes, and the line can hardly be seen.**

- *Input:* Emulate `forced-colors: active` with a light scheme, and scribble in the first ink, Midnight.
- *Right answer:* A line that stands out, on paper whose edges show.
- *What it did:* The paper is white and has no edge, and the line on it is #f4f1e8. In a dark scheme
  the line shows, but the paper still has no edge. I didn't try a real Windows theme.

**7. An arrow key moves a reading that's out of range the wrong way.**

- *Input:* Draw five circles 130% wide, starting in a corner of the paper. Click the first size, which
  reads 130%, and press the up arrow.
- *Right answer:* No change. README.md says "Anything that isn't in the table changes nothing".
- *What it did:* The size fell to 100%. Likewise the down arrow raises a level zigzag's 0% to 1%.

### For the owner to decide

- **Should a flick at the lift fling the pen so far?** After four 50% circles at five seconds each, a
  20% flick in a tenth of a second sends the web most of the paper's width farther out. The pen is out
  of sight for two seconds, and the figure ends up a quarter of the picture wide, at its edge. It does
  leave at the hand's speed, as README.md says, but only set pendulums have that speed limited.
- **Should the last loops count for more when a hand changes them?** Four clockwise circles and then
  five anticlockwise ones, all 50% at one a second, read 0.97 Hz at 50% and 1.07 Hz at 37%. Four 60%
  circles and then five 20% ones read 38%. Neither figure was drawn.
- **Should a link survive a full stop or a bracket after it,** as when it's copied from a sentence?
  It's refused, with the advice that it may have been cut short.

## Since then

Bugs 1 to 6 have been mended, and so has the flung pen. Bug 7 is still open. To the other questions,
the owner's answer is that the page stays as it is.
