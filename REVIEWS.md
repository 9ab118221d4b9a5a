# Reviews

## 2027-01-09, at a8476d5

I drove the built page in Chromium by mouse, keyboard, and an emulated finger and pen, and opened about
5,500 made-up strokes as links: loops at every pace, polygons, pairs of swings, rests, moves and
ten-minute strokes. I also tried odd typed numbers, a link that was cut short, Back and Forward,
reloads, five screen sizes, and about 600 random steps that compared the screen, the saved SVG and a
reload. The proved rules held on the page, and I found no bug in Web only.

### Bugs

Sizes are shares of the paper's width. Each was seen with the mouse, and its `judge` line shows it
again in `stet eval site/src/straying.tests`.

**1. A long move into small eights, or away from them, gives the wrong figure without warning.**

- *Input:* Draw five steady eights round the middle, 20% wide and 10% high, at 1.5 a second. Then
  take one second to drag straight to a point 42% to the right and 42% down, and let go.
- *Right answer:* 1.50 Hz at 20% and 3.00 Hz at 10%, round the middle, as without the drag. README.md
  says that "the pendulums are fitted to the loops, and the web goes back to them from the lifted
  pen", and that moving into the loops or out of them doesn't change the figure.
- *What it did:* 1.42 Hz at 13% and 3.00 Hz at 8%. The web is a tangle that lies 28% to the right of
  the eights and 28% below them, and never touches them.
- *A move in does it too.* Take 1.2 seconds to come from 42% left and 42% up, and draw four such
  eights. They read 1.38 Hz at 12% and 2.98 Hz at 7%.
- Of 1,520 circles and eights with a move, 37 were fitted wrongly. All were eights 15% or 20% wide,
  with a move of at least twice their width. Two more were refused, one of them after a quick move.

      judge(draw(4.333, t => hands.eight(1.5 * min(t, 3.333)) / 3.0 + vec2(4200.0, 4200.0) * max(t - 3.333, 0.0)))

**2. A large, slow swing can be lost beside one that's thirty times as fast.**

- *Input:* For 29 seconds, shade up and down 30% at 3.6 a second, while the hand also rises and falls
  30% at 0.12 a second. That's three and a half whole figures.
- *Right answer:* 0.12 Hz at 30% and 3.60 Hz at 30%. It meets every condition under which README.md's
  Limits say that two steady swings are both pendulums.
- *What it did:* 3.60 Hz at 0% and 3.60 Hz at 30%, with no warning. The slow swing is gone.
- It depends on where the swings start, so use the line below. Twenty seconds of 20% circles at six a
  second, which sway 30% sideways at 0.2 a second, lose their sway too. Four of 997 pairs failed, all
  at 1 : 30, and none at 1 : 20 or less.

      judge(draw(29.17, t => vec2(0.0, circle(1500.0, 0.12 * t + 0.125).y + circle(1500.0, 3.6 * t + 0.625).y)))

### For the owner to decide

- **Should a reload warn first?** It loses every plate but the one on the table, without a word.
  README.md's Limits say so.
- **Should a link hold its fitted pendulums?** It holds only the stroke and what was set, so mending
  either bug above will change the web of any link to such a stroke.
- **Is the line for "too little repetition" in the right place?** Of 40 shaky hands that drew four
  eights at five seconds each, 19 were refused. Of 40 aimless three-second scribbles, 7 were fitted.
- **Should Web only drop the line that leads in from the lift?** With 50% circles and both sizes set
  to 20%, a long tail is still shown and saved, and the figure sits off center.
- **Should a link with Web only on hold the scribble?** It does, and replays it to whoever opens it.
- **Should a resting palm block the pen?** While an earlier touch lies still on the paper, a second
  finger or a pen draws nothing, and the page doesn't say why. This was only emulated.
- **What should happen to a number that's typed but not entered?** Scribbling with the mouse sets it
  on the plate that's covered, but scribbling with a finger drops it. And on the circles, typing a
  first speed of 2 and then clicking *1 : 1* chooses 2 : 1, since the offers change under the press.
