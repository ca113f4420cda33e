# Pinball Switch Detective

A restored pinball machine plays well, except that some shots don't score. This page invents 90
minutes of test games on such a machine, and works out from the switch log alone which switches miss
balls, bounce, or fire with others.

- **Click a switch** on the playfield to chart what fired before and after it, the gaps between its
  hits, and its minutes since power-on. The tabs have its raw log, the wiring matrix and the method.
- **Open a suspect** for its likely cause and the sequences that support it. **Replay** rolls a ball
  through one of them.
- **Service it and retest** runs the same games with that switch mended.
- **Next machine** brings five new faults, and the **Answer key** says what was really planted. The
  browser remembers the machine and its repairs.

It's written in Stet, whose pages are experimental, and has no server. It has only been tried in
Chromium. These commands need Node 22.15 or later.

    stet run --watch    # serves the page
    stet test           # runs the tests
    stet prove          # proves the claims
    stet release        # writes the site to site/dist

## The rules, and what's proved

These are proved for every log, whatever the timing windows.

1. **A miss is counted only when the ball's recorded path had to cross that switch.** Each miss lies
   between two accepted hits in a row, and every route between those two on the playfield's map
   crosses the switch that's blamed.
2. **Stretches with several balls in play are never evidence of misses.** One and the same ball, and
   no other, is in play at every moment from the first of those hits to the second.
3. **Raw closures always equal accepted hits plus those set aside.** Each closure gets exactly one
   verdict, none is lost or made up, and every tally adds up.

The map itself is taken as given, and so are the machine's times for serving and draining each ball.

## What's only tested

- That every miss which those rules allow is found, and that nothing is blamed between two hits that
  no route joins. Both are compared with plain, slow models.
- Which closures are bounces and phantoms, and how they're gathered into suspects and sequences.
- That the invented balls keep to the map, and that on a sample of machines the suspects are the
  faults that were planted, and each miss and phantom really happened.
- Everything that's drawn. Page tests read back the figures, lists and charts of machine 1.

## Decisions where the brief is silent

- A **bounce** is a closure within 40 ms of the same switch's last one. In multiball, two balls can
  occasionally look like one.
- A **phantom** is the next closure after another switch's accepted hit, within 8 ms and with one
  ball in play. Any other closure within 8 ms of another switch's, as in multiball, is set aside as
  **unclear** and blames nobody. A closure that's a bounce is neither.
- The Method tab changes both windows. Narrow ones let false closures into the recorded path, so
  sound switches get blamed, and the page warns of that.
- A suspect that's seen fewer than 3 times, or on under 3% of its chances, is marked "Maybe chance".
  That line and the likely cause are guesses, and on rare machines they're wrong.
- A ball can always get round some switches, such as the targets. For those, the page says that no
  path can prove a miss, and doesn't report zero.
- The range of minutes narrows the selected switch's figures and log. The ledger and the suspects
  always cover the whole session.
- In a replay, only the switches come from the log. A loose ball's line between them is a sketch.

## The code

| In site/src | |
|-|-|
| rules/ | The detective: the map, sifting, misses, suspects and chart figures. The claims are here. |
| machine/ | The invented machine: its games, its faults and its geometry. |
| bench.stet, replay.stet | The page's state. |
| app.stet, views/ | What's drawn. |

It uses Stet's look, data table, pagination, tabs, dialog, toasts, tooltips, range slider and icons.
Stet has no part for charts here, so those are plain markup. It leaves out zoomable, since the whole
playfield fits on the screen, and panes, since the columns have to stack on a phone. The wiring
matrix is a grid of buttons and not a data table, since its cells have fixed places.
