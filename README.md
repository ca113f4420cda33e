# Pinball Switch Detective

A restored pinball machine plays well, except that some shots don't score. This page invents 90
minutes of test games on such a machine, and works out from the switch log alone which switches miss
balls, bounce, or fire with others. It does the same for a log from your own machine.

- **Click a switch** on the playfield to chart what fired before and after it, the gaps between its
  hits, and its minutes since power-on. Point at a column to see what's in it, or Tab to its chart
  and use the arrows. The tabs have its raw log, the wiring matrix and the method.
- **Open a suspect** for its likely cause and the sequences that support it. **Replay** rolls a ball
  through one of them.
- **Service it and retest** runs the same games with that switch mended.
- **Next machine** brings five new faults, and the **Answer key** says what was really planted. The
  browser remembers which machine is on the bench, and the repairs of every machine.
- **Load a log** of your own, and after a repair **Load a retest** to learn whether it worked. The
  browser keeps both until you remove them. **Save this log** downloads what's on the bench. A log
  can be [paused](#pauses) while you press switches by hand.

It's written in Stet, whose pages are experimental, and has no server. It has only been tried in
Chromium. These commands need Node 22.15 or later.

    stet run --watch    # serves the page
    stet test           # runs the tests
    stet prove          # proves the claims
    stet release        # writes the site to site/dist

## Your own logs

The file is text, headed `ms,event`. Each later line has whole milliseconds since power-on, a comma,
and a switch's number, `serve`, `drain`, `pause` or `resume`.

    ms,event
    0,serve
    0,11
    1500,17
    6500,drain

- Times never go down, and stay under 8 hours. There are 50,000 events at most, and at least one is
  a closure. Closures at one time keep the file's order.
- Blank lines, spaces around fields, Windows line ends and a byte-order mark are ignored.
- A drain ends the ball that's been in play longest, and there has to be one. A ball that never
  drains is in play until the last line's time.
- Any other file is refused, with the reason and its first bad line, and nothing changes.
- The chart of minutes has 18 columns, each the smallest multiple of 5 minutes that takes in the
  last line.
- A loaded log has no answer key, service or "Case closed". It lists the switches that never closed.
- A saved log loads back with the same verdicts, misses and suspects.

### Pauses

Put `pause` and `resume` around whatever you press by hand. **Whatever is pressed in a pause, the
suspects, the warnings and the comparison stay the same.**

- The order of the lines decides what's in a pause, even at one time. A pause that's never resumed
  lasts to the end of the log.
- A closure in a pause is set aside as "By hand". It's never a hit, a sighting or a chance, and
  never makes another closure a bounce, a phantom or unclear.
- Serves and drains in a pause count as usual. No miss is counted across a pause.
- A switch that closed only in pauses is among those that never closed, marked "only by hand".
- A pause during a pause is refused, and so is a resume outside one. Both events count toward the
  50,000. A log whose closures are all in pauses does load.
- The pauses are marked under the chart of minutes. Saving and reloading keep them.

### Retests

Once there's a retest, each suspect that's a pattern in either log gets one verdict. Both logs are
judged with the current windows, and one's closures are never evidence in the other.

| Verdict | When |
|-|-|
| Still there | It's a pattern in both. |
| New | It's a pattern only in the retest. |
| Cured | It's a pattern only in the first log, and the retest meets all the conditions below. |
| Unproved | Any other. The page says what's lacking. |

1. Its sightings are under 3% of its chances, and a smaller share of them than in the first log.
2. After its last sighting, it has enough chances that the first log's rate would have given 5
   sightings. Where the first log blames heat, or says that heat may be the cause, only chances from
   the minute that it names count toward those.
3. The switch has an accepted hit.
4. Neither window is narrower than it began.
5. For a bounce, the switch isn't named there for [slow repeats](#warnings).

## Warnings

These are shown beside the suspects, for an invented machine too.

- A **slow repeat** is a lone ball's hit within 80 ms of that switch's previous hit. A switch that
  has at least 3, on at least 3% of its hits, is named, and a wider bounce window is suggested. That
  doesn't make it a suspect.
- **If under half of a log's hits had a lone ball,** the page gives both counts, since misses and
  phantoms can go unseen, and says to check the serves and drains. The comparison warns of either
  log too, and says which. No verdict changes.

## The rules, and what's proved

A *closure* is a switch closing. It's either accepted as a *hit* by a ball, or set aside. A *lone
ball* is the only one in play. The two *timing windows* say how close together closures have to be
for one to be set aside, as [the decisions below](#decisions-where-the-brief-is-silent) explain.

These rules are proved for every log, invented or loaded, whatever the windows. The first three are
from SPEC.md. They're about what a log shows, which [isn't always](#where-the-proofs-stop) what the
machine did.

1. **A miss is counted only when the ball's recorded path had to cross that switch.** Each miss lies
   between two accepted hits in a row, on different switches. Some route on the playfield's map
   joins those two, and every route that does crosses the switch that's blamed. That switch has no
   closure between the two, not even one that was set aside. Nor is there a pause between them.
2. **Stretches with several balls in play are never evidence of misses.** One and the same ball, and
   no other, is in play at every moment from the first of those hits to the second.
3. **Raw closures always equal accepted hits plus those set aside.** Each closure gets exactly one
   verdict, none is lost or made up, they stay in time order, and every tally adds up. Those by hand
   are among the ones set aside.
4. **Every miss that rules 1 and 2 allow is found,** and is counted once. Two hits in a row on the
   same switch never show one, however far apart they are.
5. **A closure is set aside just when it's in a pause, or comes too soon after another.** Too soon
   is within the bounce window of the same switch, or the phantom window of another. Closures in
   pauses don't count toward that. One that comes too soon is called a bounce, a phantom or unclear,
   just as the decisions below say.
6. **Each miss, bounce and phantom is in the evidence of just one suspect, once, on the right
   switch,** and the evidence has nothing else. A burst of bounces is one sighting. No suspect is
   listed twice. A bounce's longest burst is counted right, and any 10 bounces without a break make
   it a pattern.
7. **A suspect's "N of M" has N from 1 to M.** N is its *sightings*, the times that the symptom was
   seen, and M is its *chances*. For misses, the chances are the misses plus the switch's hits by a
   lone ball. For bounces, they're its closures that weren't bounces or by hand. For phantoms,
   they're a lone ball's hits on the switch that it fires with.
8. **What's pressed in a pause changes no suspect, warning or verdict of a comparison.** Take two
   logs whose lines differ only in the closures in their pauses. Every other closure gets the same
   verdict in both. They have the same suspects, with the same sightings, chances and longest
   bursts, and the same warnings, with the same counts. As a first log or as a retest, they give the
   same rows, with the same "N of M" and verdict. It's only tested that presses don't reorder those
   lists, or change what an unproved repair is said to lack.
9. **Each [warning](#warnings) is found just when its rule says,** and has the right counts.

These are proved of the figures behind the charts and lists.

- The charts of what fired before and after, and of the minutes, count each of the switch's misses
  once, in the right bar, and no other miss. The chart of minutes does that for its closures too.
- That chart has 18 columns, each the smallest multiple of 5 minutes that takes in the recording's
  end. The widest range of minutes takes in every closure.
- A switch is listed as never closed just when the log has no closure of it outside a pause, and as
  only by hand just when it also has one in a pause.
- Each pause has one mark, which runs to its resume or else to the last line.
- A sequence says "in multiball" just when two balls were in play at some moment of its sighting,
  and then it shows no miss. Otherwise it shows just the misses that were found in or next to its
  sighting. A miss's own sequence always shows it.
- A switch's lamp is given a symptom just when the switch is a suspect that's a *pattern*, and not
  "Maybe chance".

These are proved of a comparison.

- Every pattern of either log is listed once, nothing else is, and each has the verdict in the table
  above. So **a fault is never called cured unless the retest had enough chances after its last
  sighting, and a lower rate than before.** Chances are as rule 7 counts them, and it isn't proved
  that the fault could have shown on them. Whether heat is blamed or may be the cause, and from
  which minute, is only tested.
- Each "N of M" is worked out from its own log alone.
- Whatever the cause, a cured fault had at least 5 chances in the retest, was seen on a smaller
  share of them than before, and its switch closed there.

These are proved of a log's file.

- Reading never panics. A log that's accepted has a closure, at most 50,000 events, times that never
  go down and stay under 8 hours, and a ball for every drain. Its pauses and resumes take turns,
  beginning with a pause.
- The closures that were read are the ones that are judged, in the same order. Balls drain in the
  order that they were served, or else at the last line. If they really drained in another order,
  the stretches with a lone ball would be the same.
- **A loaded log that's saved reads back with the same events,** which are all that its findings
  come from. For an invented machine, turning the games into events is only tested.
- Loading a log drops the retest, loading a retest keeps the first log, and changing what's on the
  bench loses neither.

It's also proved that changing machines loses no machine's repairs and gives none to another, and
that a service or an undo changes just that switch of that machine. Saving repairs and logs in
the browser is only tested.

### Where the proofs stop

- **A fault that's still there can be called Cured,** since a chance counts even when something hid
  the fault. [The settled limits](#limits-that-the-owner-has-settled) say what can.
- **The log's serves and drains are taken as given.** If one is left out, there may be no lone ball
  from then on, and no miss or phantom is found there.
- **The map is taken as given, and has no travel times.** So a false closure that's too slow for the
  windows passes for the ball. Unless the hit before was on the same switch, the sound switches on
  the way to it can be blamed for misses.
- Judging the closures and finding the suspects are proved to finish without a panic, taking some
  claims of Stet's library on trust. The figures for the chart of minutes can't panic either. The
  other figures, the sequences, the warnings and the comparison are proved right if they finish
  without one.
- No proof covers what's drawn, or that the page hands the right log and windows to the rules.

## What's checked at run time

A recording has to be in time order, with no closure after its end and no ball that drains before
it's served. An invented one that isn't can't be made, and trying panics. For a loaded one, that's
proved. Two logs can only be compared if they were judged with the same windows.

## What's only tested

- That the page investigates the log and the windows that are on the bench. Their balls, number of
  closures and windows are compared after every event of every page test.
- That an invented machine's saved log loads back with the same verdicts, misses and suspects, on a
  sample of machines and on generated recordings.
- How untidy lines are read, which lines are refused, and the reason and line number that are given.
- What an unproved repair is said to lack, and how many more chances it needs.
- That a pause takes away just the misses that it interrupts, and changes no verdict of a closure
  outside it, compared with the same log without the pause and its presses.
- The order and timing of a sequence's steps, the neighbors' hits and phantoms, the multiball strip,
  and which switches can show misses at all. These are compared with plain, slow models.
- The chart of gaps, the log's rows, the order of the suspects, the line between a pattern and
  chance, and the likely causes. That one stray miss doesn't let a cold retest cure a heat fault is
  tried on generated logs.
- That the invented balls keep to the map and to their times in play, and that on a sample of
  machines the suspects are the faults that were planted, and each miss and phantom really happened.
- That on a sample of machines, "Case closed" isn't shown while a planted fault is left.
- Everything that's drawn. Page tests read back the figures, lists and charts of machine 1 and of
  loaded logs, up to two of 50,000 events, and check that the keys reach every tooltip.

## Limits that the owner has settled

No question is open. The counts are from runs of all 9,999 machines, at the usual windows.

1. **A bounce in multiball is evidence,** so that the real bounces of multiball aren't dropped. But
   two balls on one switch look the same. On 518 machines a chattering switch is charged with more
   bounces than it made, as on machine 9. On machine 6778 the sound Top lane C is lit, for two stray
   bounces and one in multiball.
2. **The windows can be narrowed to nothing,** with a warning. Sound switches are then blamed: with
   no phantom window, machine 1's sound Orbit entry "misses" 29 balls.
3. **Heat is blamed when a switch's misses start late.** On 15 machines, such as 508, that's said of
   a fault that was there from the start. A stricter test would overlook some real heat faults.
   Where heat isn't blamed, it's judged once more, with the first miss as neither a miss nor a
   chance. If it would then be blamed, the card adds that heat may be the cause, from the minute of
   the second miss. On 118 machines, such as 69, that's said of a fault that was always there.
4. **Only the closure just after a hit can be a phantom.** Later ones are unclear, and one that came
   first would be taken for the ball. No invented fault does either, but a real machine's could.
5. **A reload resets the windows,** so that a trial setting isn't forgotten. One that suits your
   machine has to be set again.
6. **An unbroken burst of bounces is one sighting, however long.** So a switch that chatters without
   a break reads "1 of 1". A burst of 10 bounces or more makes its suspect a pattern, whatever its
   "N of M", and an open card says how many bounces the longest burst had.
7. **A cure allows sightings, if they're under 3% of the chances.** So a retest with 3 sightings in
   101 chances can be Cured, if enough of those come after the last one.
8. **No miss is counted across a pause, even an empty one.** A switch that closed in the pause may
   have met the ball, and what's pressed mustn't change the suspects. So a real miss is overlooked
   if a pause falls between its two hits.
9. **Another switch's fault can hide a symptom, and so can two switches that die together.** A dead
   43 hides the misses of 42, and a switch that bounces can hide the phantoms that it sets off. If
   42 and 43 both die, each ball seems to have rolled back down the ramp.
10. **A bounce or phantom that's slower than these rules allow goes unseen.** At the usual windows,
    that's a repeat after more than 80 ms, or a phantom after more than 8 ms.
11. **A drain that's lost late in a log brings no warning,** since half of the hits or more still
    had a lone ball.
12. **Two early misses can still hide heat,** and a cold retest can then be Cured.

## Decisions where the brief is silent

- A **bounce** is a closure within 40 ms of the same switch's last one. In multiball, two balls can
  occasionally look like one. Here and in the next rule, closures by hand are left out.
- A **phantom** is the next closure after another switch's accepted hit, within 8 ms and with one
  ball in play. Any other closure within 8 ms of another switch's, as in multiball, is set aside as
  **unclear** and blames nobody. A bounce is neither of these.
- A **slow repeat** is timed from the switch's previous accepted hit, even if that was in multiball,
  or other switches or a pause came between. Its 3% is of all the switch's accepted hits.
- The Method tab changes both windows. Narrow ones let false closures into the recorded path, so
  bad switches go unnoticed and sound ones get blamed. The page warns of that, and doesn't say "Case
  closed" while either window is narrower than it began.
- A suspect that's seen fewer than 3 times, or on under 3% of its chances, is marked "Maybe chance",
  unless it has a burst of 10 bounces. That line and the likely cause are guesses, and on rare
  machines they're wrong.
- A ball can always get round some switches, such as the targets. For those, the page says that no
  path can prove a miss, and doesn't report zero.
- The range of minutes narrows the selected switch's figures and log. The ledger and the suspects
  always cover the whole session.
- In a replay, only the switches come from the log. A loose ball's line between them is a sketch.
- A sequence of over 50 steps, as from a switch that chatters for minutes, opens 50 at a time. Its
  replay plays those that are open.
- In a file, tabs count as spaces, a number may have leading zeros, and words are in lower case. A
  file with no closure is refused without a line number, since no one line is at fault.
- A ball is in play at the moments of its serve and its drain. So a serve in the same millisecond as
  a drain is a moment of multiball, whichever line comes first.
- A retest goes on the bench when it's loaded. The selected switch stays the same between the two
  logs. The range of minutes does too, unless the columns' width changes, which resets it.
- Where heat is blamed or may be the cause, the first log's rate is still its whole "N of M". A
  miss's minute is that of the hit before it.
- When heat is judged without the first miss, the suspect stays a pattern, even if that leaves only
  two misses.
- Closures by hand are raw closures, so the ledger, the matrix, the chart of minutes, the Log tab
  and its download have them. The Log tab's "Came after" and "Gap" go by the line before, whoever
  closed it. The other charts and the sequences leave them out.
- The hits on either side of a pause aren't each other's "fired before" or "fired after". The timing
  windows do reach across a pause, if it's that short.

## The code

| In site/src | |
|-|-|
| rules/ | The detective: log files, the map, sifting, pauses, misses, clues, suspects, warnings, retests and chart figures. Its claims are here, and the longer lemmas are in rules/proofs/. |
| machine/ | The invented machine: its games, its faults and its geometry. |
| job.stet, logs.stet | What the browser remembers, with its claims. |
| bench.stet, replay.stet | The page's state. |
| app.stet, views/ | What's drawn. |

It uses Stet's look, data table, pagination, tabs, dialog, toasts, tooltips, range slider, list
keys, file button and icons. Stet has no part for charts here, so those are plain markup. It leaves
out zoomable, since the whole playfield fits on the screen, panes, since the columns have to stack
on a phone, and the queue of uploads, since no file leaves the browser. The wiring matrix is a grid
of buttons and not a data table, since its cells have fixed places.
