# Pinball Switch Detective

A restored pinball machine plays well, except that some shots don't score. This page reads a log of
the machine's switches, and works out which of them miss balls, bounce, or fire with others. After a
repair, it reads a second log and says whether the repair worked. It also invents faulty machines to
practice on. It runs in the browser, and no file leaves it.

## Getting started

The page is written in Stet, whose pages are experimental, and it has only been tried in Chromium.
These commands need Node 22.15 or later.

    stet run --watch    # serves the page, and prints its address
    stet test           # runs the tests
    stet prove          # proves the claims
    stet release        # writes the site to site/dist

### Load a log

Save this as first.csv, press **Load a log**, and choose the file. Each line has the milliseconds
since power-on, and what happened then. A ball is served and hits switch 34, the Left target, three
times. Each time, the switch closes again 20 ms later.

```
ms,event
0,serve
1000,34
1020,34
2000,34
2020,34
3000,34
3020,34
4000,drain
```

### Find the fault

The ledger at the top counts 6 raw closures, of which 3 are accepted hits and 3 are set aside. Lamp
34 lights on the playfield, and under Suspects its card says "Bounced on 3 of 3 hits". The card
advises you to clean the contacts, and lists the sequences that show the fault. **Replay** rolls a
ball through one of them.

Click any switch to chart what fired before and after it, the gaps between its hits, and its minutes
since power-on. To see what's in a column, point at it, or Tab to its chart and use the arrows. The
other tabs have the switch's raw log, the wiring matrix and the method.

### Check the repair

Mend the switch and play again. Save this as retest.csv, and load it with **Load a retest**.

```
ms,event
0,serve
1000,34
2000,34
3000,34
4000,34
5000,34
6000,drain
```

The retest has no suspect, and the page compares it with the first log under "Did the repair work?".

| Switch | Symptom | First log | Retest | Verdict |
|-|-|-|-|-|
| 34 Left target | Bounces | 3 of 3 | 0 of 5 | Cured |

If you leave out the line `5000,34`, the verdict is Unproved, and the row says "It needs 1 more
chance."

### Practice on an invented machine

The page opens on one of 9,999 invented machines, each with five faults and 90 minutes of test
games. **Service it and retest** runs the same games with a suspect's switch mended. **Answer key**
says what was really planted, and **Next machine** brings five new faults. Your own logs have no
service, answer key or "Case closed".

## The rules

SPEC.md is the owner's brief. These are the rules that the page follows, for invented machines and
loaded logs alike.

### The log's file

- A log is a text file, headed `ms,event`. Each later line has whole milliseconds since power-on, a
  comma, and one event. That's `serve`, `drain`, `pause`, `resume`, or a switch's number, which
  records a *closure* of that switch.
- Times never go down, and stay under 8 hours. Closures at one time keep the file's order.
- There are 50,000 events at most, of all kinds together. At least one is a closure, though it may
  be in a pause.
- Blank lines, spaces or tabs around fields, Windows line ends and a byte-order mark are ignored. A
  number may have leading zeros, and words are in lower case.
- Every drain has a ball in play. Pauses and resumes take turns, beginning with a pause.
- Any other file is refused, and nothing changes. The page gives the reason, and the first bad line
  unless the file just has no closure.

### Balls and pauses

- A ball is in play from its serve to its drain, including both moments. A drain ends the ball
  that's been in play longest, and a ball that never drains is in play until the last line's time.
- A *lone ball* is the only one in play, and two or more are *multiball*. A serve in the same
  millisecond as a drain is a moment of multiball, whichever line comes first.
- Put `pause` and `resume` around whatever you press by hand. The order of the lines decides what's
  in a pause, even at one time, and a pause that's never resumed lasts to the end. Serves and drains
  in a pause count as usual.
- **Whatever is pressed in a pause, the suspects, the warnings and the comparison stay the same.**

### Hits

Each closure is accepted as a *hit* or else set aside, so **raw closures always equal accepted hits
plus those set aside.** The first of these that fits says why one is set aside.

1. It's *by hand* if it's in a pause. The next three rules overlook such closures, but do reach
   across a pause that's short enough.
2. It's a *bounce* if it comes within 40 ms of the same switch's last closure.
3. It's a *phantom* if it's the next closure after another switch's hit, within 8 ms, and with a
   lone ball.
4. It's *unclear* if it comes within 8 ms of another switch's closure in any other way, as in
   multiball. That blames nobody.

The 40 ms and the 8 ms are the two *timing windows*. The Method tab sets them, from nothing up to
80 ms and 20 ms, and the page warns while either is changed.

### Misses

**A miss is counted only when the ball's recorded path had to cross that switch.** A switch has one
*miss* between two hits in a row just when all of these hold.

- The two hits are on different switches. Some route on the playfield's map joins them, and every
  such route crosses the switch.
- The switch has no closure between them, not even one that was set aside.
- One and the same lone ball is in play from the first hit to the second. So **stretches with
  several balls in play never count as evidence of misses.**
- There's no pause between them, not even an empty one.

A miss takes its time from the hit before it. A ball can always get round some switches, such as the
targets. For those, the page says that no path can prove a miss, and doesn't report zero.

### Suspects

A *suspect* is a switch with one symptom: misses, bounces, or phantoms with one other switch. Its
card says "N of M". N counts its *sightings*, which are the times that the symptom was seen. M
counts its *chances*, which are the times that it could have been.

| Symptom | One sighting is | The chances are |
|-|-|-|
| Misses | one miss | its misses, and its hits by a lone ball |
| Bounces | one unbroken burst of bounces, even in multiball | its closures that weren't bounces or by hand |
| Phantoms | one phantom | a lone ball's hits on the switch that it fires with |

- A suspect is a *pattern* if it has at least 3 sightings, on at least 3% of its chances, or if it
  has a burst of 10 bounces or more. A pattern lights its switch's lamp. Any other suspect is marked
  "Maybe chance".
- An open card gives a likely cause, and for bounces, how many the longest burst had.
- *Heat is blamed* when a pattern's misses start late, and the card names the minute of the first.
  Otherwise the pattern is judged once more, with its first miss as neither a miss nor a chance,
  even if that leaves only two. If heat would then be blamed, the card adds that *heat may be the
  cause*, from the minute of the second miss.
- An invented machine's case is closed when it has no pattern, and neither window is narrower than
  it began.
- A loaded log lists the switches that never closed outside a pause. Those that did close in one are
  marked "only by hand".

### Warnings

These are shown beside the suspects.

- A *slow repeat* is a lone ball's hit within 80 ms of that switch's previous hit, even if that one
  was in multiball, or other switches or a pause came between. A switch is named if it has at least
  3, on at least 3% of all its hits, and a wider bounce window is suggested. That doesn't make it a
  suspect.
- If under half of a log's hits had a lone ball, misses and phantoms can go unseen. The page gives
  both counts, and says to check the serves and drains. The comparison also gives this warning for
  either log, and says which. It changes no verdict.

### Retests

Both logs are judged with the current windows, and one's closures are never evidence in the other.
Each suspect that's a pattern in either log gets one verdict.

| Verdict | When |
|-|-|
| Still there | It's a pattern in both. |
| New | It's a pattern only in the retest. |
| Cured | It's a pattern only in the first log, and the retest meets all five conditions below. |
| Unproved | It's a pattern only in the first log, but a condition isn't met. The row says what's lacking. |

1. Its sightings are under 3% of its chances, and a smaller share of them than in the first log.
2. After its last sighting, it has enough chances that the first log's whole "N of M" would have
   given 5 sightings. Where heat is blamed in the first log, or may be the cause, only chances from
   the minute that the card names count toward those.
3. The switch has a hit.
4. Neither window is narrower than it began.
5. For a bounce, the switch isn't named for slow repeats.

### The charts and sequences

- The chart of minutes has 18 columns, each the smallest multiple of 5 minutes that takes in the
  last line. The pauses are marked under it.
- Its range of minutes narrows the selected switch's figures and log. The ledger and the suspects
  always cover the whole session.
- Closures by hand are in the ledger, the matrix, the chart of minutes, the Log tab and its
  download. The other charts and the sequences leave them out.
- The Log tab's "Came after" and "Gap" go by the closure before, even one by hand. The hits on
  either side of a pause aren't each other's "fired before" or "fired after".
- A sequence says "in multiball" if two balls were in play at any moment of its sighting, and then
  it shows no miss. Otherwise it shows the misses in or next to its sighting.
- A sequence opens 50 steps at a time, and its replay plays those that are open. In a replay, only
  the switches come from the log. A loose ball's line between them is a sketch.

### The bench

The machine or log that you're looking at is *on the bench*.

- A log or a retest goes on the bench when it's loaded. A new log drops the earlier log and its
  retest, and a new retest replaces the last one.
- The first suspect is selected whenever another machine or a new first log comes on the bench. The
  selected switch stays the same between a log and its retest. So does the range of minutes, unless
  the columns' width changes.
- The browser remembers what's on the bench and every machine's repairs, and it keeps your logs
  until you remove them. A reload resets the windows.
- **Save this log** downloads what's on the bench, with its pauses. The file loads back with the
  same hits, misses and suspects.

## Limits that the owner has settled

No question is open. The counts are from runs of all 9,999 machines, at the usual windows.

1. **Two balls on one switch can look like a bounce.** That's the price of keeping multiball's real
   bounces. On 518 machines, such as 9, a chattering switch is charged with more bounces than it
   made. On machine 6778 the sound Top lane C is lit, for two stray bounces and one in multiball.
2. **Narrow windows let false closures into the ball's path.** Bad switches then go unnoticed, and
   sound ones are blamed. With no phantom window, machine 1's sound Orbit entry "misses" 29 balls.
3. **Heat can be blamed wrongly,** since a stricter test would overlook some real heat faults. It's
   blamed for a fault that was always there on 15 machines, such as 508, and is said to be a
   possible cause of one on 118, such as 69.
4. **A phantom that comes first is taken for the ball,** and a second one after a hit is unclear. No
   invented fault does either, but a real machine's could.
5. **Windows that suit your machine have to be set again after a reload.** That's so that a trial
   setting isn't forgotten.
6. **A switch that chatters without a break reads "1 of 1",** however long that goes on.
7. **A cure allows a few sightings.** A retest with 3 in 101 chances can be Cured.
8. **A real miss is overlooked if a pause falls between its two hits.** A switch that closed in the
   pause may have met the ball, and what's pressed mustn't change the suspects.
9. **Another switch's fault can hide a symptom, and so can two switches that die together.** A dead
   43 hides the misses of 42, and a switch that bounces can hide the phantoms that it sets off. If
   42 and 43 both die, each ball seems to have rolled back down the ramp.
10. **A slow bounce or phantom goes unseen.** At the usual windows, that's a repeat after more than
    80 ms, or a phantom after more than 8 ms.
11. **A drain that's lost late in a log brings no warning,** since half of the hits or more still
    had a lone ball.
12. **Two early misses can still hide heat,** and a cold retest can then be Cured.

## What's proved

These hold for every log, whatever the windows.

- **The file.** One that's accepted keeps the rules for its times, its number of events, its drains
  and its pauses, and has a closure. Its closures are the ones that are judged, in the same order.
- **Balls.** They're in play as the rules say. If they really drained in another order, the
  stretches with a lone ball would be the same.
- **Pauses.** Presses don't change how any other closure is judged. Nor do they change a suspect, a
  warning, or a comparison's figures and verdicts.
- **Hits.** Each closure is accepted or set aside just as the rules say. None is lost or made up,
  they stay in time order, and every tally adds up.
- **Misses.** Every miss that the rules allow is counted once, and no other is.
- **Suspects.** Each miss, bounce and phantom is in the evidence of just one suspect, once, on the
  right switch, and nothing else is. No suspect is listed twice. Its chances and longest burst are
  counted right, and N is from 1 to M. Any 10 unbroken bounces make a pattern, and a lamp is given a
  symptom just for a pattern. The switches that never closed, or only by hand, are listed rightly.
- **Warnings.** Each is found just when its rule says, and has the right counts.
- **Retests.** Every pattern of either log is listed once, and nothing else is. Each has the verdict
  in the table, given its likely cause, and each "N of M" comes from its own log alone. Whatever the
  cause, a cured fault had at least 5 chances in the retest and a lower rate, and its switch closed.
- **Charts.** Those of what fired before and after, and of the minutes, count each of the switch's
  misses once, in the right bar, and no other. The chart of minutes does that for closures too. Its
  columns follow their rule, its widest range takes in every closure, and each pause has one mark.
- **Sequences.** Each follows the rule for multiball and misses, and a miss's own always shows it.
- **The bench.** A new log drops the retest, a retest keeps the first log, and changing what's on
  the bench loses neither. Changing machines loses or moves no repair, and a service or an undo
  changes just that switch of that machine. A loaded log that's saved reads back with the same
  events.

### Where the proofs stop

The proofs are about what a log shows, which isn't always what the machine did. The line between a
pattern and chance is a guess, and so is a likely cause. On rare machines they're wrong.

- **A fault that's still there can be called Cured,** since a chance counts even when something hid
  the fault. The settled limits say what can.
- **The log's serves and drains are taken as given.** If one is left out, there may be no lone ball
  from then on, and no miss or phantom is found there.
- **The map is taken as given, and has no travel times.** So a false closure that's too slow for the
  windows passes for the ball, and the sound switches on the way to it can be blamed for misses.
- Reading a file and counting the chart of minutes are proved never to panic. Judging the closures
  and finding the suspects are also proved to finish. The other figures, the sequences, the warnings
  and the comparison are proved right if they finish without a panic. Some claims of Stet's library
  are taken on trust.

## What's only tested

Tests alone cover the rest.

- They check how untidy lines are read, which lines are refused, and what a refusal says.
- They check that presses don't reorder a list or change what a repair is said to lack, and that
  adding a pause takes away just the misses that it interrupts.
- They check the line between a pattern and chance, the suspects' order, and the likely causes,
  including heat and its minute. They also check what an unproved repair is said to lack, and how
  many more chances it needs.
- Slow models check the order and timing of a sequence's steps, the hits and phantoms that fired
  before and after, the multiball strip, and which switches can show misses at all.
- On a sample of invented machines, the balls keep to the map and to their times in play, the
  patterns are the planted faults, and each miss and phantom really happened. No case is closed
  while a fault is left, and a saved log loads back the same.
- Page tests read back what's drawn, including the chart of gaps and the Log tab, for machine 1, the
  example above, and logs of up to 50,000 events. They check what's selected, what the browser
  stores, and that the keys reach every tooltip. After every event, they check that the findings
  have the balls, the number of closures and the windows that are on the bench.

The page also checks as it runs, and panics otherwise, that two logs are compared with the same
windows. It checks that an invented recording is in time order, with no closure after its end and no
ball that drains before it's served. For a loaded one, that's proved.

## The code

| In site/src | What it has |
|-|-|
| rules/ | The detective, with its claims. A log goes through log_file, events, sifting, misses, clues and suspects, to become findings. Two logs' findings are compared by retests and cures. |
| rules/*_theorems.stet, rules/proofs/ | What's proved across several of those modules, and the longer lemmas. |
| machine/ | The invented machine's games, faults and geometry. |
| job.stet, logs.stet | What the browser remembers, with its claims. |
| bench.stet, replay.stet | The page's state. |
| app.stet, views/ | What's drawn. |
| rules/samples.tests, views/page_helpers.tests | The sample logs and helpers that the tests share. |

The page uses Stet's look, data table, pagination, tabs, dialog, toasts, tooltips, range slider,
list keys, file button and icons. Stet has no part for charts here, so those are plain markup. It
leaves out zoomable, since the whole playfield fits on the screen, panes, since the columns have to
stack on a phone, and the queue of uploads, since no file leaves the browser. The wiring matrix is a
grid of buttons and not a data table, since its cells have fixed places.
