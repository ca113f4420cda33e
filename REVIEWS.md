# Reviews

The owner has since decided all eleven cases below, so some of these logs now get other answers.
README.md has today's rules, and the limits that were settled.

## 2027-01-08, at fe6d0de

**No bug was found.** Six cases follow the written rules but could mislead a restorer, and are for
the owner to decide.

### What was tried

All of this was on the built site in Chromium, apart from the last item.

- The ticket's six cases, and 250 generated pairs of logs with pauses, ties, multiball and changed
  windows. Their ledgers, suspects, switches that never closed and 1,565 verdicts all agreed with a
  separate model of the rules.
- 23 odd files, among them ones cut short, with a second heading, in UTF-16 and of 50,001 events.
- Nine shapes of log with about 50,000 events, each with a retest. Nearly every step took under a
  second. The slowest took 3.3 s, on one burst of 25,000 bounces with misses all through it.
- Two tabs, full storage, reloads, saving and loading again, undoing a service, bad machine numbers
  and a phone's width. Changing logs during a replay, on a late page of a list, and with a filter
  or a range of minutes set.
- All 9,999 machines. Each planted fault is a pattern, servicing the patterns closes the case, and
  each saved log loads back with the same verdicts and suspects.

### For the owner to decide, worst first

Trips and log F are as in the ticket: `0,serve`, and then 41, 42, 43 and 14 a second apart, once a
minute. A bad trip lacks the 42. F has ten trips, of which the first five are bad.

1. **Should a chance count when the fault couldn't have shown?** It does now, so a fault that's as
   bad as ever can be Cured.
   - Load F. Its retest is 20 trips, every other one bad, and none with a 43, as if the repair had
     knocked that wire off. Switch 42 still misses half its balls, and is **0 of 10, Cured**. Switch
     43 is New.
   - The first log has 23, and 35 at 3 ms after it, ten times. The retest is the same, but 23 also
     bounces at 2 ms, and 35 has one hit of its own. Switch 35 still fires with 23 every time, and
     is **0 of 10, Cured**, since those closures are now unclear. The bounce of 23 is New.
2. **Should a log with no lone ball get a warning?** Take `0,serve` out of F, or give it twice, as
   when an earlier ball's drain wasn't logged. The page says "No miss, bounce or phantom was found
   in this log", and that 42 has "0 misses", though it could have found none. With no serve, even
   the multiball strip is empty. With that as the first log and F as its retest, the old fault is
   New.
3. **Should a slow bounce blame other switches?** Take ten good trips, and close 42 again 45 ms
   later in the first five. The sound 43, 14 and 41 are each lit as "Misses balls", 5 of 15, as if
   the ball had gone round the whole ramp in 45 ms. Switch 42 isn't listed. A bounce window of 45 ms
   gives the right answer, but nothing suggests trying it.
4. **Should one early miss rule out heat?** The first log has 60 trips, and from minute 41 every
   other one is bad. A retest of 28 good trips is Unproved, as it never gets warm. Make the first
   log's trip at minute 2 bad too, and the same cold retest is **Cured**.
5. **Should a switch be Cured after a long burst?** This is where settled decisions 6 and 7 meet.
   In the first log, 34 bounces on 10 of 10 hits. Its retest has 40 clean hits, and then chatters
   every 20 ms for a whole minute. It's **1 of 41, Cured**.
6. **Should a miss be counted across a pause?** README.md already asks this. With `500,pause` and
   `500,resume` added, F is 4 of 9, though that pause is empty and takes no time. It can decide a
   verdict too. F's retest of 15 trips, with such a pause in each of its five bad ones, is
   **0 of 10, Cured**.

## 2027-01-08, a second review, at 3e9102f

**No bug was found.** Five more cases follow the written rules but could mislead a restorer, and are
for the owner to decide. The six above are still open.

### What was tried

This review looked where the first didn't. All of it was on the built site in Chromium, apart from
the last item.

- 100 generated logs, with three switches each and a range of minutes. The four charts, the Log tab,
  its CSV, the matrix and the first sequences of 841 suspects all agreed with a separate model.
- The site from before pauses (afba48c) beside today's, on 40 machines and 40 pairs of logs with no
  pause. Their ledgers, suspects, comparisons, charts and saved files were the same.
- 2,630 random clicks, keys, loads and reloads, with no error and no sum that failed to add up.
- Storage that's blocked, cut short or from an older version. A retest of a log that couldn't be
  stored, which is compared with that log and not the one stored before it.
- The same file twice, a changed file of the same name, odd names, numbers of 400 digits, and 500 MB
  of random bytes, which is refused in a second.
- Play all through one long burst of bounces. Opening that suspect took 0.2 s at a real ball's pace,
  and 13 s with 37,500 hits 10 to 20 ms apart, which no ball could make.
- All 9,999 machines, with each four of the five faults serviced, at the usual windows and the
  widest. The fault that's left is always a pattern, and no serviced switch is.

### For the owner to decide, worst first

Trips and log F are as above.

1. **Should cold chances count toward a heat fault's 3%?** They don't count toward "enough chances",
   but they do water down its misses. The first log has 60 trips, and from minute 41 every other one
   is bad, so heat is blamed. Its retest has 500 good trips 4 s apart, and then 30 from minute 41, a
   minute apart, with every other one bad. Switch 42 still misses half its balls when warm, and is
   **15 of 530, Cured**.
2. **Should a switch that dies partway through a log be noticed?** It's only listed as never closed
   if it was dead from the start, and its earlier hits count toward a cure.
   - F's retest has 400 good trips and then 12 bad ones. Switch 42 missed its last 12 balls in a row,
     and is **12 of 412, Cured**. Its card says "That's too seldom to call a fault", as it also does
     when that's the first log.
   - F's retest has 60 trips, and from minute 10 none has a 42 or a 43. Switch 42 is **0 of 10,
     Cured**, there's no suspect, and neither switch is among those that never closed.
3. **Should a cure need a real drop in the rate?** Settled decision 7 allows sightings under 3%, even
   when the first log was barely over that. It has 3 bad trips in 100, and its retest has 5 in 167,
   which is just what the old rate predicts. That's **Cured**. So is 29 of 1,000 after 30 of 1,000.
4. **Should a fault that slips just outside its window be Cured?** In the first log, 34 closes again
   after 20 ms on all ten of its hits. In the retest it does so after 45 ms on all ten, and is
   **0 of 20, Cured**, with no suspect. The bounces themselves count as clean chances. Likewise 35,
   firing with 23 every time, at 8 ms and then at 9 ms, is **0 of 10, Cured**. Unlike the first
   review's case 3, nothing else is lit to show that something's wrong.
5. **Should a ball that closes the scoop twice blame the popper?** Take a serve, and then 26, 26 and
   27 a second apart, once a minute for ten minutes, as if the ball rattled in the scoop or a weak
   kick fell back. The map has no way from 26 to 26 but through 27, so the sound Popper is lit as
   "Misses balls", 10 of 20. No window is wide enough to change that.
