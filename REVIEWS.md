# Reviews

## 2027-01-07, at 2f0db89

I ran the built program against scripted stations, over real sockets. Below, times are in seconds
from the watch's start, the bore is 500 mm, and the flow and planned speed are 1 m/s unless given.

These gave nothing wrong: either address failing, hanging, trickling, redirecting or asking for a
pause; two pigs followed while both stations' links came and went; odd URLs, JSON and times; control
characters in an answer; starting in the middle of a run; the largest and smallest bores, speeds and
segments; 200 pigs in a 12 MB answer; and 200 stations, half of them hanging at `url`.

### Bugs

**1. An unreadable passage gets a moving pig called STUCK, if the next signaler only trips.**
- Input: one station, with the meter (logging each second) and an allowance of 2 in 60 s, so that
  it's polled at 35, 70 and 105. It has A at 1,000 m, B at 1,020 m with `"names_pigs": false`, and
  C at 5,000 m. P1 was launched at -960. From 40, A lists `{"pig":"P1","at":"n/a"}`. From 60, B
  lists P1's real trip, at 60.
- Right answer: no STUCK. Rule 9 in NOTES.md, which the owner gave as a must, says that an
  unreadable passage never makes a pig STUCK. With A's time readable, P1 leaves B at 60, and no
  board has an alarm.
- What it did: at 70, P1 has left A as of that poll, and B's trip is a STRAY TRIP. From 105 on, the
  board has `ALARM STUCK: P1 is between A (1,000 m) and B (1,020 m)`, though B lists the trip.
- The same happens if A's time is `2099-01-01T00:00:00Z`.
- It also happens across an outage, so the signalers needn't be close. At 10 m/s, with two polls a
  second, North has the meter and A at 100 m. South has B at 200 m, which only trips, and C at
  2,000 m. P1 is launched at 0, North answers 503 from 7 to 23, A lists the unreadable passage from
  10, and B trips at 20. P1 is STUCK between A and B from 51, when it's really at 510 m.

**2. A passage that's heard after a later signaler's prints no board.** This one is minor.
- Input: A is at 100 m, and B, at another station, at 200 m. P1 was launched at -300, and B lists it
  at -100. From 5, A lists it at -200. Each station is polled twice a second, and `--refresh` is 30s.
- Right answer: a board at 5, without `not reported by A`. README.md says that one is printed
  whenever there's a passage.
- What it did: it printed nothing until the refresh at 30, so `not reported by A` stood until then.

### For the owner to decide

Each of these follows the rules as written, and I saw each one mislead. The first six aren't under
Limits in README.md, or only in part.

1. **Should a passage from just before the launch be ignored without a word?** A is 10 m from the
   launcher, and its clock is 30 s slow, which is too little to be corrected. P1 is launched at 0
   and passes at 10, which A lists as -20. From 13, P1 is STUCK before A, and no alarm names the
   station.
2. **Should a trip be judged without a meter that's working?** The accepted limit is for a meter's
   station that's down. But a trip's wait also runs out while it's in the future, or between slow
   polls of the meter, and then any pig counts as due. With `meter_stale_after_s` at 5, a false trip
   that was listed 70 s ahead put a pig at 1,000 m when it was at 22 m, and left no alarm. By
   default, that takes a clock over 16 minutes fast, or over 15 minutes between the meter's polls.
3. **Should STUCK rest on flow whose time isn't known?** P1 passes A, 1,000 m short of B, and the
   pumps stop within 5 minutes. It's called STUCK, beside NO FLOW, if the meter's log has a gap of
   nearly 4 hours around the passage, or if the meter's clock is 30 minutes fast. Flow from before
   the passage is counted as after it.
4. **Does rule 8 cover the meter's own station?** Its trips are corrected for a slow clock, and its
   readings aren't. With that clock 14 minutes slow, and the pumps stopping a minute after a real
   trip at 3,600 m, the trip is stray and the pig is shown 780 m short. With a right clock it counts.
5. **Is a blank `pig` unreadable?** `{"pig":" ","at":…}`, as from a tag that wasn't read, is taken
   for another pig's passage. So the signaler denies P1, which is STUCK, and nothing is FAULTY.
6. **Whose clock is a date in Retry-After by?** The watch uses its own. A station whose Date is 20
   minutes slow, and which asks for 10 minutes by that clock, gets no pause, and its backup isn't
   asked.
7. **Should one false trip end the watch?** P1 is STUCK between A and B, and B keeps denying it. One
   false trip at the receiver, C, marks it as received, and the watch exits with 0.
8. **Should Retry-After count if the body is cut off?** After a 429 with `Retry-After: 600` and a
   short body, both addresses went on being asked at the full rate. The ticket says that the pause
   covers both.

These behave as Limits says, and could still hurt:
- A pig is wrongly STUCK after a missed passage, a trip shared with another pig, a slow clock with
  no Date or one that was since put right, a leap in the total, or backflow to below half.
- A pig is shown too far on after a spurious entry, another pig's trip, or a false trip while the
  meter's station is down. A real trip during a dip in the total is stray.
- A pig that blocks the flow is never STUCK, and a dead backup has no alarm until `url` fails.
- One logger that's listed as two stations, by URLs that differ in their query, got 500 requests in
  a minute, with an allowance of 300.

## 2027-01-07, at ae5d81a

A second look at the same code, so the bugs and questions above still stand. I ran the built program
against scripted stations again, with the same units and defaults as above. This time I looked at
pigs that don't keep up with the flow, at damaged meter logs, and at the board's times.

These gave nothing wrong: 40 drawn runs with up to three pigs within 12% of the flow, pump stops,
outages and both kinds of signaler; odd entries among sound ones; HTTP/1.0, chunked and TLS answers,
and the older forms of Date; a line's file that's cut short, piped, linked or misspelled; launches
in the years 0 and 9999; suspending the watch, and blocking its output; 130,000 requests, with no
growth in memory; and 1,000 signalers with 200 pigs.

### Bugs

**1. A station's outage gets a moving pig called STUCK, and its trip given to the pig behind.**
- Input: the flow is 10 m/s. North has A at 4,000 m. South has B at 4,200 m, which only trips. A
  third station has the meter (logging each second) and C at 9,000 m. Each is polled twice a second.
  P1 is launched at -520 and P2 at -440, and each runs at its planned 7.5 m/s as far as A, and then
  with the flow. So A lists P1 at 13 and P2 at 93, and B trips at 33 and 113. North answers 503 from
  8 to 40. Every entry is true, and none is missing.
- Right answer: no STUCK. SPEC.md and rule 5 in NOTES.md say that a station that can't be reached
  never makes a pig look stuck. Without the outage, P1 leaves B at 33 and P2 at 113, and neither is
  ever STUCK. Limits doesn't cover this, as no trip is missed, false or close, and the meter is up.
- What it did: at 33, P2 has left B, a minute before it really reaches A. From 45 to 113, with every
  station answering, the board has `ALARM STUCK: P1 is between A (4,000 m) and B (4,200 m)`. P1 then
  gets P2's trip, so the two stay swapped, each 800 m from where it is.
- Slow polls do the same with no outage: add 27 to each launch, passage and trip, and give North an
  allowance of 2 in 60 s. A restart while North is down also gave P1's trip to P2.
- The trip is judged as the ticket for trips says, so here that rule and rule 5 disagree.

**2. After a restart, one misdated reading wipes out the flow before it, with no warning.**
- Input: one station, with the meter (logging each second, and at 50,000 m3 at 0), A at 7,200 m and
  B at 20,000 m. P1 was launched at -3600. The reading at 3 has its true total and its true place in
  the log, but is stamped `2000-01-01T00:00:00Z`, as by a logger that has just rebooted. The watch
  is restarted at 10.
- Right answer: P1 at 3,610 m, since every other reading is sound, and they cover the whole run. The
  watch that was running had it at 3,609 m from the same log. At the least, the station is FAULTY.
- What it did: `P1: at 6.004 m`, moving on from there, with no alarm and no `flow before` line.
- With A at 2,000 m and no passage, a pig that was STUCK is only OVERDUE after the restart. With A
  at 3,000 m and only tripping, its real trip at -600 becomes a STRAY TRIP.

**3. Once the flow has been metered, the board gives a reading's time as the expected arrival.**
This one is minor.
- Input: A is at 3,600 m, and lists nothing. P1 was launched at -4200. The meter logs each minute,
  but has no readings between -2400 and 0.
- Right answer: expected at -600, and by flow from -1320 to 120, since NOTES.md takes the flow
  between readings to be even. That's what the board says until the reading at 0 comes.
- What it did: expected at 0, and by flow from 0 to 120, so a pig that's 10 minutes late looks just
  due. With no gap, and a reading every 15 minutes, an expected time moved from -800 to 0.

### For the owner to decide

Each of these follows the rules as written, and I saw each one mislead. None is under Limits in
README.md, or only in part.

1. **Should a trip go to a pig that the signaler before it is denying?** A is at 3,600 m, and B, which
   only trips, is 20 m on. P1 takes 25 s between them, and not 20, so it's late. P2 is 10 minutes
   behind, and counts as due from the launcher. It gets P1's trip and jumps 600 m, past A, which
   goes on denying it, and P1 is STUCK. At 23 s, all is well.
2. **Should a clock that's slightly fast get a pig called STUCK?** A's is 30 s fast, which is within
   what's allowed, and B, which only trips, is 20 m on. The real trip seems to come before the
   passage at A, so it's stray, and P1 is STUCK between them.
3. **Should a total that freezes and catches up be spread, as a dip is?** It holds one value for 45
   minutes, and P1 passes A 5 minutes before it catches up. P1 is then shown at 6,600 m when it's at
   4,200 m, with no alarm, and if A only trips, the trip is stray. If the total shows 0 for that
   time instead, the position is right.
4. **Should flow that's lost in a reset have a warning?** A power cut resets the total, and leaves a
   gap of 31 minutes in the log. P1 is shown 1,860 m short, with no `flow before` line, and its real
   trip is stray. With the gap alone, both are right.
5. **Is a passage dated 1970, or year 1, unreadable?** Loggers write those for a time that isn't
   set. One that first appears after the launch is taken for an earlier run's, so P1 is STUCK, and
   nothing is FAULTY. The same goes for a passage of `p1` or `P1 `, which is taken for another pig's.
6. **Should an answer from a cache deny a pig?** A gateway that repeats an old answer, with its old
   Date and an Age, gets P1 called STUCK. The station is FAULTY, but with "its clock is slow".
7. **Should a trip's wait run out while the meter's log is still being fetched?** This is another
   way into question 2 above. With a log that came in small parts, and `meter_stale_after_s` at 10,
   a false trip put P1 at 12,500 m when it was at 7,200 m. With the log in one part, it was stray.
8. **Should a pause outlast a restart?** A station that had asked for 600 s was asked again after 4.
