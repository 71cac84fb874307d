# Reviews

## 2027-01-07, at 2f0db89

I ran the built program against scripted stations, over real sockets. Below, times are in seconds
from the watch's start, the bore is 500 mm, and the flow and planned speed are 1 m/s unless given.

These gave nothing wrong: either address failing, hanging, trickling, redirecting or asking for a
pause; two pigs followed while both stations' links came and went; odd URLs, JSON and times; control
characters in an answer; starting in the middle of a run; the largest and smallest bores, speeds and
segments; 200 pigs in a 12 MB answer; and 200 stations, half of them hanging at `url`.

### Bugs

**1. An unreadable passage gets a moving pig called STUCK, if the next signaler only trips.**
- Input: one station, with the meter (logging each second) and an allowance of 2 in 60 s, so that
  it's polled at 35, 70 and 105. It has A at 1,000 m, B at 1,020 m with `"names_pigs": false`, and
  C at 5,000 m. P1 was launched at -960. From 40, A lists `{"pig":"P1","at":"n/a"}`. From 60, B
  lists P1's real trip, at 60.
- Right answer: no STUCK. Rule 9 in NOTES.md, which the owner gave as a must, says that an
  unreadable passage never makes a pig STUCK. With A's time readable, P1 leaves B at 60, and no
  board has an alarm.
- What it did: at 70, P1 has left A as of that poll, and B's trip is a STRAY TRIP. From 105 on, the
  board has `ALARM STUCK: P1 is between A (1,000 m) and B (1,020 m)`, though B lists the trip.
- The same happens if A's time is `2099-01-01T00:00:00Z`.
- It also happens across an outage, so the signalers needn't be close. At 10 m/s, with two polls a
  second, North has the meter and A at 100 m. South has B at 200 m, which only trips, and C at
  2,000 m. P1 is launched at 0, North answers 503 from 7 to 23, A lists the unreadable passage from
  10, and B trips at 20. P1 is STUCK between A and B from 51, when it's really at 510 m.

**2. A passage that's heard after a later signaler's prints no board.** This one is minor.
- Input: A is at 100 m, and B, at another station, at 200 m. P1 was launched at -300, and B lists it
  at -100. From 5, A lists it at -200. Each station is polled twice a second, and `--refresh` is 30s.
- Right answer: a board at 5, without `not reported by A`. README.md says that one is printed
  whenever there's a passage.
- What it did: it printed nothing until the refresh at 30, so `not reported by A` stood until then.

### For the owner to decide

Each of these follows the rules as written, and I saw each one mislead. The first six aren't under
Limits in README.md, or only in part.

1. **Should a passage from just before the launch be ignored without a word?** A is 10 m from the
   launcher, and its clock is 30 s slow, which is too little to be corrected. P1 is launched at 0
   and passes at 10, which A lists as -20. From 13, P1 is STUCK before A, and no alarm names the
   station.
2. **Should a trip be judged without a meter that's working?** The accepted limit is for a meter's
   station that's down. But a trip's wait also runs out while it's in the future, or between slow
   polls of the meter, and then any pig counts as due. With `meter_stale_after_s` at 5, a false trip
   that was listed 70 s ahead put a pig at 1,000 m when it was at 22 m, and left no alarm. By
   default, that takes a clock over 16 minutes fast, or over 15 minutes between the meter's polls.
3. **Should STUCK rest on flow whose time isn't known?** P1 passes A, 1,000 m short of B, and the
   pumps stop within 5 minutes. It's called STUCK, beside NO FLOW, if the meter's log has a gap of
   nearly 4 hours around the passage, or if the meter's clock is 30 minutes fast. Flow from before
   the passage is counted as after it.
4. **Does rule 8 cover the meter's own station?** Its trips are corrected for a slow clock, and its
   readings aren't. With that clock 14 minutes slow, and the pumps stopping a minute after a real
   trip at 3,600 m, the trip is stray and the pig is shown 780 m short. With a right clock it counts.
5. **Is a blank `pig` unreadable?** `{"pig":" ","at":…}`, as from a tag that wasn't read, is taken
   for another pig's passage. So the signaler denies P1, which is STUCK, and nothing is FAULTY.
6. **Whose clock is a date in Retry-After by?** The watch uses its own. A station whose Date is 20
   minutes slow, and which asks for 10 minutes by that clock, gets no pause, and its backup isn't
   asked.
7. **Should one false trip end the watch?** P1 is STUCK between A and B, and B keeps denying it. One
   false trip at the receiver, C, marks it as received, and the watch exits with 0.
8. **Should Retry-After count if the body is cut off?** After a 429 with `Retry-After: 600` and a
   short body, both addresses went on being asked at the full rate. The ticket says that the pause
   covers both.

These behave as Limits says, and could still hurt:
- A pig is wrongly STUCK after a missed passage, a trip shared with another pig, a slow clock with
  no Date or one that was since put right, a leap in the total, or backflow to below half.
- A pig is shown too far on after a spurious entry, another pig's trip, or a false trip while the
  meter's station is down. A real trip during a dip in the total is stray.
- A pig that blocks the flow is never STUCK, and a dead backup has no alarm until `url` fails.
- One logger that's listed as two stations, by URLs that differ in their query, got 500 requests in
  a minute, with an allowance of 300.
