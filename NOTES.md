# Notes

## Rules that must always hold
1. A pig's estimated position never moves backward while the watch runs.
2. The estimate never runs past a signaler that hasn't reported the pig.
3. When a signaler reports the pig, the estimate is that signaler's chainage exactly.
4. A pig is called stuck only when both of its arrival windows have lapsed, and no passage has been
   reported.
5. A station that can't be reached at any of its addresses always raises its own alarm, and never
   makes a pig look stuck.
6. No station gets more requests than its allowance, counting both of its addresses.
7. A pig that is past either of its windows never goes without an alarm.
8. A clock that's steadily over a minute slow, and shows it, gives the same passages as a right one,
   to within a second and the poll's delay.
9. An unreadable passage never makes a pig STUCK, and hides nothing else in its answer.
10. A stale meter never goes without an alarm while a pig is in the line.
11. A passage, trip or reading counts the same, and only once, however often it's listed, and
    whichever address gave it. So one trip never counts for two pigs.
12. A trip never goes to a pig that the meter shows to be early for it.
13. A pig is never STUCK while the watch is waiting to judge a trip at its next signaler from after
    its last report.
14. If the line has another signaler, the watch never ends on the receiver's word alone.
15. A reading that's skipped for its time always makes its answer FAULTY.

The owner has accepted one limit of rules 5 and 9: a late pig can take the trip of a due one that
the signaler before hasn't reported. It's under Limits in README.md.

## Other rules

### The line's file
- The line has one bore, of 10 to 5,000 mm, and no branches. Chainages go up to 10,000 km, to the
  millimeter. An allowance's period is at most a day.
- Two URLs are the same address whatever their case, final slash, default port or escapes in the
  path.

### Polls
- A station's requests are spread evenly, one each (`per_seconds` + 10 s) / `requests`, even those
  that can't connect. The first waits that long too, so that restarts stay within the allowance.
- A backup's answer is timed from its own request. A garbled one still puts the station on its
  backup link, but one that's cut off, late or too large doesn't.
- Retry-After pauses a station for a day at most. One of 0 counts, and one that can't be read
  doesn't.

### Faults
- An answer is FAULTY if it has a passage, waiting trip or reading more than a minute in the future.
  So is one that leaves out a signaler or the meter, or whose meter's log is empty or has an entry
  that can't be used. The rest of the answer still counts.
- So is one with a passage that can't be read. The reason names the signaler, even if the line's
  file doesn't have it.
- A slow clock is named in the reason even if its answer is garbled, unless the reason is cut before
  that. It isn't named after a status other than 200.

### Passages
- Only a signaler's first report of a pig counts. One that arrives after a later signaler's doesn't
  move the estimate.
- If a signaler misses the pig and a later one reports it, the report wins over rule 2, and the
  board names the signaler that was skipped.
- If a pig's last two reports have equal times, or are out of order, its planned speed stands in.

### Trips
- Any `pig` in a trip is ignored, so one with no readable time is an entry with no pig.
- A trip is known by its listed time, and keeps the correction for a slow clock that it got when it
  was first heard.
- Only a readable answer from a trip's own station withdraws it, though an entry in that list may be
  unreadable. A forgotten trip that's listed again is newly heard.
- After each readable answer, the trips that are done waiting are judged oldest first, by their
  corrected times, and at equal times in order of chainage. That answer's passages count first, and
  its denials after.
- For rule 8's sake, `trip_gap_s` goes by the listed times, unless the two trips' corrections differ
  by over 11 s, which shows that the clock was changed.
- STRAY TRIP gives a signaler's latest stray trip. It's raised and cleared by the trips' times,
  whatever order they were heard in.

### The meter
- The log is read on from its newest entry that's in order, even if that has no usable total, and
  never from earlier than it was asked for before. Flow before its first reading isn't counted.
- A total that falls adds no volume until it's back where it was, however long that takes. If it
  falls below half, or faster than the pipe would carry at 100 m/s, it's taken for a reset, and
  counting carries on from there. A step that then goes halfway back or more isn't flow, and once
  the total is back, only its net rise counts. So a total that was really reset loses two readings'
  flow as it climbs past its old level.
- After a rise that's too fast to be counted, counting carries on from the new total.
- A meter with no usable reading yet isn't stale. One whose long log is still being fetched is.

### Windows and alarms
- The window by flow shows as unknown while the flow is stopped, or the meter hasn't been read since
  the last passage. The expected arrival is by flow, or by speed while that's unknown.
- The later signalers that STUCK waits for are those that the pig could have reached by the time
  both windows closed, or by the time the watch began if that's later. It could have, unless the
  meter's log reaches back to the pig's last report, and shows too little flow for a window there to
  have opened.
- A STUCK alarm stays through a later outage of the station, and clears at the pig's next passage.
  It goes back to OVERDUE while the pig may have tripped its next signaler.
- An UNCONFIRMED pig counts as received, so it's not in the line for NO FLOW or STALE METER.
- STALE METER comes just before the stations' alarms.
