# Notes

## Open questions about the spec
- **Do rules 5 and 9 allow the limit of the rule for trips?** Say P1 has lodged before B, which only
  trips, or B missed it. If A's station is down when P2 trips B, or A gave P2 no usable time, P1
  takes that trip, and P2 can be STUCK. The watch can't then tell this from two pigs that lag the
  flow, where the trip is P1's. Here it's taken as the limit that the owner asked README.md to give.

## Rules that must always hold
1. A pig's estimated position never moves backward while the watch runs.
2. The estimate never runs past a signaler that hasn't reported the pig.
3. When a signaler reports the pig, the estimate is that signaler's chainage exactly.
4. A pig is called stuck only when both of its arrival windows have lapsed, and no passage has been
   reported.
5. A station that can't be reached raises its own alarm, and never makes a pig look stuck.
6. No station gets more requests than its allowance, counting both of its addresses.
7. A pig that is past either of its windows never goes without an alarm.
8. A clock that's steadily over a minute slow, and shows it, gives the same passages as a right one,
   to within a second and the poll's delay.
9. An unreadable passage never makes a pig STUCK, and hides nothing else in its answer.
10. A stale meter never goes without an alarm while a pig is in the line.
11. One trip never counts for two pigs, however often it's listed.
12. A trip never goes to a pig that the meter shows to be early for it.
13. A pig is never STUCK while the watch is waiting to judge a trip at its next signaler from after
    its last report.
14. A passage, trip or reading counts the same, and only once, whichever address gave it.
15. A station with neither address working always gets its alarm.
16. If the line has another signaler, the watch never ends on the receiver's word alone.
17. A reading that's skipped for its time always makes its answer FAULTY.

## Other rules
- A station's requests are spread evenly, one each (`per_seconds` + 10 s) / `requests`, even those
  that can't connect. The first waits that long too, so that restarts stay within the allowance.
- A URL that's listed twice, as `url` or `backup_url`, is refused, whatever its case, final slash,
  default port or escapes in its path.
- Each poll begins at `url`. If that would make the station UNREACHABLE, the station's next request
  asks `backup_url` the same thing, and the poll isn't made until that ends. The backup's answer is
  timed from its own request. If it fails too, the alarm gives both reasons.
- A garbled answer from either address ends the poll. So does an error with Retry-After, and neither
  address is asked until then, or for a day at most. A Retry-After of 0 counts, and one that can't
  be read doesn't.
- The board says that a station is on its backup link while its latest poll ended with status 200
  from there, even if that was garbled. An answer that's cut off, late or too large doesn't count.
- If a signaler misses the pig and a later one reports it, the report wins over rule 2, and the
  board names the signaler that was skipped. Flow alone never carries the estimate past one.
- An UNCONFIRMED pig counts as received, so it's not in the line for NO FLOW or STALE METER.
- In the first segment, a pig's speed is its planned speed.
- A window reaches 20% to each side, unless the line's file says otherwise.
- The window by flow lapses only on metered volume, never on a prediction. It shows as unknown while
  the flow is stopped, or the meter hasn't been read since the last passage.
- The expected arrival is by flow, or by speed while that's unknown.
- STUCK also waits to hear from each later signaler that the pig could have reached by the time both
  windows closed, or by the time the watch began if that's later. It could have, unless the meter's
  log reaches back to the pig's last report, and shows too little flow for a window there to have
  opened. Meanwhile the pig is OVERDUE.
- A STUCK alarm stays through a later outage of the station, and clears at the pig's next passage.
- Only a signaler's first report of a pig counts. One that arrives after a later signaler's doesn't
  move the estimate. A passage before `launched_at` belongs to an earlier run, and is ignored.
- Speed is taken across a signaler that was skipped, or hasn't been heard yet. If two reports' times
  are equal or out of order, the planned speed stands in. For rule 9's sake it's also taken across a
  passage that got its answer's time, if that gives the slower speed.
- A passage or reading more than a minute in the future makes its station FAULTY. So does a signaler
  or meter that's left out, a meter's log that's empty, or an entry there that can't be used. The
  rest of that answer still counts. The log is read on from its newest entry that's in order, even
  if that has no usable total, and never from earlier than it was asked for before.
- A passage in the future counts, at the time of the answer, if the watch has heard that signaler
  deny one since the launch. Otherwise it may be an earlier run's, and waits until its time comes.
- A passage that got its answer's time counts as unreported in judging the trips farther on, and
  whether the pig may have tripped its next signaler. By rule 13, a trip from after that answer
  casts doubt even if the report before is dated later still.
- A passage that can't be read makes its station FAULTY, with the signaler's name in the reason,
  even if the line's file doesn't have that signaler. The rest of the answer counts. If the entry's
  pig can be read, it's treated as that pig's passage in the future. If not, the signaler denies
  nothing while it's listed, though its earlier denials stand.
- A signaler with `"names_pigs": false` lists trips, and any `pig` in them is ignored. A trip is
  known by its listed time, and keeps the correction for a slow clock that it got when it was first
  heard. One before the first launch is ignored. One with no readable time is an entry with no pig.
- A trip waits until every station has been polled, and until the meter has a usable reading from
  its time or later, but for `meter_stale_after_s` at most. It also waits while it's over a minute
  in the future, which makes its station FAULTY. Meanwhile its signaler denies nothing.
- A waiting trip that's still over a minute in the future is forgotten, once a readable answer from
  its station has that signaler's list without it, even if an entry there can't be read. If it's
  listed again, it's newly heard.
- After each readable answer, the trips that are done waiting are judged for good, oldest first, and
  at equal times in order of chainage. That answer's passages count first, and its denials after.
- A trip up to `trip_gap_s` after one there that went to a pig is ignored. Any other goes to the
  first launched pig that the metered flow makes due, if the signaler just before has reported that
  pig, or there's no such signaler. Otherwise it goes to the first launched that's due or late, and
  is stray if there's none. For rule 8's sake the gap goes by the listed times, unless the two
  trips' corrections differ by over 11 s, which shows that the clock was changed.
- STRAY TRIP gives a signaler's latest stray trip, unless a later one there has gone to a pig. Both
  go by the trips' times, whatever order they were heard in.
- A pig past both windows is only OVERDUE while its next signaler has a waiting trip, or a STRAY
  TRIP, from after the pig's last report. That holds even if it was STUCK before.
- A slow clock is named in the reason even if its answer is garbled, unless the reason is cut before
  that. With a status other than 200, the station is just UNREACHABLE.
- Only a readable answer from the meter's station settles whether the meter is stale, so a failed
  poll leaves that as it was. A meter with no usable reading yet isn't stale. One whose long log is
  still being fetched is. The alarm comes just before the stations', and changes no other.
- A total that falls adds no volume until it's back where it was, however long that takes. If it
  falls below half, or faster than the pipe would carry at 100 m/s, it's taken for a reset, and
  counting carries on from there. A step that then goes halfway back or more isn't flow, and once
  the total is back, only its net rise counts. So a total that was really reset loses two readings'
  flow as it climbs past its old level.
- A rise that the pipe couldn't have carried at 100 m/s, since flow was last counted, adds no
  volume. Counting carries on from the new total.
- Flow between readings is taken to be even, and flow before the first isn't counted.
- The line has one bore, of 10 to 5,000 mm, and no branches. Chainages go up to 10,000 km, to the
  millimeter. An allowance's period is at most a day.
