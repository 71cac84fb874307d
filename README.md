# Pig Passage Watch

Follows cleaning and inspection pigs along a pipeline. It polls the trackside signalers over HTTP,
estimates each pig's position between them from the metered flow, and predicts two arrival windows at
the next signaler: one by flow, and one by the pig's speed over its last segment. It prints a board
whenever there's a passage, or its alarms, waiting trips or backup links change, and otherwise every
30 seconds.

```text
2027-01-15 08:15:10 UTC, flow 360.0 m3/h at 08:15:00
P2: at 1,300 m, left A at 08:10:00
  next      B (3,000 m)
  expected  08:43:20
  by flow   08:36:40 to 08:50:00
  by speed  08:26:00 to 08:34:00
ALARM UNREACHABLE: South: it answered with status 503
```

| Alarm | Meaning |
|-|-|
| STUCK | Both windows have lapsed, and the next signaler has answered since with no passage, as has any later one that the pig could have reached |
| OVERDUE | One window has lapsed, or both have and one of those signalers hasn't denied a passage since, or the pig may have tripped the next one |
| NO FLOW | The meter hasn't moved in its last 5 minutes of readings, and a pig is in the line |
| STALE METER | When its station last answered, the meter's newest usable reading was more than `meter_stale_after_s` before the poll, and a pig is in the line |
| UNREACHABLE | A station's latest poll got no answer within 10 s, one over 16 MiB, or a status other than 200, and so did its backup, if that was asked |
| FAULTY | A station's latest answer was garbled, incomplete or impossible, or showed that its clock is slow |
| STRAY TRIP | A signaler tripped when no pig was due or late there, and no later trip there has gone to a pig |

If the meter's first usable reading is later than the last report, or the launch, of a pig in the
line, that pig's lines end with a warning such as `flow before 08:40:00 is unknown`. The pig may
then be farther on than shown.

## Running it

    stet build                                  # writes tmp/main
    python3 demo/pipeline.py tmp/main           # watches a simulated pig arrive, in 20 s
    python3 demo/pipeline.py tmp/main --lodge   # watches one get stuck
    tmp/main line.json --refresh 10s            # watches your own line

It exits with 0 once every pig has been received, with 2 for a bad command line or file, and with 3
if the board can't be printed. It saves nothing, so to add a pig, edit the file and start it again.

```json
{
  "bore_mm": 500,
  "launcher_chainage_m": 0,
  "window_percent": 20,
  "meter_stale_after_s": 900,
  "trip_gap_s": 30,
  "stations": [
    {
      "name": "North",
      "url": "http://127.0.0.1:8001",
      "allowance": {"requests": 6, "per_seconds": 60},
      "has_meter": true,
      "signalers": [{"name": "A", "chainage_m": 1000}]
    },
    {
      "name": "South",
      "url": "http://127.0.0.1:8002",
      "backup_url": "http://127.0.0.1:9002",
      "allowance": {"requests": 2, "per_seconds": 60},
      "signalers": [
        {"name": "B", "chainage_m": 3000, "names_pigs": false},
        {"name": "C", "chainage_m": 4000}
      ]
    }
  ],
  "pigs": [{"id": "P1", "launched_at": "2027-01-15T08:00:00Z", "planned_speed_m_s": 1.5}]
}
```

`bore_mm` is the pipe's inside diameter, `window_percent` is how far a window reaches to each side,
`meter_stale_after_s` is a whole number from 1 to 86,400, and `trip_gap_s` is one from 0 to 3,600.
Those last three and `launcher_chainage_m` may be left out, and are shown with their defaults.
`names_pigs` is true if it's left out, and `backup_url` is optional. Exactly one station has the
meter, and the farthest signaler is the receiver.

## What a station has to answer

A poll is `GET URL/status`, and the meter's station also gets `?meter_since=TIME`. Times are RFC 3339.

```json
{
  "signalers": {"A": [{"pig": "P1", "at": "2027-01-15T08:11:07Z"}]},
  "meter": [{"at": "2027-01-15T08:11:00Z", "total_m3": 7194.387}]
}
```

- `signalers` has each of the station's signalers, with all of its passages since the launch, or
  `[]`.
- `meter` has the totalizer's log, from its last reading at or before `meter_since`. An answer can
  be up to 16 MiB, so if the log is long, send its oldest part, and the next poll asks for the rest.
- The `Date` header should be by the clock that stamps the passages. If it's more than 60 s before
  the poll was sent, the station is FAULTY, and each passage is moved later by that difference,
  unless that would put it more than a minute in the future. Denials and meter readings count as
  they stand. A Date that's missing, unreadable or ahead changes nothing.

## A backup address

`backup_url` is a second link to a station's logger, in the same form as `url`. No address may be in
the file twice, and a station's two share its allowance.

Each poll begins at `url`. If that would make the station UNREACHABLE, the backup is asked the same
thing as soon as the allowance permits, and its answer counts like any other. Until then, the board
stays as it was for that station. A garbled answer from either address ends the poll, and so does an
error with Retry-After, whose pause covers both.

The board names each station whose latest poll ended with status 200 from its backup, and gives both
reasons if neither address works:

```text
North is on its backup link
ALARM UNREACHABLE: South: it answered with status 503; backup: it answered with status 502
```

## Signalers that only trip

A signaler with `"names_pigs": false` records when something passed, but not which pig. It lists
trips, such as `{"at": "2027-01-15T10:00:00Z"}`, which are corrected for a slow clock as passages
are. A line may have both kinds of signaler.

A trip waits until every station has been polled, and until the meter's log reaches its time, but
for `meter_stale_after_s` at most. It also waits while it's over a minute in the future. Meanwhile
its signaler denies nothing, and the board shows that signaler's oldest waiting trip. One that's
still that far in the future is forgotten once its signaler's list no longer has it.

Then it's judged once and for all. One from before the first launch is ignored, as is one up to
`trip_gap_s` after a trip there that went to a pig. Otherwise each pig that could have made it is
early, due or late, by whether the flow since its last report short of that signaler fills the pipe
in between to within `window_percent`. If the meter's log doesn't cover that time, the pig is due.
The trip is a passage of the first launched pig that's due, or else late. With neither, it's stray.

A pig isn't STUCK while its next signaler has a waiting trip, or a STRAY TRIP, from after the pig's
last report:

```text
B tripped at 10:29:50, not yet matched
ALARM OVERDUE: P1 is past both windows, but may have tripped B
ALARM STRAY TRIP: B at 09:47:50
```

## Limits

- A pig that a signaler misses can't be told from a lodged one. It's STUCK from when its windows
  lapse until a later signaler reports it.
- A lodged pig that blocks the flow, or whose meter is stale, is only OVERDUE, since its window by
  flow doesn't lapse. NO FLOW or STALE METER says why.
- A missed, false or close trip can go to the wrong pig, and so can the trips that follow it. A pig
  can then be shown where it isn't, or be STUCK though it's moving.
- Pigs that travel together count as one at a signaler that only trips, and the others can be STUCK.
- If any signaler only trips, every pig in the line has to be in the file. Another's trips are taken
  for those of a pig that is, or are stray.
- A trip is judged by the flow that has been counted so far, so a real one can be stray if it comes
  while the meter's total has dipped. A restarted watch judges every trip anew.
- If the meter's station is down for longer than a trip waits, the trip is judged without the meter,
  and every pig that could have made it counts as due. A false trip then goes to a pig, which can be
  STUCK in the next segment though it's moving.
- A spurious entry that names a pig is believed like any false report. After a denial, that's so
  even if its time can't be read. The pig is then shown too far on, and can be STUCK in the next
  segment.
- A slow clock isn't noticed if its station sends no Date. Its passages then seem early, or from
  before the launch, so a moving pig can be called STUCK.
- A Date shows only how slow the clock is now. If the clock was changed after a passage, that
  passage can get the wrong time, and so be taken for an earlier run's, or one of those for this
  run's. A passage that the watch has already taken keeps its time.
- If the slow clock is the meter's, its flow seems early. The estimate then falls behind after each
  passage, and the meter may be called stale.
- An answer that isn't JSON, or in which a signaler's passages or the meter's log aren't a list,
  can't be read at all, and none of it counts.
- The line is supposed to flow at no more than 100 m/s. A total that wrongly leaps up by less than
  that allows is believed: 500 m between readings 5 s apart, and more after a stop. That can make a
  moving pig STUCK, if it's late by speed. A total that's set back by as little is taken for
  backflow, and gives NO FLOW until it's made up.
- Backflow that takes the total below half passes for a reset, and the refill then counts as flow,
  which can make a moving pig STUCK. A pig that's launched before backflow has been made up is shown
  behind by the rest of it.
- A restarted watch shows each pig at the launcher, perhaps OVERDUE, until the stations' logs have
  caught it up. Its board warns of that until every station has been polled, even in vain.
- While `url` is down, each poll takes two of a station's requests. So the station is heard half as
  often, and if its backup is down too, UNREACHABLE comes one request later.
- A backup is only asked when it's needed, so one that has died isn't noticed until then.
- Retry-After isn't seen if its answer's body is cut off, late or over 16 MiB. There's then no
  pause, and the backup is asked.
- Two watches don't share a station's allowance, so together they can exceed it. So can one watch
  whose file has one logger as two stations, under different host names or addresses.

## What's proved, and what's tested

Proved, for every input, from a station's parsed answer to the list of alarms. A proof says nothing
of a call that panics.
- Of the signalers that name pigs, an answer speaks only for its station's own. Each gives a pig its
  earliest passage since the launch, or else denies one up to when the poll was sent. A signaler
  that's left out changes nothing. A passage whose time is in the future, or can't be read, counts
  as of the answer if it follows a denial since the launch, and otherwise changes nothing. So a
  signaler that reports a pig is never taken to deny it. One that lists an entry with no readable
  pig gives no new denial.
- A signaler that only trips gives no passage until every station has been polled. It denies the
  pigs that it has no passage for just when its own station's answer has it, with no unreadable
  entry, and none of its trips is left waiting.
- Each passage at such a signaler has a trip of its own, so one listed time never counts for two
  pigs. A trip that's judged never goes to a pig that the meter then shows to be early for it.
- The pig that's picked for a trip is the first launched that's due, or else late, with ties by the
  file's order, and there's none just when no pig is either. A trip is ready to be judged just when
  it's at most a minute in the future, and the meter has reached it or its wait is up.
- Given a signaler's list, a trip is forgotten just when it's waiting, is over a minute in the
  future and isn't listed. That each answer's own lists are used for this is only tested.
- A pig is never STUCK while a trip from after its last report waits at its next signaler. Past both
  windows, it's said to have perhaps tripped that signaler just when there's such a trip, or a STRAY
  TRIP from after that report.
- A failed poll changes nothing that's known of any pig or trip, or of the flow, and marks its
  station.
- An answer that reports a pig farther on sets its estimate to that signaler's chainage exactly.
  Otherwise, each answer from the meter's station sets it to the last report's chainage plus the
  volume since then over the cross-section, and nothing else moves it. That's cut off so that it
  never moves backward while the watch runs, and never passes the next signaler.
- The meter is given only the answers' own readings. Its history rises in time and never falls in
  volume, and is read along a straight line between readings. It counts no rise that's more than the
  top flow could bring since flow was last counted, and until the first reset, it counts just the
  total's other rises. If the total dips for one reading and comes back, no more than its net rise
  is counted.
- The window by flow has lapsed just when the meter has counted enough to fill the segment and the
  margin. The window by speed has lapsed just when the pig would have gone beyond both, at its speed
  between its last two reports, or at the planned speed if those give none.
- A pig is called stuck only if its next signaler was asked after both windows had lapsed, and had
  no passage. Each later signaler has then also denied one since the watch began, unless the meter's
  log runs from the pig's last report to that beginning, and counts too little to reach it. Denials
  from every signaler ahead, asked after both lapses and that beginning, are enough, unless it may
  have tripped the next one.
- A pig in the line has a STUCK or an OVERDUE alarm of its own just when it's past either window. A
  station has an alarm of its own just when it's marked. NO FLOW stands just when a pig is in the
  line, and the last 5 minutes of the meter's history add no volume.
- After an answer from its station, the meter is stale just when its newest reading is more than the
  limit before the poll, and no other poll changes that. STALE METER stands just when it's stale and
  a pig is in the line, and gives that reading's time.
- The watch counts its work as done just when the receiver has reported every pig.
- A clock is called slow just when its Date is more than 60 s before the poll, and an answer that
  shows one marks its station. A time is then moved by that difference, unless it would land more
  than a minute in the future. If the clock is steady, that gives the right time to within a second
  and the poll's delay. Reading the Date, and moving every passage in this way, are only tested.
- Each request, to either address, waits for a turn and makes at most one call, and the interval
  that's worked out for turns is long enough for the allowance.
- A poll asks `url` first. It asks the backup once, for the same readings, just when `url` was
  unreachable and asked for no pause. It ends as unreachable just when each address that it asked
  was, and otherwise passes on the answer unchanged. The station counts as on its backup link just
  when that answer was the backup's.

Only tested:
- Reading the file, and stamping and reading the stations' answers. That includes the cross-section,
  the top flow, the window's width, the meter's age limit and where the meter's log is fetched from.
- That every listed trip is heard, and that just the ready ones are judged, oldest first. Which
  trips are repeats, and which stray trip has the alarm. Drawn runs are compared with a slow model.
- Telling which entries can't be read, and whose they are, and that they hide nothing else.
- That the meter is given every reading, and not just the latest of each answer.
- Telling a reset from a dip or backflow, longer dips, and spreading a dip's flow over it.
- Which later signalers STUCK waits for if the windows lapse while the watch is running, and that it
  doesn't wait for one that's out of reach.
- Which replies count as unreachable or ask for a pause, and the two reasons in an alarm.
- Which answers are FAULTY, and the board, with the times that it shows for the windows, and its
  warning of unknown flow.
- That stations really get no more than their allowance, at both addresses together, through delays,
  failures and restarts.
- The whole program, against a simulated line. In generated runs with up to three pigs, outages,
  restarts and a dip, each lodged pig is found and no moving one is called stuck. Other runs have
  network faults, a reset, a wild total, a meter's log that has blanks, stops or begins late, a slow
  clock, an unreadable passage, or a restart after a missed signaler. Over real sockets, it's run
  with up to 200 stations, 20 pigs and a month of readings, and with 16 MiB of unreadable passages
  or of trips. In generated runs past signalers that trip twice for each pig, with outages and
  restarts, each pig gets its own trips. In generated runs where either address comes and goes, each
  passage, trip and reading counts once, and a station with neither has its alarm. Over real
  sockets, 200 stations are run on their backups, while 16 MiB of trips are listed and withdrawn.

A moving pig can still be called stuck in the cases under Limits.
