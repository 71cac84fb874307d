# Pig Passage Watch

A *pig* is a tool that's sent through a pipeline with the flow, to clean or inspect it. This program
tells a pipeline's controller where each pig is, when it should reach the next point on the line,
and whether it has lodged on the way.

A pig is only seen at a *signaler*, which is a detector beside the pipe that records each *passage*.
A signaler's *chainage* is its distance along the pipe. The run begins at the *launcher*, and ends
at the farthest signaler, which is the *receiver*. Signalers are connected to *stations*, which the
watch polls over HTTP, never more often than a station allows. One station also has the flow meter.

Between signalers, the watch estimates a pig's position from the volume that has flowed. It predicts
two *windows* for the pig's arrival at the next signaler. One goes by the flow, and the other by the
pig's speed over its last segment, or at first by its planned speed. A signaler *denies* a pig when
its answer shows that the pig hasn't passed. The watch calls a pig stuck only if the next signaler
denies it after both windows have lapsed.

## Trying it

You need `stet` to build the watch, and Python 3 for the demo. In this folder, run:

```sh
stet build
python3 demo/pipeline.py tmp/main
```

The demo starts three simulated stations, and runs the watch while the pig CP-7 goes past their
signalers, at 30, 60 and 90 m. That takes about 20 seconds, in which the watch prints a *board*
every few seconds. Here are one from the middle and the last. Your times will differ, and so will
the estimate and the flow, slightly.

```text
2027-01-07 17:42:50 UTC, flow 3534.3 m3/h at 17:42:49
CP-7: at 37.71 m, left S0 at 17:42:47
  next      S1 (60 m)
  expected  17:42:53
  by flow   17:42:52 to 17:42:54
  by speed  17:42:52 to 17:42:54

2027-01-07 17:42:59 UTC, flow 3534.2 m3/h at 17:42:59
CP-7: at 90 m, received by S2 at 17:42:59
```

To see the pig lodge at 40 m, run `python3 demo/pipeline.py tmp/main --lodge`. The estimate goes on
with the flow as far as the next signaler, and waits there. The last board is like this:

```text
2027-01-07 17:42:55 UTC, flow 3534.2 m3/h at 17:42:55
CP-7: at 60 m, left S0 at 17:42:47
  next      S1 (60 m)
  expected  17:42:54
  by flow   17:42:53 to 17:42:55
  by speed  17:42:52 to 17:42:54
ALARM STUCK: CP-7 is between S0 (30 m) and S1 (60 m)
```

## Watching your own line

Describe the line and its pigs in a file such as line.json, with your own stations' addresses:

```json
{
  "bore_mm": 500,
  "launcher_chainage_m": 0,
  "window_percent": 20,
  "meter_stale_after_s": 900,
  "trip_gap_s": 30,
  "stations": [
    {
      "name": "North",
      "url": "http://127.0.0.1:8001",
      "allowance": {"requests": 6, "per_seconds": 60},
      "has_meter": true,
      "signalers": [{"name": "A", "chainage_m": 1000}]
    },
    {
      "name": "South",
      "url": "http://127.0.0.1:8002",
      "backup_url": "http://127.0.0.1:9002",
      "allowance": {"requests": 2, "per_seconds": 60},
      "signalers": [
        {"name": "B", "chainage_m": 3000, "names_pigs": false},
        {"name": "C", "chainage_m": 4000}
      ]
    }
  ],
  "pigs": [{"id": "P1", "launched_at": "2027-01-15T08:00:00Z", "planned_speed_m_s": 1.5}]
}
```

- `bore_mm` is the pipe's inside diameter.
- `window_percent` is how far a window reaches to each side of the prediction.
- `meter_stale_after_s` is how old the meter's newest reading may be before there's an alarm. It's a
  whole number from 1 to 86,400.
- `trip_gap_s` is how long a signaler may go on tripping for one pig. It's a whole number from 0 to
  3,600.
- Those last three and `launcher_chainage_m` may be left out, and are shown with their defaults.
- A station's `allowance` is the most requests that it takes in any period of that many seconds.
  Exactly one station has the meter, and [`backup_url`](#a-backup-address) is optional.
- `names_pigs` is true if it's left out. Make it false for a signaler that
  [only trips](#signalers-that-only-trip), and so can't tell which pig has passed.

Then start the watch:

```sh
tmp/main line.json
```

It prints a board whenever a pig is reported farther on, or its alarms, waiting trips or backup
links change, and otherwise every 30 seconds. Add `--refresh 10s`, or any time from `1s` up, to
change that. It saves nothing, so to add a pig, edit the file and start it again.

It exits with 0 once every pig's arrival is *confirmed*, which is when the receiver has reported it,
and so has any signaler just before that, at a time that's no later. It exits with 2 for a bad
command line or file, and with 3 if the board can't be printed.

## The alarms

Alarms come at the end of the board. Before you act on one, see [Limits](#limits).

| Alarm | Meaning |
|-|-|
| STUCK | Both windows have lapsed, and the next signaler has answered since with no passage, as has any later one that the pig could have reached |
| OVERDUE | One window has lapsed, or both have and one of those signalers hasn't denied a passage since, or the pig may have tripped the next one |
| UNCONFIRMED | The receiver has reported the pig, but the signaler just before it hasn't, or did so at a later time |
| NO FLOW | The meter hasn't moved in its last 5 minutes of readings, and a pig is in the line |
| STALE METER | When its station last answered, the meter's newest usable reading was more than `meter_stale_after_s` before the poll, and a pig is in the line |
| UNREACHABLE | A station's latest poll got no answer within 10 s, one over 16 MiB, or a status other than 200, and so did its backup, if that was asked |
| FAULTY | A station's latest answer was garbled, incomplete or impossible, or showed that its clock is slow |
| STRAY TRIP | A signaler tripped when no pig was due or late there, and no later trip there has gone to a pig |

A FAULTY reason of over 500 characters is cut to its first 500, followed by `...`.

If the meter's first usable reading is later than the last report, or the launch, of a pig in the
line, that pig's lines end with a warning such as `flow before 08:40:00 is unknown`. The pig may
then be farther on than shown.

## What a station has to answer

A poll is `GET URL/status`, and the meter's station also gets `?meter_since=TIME`. Times are RFC 3339.

```json
{
  "signalers": {"A": [{"pig": "P1", "at": "2027-01-15T08:11:07Z"}]},
  "meter": [{"at": "2027-01-15T08:11:00Z", "total_m3": 7194.387}]
}
```

- `signalers` has each of the station's signalers, with all of its passages since the launch, or
  `[]`. A passage from before a pig's launch is taken for an earlier run's, and ignored.
- If a passage's time can't be read, or is over a minute in the future, it counts only if that
  signaler has denied the pig since the launch. It then gets the time of its answer, and is
  *untimed*. Otherwise it may be an earlier run's, so one in the future waits until its time comes.
- `meter` has the log of the meter's running total, from its last reading at or before
  `meter_since`. An answer can be up to 16 MiB, so if the log is long, send its oldest part, and the
  next poll asks for the rest.
- The log is taken to be newest first if its times fall more often than they rise. Put oldest first,
  it loses any reading from before the first launch that follows one from since. The watch then
  keeps as many readings as it can with their times rising, and of two such choices, the one that
  comes first. The rest are skipped, as is any that's no newer than one from an earlier answer. A
  skipped reading makes the answer FAULTY, unless it's an exact repeat.
- The `Date` header should be by the clock that stamps the passages. If it's more than 60 s before
  the poll was sent, the station is FAULTY, and each passage is moved later by that difference,
  unless that would put it more than a minute in the future. Denials and meter readings count as
  they stand. A Date that's missing, unreadable or ahead changes nothing.

## A backup address

`backup_url` is a second link to a station's logger, in the same form as `url`. No address may be in
the file twice, and a station's two share its allowance.

Each poll begins at `url`. If that would make the station UNREACHABLE, the backup is asked the same
thing as soon as the allowance permits, and its answer counts like any other. Until then, the board
stays as it was for that station. A garbled answer from either address ends the poll, and so does an
error with Retry-After, whose pause covers both.

The board names each station whose latest poll ended with status 200 from its backup, and gives both
reasons if neither address works:

```text
North is on its backup link
ALARM UNREACHABLE: South: it answered with status 503; backup: it answered with status 502
```

## Signalers that only trip

A signaler with `"names_pigs": false` records when something passed, but not which pig. It lists
trips, such as `{"at": "2027-01-15T10:00:00Z"}`, which are corrected for a slow clock as passages
are. A line may have both kinds of signaler.

A trip waits until every station has been polled, and until the meter's log reaches its time, but
for `meter_stale_after_s` at most. It also waits while it's over a minute in the future. Meanwhile
its signaler denies nothing, and the board shows that signaler's oldest waiting trip. One that's
still that far in the future is forgotten once its signaler's list no longer has it.

Then it's judged once and for all. One from before the first launch is ignored, as is one up to
`trip_gap_s` after a trip there that went to a pig. Otherwise each pig that could have made it is
early, due or late, by whether the flow since its last report short of that signaler fills the pipe
in between to within `window_percent`. If the meter's log doesn't cover that time, the pig is due.
The trip is a passage of the first launched pig that's due, if the signaler just before has reported
that pig, or this is the line's first signaler. Otherwise it goes to the first launched pig that's
due or late. With neither, it's stray.

Trips farther on are judged as if an untimed passage hadn't been reported. A pig isn't STUCK while
its next signaler has a waiting trip, or a STRAY TRIP, from after the pig's last report, or its last
timed one:

```text
B tripped at 10:29:50, not yet matched
ALARM OVERDUE: P1 is past both windows, but may have tripped B
ALARM STRAY TRIP: B at 09:47:50
```

## Limits

The watch knows only what the stations tell it, so it can be wrong in these ways.

| If you doubt | See |
|-|-|
| a STUCK alarm | [STUCK](#when-not-to-trust-stuck), and [STUCK or a position](#when-not-to-trust-either-stuck-or-a-position) |
| where a pig is shown | [A position](#when-not-to-trust-a-position), and [STUCK or a position](#when-not-to-trust-either-stuck-or-a-position) |
| that a pig has arrived, or when it's expected | [An arrival](#when-not-to-trust-an-arrival) |
| a station's alarm, or how often it's asked | [Stations and their links](#stations-and-their-links) |

### When not to trust STUCK

A moving pig can be STUCK because of what a signaler lists:
- A pig that a signaler misses can't be told from a lodged one. It's STUCK from when its windows
  lapse until a later signaler reports it.
- Pigs that travel together count as one at a signaler that only trips, and the others can be STUCK.
- A passage that's dated before the launch is taken for an earlier run's, even if a clock is just
  30 s slow, or the date is 1970. One whose `pig` is blank, or differs in case or spacing, is taken
  for another pig's. Either can get a moving pig called STUCK, with nothing FAULTY.
- An old answer from a cache denies pigs like a new one, so it can get one called STUCK. Its Date
  passes for a slow clock.

It can be STUCK because of a clock or the meter:
- A clock that's under a minute fast can date a passage after the pig's real trip just beyond it.
  The trip is then stray, and the pig STUCK.
- A slow clock isn't noticed if its station sends no Date. Its passages then seem early, or from
  before the launch, so a moving pig can be called STUCK.
- If the meter's clock is fast, or its log has a long gap around a passage, flow from before the
  passage can count as after it. A pig can then be STUCK when the pumps have only stopped.
- The line is supposed to flow at no more than 100 m/s. A total that wrongly leaps up by less than
  that allows is believed: 500 m between readings 5 s apart, and more after a stop. That can make a
  moving pig STUCK, if it's late by speed. A total that's set back by as little is taken for
  backflow, and gives NO FLOW until it's made up.

A pig can also have lodged, and not be STUCK:
- A lodged pig that blocks the flow, or whose meter is stale, is only OVERDUE, since its window by
  flow doesn't lapse. NO FLOW or STALE METER says why.

### When not to trust either STUCK or a position

These come from signalers that only trip:
- A missed, false or close trip can go to the wrong pig, and so can the trips that follow it. A pig
  can then be shown where it isn't, or be STUCK though it's moving.
- While the signaler just before hasn't reported a due pig, a late pig that was launched earlier
  takes that pig's trip, even if it has lodged or was missed here. The late pig is then shown as
  having just passed, and the due one can be STUCK though it's moving. That's so whether the station
  before is down, missed the due pig, or gave it an untimed passage.
- If the meter's station is down for longer than a trip waits, the trip is judged without the meter,
  and every pig that could have made it counts as due. A false trip then goes to a pig, which can be
  STUCK in the next segment though it's moving. The wait can also run out with a working meter:
  while the trip is in the future, between slow polls, or while a long log is being fetched.

These can happen on any line:
- A spurious entry that names a pig is believed like any false report. After a denial, that's so
  even if its time can't be read. The pig is then shown too far on, and can be STUCK in the next
  segment.
- A Date shows only how slow the clock is now. If the clock was changed after a passage, that
  passage can get the wrong time, and so be taken for an earlier run's, or one of those for this
  run's. A passage that the watch has already taken keeps its time.
- Backflow that takes the total below half passes for a reset, and the refill then counts as flow,
  which can make a moving pig STUCK. A pig that's launched before backflow has been made up is shown
  behind by the rest of it.

### When not to trust a position

These come from signalers that only trip:
- A trip can go to a pig that the signaler just before is still denying. At the line's first
  signaler, two pigs that lag the flow can still be swapped.
- If any signaler only trips, every pig in the line has to be in the file. Another's trips are taken
  for those of a pig that is, or are stray.
- A trip is judged by the flow that has been counted so far, so a real one can be stray if it comes
  while the meter's total has dipped. A restarted watch judges every trip anew.

These come from the meter:
- If the meter's clock is slow, its flow seems early. The estimate then falls behind after each
  passage, the meter may be called stale, and a real trip can be stray.
- A total that freezes and then catches up counts all at once. A pig that passed a signaler
  meanwhile is shown too far on, with no alarm, or its trip is stray.
- Flow during a gap in the log that ends in a reset is lost, with no warning. Pigs are then shown
  behind, and their trips can be stray.
- A log can't always show which readings are misdated. If they're as many as the sound ones that
  they clash with, the sound ones may be skipped instead. If they're still in order, as at the start
  of the log, they're believed with no alarm, and so are two readings alone that pass for newest
  first. The flow around them can then be lost or mistimed.

The board can also be behind what the stations know:
- A restarted watch shows each pig at the launcher, perhaps OVERDUE, until the stations' logs have
  caught it up. Its board warns of that until every station has been polled, even in vain.
- A passage that's heard after a later signaler's may print no board, so `not reported by` can stand
  until the next one.

### When not to trust an arrival

- A false report at the receiver still ends the watch if the pig has passed the signaler just before
  it, or if the line has no other signaler.
- If the signaler just before the receiver misses a pig, it stays UNCONFIRMED, and the watch keeps
  running. So it does if that passage is dated after the receiver's, or has no usable time and is
  heard after it.
- Once the flow has been metered, the expected arrival and the window by flow show the times of
  readings. After a gap in the log, a late pig can look just due.

### Stations and their links

- An answer that isn't JSON, or in which a signaler's passages or the meter's log aren't a list,
  can't be read at all, and none of it counts.
- While `url` is down, each poll takes two of a station's requests. So the station is heard half as
  often, and if its backup is down too, UNREACHABLE comes one request later.
- A backup is only asked when it's needed, so one that has died isn't noticed until then.
- Retry-After isn't seen if its answer's body is cut off, late or over 16 MiB. There's then no
  pause, and the backup is asked. A date in Retry-After goes by the watch's clock, and a pause
  doesn't outlast a restart.
- Two watches don't share a station's allowance, so together they can exceed it. So can one watch
  whose file has one logger as two stations, under different host names, addresses or queries.

## What's proved, and what's tested

In short, the main rules for a pig's position and its alarms are proved. Reading the file and the
stations' answers, keeping to an allowance in real time, and printing the board are only tested.
`stet prove` checks the proofs, and `stet test --scripts` runs the tests.

The rules under Proved hold for every input, though a proof says nothing of a call that panics. They
start from the file and the answers as the watch has read them, and end at its list of alarms.

The proofs go by the times and volumes that the watch has worked out, which may not be the true
ones. So a moving pig can still be called STUCK. Limits gives the known cases.

### Proved

Position:
- While the watch runs, the estimate never moves backward, and flow never carries it past the next
  signaler.
- An answer that reports a pig farther on puts it at that signaler's chainage exactly.
- Otherwise, only an answer from the meter's station moves it. It goes to the last report's
  chainage, plus the volume since then divided by the cross-section.
- A pig's arrival is confirmed just when the receiver has reported it, and so has any signaler just
  before that, at a time that's no later. The watch counts its work as done just when every pig's
  is.
- A pig is UNCONFIRMED just when the receiver has reported it, and its arrival isn't confirmed.

Windows and alarms:
- The window by flow has lapsed just when the meter has counted enough, since the pig's last report,
  to fill the segment and the margin.
- The window by speed has lapsed just when the pig would have gone beyond the segment and the
  margin. Its speed is taken between its last two reports, or is the planned one if those give none.
  If the earlier is untimed, it's taken from the timed report before that, if that's slower.
- A pig in the line is STUCK or OVERDUE just when it's past either window.
- A pig is STUCK only if its next signaler denied it after both windows had lapsed. Each later
  signaler must also have denied it since the watch began, unless the meter's log shows that the pig
  couldn't have been there by that beginning.
- A pig is always STUCK once every signaler ahead has denied it, since the watch began and after
  both windows lapsed, unless it may have tripped the next one.
- A pig "may have tripped" its next signaler just when it's past both windows, and a trip there from
  after its last report, or its last timed one, is waiting or is the STRAY TRIP. It's never STUCK
  then.
- A failed poll raises its station's alarm, and changes nothing that's known of any pig, trip or
  flow.
- NO FLOW stands just when a pig is in the line, and the meter's last 5 minutes of readings add no
  volume.
- STALE METER stands just when a pig is in the line and, at the last readable answer from the
  meter's station, the newest reading was more than `meter_stale_after_s` before the poll. It gives
  that reading's time.

Signalers that name pigs:
- An answer speaks only for its station's own signalers, and changes nothing for one that it leaves
  out.
- A signaler gives a pig its earliest passage since the launch. If it lists none, it denies the pig
  up to when the poll was sent. That's so even if it lists one from just before the launch.
- A passage whose time is in the future, or can't be read, is never taken for a denial. If the
  signaler has denied the pig since the launch, the passage gets the answer's time and is marked as
  untimed, and otherwise it changes nothing. No other passage is marked so. That it doesn't get a
  moving pig called STUCK farther on is only tested.
- A signaler gives no new denial while it lists an entry with no readable pig.

Signalers that only trip:
- No trip goes to a pig until every station has been polled.
- Each passage there has a trip of its own, so one listed time never counts for two pigs.
- A trip never goes to a pig that the meter shows to be early for it, by the flow since its last
  timed report. This says nothing of a trip that's judged while the meter's log doesn't cover the
  time from that report to the trip. The pig then counts as due.
- A trip is ready to be judged just when it's at most a minute in the future, and either the meter's
  log has reached it or its wait is up.
- The pig that's picked for a trip is the first launched that's due, if the signaler just before, or
  the launcher, has a timed report of it. Otherwise it's the first launched that's due or late. Ties
  go by the file's order, and none is picked just when no pig is due or late. That the pig then gets
  the trip is only tested.
- Such a signaler denies the remaining pigs just when its station's answer has its list, every entry
  there can be read, and none of its trips is left waiting.
- A trip is forgotten just when it's waiting, is over a minute in the future, and is missing from a
  list. That this is its own signaler's latest list is only tested.

The meter:
- Its history comes only from the answers' readings, and its volume never falls. Flow is taken to be
  even between readings, however far apart they are.
- Each reading that's taken from its log has been counted, or else that answer is FAULTY. So is an
  answer whose log was found unsound. Finding which readings are out of order, and that skipping one
  makes the log unsound, are only tested.
- No more is counted than the top flow, of 100 m/s, could have brought since flow was last counted.
- Until a fall is taken for a reset, each rise above the highest total so far is counted in full, if
  it's within the top flow. The climb back to that total isn't counted.
- If the total dips for one reading and comes back, no more than its net rise is counted.

Slow clocks:
- A clock is called slow just when its Date is more than 60 s before the poll. An answer that can be
  read and shows this makes its station FAULTY.
- The correction moves a time later by that difference, unless it would land more than a minute in
  the future. For a steady clock, that gives the right time to within a second and the poll's delay.
  Reading the Date, and correcting every passage and trip, are only tested.

Polls:
- Each request, to either address, waits for a turn and makes at most one call. The interval that's
  worked out between turns is long enough for the allowance.
- A poll asks `url` first. If there's a backup, it's asked once, for the same readings, just when
  `url` was unreachable and asked for no pause.
- A poll ends as unreachable just when every address that it asked was. Otherwise it passes on the
  answer unchanged to be read, and notes whether that came from the backup.

### Only tested

These have tests, but no proof:
- Reading the file, and reading and timing the stations' answers. That includes the cross-section,
  the top flow, the window's width, the meter's age limit and where the meter's log is fetched from.
- Handing each poll's result to the watch, under the right station and with its backup link noted.
- That the watch exits when its work is done, and not before.
- Which replies count as unreachable or ask for a pause, and the two reasons in an alarm.
- That stations really get no more than their allowance, at both addresses together, through delays,
  failures and restarts.
- Which answers are FAULTY, and where a reason is cut. Which entries can't be read, whose they are,
  and that they hide nothing else.
- That every listed trip is heard, and that just the ready ones are judged, oldest first. Which
  trips are repeats, and which stray trip has the alarm. Generated runs are compared with a slow
  model.
- Telling a reset from a dip or backflow, dips of several readings, and spreading a dip's flow over
  it.
- Which later signalers STUCK waits for if the windows lapse while the watch is running, and that it
  doesn't wait for one that's out of reach.
- The board, when it's printed, the times that it shows for the windows, and its warning of unknown
  flow.

The whole program is also run against a simulated line:
- In generated runs with up to three pigs, outages, restarts and a dip, each lodged pig is found and
  no moving one is called stuck.
- In generated runs past signalers that trip twice for each pig, with outages and restarts, each pig
  gets its own trips.
- In generated runs of the watch's rules alone, pigs that lag the flow get their own trips through
  an outage of the station before, and a steady pig isn't STUCK after an untimed passage.
- In generated runs where either address comes and goes, each passage, trip and reading counts once,
  and a station with neither has its alarm.
- Other runs have network faults, a reset, a wild total, a meter's log that has blanks, stops or
  begins late, a slow clock, an unreadable passage, or a restart after a missed signaler.
- Over real sockets, it's run with up to 200 stations, 20 pigs and a month of readings, and with
  16 MiB of unreadable passages, trips, unknown signalers or a misdated log. It's also run with 200
  stations on their backups, while 16 MiB of trips are listed and withdrawn.
