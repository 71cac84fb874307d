# Pig Passage Watch

Follows cleaning and inspection pigs along a pipeline. It polls the trackside signalers over HTTP,
estimates each pig's position between them from the metered flow, and predicts two arrival windows at
the next signaler: one by flow, and one by the pig's speed over its last segment. It prints a board
whenever there's a passage or the alarms change, and otherwise every 30 seconds.

```text
2027-01-15 08:15:10 UTC, flow 360.0 m3/h at 08:15:00
P2: at 1,300 m, left A at 08:10:00
  next      B (3,000 m)
  expected  08:43:20
  by flow   08:36:40 to 08:50:00
  by speed  08:26:00 to 08:34:00
ALARM UNREACHABLE: South: it answered with status 503
```

| Alarm | Meaning |
|-|-|
| STUCK | Both windows have lapsed, and the next signaler has answered since with no passage, as has any later one that the pig could have reached |
| OVERDUE | One window has lapsed, or both have and one of those signalers hasn't answered since |
| NO FLOW | The meter hasn't moved in its last 5 minutes of readings, and a pig is in the line |
| UNREACHABLE | A station's latest poll got no answer within 10 s, or a status other than 200 |
| FAULTY | A station's latest answer was garbled, incomplete or impossible |

## Running it

    stet build                                  # writes tmp/main
    python3 demo/pipeline.py tmp/main           # watches a simulated pig arrive, in 20 s
    python3 demo/pipeline.py tmp/main --lodge   # watches one get stuck
    tmp/main line.json --refresh 10s            # watches your own line

It exits with 0 once every pig has been received, with 2 for a bad command line or file, and with 3
if the board can't be printed. It saves nothing, so to add a pig, edit the file and start it again.

```json
{
  "bore_mm": 500,
  "launcher_chainage_m": 0,
  "window_percent": 20,
  "stations": [
    {
      "name": "North",
      "url": "http://127.0.0.1:8001",
      "allowance": {"requests": 6, "per_seconds": 60},
      "has_meter": true,
      "signalers": [{"name": "A", "chainage_m": 1000}]
    },
    {
      "name": "South",
      "url": "http://127.0.0.1:8002",
      "allowance": {"requests": 2, "per_seconds": 60},
      "signalers": [{"name": "B", "chainage_m": 3000}, {"name": "C", "chainage_m": 4000}]
    }
  ],
  "pigs": [{"id": "P1", "launched_at": "2027-01-15T08:00:00Z", "planned_speed_m_s": 1.5}]
}
```

`bore_mm` is the pipe's inside diameter. `launcher_chainage_m` and `window_percent`, which is how far
a window reaches to each side, may be left out and are shown with their defaults. Exactly one station
has the meter, and the farthest signaler is the receiver.

## What a station has to answer

A poll is `GET URL/status`, and the meter's station also gets `?meter_since=TIME`. Times are RFC 3339.

```json
{
  "signalers": {"A": [{"pig": "P1", "at": "2027-01-15T08:11:07Z"}]},
  "meter": [{"at": "2027-01-15T08:11:00Z", "total_m3": 7194.387}]
}
```

- `signalers` has each of the station's signalers, with all of its passages since the launch, or `[]`.
- `meter` has the totalizer's log, from its last reading at or before `meter_since`. An answer can be
  up to 16 MiB, so if the log is long, send its oldest part, and the next poll asks for the rest.

## What's proved, and what's tested

Proved, for every input:
- While the watch runs, nothing that a station says moves a pig's estimate backward.
- The estimate stays between the farthest signaler that has reported the pig and the next one.
- Recording a passage at a signaler ahead sets the estimate to its chainage exactly.
- A pig is judged stuck just when its next signaler was asked after both windows had lapsed, and had
  no passage. By then, the meter has counted enough to fill the whole segment and the window's margin.
- A pig in the line is judged stuck or overdue just when it's past either window.
- A failed poll changes nothing that's known of any pig or of the flow, and marks its station.
- Each poll waits for a turn and makes at most one call, and the interval that's worked out for
  turns is long enough for the allowance.

Only tested:
- The arithmetic behind those judgments: the volume since a passage, the distance that it gives, the
  last segment's speed and the windows' times.
- Reading the file and the stations' answers, matching passages to pigs, turning judgments into
  alarms, and the board.
- That stations really get no more than their allowance, through delays, failures and restarts.
- The whole program, against a simulated line with network faults, and over real sockets with up to
  200 stations, 20 pigs and a month of readings.
