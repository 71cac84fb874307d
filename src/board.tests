import ./alarm { Headlines }
import ./config { Config }
import ./outcome { Ending }
import ./pig { Launch }
import ./report { Listing, Passage, Report }
import ./samples {
  answer, answered, failed, north, sample_config, sample_launch, sample_report, sample_watch,
  second, south, tripping_config, trips_answer,
}
import ./totalizer { Reading }

fn alarm_lines(watch: Watch, now: Int) -> List<Text> {
  render(watch, second(now)).lines().filter_map(line => line.strip_prefix("ALARM ")).map(s => "{s}")
}

fn on_backup(ending: Ending) -> Ending { Ending { ..ending, is_on_backup: true } }

test meters {
  0         => "0 m"
  10_000    => "10 m"
  4_000_125 => "4,000.125 m"
}

test "a new watch says what it doesn't know yet" {
  tomorrow = Launch { ..sample_launch(), id: "P2", at: second(86_400) }
  expect render(sample_watch([sample_launch(), tomorrow]), second(5)) == """
    2027-01-15 08:00:05 UTC, flow unknown
    Pigs may be farther on than shown. Not polled yet: North, South
    P1: at 0 m, left the launcher at 08:00:00
      next      A (1,000 m)
      expected  08:16:40
      by flow   unknown
      by speed  08:13:20 to 08:20:00
    P2: to leave the launcher at 2027-01-16 08:00:00


    """
}

test "the board has each pig's position, expected arrival and windows" {
  var watch = sample_watch([sample_launch(), Launch { ..sample_launch(), id: "P2" }])
  watch.hear(south, answer(900, [("C", "P1", 850)]))
  watch.hear(north, answer(900, [("A", "P2", 600)]))
  watch.hear(north, answer(910, [("A", "P2", 600)], [(0, 0), (900, 90_000)]))
  expect render(watch, second(910)) == """
    2027-01-15 08:15:10 UTC, flow 360.0 m3/h at 08:15:00
    P1: at 4,000 m, received by C at 08:14:10
      not reported by A, B
    P2: at 1,300 m, left A at 08:10:00
      next      B (3,000 m)
      expected  08:43:20
      by flow   08:36:40 to 08:50:00
      by speed  08:26:00 to 08:34:00
    ALARM UNCONFIRMED: P1 may not have reached C


    """
}

test "each alarm says what's wrong, and where" {
  var watch = sample_watch()
  watch.hear(north, answer(700, readings: [(0, 0), (300, 120_000), (700, 120_000)]))
  watch.hear(south, failed(:unreachable("timed out")))
  expect alarm_lines(watch, 700) == [
    "OVERDUE: P1 is late by metered flow, but not yet by speed",
    "NO FLOW: the meter has stopped with a pig in the line",
    "UNREACHABLE: South: timed out",
  ]

  watch.hear(north, answer(1_300, readings: [(1_300, 130_000)]))
  watch.hear(south, failed(:faulty("garbled")))
  expect alarm_lines(watch, 1_300)
    == ["STUCK: P1 is between the launcher (0 m) and A (1,000 m)", "FAULTY: South: garbled"]
}

test "stations on their backup links come after the waiting trips, in the file's order" {
  var watch = Watch.new(tripping_config(), second(0))
  watch.hear(south, on_backup(trips_answer(900, [("B", 800)])))
  watch.hear(north, on_backup(failed(:faulty("garbled"))))
  expect render(watch, second(900)).ends_with("""
    B tripped at 08:13:20, not yet matched
    North is on its backup link
    South is on its backup link
    ALARM FAULTY: North: garbled


    """)
}

test "it's news when a station goes onto its backup link, or off it" {
  var watch = sample_watch()
  watch.hear(south, answer(10))
  before = Headlines.of(watch, second(10))
  watch.hear(south, on_backup(answer(10)))
  expect Headlines.of(watch, second(10)) != before

  watch.hear(south, answer(10))
  expect Headlines.of(watch, second(10)) == before
    and not render(watch, second(10)).contains("backup")
}

test "a meter is stale once a poll is sent over 15 minutes after its newest reading" {
  var watch = sample_watch([Launch { ..sample_launch(), planned_speed: 1 }])
  report = sample_report(1_500, readings: [(0, 0), (600, 60_000)])
  watch.hear(north, answered(Report { ..report, answered_at: second(1_509) }))
  expect alarm_lines(watch, 9_000).is_empty()

  watch.hear(north, answer(1_501, readings: [(600, 60_000)]))
  expect alarm_lines(watch, 1_501) == ["STALE METER: no reading since 08:10:00"]
  expect watch.pigs[0].position == 600_000
}

test "a stale meter's alarm comes just before the stations', and has its date if that's not today" {
  var watch = sample_watch()
  watch.hear(north, answer(86_400, readings: [(0, 0), (600, 0)]))
  watch.hear(south, failed(:unreachable("timed out")))
  expect alarm_lines(watch, 86_400) == [
    "OVERDUE: P1 is late by speed, but not yet by metered flow",
    "NO FLOW: the meter has stopped with a pig in the line",
    "STALE METER: no reading since 2027-01-15 08:10:00",
    "UNREACHABLE: South: timed out",
  ]
}

test "a station can't put a line of its own on the board" {
  var watch = sample_watch()
  watch.hear(south, failed(:faulty("x\nALARM STUCK: P1")))
  expect alarm_lines(watch, 0).size == 1
}

test "an alarm names its own pig or station" {
  var watch = sample_watch([sample_launch(), Launch { ..sample_launch(), id: "P2" }])
  watch.hear(south, answer(1_300, [("C", "P1", 1_250)]))
  watch.hear(north, failed(:unreachable("timed out")))
  expect alarm_lines(watch, 1_300) == [
    "UNCONFIRMED: P1 may not have reached C",
    "OVERDUE: P2 is late by speed, but not yet by metered flow",
    "UNREACHABLE: North: timed out",
  ]
}

test "the line's own window width decides both the windows and the alarms" {
  var watch = Watch.new(Config { ..sample_config(), tolerance: 50 }, second(0))
  watch.hear(north, answer(1_400, readings: [(0, 0), (500, 50_000), (1_400, 140_000)]))
  expect render(watch, second(1_400)).count("08:08:20 to 08:25:00") == 2
  expect alarm_lines(watch, 1_500).is_empty()

  watch.hear(north, answer(1_501, readings: [(1_500, 150_000)]))
  watch.hear(south, answer(1_501))
  expect alarm_lines(watch, 1_501) == ["STUCK: P1 is between the launcher (0 m) and A (1,000 m)"]
}

type Gap = Int where 2 <= it <= 1_000
type Age = Int where -60 <= it <= 2_000

// Each Age says how many seconds before the poll a reading was taken.
type MeterEvent = logs(Age) | logs_nothing | is_down | is_garbled | other_logs(Age) | pig_arrives

test "a stale meter has an alarm while a pig is in the line, and no other meter does" (
  launch: Gap,
  events: List<(Gap, MeterEvent)>,
) {
  var watch = sample_watch([Launch { ..sample_launch(), at: second(launch) }])
  var now = 0, newest: Int? = none, is_stale = false, is_received = false
  for (gap, event) in events {
    now += gap
    match event {
      :logs(age) => {
        watch.hear(north, answer(now, readings: [(now - age, 0)]))
        newest = max(now - age, newest else now - age)
      }
      :logs_nothing => watch.hear(north, answer(now))
      :is_down => watch.hear(north, failed(:unreachable("timed out")))
      :is_garbled => watch.hear(north, failed(:faulty("garbled")))
      :other_logs(age) => watch.hear(south, answer(now, readings: [(now - age, 0)]))
      :pig_arrives => {
        watch.hear(south, answer(now, [("C", "P1", now)]))
        is_received = now >= launch
      }
    }

    if event is :logs(_) | :logs_nothing { is_stale = newest is some(at) and now - at > 900 }
    shown = alarm_lines(watch, now).filter(line => line.starts_with("STALE METER"))
    if is_stale and newest is some(at) and now >= launch and not is_received {
      expect shown == ["STALE METER: no reading since {when(second(at), second(now))}"]
    } else {
      expect shown.is_empty()
    }
  }
}

// With so few times, they're often equal.
type Day = Int where 0 <= it <= 3

test "a pig in the line is warned of just when the meter's log begins after it was last seen" (
  launch: Day,
  logged: List<Day>,
  passage: (Signaler, Day)?,
  today: Day,
) {
  now = second(86_400 * today)
  var watch = sample_watch([Launch { ..sample_launch(), at: second(86_400 * launch) }])
  for day in logged {
    watch.hear(north, answer(300_000, readings: [(86_400 * day, 0)]))
  }

  var last_seen = launch, is_in_line = launch <= today
  if passage is some((signaler, day)) and day >= launch {
    name = signaler.name.upper_ascii()
    ending = answer(300_000, [(name[..], "P1"[..], 86_400 * day)])
    watch.hear(if signaler is :a { north } else { south }, ending)
    last_seen = day
    if signaler is :c { is_in_line = false }
  }

  lines = pig_lines(watch, watch.pigs[0], now)
  if is_in_line and logged.first() is some(first) and first > last_seen {
    expect lines.last() == "  flow before {when(second(86_400 * first), now)} is unknown"
  } else {
    expect not lines.any(line => line.contains("flow before"))
  }
}

type Signaler = a | b | c
data Heard { at: Moment, passages: List<(Signaler, Moment)>, readings: List<Reading> }

test "whatever times and totals the stations give, there's a board" (
  polls: List<Heard>,
  now: Moment,
) {
  var watch = sample_watch()
  for poll in polls {
    var report = Report {
      asked_at: poll.at,
      answered_at: poll.at,
      signalers: Map(),
      readings: poll.readings,
    }

    for signaler in Signaler.all {
      passages = poll.passages
        .filter(passage => passage.0 == signaler)
        .map(passage => Passage { pig: "P1", at: passage.1 })
      report.signalers[signaler.name.upper_ascii()] = Listing { passages }
    }

    for station in [north, south] { watch.hear(station, answered(report)) }
    expect render(watch, now).contains("P1: ")
  }
}
