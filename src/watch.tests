import ./alarm { Alarm, Headlines, standing_alarms }
import ./pig { Launch }
import ./report { Listing }
import ./route { Route }
import ./samples {
  answer, answered, failed, north, sample_config, sample_launch, sample_report, sample_watch,
  second, south, with_listing, without_listing,
}

// Returns a watch whose pig passed A at 1,000 s. Both of its windows for B have lapsed by 3,500 s.
fn watch_past_a() -> Watch {
  var watch = sample_watch()
  watch.hear(north, answer(3_500, [("A", "P1", 1_000)], [(0, 0), (3_500, 350_000)]))
  watch
}

test "a passage leaves the pig at its signaler, even if flow came in the same report" {
  var watch = sample_watch()
  watch.hear(north, answer(1_010, [("A", "P1", 1_000)], [(0, 0), (1_010, 101_000)]))
  expect watch.pigs[0].position == 1_000_000

  watch.hear(north, answer(1_020, [("A", "P1", 1_000)], [(1_020, 102_000)]))
  expect watch.pigs[0].position == 1_020_000
}

test "each pig takes only its own passages, from this run and from the signaler's own station" {
  second_pig = Launch { ..sample_launch(), id: "P2", at: second(600) }
  var watch = sample_watch([sample_launch(), second_pig])
  passages = [("A", "P1", 1_000), ("A", "P2", 599), ("A", "P9", 900), ("B", "P2", 900)]
  watch.hear(north, answer(1_000, passages, [(0, 0), (1_000, 100_000)]))
  expect watch.pigs.map(pig => (pig.last, pig.position)) == [(1, 1_000_000), (0, 400_000)]
}

test "an unreachable station raises its own alarm, and the pig is stuck only once it answers" {
  var watch = watch_past_a()
  watch.hear(south, answer(3_000))
  watch.hear(south, failed(:unreachable("timed out")))
  expect standing_alarms(watch, second(9_000))
    == [:overdue(0, :signaler_not_heard), :station(south, :unreachable("timed out"))]

  watch.hear(south, answer(9_000))
  expect standing_alarms(watch, second(9_000)) == [:stuck(0)]
}

test "a stuck pig's alarm outlasts an outage" {
  var watch = watch_past_a()
  watch.hear(south, answer(3_600))
  watch.hear(south, failed(:unreachable("timed out")))
  expect standing_alarms(watch, second(3_700))
    == [:stuck(0), :station(south, :unreachable("timed out"))]
}

test "a signaler that's left out of an answer hasn't denied the passage" {
  var watch = watch_past_a()
  watch.hear(south, answered(without_listing(sample_report(3_600), "B")))
  expect standing_alarms(watch, second(3_600))
    == [:overdue(0, :signaler_not_heard), :station(south, :faulty("it left out the signaler B"))]
}

test "a passage in the future that may be an earlier run's is neither believed nor a denial" {
  var watch = watch_past_a()
  if each(false, true) { watch.hear(south, answer(-1)) }
  watch.hear(south, answer(3_600, [("B", "P1", 999_999), ("C", "P9", 999_999)]))
  fault = Trouble.faulty("B gives P1 a passage in the future")
  expect standing_alarms(watch, second(3_600))
    == [:overdue(0, :signaler_not_heard), :station(south, fault)]
}

test "a stuck pig that comes free is no longer stuck, though its signaler's clock is fast" {
  var watch = watch_past_a()
  watch.hear(south, answer(3_600))
  expect standing_alarms(watch, second(3_600)) == [:stuck(0)]

  watch.hear(south, answer(3_700, [("B", "P1", 3_690 + each(120, 3_600))]))
  fault = Trouble.faulty("B gives P1 a passage in the future")
  expect standing_alarms(watch, second(3_700)) == [:station(south, fault)]
  expect watch.pigs[0].position == 3_000_000 and watch.pigs[0].last_seen_at() == second(3_700)
}

// Returns an answer in which this signaler lists an entry whose pig can't be read.
fn nameless_answer(at: Int, signaler: Str) -> Ending {
  answered(with_listing(sample_report(at), signaler, Listing { has_nameless_entry: true }))
}

test "an entry that may be any pig's renews no denial, and takes none back" {
  var watch = watch_past_a()
  unreadable = Alarm.station(south, :faulty("a passage at B can't be read"))
  watch.hear(south, answer(3_000))
  watch.hear(south, nameless_answer(3_600, "B"))
  expect standing_alarms(watch, second(3_600)) == [:overdue(0, :signaler_not_heard), unreadable]

  watch.hear(south, answer(3_700))
  watch.hear(south, nameless_answer(3_800, "B"))
  expect standing_alarms(watch, second(3_800)) == [:stuck(0), unreadable]
}

test "an unreadable entry of a signaler that isn't the station's own is a fault, and no more" {
  var watch = watch_past_a()
  watch.hear(south, nameless_answer(3_600, "Z"))
  expect standing_alarms(watch, second(3_600))
    == [:stuck(0), :station(south, :faulty("a passage at Z can't be read"))]
}

test "an answer's faults are given in a fixed order, with those of its trips last" {
  var config = sample_config()
  var points = config.route.points
  points[1].names_pigs = false
  config.route = Route { ..config.route, points }
  config.stations[north].signalers = [1, 2, 3]

  var report = without_listing(sample_report(10, [("B", "P1", 900)]), "C")
  report.signalers["A"] = Listing { trips: [Trip { listed_at: second(900), at: second(900) }] }
  report.signalers["Z"] = Listing { has_nameless_entry: true }
  var watch = Watch.new(config, second(0))
  watch.hear(north, answered(Report { ..report, clock_lag: 1h, is_meter_sound: false }))
  expect watch.links[north].health is :troubled(:faulty(reason))
    and reason.split_text("; ").list() == [
      "its clock is slow",
      "a passage at Z can't be read",
      "its meter's readings are missing or impossible",
      "B gives P1 a passage in the future",
      "it left out the signaler C",
      "A gives a trip in the future",
    ]
}

test "a meter that's left out is a fault, and the station's signalers still count" {
  var watch = sample_watch()
  report = sample_report(900, [("A", "P1", 900)])
  watch.hear(north, answered(Report { ..report, is_meter_sound: false }))
  expect watch.pigs[0].last == 1
  expect standing_alarms(watch, second(900))
    == [:station(north, :faulty("its meter's readings are missing or impossible"))]
}

test "a flow that stops raises an alarm while a pig is in the line, but never a stuck pig" {
  var watch = sample_watch()
  watch.hear(north, answer(400, readings: [(0, 0), (100, 10_000), (400, 10_000)]))
  expect standing_alarms(watch, second(400)) == [:no_flow]

  watch.hear(north, answer(9_000, readings: [(9_000, 10_000)]))
  expect standing_alarms(watch, second(9_000)) == [:overdue(0, :flow_window_open), :no_flow]

  watch.hear(south, answer(9_100, [("B", "P1", 9_040), ("C", "P1", 9_050)]))
  expect standing_alarms(watch, second(9_100)).is_empty() and watch.are_all_arrivals_confirmed()
}

test "a coarse counter that hasn't moved yet isn't a stopped flow until 5 minutes have passed" {
  var watch = sample_watch()
  for at in [5, 299] {
    watch.hear(north, answer(at, readings: [(0, 7_000), (at, 7_000)]))
    expect standing_alarms(watch, second(at)).is_empty()
  }

  watch.hear(north, answer(300, readings: [(300, 7_000)]))
  expect standing_alarms(watch, second(300)) == [:no_flow]
}

// Returns a reading for each 10 s until `end`, of a meter whose total would be 7,000 m3 at the
// launch.
fn meter_log(end: Int, liters_since_launch: fn(Int) -> Int) -> List<(Int, Int)> {
  List.filled_by(end / 10 + 1, i => (i * 10, 7_000_000 + liters_since_launch(i * 10)))
}

test "a pig that's carried back for a quarter of an hour isn't stuck on its way forward again" {
  readings = meter_log(2_500, at => 100 * (at - 2 * (at - 300).clamp(0, 900)))
  var watch = sample_watch()
  watch.hear(north, answer(2_500, readings: readings))
  expect standing_alarms(watch, second(2_500)) == [:overdue(0, :flow_window_open)]
  expect watch.pigs[0].position == 700_000
}

test "a pig that passes a signaler during a long dip isn't moved on by flow from before that" {
  readings = meter_log(1_500, at => 100 * at - if 600 < at < 1_100 { 1_000_000 } else { 0 })
  var watch = sample_watch()
  watch.hear(north, answer(1_500, [("A", "P1", 1_000)]))
  watch.hear(north, answer(1_500, [("A", "P1", 1_000)], readings))

  // It's at 1,500 m, give or take a reading.
  expect 1_490_000 <= watch.pigs[0].position <= 1_510_000
}

test "a slow answer denies a passage only up to when it was asked" {
  var watch = watch_past_a()
  report = sample_report(3_495)
  watch.hear(south, answered(Report { ..report, answered_at: second(3_504) }))
  expect standing_alarms(watch, second(3_504)) == [:overdue(0, :signaler_not_heard)]
}

test "a signaler that trips again has still seen the pig at its earliest time" {
  var watch = sample_watch()
  watch.hear(north, answer(1_100, [950, 900, 999_999, 1_000].map(at => ("A"[..], "P1"[..], at))))
  expect watch.pigs[0].last_seen_at() == second(900) and watch.links[north].health == :working
}

test "each alarm names its own pig, and the watch goes on until the last is confirmed" {
  launches = [("P1"[..], 0), ("P2", 0), ("P3", 2_000)].map(((id, at)) => {
    Launch { ..sample_launch(), id, at: second(at) }
  })

  var watch = sample_watch(launches)
  watch.hear(south, answer(3_100, [("B", "P1", 3_000), ("C", "P1", 3_050)]))
  watch.hear(north, answer(3_100, readings: [(0, 0), (2_000, 200_000), (3_000, 350_000)]))
  expect standing_alarms(watch, second(3_100)) == [:stuck(1), :overdue(2, :speed_window_open)]
  expect not watch.are_all_arrivals_confirmed()

  watch.hear(south, answer(4_000, [("B", "P2", 3_900), ("B", "P3", 3_950)]))
  watch.hear(south, answer(5_000, [("C", "P1", 3_050), ("C", "P2", 4_900), ("C", "P3", 4_950)]))
  expect watch.are_all_arrivals_confirmed()
}

test "a passage at the very time of the launch belongs to this run" {
  var watch = sample_watch()
  watch.hear(north, answer(10, [("A", "P1", 0)]))
  expect watch.pigs[0].last == 1
}

test "a stopped flow is an alarm if any pig is in the line, and not before a launch" {
  later = Launch { ..sample_launch(), id: "P2", at: second(1_000) }
  var watch = sample_watch([sample_launch(), later])
  watch.hear(north, answer(400, readings: [(0, 0), (400, 0)]))
  expect standing_alarms(watch, second(400)) == [:no_flow]

  watch.hear(south, answer(500, [("B", "P1", 440), ("C", "P1", 450)]))
  expect standing_alarms(watch, second(999)).is_empty()
    and standing_alarms(watch, second(1_000)) == [:no_flow]
}

test "it's news when the last station has been polled" {
  var watch = sample_watch()
  watch.hear(north, answer(10))
  before = Headlines.of(watch, second(10))
  watch.hear(south, answer(10))
  expect Headlines.of(watch, second(10)) != before
}
