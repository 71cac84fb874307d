// These tests give a watch the answers of signalers that only trip. A is at 1,000 m, B at 3,000 m
// and C at 4,000 m, and the flow moves pigs at 1 m/s.
import ./alarm { Headlines, standing_alarms }
import ./board
import ./outcome { Ending }
import ./pig { Launch }
import ./report { Listing }
import ./route { Route }
import ./samples {
  answer, answered, failed, north, second, south, tripping_config, trips_answer, trips_report,
  with_listing, without_listing,
}
import ./watch { Watch }

fn new_watch(launches: [Int] = [0]) -> Watch { Watch.new(tripping_config(launches), second(0)) }

// Returns the board's lines that come after the pigs'.
fn notices(watch: Watch, now: Int) -> List<Text> {
  text = board.render(watch, second(now))
  lines = text.lines().filter(line => line.starts_with("ALARM") or line.contains(" tripped at "))
  lines.map(line => "{line}")
}

// Returns the times of the trips that are waiting, in no order.
fn TripLog.waiting_times(self) -> List<Moment> { @waiting.map((trip, _) => trip.at) }

// ## Waiting

test "the board has each signaler's oldest waiting trip, in order of chainage" {
  var watch = new_watch()
  before = Headlines.of(watch, second(900))
  watch.hear(south, trips_answer(900, [("C", 100), ("B", 800), ("B", 0), ("B", -1), ("A", 50)]))
  expect notices(watch, 900)
    == ["B tripped at 08:00:00, not yet matched", "C tripped at 08:01:40, not yet matched"]
  expect Headlines.of(watch, second(900)) != before
}

test "a trip is ignored only if it's before the first launch, wherever that is in the file" {
  var watch = new_watch([500, 100])
  watch.hear(south, trips_answer(900, [("B", 99), ("C", 100)]))
  expect notices(watch, 900) == ["C tripped at 08:01:40, not yet matched"]
}

test "a signaler denies nothing while it has a waiting trip or an unreadable entry" {
  var watch = new_watch()
  watch.hear(south, trips_answer(100))
  watch.hear(
    south,
    each(
      trips_answer(200, [("B", 150)]),
      answered(with_listing(trips_report(200), "B", Listing { has_nameless_entry: true })),
    ),
  )
  expect watch.pigs[0].sightings[2..] == [:not_yet(second(100)), :not_yet(second(200))]
}

test "a trip makes its station faulty while it's over a minute in the future" {
  var watch = new_watch()
  waiting = "B tripped at 08:15:00, not yet matched"
  watch.hear(south, trips_answer(839, [("B", 900)]))
  expect notices(watch, 839) == [waiting, "ALARM FAULTY: South: B gives a trip in the future"]

  watch.hear(south, trips_answer(840, [("B", 900)]))
  expect notices(watch, 840) == [waiting]
}

test "a trip keeps the time that it had when it was first heard, even if that's too early" {
  first = each(500, -1)
  var watch = new_watch()
  for at in [first, 499, 501] {
    trips: List<Trip> = [Trip { listed_at: second(-700), at: second(at) }]
    watch.hear(south, answered(with_listing(trips_report(600), "B", Listing { trips })))
  }

  expect watch.trip_logs[2].waiting_times() == if first < 0 { [] } else { [second(500)] }
}

// Returns a watch that has polled both stations.
fn polled_watch(launches: [Int] = [0]) -> Watch {
  var watch = new_watch(launches)
  for station in [north, south] { watch.hear(station, trips_answer(0)) }
  watch
}

// Returns the time in seconds at which a point has reported each pig.
fn passages(watch: Watch, point: Size) -> List<Int?> {
  watch.pigs.map(pig => {
    if pig.sightings[point] is :passed(at, _) { some((at - second(0)).seconds()) } else { none }
  })
}

test "a trip waits until every station has been polled, even in vain, and then for an answer" {
  var watch = new_watch()
  watch.hear(north, trips_answer(1_100, [("A", 1_000)]))
  watch.hear(south, failed(:unreachable("timed out")))
  expect passages(watch, 1) == [none]

  watch.hear(each(north, south), trips_answer(1_110))
  expect passages(watch, 1) == [1_000] and watch.pigs[0].position == 1_000_000
}

test "the answer that completes the first round of polls is enough" {
  var watch = new_watch()
  watch.hear(north, trips_answer(1_100, [("A", 1_000)]))
  watch.hear(south, trips_answer(1_100))
  expect passages(watch, 1) == [1_000]
}

test "a trip waits until the meter's log reaches its time" {
  var watch = polled_watch()
  watch.hear(north, trips_answer(1_100, [("A", 1_000)], logged_until: 999))
  expect passages(watch, 1) == [none]

  watch.hear(north, trips_answer(1_110, [("A", 1_000)], logged_until: 1_000))
  expect passages(watch, 1) == [1_000] and notices(watch, 1_110).is_empty()
}

test "a trip waits for the meter for 15 minutes from when it was first heard, and no longer" {
  var watch = polled_watch()
  for at in [5_000, 5_500, 5_899] { watch.hear(south, trips_answer(at, [("B", 100)])) }
  expect passages(watch, 2) == [none]

  watch.hear(south, trips_answer(5_900, [("B", 100)]))
  expect passages(watch, 2) == [100]
}

test "a trip in the future waits for its time, however long ago it was heard" {
  var watch = polled_watch()
  for at in [100, 2_939] { watch.hear(south, trips_answer(at, [("B", 3_000)])) }
  expect passages(watch, 2) == [none]

  watch.hear(south, trips_answer(2_940, [("B", 3_000)]))
  expect passages(watch, 2) == [3_000]
}

// ## Forgetting

test "a trip that's no longer listed is forgotten only if it's still over a minute in the future" {
  at = each(839, 840)
  var watch = polled_watch()
  watch.hear(south, trips_answer(100, [("B", 50), ("B", 900), ("B", 9_000), ("C", 900)]))
  watch.hear(south, trips_answer(at, [("B", 9_000), ("C", 900)]))
  kept: List<Int> = if at == 839 { [50, 9_000] } else { [50, 900, 9_000] }
  expect watch.trip_logs[2].waiting_times().sorted() == kept.map(seconds => second(seconds))
  expect watch.trip_logs[3].waiting_times() == [second(900)]
}

test "the answer that withdraws a trip is no longer faulty, and denies the pig" {
  var watch = polled_watch()
  watch.hear(south, trips_answer(100, [("B", 9_000)]))
  watch.hear(south, trips_answer(200))
  expect notices(watch, 200).is_empty() and watch.pigs[0].sightings[2] == :not_yet(second(200))
}

test "only its own station's list for that signaler withdraws a trip" {
  var watch = polled_watch()
  watch.hear(south, trips_answer(100, [("B", 9_000)]))
  watch.hear(north, trips_answer(200))
  watch.hear(south, failed(each(:unreachable("timed out"), :faulty("it's garbled"))))
  watch.hear(south, answered(without_listing(trips_report(300), "B")))
  expect watch.trip_logs[2].waiting_times() == [second(9_000)]
}

test "a list with an unreadable entry withdraws a trip, but denies nothing" {
  var watch = polled_watch()
  watch.hear(south, trips_answer(100, [("B", 9_000)]))
  watch.hear(south, answered(with_listing(trips_report(200), "B", Listing {
    has_nameless_entry: true,
  })))

  expect notices(watch, 200) == ["ALARM FAULTY: South: a passage at B can't be read"]
  expect watch.pigs[0].sightings[2] == :not_yet(second(0))
}

test "a forgotten trip that's listed again is newly heard, so its wait for the meter begins then" {
  var watch = polled_watch()
  watch.hear(south, trips_answer(100, [("B", 3_000)]))
  watch.hear(south, trips_answer(200))
  for at in [3_000, 3_899] { watch.hear(south, trips_answer(at, [("B", 3_000)])) }
  expect passages(watch, 2) == [none]

  watch.hear(south, trips_answer(3_900, [("B", 3_000)]))
  expect passages(watch, 2) == [3_000]
}

// ## Judging

test "a trip that's judged at once lets its signaler deny the other pigs in the same answer" {
  var watch = polled_watch([0, 600])
  watch.hear(north, trips_answer(1_100, [("A", 1_000)]))
  expect watch.pigs.map(pig => pig.sightings[1])
    == [:passed(second(1_000), :timed), :not_yet(second(1_100))]
}

test "a trip counts for one pig, however often it's listed, and however its correction varies" {
  var watch = polled_watch([0, 0])
  for at in [1_000, 1_000, 1_100] {
    trip = Trip { listed_at: second(-700), at: second(at) }
    watch.hear(north, answered(with_listing(trips_report(1_200), "A", Listing {
      trips: [trip, trip],
    })))
  }

  expect passages(watch, 1) == [1_000, none]
}

test "the gap runs from a trip that went to a pig, and not from one that was ignored or stray" {
  var watch = polled_watch([0, 0, 0])
  watch.hear(north, trips_answer(900, [831, 830, 815, 800, 799].map(at => ("A"[..], at))))
  expect passages(watch, 1) == [800, 831, none]
}

// From its launch the pig would be due at C, but from B it's early.
test "trips are judged oldest first across the line, whichever station answered first" {
  var watch = new_watch()
  ending =
    trips_answer(3_500, [("C", 3_300), ("B", 3_001), ("B", 3_000), ("A", 1_000)], logged_until: 0)
  for station in each([north, south], [south, north]) { watch.hear(station, ending) }
  watch.hear(north, trips_answer(3_500))
  expect [1, 2, 3].flat_map(point => passages(watch, point)) == [1_000, 3_000, none]
}

// ## Pigs that lag the flow

// Times are drawn in long steps, so that an outage often spans a segment.
type Steps = Int where 0 <= it <= 5
type Headways = List<Steps> where 1 <= it.size <= 2

// Returns a watch on pigs that are planned to be slow. A names pigs, and South has the meter.
fn lagging_watch(launches: [Int]) -> Watch {
  var config = tripping_config(launches)
  var points = config.route.points
  points[1].names_pigs = true
  config.route = Route { ..config.route, points }
  config.launches = config.launches.map(launch => Launch { ..launch, planned_speed: 100 })
  for edit station in config.stations { station.has_meter = not station.has_meter }
  Watch.new(config, second(0))
}

// Each pig loses the same time on its way to A, and then keeps up with the flow.
test "however pigs lag, and whenever the station before is down, each gets its own trips" (
  headways: Headways,
  lag: Steps,
  outage_begins: Steps,
  outage_length: Steps,
) {
  launches = List.filled_by(headways.size + 1, i => headways[..i].sum(steps => 31 + 300 * steps))
  at_a = launches.map(launch => launch + 400 * lag + 1_000)
  trips = at_a.flat_map(at => [("B"[..], at + 2_000), ("C"[..], at + 3_000)])
  var watch = lagging_watch(launches)
  for now in 0..at_a[headways.size] + 3_200 by 200 {
    if 0 <= now - 600 * outage_begins < 1_500 * outage_length {
      watch.hear(north, failed(:unreachable("timed out")))
    } else {
      for i, at in at_a {
        if at <= now { watch.hear(north, answer(now, [("A", "P{i + 1}", at)])) }
      }

      watch.hear(north, answer(now))
    }

    watch.hear(south, trips_answer(now, trips.filter(trip => trip.1 <= now)))
    expect not standing_alarms(watch, second(now)).any(alarm => alarm is :stuck(_))
  }

  expect passages(watch, 2) == at_a.map(at => some(at + 2_000))
  expect passages(watch, 3) == at_a.map(at => some(at + 3_000))
}

// ## Stray trips

test "each signaler's latest stray trip comes after the stations' alarms, in order of chainage" {
  var watch = polled_watch()
  watch.hear(north, trips_answer(600))
  watch.hear(south, trips_answer(600, [("C", 100), ("B", 300), ("B", 500)]))
  watch.hear(south, trips_answer(610, [("B", 400)]))
  watch.hear(north, failed(:unreachable("timed out")))
  expect notices(watch, 610) == [
    "ALARM UNREACHABLE: North: timed out",
    "ALARM STRAY TRIP: B at 08:08:20",
    "ALARM STRAY TRIP: C at 08:01:40",
  ]
}

test "a stray trip's alarm goes only for a later trip that goes to a pig, whichever is heard first" {
  var watch = polled_watch([0, 2_000])
  for at in each([500, 1_000], [1_000, 500]) { watch.hear(north, trips_answer(1_100, [("A", at)])) }
  expect notices(watch, 1_100).is_empty()

  watch.hear(north, trips_answer(3_000, [("A", 2_100)]))
  expect notices(watch, 3_000) == ["ALARM STRAY TRIP: A at 08:35:00"]
}

// ## A pig that may have tripped

const stuck_before_b = "ALARM STUCK: P1 is between A (1,000 m) and B (3,000 m)"
const may_have_tripped_b = "ALARM OVERDUE: P1 is past both windows, but may have tripped B"

// Returns a watch whose pig tripped A at 1,000 s, and is stuck at 3,500 s.
fn stuck_watch() -> Watch {
  var watch = polled_watch()
  for station in [north, south] {
    watch.hear(station, trips_answer(3_500, [("A", 1_000)], logged_until: 3_450))
  }

  expect notices(watch, 3_500) == [stuck_before_b]
  watch
}

test "a stuck pig is only overdue as soon as a trip waits at its next signaler" {
  var watch = stuck_watch()
  watch.hear(south, trips_answer(3_600, [("B", 3_590)]))
  expect notices(watch, 3_600) == ["B tripped at 08:59:50, not yet matched", may_have_tripped_b]

  watch.hear(north, trips_answer(3_610))
  expect notices(watch, 3_610).is_empty() and passages(watch, 2) == [3_590]
}

test "a stray trip casts doubt only if it's at the next signaler, and after the last report" {
  (signaler, at, expected) = each(
    ("B", 1_001, may_have_tripped_b),
    ("B", 1_000, stuck_before_b),
    ("C", 1_001, stuck_before_b),
  )
  var watch = stuck_watch()
  watch.hear(south, trips_answer(3_600, [(signaler[..], at)]))
  expect notices(watch, 3_600) is [alarm, stray] and alarm == expected and stray.contains("STRAY")
}

test "any waiting trip from after the last report casts doubt, and not just the one that's shown" {
  var watch = new_watch()
  watch.hear(north, trips_answer(1_300, [("A", 0)], logged_until: 1_250))
  expect standing_alarms(watch, second(1_300)) == [:overdue(0, :signaler_not_heard)]

  watch.hear(north, trips_answer(1_310, [("A", 0), ("A", 1)]))
  expect standing_alarms(watch, second(1_310)) == [:overdue(0, :may_have_tripped)]
}

test "a trip casts no doubt until both windows have lapsed" {
  var watch = new_watch()
  watch.hear(north, trips_answer(1_100, [("A", 1_000)]))
  expect standing_alarms(watch, second(1_200)).is_empty()
  expect standing_alarms(watch, second(1_201)) == [:overdue(0, :flow_window_open)]
}

// ## A slow clock

// A Date gives a slow clock's lag to within a second, less the poll's delay of up to 10 s.
type ErrorMs = Int where -10_000 <= it < 1_000
type ApartMs = Int where 1 <= it <= 45_000

// Returns an answer from A, whose clock is slow, with a trip that really was at this time.
fn slow_answer(at: Moment, lag: Duration, error: Duration, logged_until: Int) -> Ending {
  trips: List<Trip> = [Trip { listed_at: at - lag, at: at + error }]
  answered(with_listing(trips_report(1_100, logged_until: logged_until), "A", Listing { trips }))
}

test "a steadily slow clock gives a second pig a trip just when a right one would" (
  apart_ms: ApartMs,
  first_error_ms: ErrorMs,
  second_error_ms: ErrorMs,
  are_judged_together: Bool,
) {
  var watch = polled_watch([0, 0])
  logged_until = if are_judged_together { 0 } else { 1_090 }
  watch.hear(north, slow_answer(second(1_000), 20m, 1ms * first_error_ms, logged_until))
  watch.hear(north, slow_answer(second(1_000) + 1ms * apart_ms, 20m, 1ms * second_error_ms, 1_100))
  expect watch.pigs.map(pig => pig.last) == [1, if apart_ms > 30_000 { 1 } else { 0 }]
}

test "a repeat is still ignored if a slow poll's correction puts it before the trip that it repeats" {
  var watch = polled_watch([0, 0])
  watch.hear(north, slow_answer(second(1_000), 20m, 0s, each(0, 1_090)))
  watch.hear(north, slow_answer(second(1_004), 20m, -7s, 1_100))
  expect watch.pigs.map(pig => pig.last) == [1, 0]
}

test "a trip isn't taken for a repeat because its clock was set back in between" {
  var watch = polled_watch([0, 100])
  watch.hear(north, slow_answer(second(980), 0s, 0s, 1_090))
  watch.hear(north, slow_answer(second(1_090), 100s, 0s, 1_100))
  expect passages(watch, 1) == [980, 1_090]
}
