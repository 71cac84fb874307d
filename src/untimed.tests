// These tests are about a pig whose passage has no usable time, and so gets its answer's.
import server/scenarios { Peers, set_peer }
import ./alarm { standing_alarms }
import ./config { Config }
import ./outcome { Ending }
import ./pig { Launch }
import ./report { Listing, Passage, Trip }
import ./rig {
  Line, LinePig, Stations, alarms, board_at, pass, today, trip, wait_until, whereabouts, with_watch,
}
import ./route { Route }
import ./samples { answered, north, sample_config, sample_launch, second, south, trips_report }
import ./watch { Watch }

with scenarios

with Peers = Stations.new()

const close_line = Line { chainages: [3_600, 3_900, 10_800], tripping: ["B"], meter_at: "a" }

fn take_a_down() {
  wait_until("08:58:00")
  set_peer("a", :status(503))
}

// A's station comes back, and lists P1's passage with this time.
fn bring_a_back(clock: Str, listed_time: Str) {
  wait_until(clock)
  Peers.list("A", ["\{\"pig\":\"P1\",\"at\":\"{listed_time}\"\}"])
  set_peer("a", :ok)
}

test "a pig gets its trip though its passage before that has no usable time, and is heard later" {
  listed_time = each("n/a", "2099-01-01T00:00:00Z")
  with_watch(close_line, watch => {
    take_a_down()
    trip("B", ["09:05:00"])
    bring_a_back("09:08:00", listed_time)

    board = board_at(watch, "09:20:00")
    expect whereabouts(board, "B") == (4_800.0, today("09:05:00"))
    expect alarms(board) is [alarm] and alarm.starts_with("FAULTY: Station A: ")
    expect not watch.stdout().contains("STUCK") and not watch.stdout().contains("STRAY TRIP")
  })
}

test "a pig that lodges after a passage with no usable time is still stuck" {
  with_watch(close_line, watch => {
    take_a_down()
    bring_a_back("09:08:00", "n/a")
    expect alarms(board_at(watch, "09:20:00")) == [
      "STUCK: P1 is between A (3,600 m) and B (3,900 m)",
      "FAULTY: Station A: a passage at A can't be read",
    ]
  })
}

test "a stray trip from before an untimed passage was heard may be the pig's" {
  with_watch(close_line, watch => {
    trip("B", ["08:50:00"])
    take_a_down()
    bring_a_back("09:08:00", "n/a")
    expect alarms(board_at(watch, "09:20:00")) == [
      "OVERDUE: P1 is past both windows, but may have tripped B",
      "FAULTY: Station A: a passage at A can't be read",
      "STRAY TRIP: B at 08:50:00",
    ]
  })
}

// The pig goes at a steady 0.75 m/s, so only its window by speed keeps it from being stuck.
test "a passage that's heard just before the next one doesn't make a slow pig seem fast" {
  pigs: List<LinePig> = [LinePig { planned_speed: 0.75 }]
  with_watch(Line { chainages: close_line.chainages, pigs }, watch => {
    take_a_down()
    bring_a_back("09:26:00", "n/a")
    pass("B", "09:26:40")
    pass("C", "12:00:00")
    expect watch.wait_for_exit(1m) == 0 and not watch.stdout().contains("STUCK")
  })
}

// ## Generated runs

// A is at 1,000 m, B at 3,000 m and C at 4,000 m, and the flow takes 1,000 s over each kilometer.
const kilometers = [0, 1, 3, 4]

table Speed | seconds_per_km: Int {
  with_flow | 1_000
  lagging   | 1_250
  crawling  | 2_000
}

// What a signaler lists for the pig.
type Entry = sound | trip | unreadable | future

// North hears nothing from the launch until this many tenths of the pig's run have gone by.
type Tenths = Int where 0 <= it <= 10

data Run {
  speed: Speed,
  is_speed_planned: Bool,
  entries: [Entry; 3],
  outage: Tenths,
  is_meter_south: Bool,
}

fn Run.passes_at(self, point: Size) -> Int { kilometers[point] * @speed.seconds_per_km }

fn Run.config(self) -> Config {
  planned_speed = if @is_speed_planned { 1_000_000 / @speed.seconds_per_km } else { 1_000 }
  var config = sample_config([Launch { ..sample_launch(), planned_speed }])
  var points = config.route.points
  for i, entry in @entries { points[i + 1].names_pigs = entry is not :trip }
  config.route = Route { ..config.route, points }
  for i in [north, south] {
    config.stations[i].has_meter = (i == south) == @is_meter_south
  }

  config
}

fn Run.answer(self, now: Int) -> Ending {
  var report = trips_report(now)
  for i, name in ["A", "B", "C"] {
    if @passes_at(i + 1) > now { continue }
    at = second(@passes_at(i + 1))
    report.signalers[name] = match @entries[i] {
      :sound => Listing { passages: [Passage { pig: "P1", at }] }
      :trip => Listing { trips: [Trip { listed_at: at, at }] }
      :unreadable => Listing { pigs_with_unreadable_time: ["P1"] }
      :future => Listing { passages: [Passage { pig: "P1", at: at + 24h }] }
    }
  }

  answered(report)
}

test "whenever a passage with no usable time is heard, a steady pig gets its trips and isn't stuck" (
  run: Run,
) {
  var watch = Watch.new(run.config(), second(0))
  for now in 0..=run.passes_at(3) + 100 by 50 {
    if now == 0 or now * 10 >= run.passes_at(3) * run.outage { watch.hear(north, run.answer(now)) }

    watch.hear(south, run.answer(now))

    // A pig that's slower than planned is rightly stuck before A, if A is heard to deny it.
    if run.is_speed_planned or watch.pigs[0].last > 0 {
      expect not standing_alarms(watch, second(now))
        .any(alarm => alarm is :stuck(_) | :stray_trip(_, _))
    }
  }

  for i, entry in run.entries {
    if entry is :sound | :trip {
      expect watch.pigs[0].sightings[i + 1] == :passed(second(run.passes_at(i + 1)), :timed)
    }
  }
}
