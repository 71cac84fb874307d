// These tests run the real main against pigs that ride the flow. Each begins at 08:00, and times
// are in seconds from then. The flow moves pigs at 1 m/s, past signalers at 100, 300 and 400 m.
import server/scenarios {
  FakeResponse, HostProcess, Peers, run_command, set_peer, start_command, wait,
}
import ./rig {
  Blank, Dip, Line, LinePig, Stations, expect_allowances_kept, latest_board, moment,
  north_and_south, positions, with_line,
}

with scenarios

with Peers = Stations.new()

fn short_line(pigs: List<LinePig> = [LinePig {}]) -> Line {
  Line {
    stations: north_and_south,
    meter_at: "north",
    sends_dates: false,
    chainages: [100, 300, 400],
    pigs,
    runs_pigs: true,
    log_interval_s: 5,
    scene_begins: "08:00:00",
  }
}

test "a pig is followed from the launcher to the receiver" {
  with_line(short_line(), () => {
    run = run_command("line.json --refresh 5s")
    expect run.exit_code == 0 and run.stderr == "" and not run.stdout.contains("ALARM")
    expect run.stdout.contains("P1: at 100 m, left A at 08:01:40")
    expect run.stdout.contains("P1: at 300 m, left B at 08:05:00")
    expect run.stdout.ends_with("P1: at 400 m, received by C at 08:06:40\n\n")

    shown = positions(run.stdout)
    expect shown.size > 80 and shown.is_sorted() and shown.any(meters => 190.0 < meters < 210.0)
    expect_allowances_kept()
  })
}

test "a lodged pig is declared stuck once both windows have lapsed, whatever the refresh" {
  with_line(short_line([LinePig { lodges_at: 150 }]), () => {
    watch = start_command("line.json --refresh 1h")
    wait(340s)
    expect not watch.stdout().contains("ALARM")

    wait(25s)
    expect latest_board(watch).ends_with("ALARM STUCK: P1 is between A (100 m) and B (300 m)")
    expect positions(watch.stdout()).max() == 300.0
  })
}

// The first to be launched is neither first nor last in the file.
const three_pigs: List<LinePig> = [
  LinePig { id: "P2", launch: 150 },
  LinePig {},
  LinePig { id: "P3", launch: 420 },
]

test "several pigs are each shown where they are, until the last is confirmed" {
  with_line(short_line(three_pigs), () => {
    watch = start_command("line.json --refresh 1s")
    for second in 50..800 by 50 {
      wait(moment(second) - Clock.now())
      for pig in three_pigs.filter(pig => 0 < second - pig.launch < 400) {
        // The estimate can be two polls and a reading behind, and is never ahead.
        shown = positions(latest_board(watch), pig.id)
        expect shown is [meters] and 0.0 <= F64(second - pig.launch) - meters < 30.0
      }
    }

    expect watch.wait_for_exit(2m) == 0 and not watch.stdout().contains("ALARM")
    expect latest_board(watch).count("received by C") == 3
    expect three_pigs.all(pig => positions(watch.stdout(), pig.id).is_sorted())
    expect_allowances_kept()
  })
}

test "only the pig that lodged is called stuck, and the watch stays on it" {
  with_line(short_line([LinePig {}, LinePig { id: "P2", launch: 60, lodges_at: 350 }]), () => {
    watch = start_command("line.json")
    wait(20m)
    expect latest_board(watch).contains("P1: at 400 m, received by C")
    expect latest_board(watch).ends_with("ALARM STUCK: P2 is between B (300 m) and C (400 m)")
    expect not watch.stdout().contains("STUCK: P1") and watch.wait_for_exit(1m) is none
  })
}

// This pig is slower than planned, so only its window by flow keeps it from being called stuck.
test "a meter's total that dips and comes back neither moves a pig on nor makes it stuck" {
  Peers.set_dip(Dip { from: 20, to: each(25, 45), cubic_meters: each(30, 7_000) })
  with_line(short_line([LinePig { planned_speed: 2.0 }]), () => {
    watch = start_command("line.json --refresh 1s")
    wait(62s)
    expect positions(watch.stdout()).last() == 60.0
    expect watch.wait_for_exit(10m) == 0 and not watch.stdout().contains("STUCK")
  })
}

test "a meter's total that leaps faster than the pipe could flow doesn't make a pig stuck" {
  spike = Dip { from: 20, to: each(25, 9_999), cubic_meters: each(-1_000, -4_000_000) }
  Peers.set_dip(each(spike, Dip { from: 0, to: 5, cubic_meters: 7_000 }))
  with_line(short_line([LinePig { planned_speed: 2.0 }]), () => {
    watch = start_command("line.json --refresh 1s")
    wait(62s)
    expect positions(watch.stdout()).last() is some(meters) and 49.0 < meters <= 60.0
    expect watch.wait_for_exit(10m) == 0 and not watch.stdout().contains("STUCK")
  })
}

test "a lodged pig is still found after the meter is reset" {
  Peers.set_dip(Dip { from: 160, to: 9_999, cubic_meters: 7_030 })
  with_line(short_line([LinePig { lodges_at: 150 }]), () => {
    watch = start_command("line.json")
    wait(380s)
    expect latest_board(watch).ends_with("ALARM STUCK: P1 is between A (100 m) and B (300 m)")
  })
}

test "a lodged pig is still found after a stretch of the meter's log that has no totals" {
  Peers.limit_readings(10)
  Peers.set_blank(Blank { from: 20, to: 90, logged: each("-1", "null", `"offline"`) })
  with_line(short_line([LinePig { lodges_at: 150 }]), () => {
    watch = start_command("line.json")
    wait(380s)
    expect watch.stdout().contains("ALARM FAULTY: North")
    expect latest_board(watch).ends_with("ALARM STUCK: P1 is between A (100 m) and B (300 m)")
  })
}

test "a station that's down raises its own alarm, and the pig is found when it's back" {
  with_line(short_line(), () => {
    watch = start_command("line.json")
    wait(200s)
    set_peer("south", each(:down, :stall, :drop, :status(500)))
    wait(20m)
    expect latest_board(watch).contains("P1: at 300 m, left A")
    expect latest_board(watch).contains("ALARM UNREACHABLE: South")

    set_peer("south", :ok)
    expect watch.wait_for_exit(1m) == 0
    expect not watch.stdout().contains("STUCK") and not latest_board(watch).contains("ALARM")
  })
}

test "a window that lapses between polls raises its alarm within a second" {
  with_line(short_line(), () => {
    for peer in ["north", "south"] { set_peer(peer, :down) }
    wait(5s)  // The polls are then at 113 s and 125 s.
    watch = start_command("line.json --refresh 1h")
    wait(114s)
    expect not watch.stdout().contains("OVERDUE")

    wait(2.05s)
    expect latest_board(watch).contains("ALARM OVERDUE: P1 is late by speed")
  })
}

test "a restarted watch catches up, and restarts don't use up the allowance" {
  with_line(short_line(), () => {
    for seconds in [150, 1, 1, 1, 1, 1, 13, 13, 13] {
      earlier = start_command("line.json")
      wait(1s * seconds)
      earlier.signal(:kill)
    }

    watch = start_command("line.json --refresh 1s")
    wait(30s)
    expect positions(watch.stdout()).last() is some(meters) and 210.0 < meters < 224.0
    expect not watch.stdout().contains("STUCK")
    expect_allowances_kept()
  })
}

test "a restart doesn't make a pig stuck at a signaler that missed it, whoever answers first" {
  with_line(short_line([LinePig { missed_at: ["A"] }]), () => {
    wait(310s)
    set_peer(each("north", "south"), :down)
    watch = start_command("line.json")
    wait(40s)
    for station in ["north", "south"] { set_peer(station, :ok, optional: true) }
    expect watch.wait_for_exit(2m) == 0 and not watch.stdout().contains("STUCK")
    expect latest_board(watch).ends_with("not reported by A")
  })
}

test "a dead station farther on than the pig could be doesn't hold up a stuck pig's alarm" {
  with_line(short_line([LinePig { lodges_at: 50 }]), () => {
    set_peer("south", :down)
    watch = start_command("line.json")
    for length in [150s, 1h] {
      wait(length)
      expect latest_board(watch).contains("ALARM STUCK: P1 is between the launcher (0 m) and A")
    }
  })
}

test "after a restart, a lodged pig is called stuck once the stations ahead have answered" {
  with_line(short_line([LinePig { lodges_at: 50 }]), () => {
    wait(10m)
    set_peer("south", :down)
    watch = start_command("line.json")
    wait(1m)
    expect latest_board(watch).contains("OVERDUE: P1 is past both windows, but may have passed")

    set_peer("south", :ok)
    wait(15s)
    expect latest_board(watch).ends_with("STUCK: P1 is between the launcher (0 m) and A (100 m)")
  })
}

test "whatever fails, a moving pig is never called stuck, and never goes backward" {
  with_line(short_line([LinePig {}, LinePig { id: "P2", launch: 30 }]), () => {
    watch = start_command("line.json")
    wait(80s)
    simulate(() => wait(60s))
    _ = watch.wait_for_exit(30m)
    expect not watch.stdout().contains("STUCK") and positions(watch.stdout()).is_sorted()
    expect positions(watch.stdout(), "P2").is_sorted()
    expect run_command("line.json").stdout.contains("received by C")
  })
}

test "a board that can't be printed ends with 3" {
  with_line(short_line(), () => {
    watch = start_command("line.json")
    watch.close_output()
    expect watch.wait_for_exit(1m) == 3
  })
}

// ## Generated runs

type LaunchTime = Int where 0 <= it <= 120
type Length = Int where 1 <= it <= 90
type PlannedSpeed = Int where 1 <= it <= 3
type Chainage = Int where 0 <= it < 400
type Peer = north | south
type Mishap = calm | restart | down(Peer) | stall(Peer) | back(Peer)
type Story = List<(Mishap, Length)> where it.size <= 8

// A pig that's planned to go faster than 1 m/s is late by speed, though it keeps up with the flow.
data Plan { launch: LaunchTime, planned_speed: PlannedSpeed, lodges_at: Chainage? }
type Plans = List<Plan> where 1 <= it.size <= 3

// Returns the points on each side of where a pig has lodged.
table segment_at(chainage: Chainage) -> Str {
  0..=99    => "the launcher (0 m) and A (100 m)"
  100..=299 => "A (100 m) and B (300 m)"
  else      => "B (300 m) and C (400 m)"
}

// Returns each run of the watch. Once the story is over, the stations are all back.
fn run_through(story: Story) -> List<HostProcess> {
  var runs: List<HostProcess> = [start_command("line.json")]
  for (mishap, length) in story {
    match mishap {
      :calm => {}
      :restart => {
        runs[runs.size - 1].signal(:kill)
        runs.push(start_command("line.json"))
      }
      :down(peer) => set_peer(peer.name, :down, optional: true)
      :stall(peer) => set_peer(peer.name, :stall, optional: true)
      :back(peer) => set_peer(peer.name, :ok, optional: true)
    }

    wait(1s * length)
  }

  for peer in Peer.all { set_peer(peer.name, :ok, optional: true) }
  runs
}

test "through outages, restarts and a dip, each lodged pig is found, and no other is called stuck" (
  plans: Plans,
  story: Story,
  dip_begins: Chainage,
  dip_length: Length,
  is_dip_deep: Bool,
) {
  set_time_limit(120s)
  pigs = List.filled_by(plans.size, i => {
    Plan { launch, planned_speed, lodges_at } = plans[i]
    LinePig { id: "P{i}", launch, planned_speed: F64(planned_speed), lodges_at }
  })

  // The dip comes after the log begins. Otherwise it's just a total that leaps up, and README.md's
  // limits say that a small leap is believed.
  from = (plans.map(plan => plan.launch).min() else panic("there's a pig")) + 1 + dip_begins
  Peers.set_dip(Dip {
    from,
    to: from + dip_length,
    cubic_meters: if is_dip_deep { 7_000 } else { 30 },
  })

  with_line(short_line(pigs), () => {
    runs = run_through(story)
    exit_code = runs[runs.size - 1].wait_for_exit(12m)
    expect exit_code == if plans.all(plan => plan.lodges_at is none) { 0 } else { none }

    board = latest_board(runs[runs.size - 1])
    for i, plan in plans {
      expect runs.all(run => positions(run.stdout(), "P{i}").is_sorted())
      if plan.lodges_at is some(chainage) {
        alarm = "STUCK: P{i} is between {segment_at(chainage)}"
        expect board.contains(alarm)
        expect runs.all(run => run.stdout().count("STUCK: P{i}") == run.stdout().count(alarm))
      } else {
        expect board.contains("P{i}: at 400 m, received by C")
        expect runs.all(run => not run.stdout().contains("STUCK: P{i}"))
      }
    }

    expect_allowances_kept()
  })
}

// A pig that follows more closely is taken for a repeat of the one ahead.
type Headway = Int where 31 <= it <= 120
type Headways = List<Headway> where it.size <= 2

fn chosen_signalers(is_chosen: [Bool; 3]) -> List<Text> {
  [0, 1, 2].filter(i => is_chosen[i]).map(i => "{["A", "B", "C"][i]}")
}

// Only the last pig may lodge, since the pigs behind one can't get by it.
test "through outages and restarts, each pig gets its own trips, and only a lodged one is stuck" (
  headways: Headways,
  lodges_at: Chainage?,
  is_tripping: [Bool; 3],
  story: Story,
) {
  set_time_limit(120s)
  var pigs: List<LinePig> = [LinePig { id: "P0" }]
  for i, headway in headways {
    pigs.push(LinePig { id: "P{i + 1}", launch: pigs[i].launch + headway })
  }

  pigs[headways.size].lodges_at = lodges_at
  with_line(Line { ..short_line(pigs), tripping: chosen_signalers(is_tripping) }, () => {
    runs = run_through(story)
    expect runs[runs.size - 1].wait_for_exit(14m) == if lodges_at is none { 0 } else { none }
    expect runs.all(run => not run.stdout().contains("STRAY"))

    board = latest_board(runs[runs.size - 1])
    for pig in pigs {
      expect runs.all(run => positions(run.stdout(), pig.id).is_sorted())
      if pig.lodges_at is some(chainage) {
        expect board.ends_with("STUCK: {pig.id} is between {segment_at(chainage)}")
      } else {
        received_at = "{moment(pig.launch + 400)}"[11..19]
        expect board.contains("{pig.id}: at 400 m, received by C at {received_at}")
        expect runs.all(run => not run.stdout().contains("STUCK: {pig.id}"))
      }
    }
  })
}

// Which of a station's addresses work.
table Links   | is_usual_up: Bool | is_backup_up: Bool {
  both        | true              | true
  only_usual  | true              | false
  only_backup | false             | true
  neither     | false             | false
}

type Weather = List<(Links, Links, Length)> where it.size <= 6

fn set_links(north: Links, south: Links) {
  Peers.clear_overrides()
  for (station, links) in [("north"[..], north), ("south", south)] {
    if not links.is_usual_up { Peers.override(station, FakeResponse { status: 503 }) }
    if not links.is_backup_up {
      Peers.override("{station}-backup", FakeResponse { status: 503 })
    }
  }
}

test "whichever addresses work, each passage, trip and reading counts once, and the board says so" (
  weather: Weather,
  headway: Headway,
  is_tripping: [Bool; 3],
) {
  set_time_limit(120s)
  pigs: List<LinePig> = [LinePig {}, LinePig { id: "P2", launch: headway, lodges_at: 350 }]
  line = Line { ..short_line(pigs), has_backups: true, tripping: chosen_signalers(is_tripping) }
  with_line(line, () => {
    watch = start_command("line.json --refresh 5s")
    for (north, south, length) in weather {
      set_links(north, south)
      wait(1s * length)

      // Three turns are enough to end a poll that's under way, and to make a whole new one.
      if length <= 37 { continue }
      board = latest_board(watch)
      for (name, links) in [("North"[..], north), ("South", south)] {
        expect board.contains("ALARM UNREACHABLE: {name}") == (links is :neither)
        expect board.contains("{name} is on its backup link") == (links is :only_backup)
      }

      // Flow that counted twice would put a pig ahead of where it is.
      for pig in pigs {
        traveled = (Clock.now() - moment(pig.launch)).float_seconds()
        expect positions(board, pig.id).all(meters => meters <= traveled)
      }
    }

    set_links(:only_backup, :only_backup)
    wait(10m)
    board = latest_board(watch)
    expect board.contains("P1: at 400 m, received by C at 08:06:40\nP2: ")
    expect board.contains("P2: at 400 m, left B at {"{moment(headway + 300)}"[11..19]}")
    expect board.ends_with("backup link\nALARM STUCK: P2 is between B (300 m) and C (400 m)")

    output = watch.stdout()
    expect not output.contains("STUCK: P1") and not output.contains("STRAY")
    expect output.count("STUCK") == output.count("STUCK: P2 is between B")
    expect pigs.all(pig => positions(output, pig.id).is_sorted())
    expect_allowances_kept()
  })
}
