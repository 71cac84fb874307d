// These tests run the real main against a simulated pipeline. Each begins at 09:00, and times are
// in seconds from then. The flow moves pigs at 1 m/s, past signalers at 100, 300 and 400 m.
import time
import server/scenarios {
  CommandResult, FakeResponse, HostProcess, PeerRequest, Peers, peer_address, run_command, set_peer,
  start_command, wait,
}

with scenarios

// ## The pipeline

const allowed_requests = 5  // Each station allows this many in any `allowance_period`.
const allowance_period = 50s

fn moment(second: Int) -> Moment {
  (time.parse("2027-03-01T09:00:00Z") else panic("that's a time")) + 1s * second
}

data RealPig {
  id: Text = "P1",
  launch: Int = 0,
  planned_speed: Int = 1,
  lodges_at: Int = 1_000,     // the chainage in meters beyond which the pig doesn't go
  missed_at: List<Int> = [],  // the chainages of the signalers that don't notice it
}

// From the time `from` until the time `to`, the meter's total is too low by `cubic_meters`.
data Dip { from: Int, to: Int, cubic_meters: Int }

// From the time `from` until the time `to`, the meter logs this JSON in place of its total.
data Blank { from: Int, to: Int, logged: Text }

shared type Pipeline {
  pigs: List<RealPig> = [RealPig {}],
  dip: Dip? = none,
  blank: Blank? = none,
  readings_per_answer: Size = 100_000,
  tripping: List<Int> = [],  // the chainages of the signalers that only trip, twice for each pig
  has_backups: Bool = false,
  failing: Set<Text> = Set(),                 // the addresses that answer with status 503
  arrivals: Map<Text, List<Moment>> = Map(),  // by station, at either of its addresses
}

fn Pipeline.set_failing(edit self, take addresses: Set<Text>) { @failing = addresses }

fn Pipeline.set_pigs(edit self, take pigs: List<RealPig>) { @pigs = pigs }

fn Pipeline.set_tripping(edit self, take chainages: List<Int>) { @tripping = chainages }

fn Pipeline.set_dip(edit self, dip: Dip) { @dip = dip }

fn Pipeline.set_blank(edit self, take blank: Blank) { @blank = blank }

fn Pipeline.passages(self, chainage: Int, now: Moment) -> Text {
  var passages = List<Text>()
  for pig in @pigs {
    at = moment(pig.launch + chainage)
    if chainage > pig.lodges_at or pig.missed_at.has(chainage) or at > now { continue }
    if @tripping.has(chainage) {
      passages.append(
        [at, at + 4s].filter(trip => trip <= now).map(trip => "\{\"at\":\"{trip}\"\}")
      )
    } else {
      passages.push("\{\"pig\":\"{pig.id}\",\"at\":\"{at}\"\}")
    }
  }

  "[{passages.join(",")}]"
}

// The meter logs every 5 s. Each meter of a 500 mm bore holds 0.19635 cubic meters.
fn Pipeline.meter_log(self, since: Moment, now: Moment) -> Text {
  var totals = List<Text>()
  first = (min(since, now) - moment(0)).seconds() / 5 * 5
  for second in first..=(now - moment(0)).seconds() by 5 {
    shortfall = if @dip is some(dip) and dip.from <= second < dip.to { dip.cubic_meters } else { 0 }
    total = F64(7_000 - shortfall) + 0.19635 * F64(second)
    logged = if @blank is some(blank) and blank.from <= second < blank.to {
      blank.logged
    } else {
      "{total}"
    }

    totals.push("\{\"at\":\"{moment(second)}\",\"total_m3\":{logged}\}")
  }

  "[{totals.first_items(@readings_per_answer).join(",")}]"
}

Pipeline is Peers {
  fn respond(edit self, request: PeerRequest) -> FakeResponse {
    expect request.route == ["GET", "status"]
    station = request.peer.trim_suffix("-backup")
    @arrivals.get_or_insert(station, []).push(request.at)
    if @failing.has(request.peer) { return FakeResponse { status: 503 } }
    if station == "south" {
      (b, c) = (@passages(300, request.at), @passages(400, request.at))
      return FakeResponse { body: "\{\"signalers\":\{\"B\":{b},\"C\":{c}\}\}" }
    }

    since = time.parse(request.query.get("meter_since") else "") else panic("it's asked for")
    (a, meter) = (@passages(100, request.at), @meter_log(since, request.at))
    FakeResponse { body: "\{\"signalers\":\{\"A\":{a}\},\"meter\":{meter}\}" }
  }
}

with Peers = Pipeline {}

fn expect_allowances_kept() {
  expect Peers.arrivals.size == 2
  for _, times in Peers.arrivals {
    for i in allowed_requests..times.size {
      expect times[i] - times[i - allowed_requests] > allowance_period
    }
  }
}

// ## Running the watch

fn signaler_entry(name: Str, chainage: Int) -> Text {
  kind = if Peers.tripping.has(chainage) { `, "names_pigs": false` } else { "" }
  "\{\"name\": \"{name}\", \"chainage_m\": {chainage}{kind}\}"
}

fn address_entries(station: Str) -> Text {
  url = "\"url\": \"{peer_address(station)}\""
  if not Peers.has_backups { return url }
  "{url}, \"backup_url\": \"{peer_address("{station}-backup")}\""
}

fn with_line(scene: fn()) {
  allowance = "\{\"requests\":{allowed_requests},\"per_seconds\":{allowance_period.seconds()}\}"
  pigs = Peers.pigs.map(pig => {
    speed = "\"planned_speed_m_s\": {pig.planned_speed}"
    "\{\"id\": \"{pig.id}\", \"launched_at\": \"{moment(pig.launch)}\", {speed}\}"
  })

  line = """
    \{"bore_mm": 500,
     "stations": [
       \{"name": "North", {address_entries("north")}, "allowance": {allowance},
        "has_meter": true, "signalers": [{signaler_entry("A", 100)}]\},
       \{"name": "South", {address_entries("south")}, "allowance": {allowance},
        "signalers": [{signaler_entry("B", 300)}, {signaler_entry("C", 400)}]\}],
     "pigs": [{pigs.join(", ")}]\}
    """
  scenarios.run(main, autostart: false, files: [("line.json", line), ("empty.json", "\{\}")], scene)
}

fn latest_board(watch: HostProcess) -> Text {
  output = watch.stdout()
  output.trim().split_text("\n\n").last() else panic("a board has been printed")
}

// Returns each position that was shown, in meters.
fn positions(output: Str, pig: Str = "P1") -> List<F64> {
  output.lines().filter_map(line => (try line.strip_prefix("{pig}: at ")).cut(' ').0.to_float())
}

// ## Tests

test "a pig is followed from the launcher to the receiver" {
  with_line(() => {
    run = run_command("line.json --refresh 5s")
    expect run.exit_code == 0 and run.stderr == "" and not run.stdout.contains("ALARM")
    expect run.stdout.contains("P1: at 100 m, left A at 09:01:40")
    expect run.stdout.contains("P1: at 300 m, left B at 09:05:00")
    expect run.stdout.ends_with("P1: at 400 m, received by C at 09:06:40\n\n")

    shown = positions(run.stdout)
    expect shown.size > 80 and shown.is_sorted() and shown.any(meters => 190.0 < meters < 210.0)
    expect_allowances_kept()
  })
}

test "a lodged pig is declared stuck once both windows have lapsed, whatever the refresh"
    with Peers = Pipeline { pigs: [RealPig { lodges_at: 150 }] } {
  with_line(() => {
    watch = start_command("line.json --refresh 1h")
    wait(340s)
    expect not watch.stdout().contains("ALARM")

    wait(25s)
    expect latest_board(watch).ends_with("ALARM STUCK: P1 is between A (100 m) and B (300 m)")
    expect positions(watch.stdout()).max() == 300.0
  })
}

// The first to be launched is neither first nor last in the file.
const three_pigs: List<RealPig> = [
  RealPig { id: "P2", launch: 150 },
  RealPig {},
  RealPig { id: "P3", launch: 420 },
]

test "several pigs are each shown where they are, until the last is received"
    with Peers = Pipeline { pigs: three_pigs } {
  with_line(() => {
    watch = start_command("line.json --refresh 1s")
    for second in 50..800 by 50 {
      wait(moment(second) - Clock.now())
      for pig in three_pigs.filter(pig => 0 < second - pig.launch < 400) {
        // The estimate can be two polls and a reading behind, and is never ahead.
        shown = positions(latest_board(watch), pig.id)
        expect shown is [meters] and 0.0 <= F64(second - pig.launch) - meters < 30.0
      }
    }

    expect watch.wait_for_exit(2m) == 0 and not watch.stdout().contains("ALARM")
    expect latest_board(watch).count("received by C") == 3
    expect three_pigs.all(pig => positions(watch.stdout(), pig.id).is_sorted())
    expect_allowances_kept()
  })
}

test "only the pig that lodged is called stuck, and the watch stays on it"
    with Peers = Pipeline { pigs: [RealPig {}, RealPig { id: "P2", launch: 60, lodges_at: 350 }] } {
  with_line(() => {
    watch = start_command("line.json")
    wait(20m)
    expect latest_board(watch).contains("P1: at 400 m, received by C")
    expect latest_board(watch).ends_with("ALARM STUCK: P2 is between B (300 m) and C (400 m)")
    expect not watch.stdout().contains("STUCK: P1") and watch.wait_for_exit(1m) is none
  })
}

// This pig is slower than planned, so only its window by flow keeps it from being called stuck.
test "a meter's total that dips and comes back neither moves a pig on nor makes it stuck"
    with Peers = Pipeline { pigs: [RealPig { planned_speed: 2 }] } {
  Peers.set_dip(Dip { from: 20, to: each(25, 45), cubic_meters: each(30, 7_000) })
  with_line(() => {
    watch = start_command("line.json --refresh 1s")
    wait(62s)
    expect positions(watch.stdout()).last() == 60.0
    expect watch.wait_for_exit(10m) == 0 and not watch.stdout().contains("STUCK")
  })
}

test "a meter's total that leaps faster than the pipe could flow doesn't make a pig stuck"
    with Peers = Pipeline { pigs: [RealPig { planned_speed: 2 }] } {
  spike = Dip { from: 20, to: each(25, 9_999), cubic_meters: each(-1_000, -4_000_000) }
  Peers.set_dip(each(spike, Dip { from: 0, to: 5, cubic_meters: 7_000 }))
  with_line(() => {
    watch = start_command("line.json --refresh 1s")
    wait(62s)
    expect positions(watch.stdout()).last() is some(meters) and 49.0 < meters <= 60.0
    expect watch.wait_for_exit(10m) == 0 and not watch.stdout().contains("STUCK")
  })
}

test "a lodged pig is still found after the meter is reset"
    with Peers = Pipeline { pigs: [RealPig { lodges_at: 150 }] } {
  Peers.set_dip(Dip { from: 160, to: 9_999, cubic_meters: 7_030 })
  with_line(() => {
    watch = start_command("line.json")
    wait(380s)
    expect latest_board(watch).ends_with("ALARM STUCK: P1 is between A (100 m) and B (300 m)")
  })
}

test "a lodged pig is still found after a stretch of the meter's log that has no totals"
    with Peers = Pipeline { pigs: [RealPig { lodges_at: 150 }], readings_per_answer: 10 } {
  Peers.set_blank(Blank { from: 20, to: 90, logged: each("-1", "null", `"offline"`) })
  with_line(() => {
    watch = start_command("line.json")
    wait(380s)
    expect watch.stdout().contains("ALARM FAULTY: North")
    expect latest_board(watch).ends_with("ALARM STUCK: P1 is between A (100 m) and B (300 m)")
  })
}

test "a station that's down raises its own alarm, and the pig is found when it's back" {
  with_line(() => {
    watch = start_command("line.json")
    wait(200s)
    set_peer("south", each(:down, :stall, :drop, :status(500)))
    wait(20m)
    expect latest_board(watch).contains("P1: at 300 m, left A")
    expect latest_board(watch).contains("ALARM UNREACHABLE: South")

    set_peer("south", :ok)
    expect watch.wait_for_exit(1m) == 0
    expect not watch.stdout().contains("STUCK") and not latest_board(watch).contains("ALARM")
  })
}

test "a window that lapses between polls raises its alarm within a second" {
  with_line(() => {
    for peer in ["north", "south"] { set_peer(peer, :down) }
    wait(5s)  // The polls are then at 113 s and 125 s.
    watch = start_command("line.json --refresh 1h")
    wait(114s)
    expect not watch.stdout().contains("OVERDUE")

    wait(2.05s)
    expect latest_board(watch).contains("ALARM OVERDUE: P1 is late by speed")
  })
}

test "a restarted watch catches up, and restarts don't use up the allowance" {
  with_line(() => {
    for seconds in [150, 1, 1, 1, 1, 1, 13, 13, 13] {
      earlier = start_command("line.json")
      wait(1s * seconds)
      earlier.signal(:kill)
    }

    watch = start_command("line.json --refresh 1s")
    wait(30s)
    expect positions(watch.stdout()).last() is some(meters) and 210.0 < meters < 224.0
    expect not watch.stdout().contains("STUCK")
    expect_allowances_kept()
  })
}

test "a restart doesn't make a pig stuck at a signaler that missed it, whoever answers first"
    with Peers = Pipeline { pigs: [RealPig { missed_at: [100] }] } {
  with_line(() => {
    wait(310s)
    set_peer(each("north", "south"), :down)
    watch = start_command("line.json")
    wait(40s)
    for station in ["north", "south"] { set_peer(station, :ok, optional: true) }
    expect watch.wait_for_exit(2m) == 0 and not watch.stdout().contains("STUCK")
    expect latest_board(watch).ends_with("not reported by A")
  })
}

test "a dead station farther on than the pig could be doesn't hold up a stuck pig's alarm"
    with Peers = Pipeline { pigs: [RealPig { lodges_at: 50 }] } {
  with_line(() => {
    set_peer("south", :down)
    watch = start_command("line.json")
    for length in [150s, 1h] {
      wait(length)
      expect latest_board(watch).contains("ALARM STUCK: P1 is between the launcher (0 m) and A")
    }
  })
}

test "after a restart, a lodged pig is called stuck once the stations ahead have answered"
    with Peers = Pipeline { pigs: [RealPig { lodges_at: 50 }] } {
  with_line(() => {
    wait(10m)
    set_peer("south", :down)
    watch = start_command("line.json")
    wait(1m)
    expect latest_board(watch).contains("OVERDUE: P1 is past both windows, but may have passed")

    set_peer("south", :ok)
    wait(15s)
    expect latest_board(watch).ends_with("STUCK: P1 is between the launcher (0 m) and A (100 m)")
  })
}

test "whatever fails, a moving pig is never called stuck, and never goes backward"
    with Peers = Pipeline { pigs: [RealPig {}, RealPig { id: "P2", launch: 30 }] } {
  with_line(() => {
    watch = start_command("line.json")
    wait(80s)
    simulate(() => wait(60s))
    _ = watch.wait_for_exit(30m)
    expect not watch.stdout().contains("STUCK") and positions(watch.stdout()).is_sorted()
    expect positions(watch.stdout(), "P2").is_sorted()
    expect run_command("line.json").stdout.contains("received by C")
  })
}

test "a bad command line or file ends with 2" {
  with_line(() => {
    expect run_command("").exit_code == 2
    expect run_command("line.json --refresh 0s").stderr.contains("must be at least 1s")
    expect run_command("missing.json").exit_code == 2
    expect run_command("empty.json")
      == CommandResult { exit_code: 2, stderr: "pigwatch: \"empty.json\":1: bore_mm is needed\n" }
  })
}

test "a board that can't be printed ends with 3" {
  with_line(() => {
    watch = start_command("line.json")
    watch.close_output()
    expect watch.wait_for_exit(1m) == 3
  })
}

// ## Generated runs

type LaunchTime = Int where 0 <= it <= 120
type Length = Int where 1 <= it <= 90
type PlannedSpeed = Int where 1 <= it <= 3
type Chainage = Int where 0 <= it < 400
type Peer = north | south
type Mishap = calm | restart | down(Peer) | stall(Peer) | back(Peer)
type Story = List<(Mishap, Length)> where it.size <= 8

// A pig that's planned to go faster than 1 m/s is late by speed, though it keeps up with the flow.
data Plan { launch: LaunchTime, planned_speed: PlannedSpeed, lodges_at: Chainage? }
type Plans = List<Plan> where 1 <= it.size <= 3

// Returns the points on each side of where a pig has lodged.
table segment_at(chainage: Chainage) -> Str {
  0..=99    => "the launcher (0 m) and A (100 m)"
  100..=299 => "A (100 m) and B (300 m)"
  else      => "B (300 m) and C (400 m)"
}

// Returns each run of the watch. Once the story is over, the stations are all back.
fn run_through(story: Story) -> List<HostProcess> {
  var runs: List<HostProcess> = [start_command("line.json")]
  for (mishap, length) in story {
    match mishap {
      :calm => {}
      :restart => {
        runs[runs.size - 1].signal(:kill)
        runs.push(start_command("line.json"))
      }
      :down(peer) => set_peer(peer.name, :down, optional: true)
      :stall(peer) => set_peer(peer.name, :stall, optional: true)
      :back(peer) => set_peer(peer.name, :ok, optional: true)
    }

    wait(1s * length)
  }

  for peer in Peer.all { set_peer(peer.name, :ok, optional: true) }
  runs
}

test "through outages, restarts and a dip, each lodged pig is found, and no other is called stuck" (
  plans: Plans,
  story: Story,
  dip_begins: Chainage,
  dip_length: Length,
  is_dip_deep: Bool,
) {
  set_time_limit(120s)
  Peers.set_pigs(List.filled_by(plans.size, i => {
    Plan { launch, planned_speed, lodges_at } = plans[i]
    RealPig { id: "P{i}", launch, planned_speed, lodges_at: lodges_at else 1_000 }
  }))

  // A log that begins in a dip looks like a total that leaps up, which is open in NOTES.md.
  from = (plans.map(plan => plan.launch).min() else panic("there's a pig")) + 1 + dip_begins
  Peers.set_dip(Dip {
    from,
    to: from + dip_length,
    cubic_meters: if is_dip_deep { 7_000 } else { 30 },
  })

  with_line(() => {
    runs = run_through(story)
    exit_code = runs[runs.size - 1].wait_for_exit(12m)
    expect exit_code == if plans.all(plan => plan.lodges_at is none) { 0 } else { none }

    board = latest_board(runs[runs.size - 1])
    for i, plan in plans {
      expect runs.all(run => positions(run.stdout(), "P{i}").is_sorted())
      if plan.lodges_at is some(chainage) {
        alarm = "STUCK: P{i} is between {segment_at(chainage)}"
        expect board.contains(alarm)
        expect runs.all(run => run.stdout().count("STUCK: P{i}") == run.stdout().count(alarm))
      } else {
        expect board.contains("P{i}: at 400 m, received by C")
        expect runs.all(run => not run.stdout().contains("STUCK: P{i}"))
      }
    }

    expect_allowances_kept()
  })
}

// A pig that follows more closely is taken for a repeat of the one ahead.
type Headway = Int where 31 <= it <= 120
type Headways = List<Headway> where it.size <= 2

// Only the last pig may lodge, since the pigs behind one can't get by it.
test "through outages and restarts, each pig gets its own trips, and only a lodged one is stuck" (
  headways: Headways,
  lodges_at: Chainage?,
  is_tripping: [Bool; 3],
  story: Story,
) {
  set_time_limit(120s)
  var pigs: List<RealPig> = [RealPig { id: "P0" }]
  for i, headway in headways {
    pigs.push(RealPig { id: "P{i + 1}", launch: pigs[i].launch + headway })
  }

  pigs[headways.size].lodges_at = lodges_at else 1_000
  Peers.set_pigs(pigs)
  Peers.set_tripping([0, 1, 2].filter(i => is_tripping[i]).map(i => [100, 300, 400][i]))
  with_line(() => {
    runs = run_through(story)
    expect runs[runs.size - 1].wait_for_exit(14m) == if lodges_at is none { 0 } else { none }
    expect runs.all(run => not run.stdout().contains("STRAY"))

    board = latest_board(runs[runs.size - 1])
    for pig in pigs {
      expect runs.all(run => positions(run.stdout(), pig.id).is_sorted())
      if Chainage.of(pig.lodges_at) is some(chainage) {
        expect board.ends_with("STUCK: {pig.id} is between {segment_at(chainage)}")
      } else {
        received_at = "{moment(pig.launch + 400)}"[11..19]
        expect board.contains("{pig.id}: at 400 m, received by C at {received_at}")
        expect runs.all(run => not run.stdout().contains("STUCK: {pig.id}"))
      }
    }
  })
}

// Which of a station's addresses work.
table Links   | is_usual_up: Bool | is_backup_up: Bool {
  both        | true              | true
  only_usual  | true              | false
  only_backup | false             | true
  neither     | false             | false
}

type Weather = List<(Links, Links, Length)> where it.size <= 6

fn set_links(north: Links, south: Links) {
  var failing = Set<Text>()
  for (station, links) in [("north"[..], north), ("south", south)] {
    if not links.is_usual_up { failing.add(station) }
    if not links.is_backup_up { failing.add("{station}-backup") }
  }

  Peers.set_failing(failing)
}

test "whichever addresses work, each passage, trip and reading counts once, and the board says so" (
  weather: Weather,
  headway: Headway,
  is_tripping: [Bool; 3],
) with Peers = Pipeline { has_backups: true } {
  set_time_limit(120s)
  pigs: List<RealPig> = [RealPig {}, RealPig { id: "P2", launch: headway, lodges_at: 350 }]
  Peers.set_pigs(pigs)
  Peers.set_tripping([0, 1, 2].filter(i => is_tripping[i]).map(i => [100, 300, 400][i]))
  with_line(() => {
    watch = start_command("line.json --refresh 5s")
    for (north, south, length) in weather {
      set_links(north, south)
      wait(1s * length)

      // Three turns are enough to end a poll that's under way, and to make a whole new one.
      if length <= 37 { continue }
      board = latest_board(watch)
      for (name, links) in [("North"[..], north), ("South", south)] {
        expect board.contains("ALARM UNREACHABLE: {name}") == (links is :neither)
        expect board.contains("{name} is on its backup link") == (links is :only_backup)
      }

      // Flow that counted twice would put a pig ahead of where it is.
      for pig in pigs {
        traveled = (Clock.now() - moment(pig.launch)).float_seconds()
        expect positions(board, pig.id).all(meters => meters <= traveled)
      }
    }

    set_links(:only_backup, :only_backup)
    wait(10m)
    board = latest_board(watch)
    expect board.contains("P1: at 400 m, received by C at 09:06:40\nP2: ")
    expect board.contains("P2: at 400 m, left B at {"{moment(headway + 300)}"[11..19]}")
    expect board.ends_with("backup link\nALARM STUCK: P2 is between B (300 m) and C (400 m)")

    output = watch.stdout()
    expect not output.contains("STUCK: P1") and not output.contains("STRAY")
    expect output.count("STUCK") == output.count("STUCK: P2 is between B")
    expect pigs.all(pig => positions(output, pig.id).is_sorted())
    expect_allowances_kept()
  })
}
