// These tests run the real main against stations that each have a backup address. North has the
// meter and A at 3,600 m, and South has B at 7,200 m and C at 10,800 m. P1 is launched at 08:00,
// and the flow moves pigs at 1 m/s.
import time
import server/scenarios {
  FakeResponse, HostProcess, PeerRequest, Peers, move_clock, peer_address, set_peer, start_command,
}
import ./main
import ./rig { alarms, board_at, meter_log, today, wait_until, whereabouts }

with scenarios

// The addresses are north, north-backup, south and south-backup. Both of a station's give the same
// answer, unless one is in `garbled`.
shared type Loggers {
  entries: Map<Text, List<Text>> = Map(),
  garbled: Set<Text> = Set(),
  requests: List<PeerRequest> = [],
}

fn Loggers.list(edit self, signaler: Str, take entry: Text) {
  @entries.get_or_insert(signaler, []).push(entry)
}

fn Loggers.clear(edit self, signaler: Str) { @entries[signaler] = [] }

fn Loggers.garble(edit self, address: Str) { @garbled.add(address) }

fn Loggers.listing(self, signaler: Str) -> Text {
  "\"{signaler}\":[{@entries.get(signaler)?.join(",") else ""}]"
}

Loggers is Peers {
  fn respond(edit self, request: PeerRequest) -> FakeResponse {
    @requests.push(request)
    if @garbled.has(request.peer) { return FakeResponse { body: "<html>" } }
    if request.peer.starts_with("south") {
      return FakeResponse { body: "\{\"signalers\":\{{@listing("B")},{@listing("C")}\}\}" }
    }

    since = time.parse(request.query.get("meter_since") else "") else panic("it's asked for")
    log = meter_log(since, request.at)
    FakeResponse { body: "\{\"signalers\":\{{@listing("A")}\},\"meter\":{log}\}" }
  }
}

with Peers = Loggers {}

fn requests_to(address: Str) -> List<PeerRequest> {
  Peers.requests.filter(request => request.peer == address)
}

fn station_entry(name: Str, signalers: Str) -> Text {
  address = name.lower_ascii()
  """
    \{"name": "{name}", "url": "{peer_address(address)}",
     "backup_url": "{peer_address("{address}-backup")}", "has_meter": {name == "North"},
     "allowance": \{"requests": 6, "per_seconds": 60\}, "signalers": [{signalers}]\}
    """
}

fn pig_entry(id: Str, launch: Str) -> Text {
  "\{\"id\": \"{id}\", \"launched_at\": \"{today(launch)}\", \"planned_speed_m_s\": 1\}"
}

fn line_file(does_b_trip: Bool = false, has_p2: Bool = false) -> Text {
  a = `{"name": "A", "chainage_m": 3600}`
  b = "\{\"name\": \"B\", \"chainage_m\": 7200, \"names_pigs\": {not does_b_trip}\}"
  c = `{"name": "C", "chainage_m": 10800}`
  p2 = if has_p2 { ", {pig_entry("P2", "08:05:00")}" } else { "" }
  """
    \{"bore_mm": 500,
     "stations": [{station_entry("North", a)}, {station_entry("South", "{b}, {c}")}],
     "pigs": [{pig_entry("P1", "08:00:00")}{p2}]\}
    """
}

// Starts the scene at the launch.
fn with_line(line: Text, scene: fn()) {
  scenarios.run(main.main, autostart: false, files: [("line.json", line)], () => {
    move_clock(-1h)
    scene()
  })
}

fn with_watch(line: Text, scene: fn(HostProcess)) {
  with_line(line, () => scene(start_command("line.json --refresh 5s")))
}

fn pass(signaler: Str, pig: Str, clock: Str) {
  wait_until(clock)
  Peers.list(signaler, "\{\"pig\":\"{pig}\",\"at\":\"{today(clock)}\"\}")
}

const south_on_backup = "South is on its backup link"
const p1_stuck_before_b = "STUCK: P1 is between A (3,600 m) and B (7,200 m)"

test "a pig is followed by the backup while url is down, and the backup isn't asked otherwise" {
  with_watch(line_file(), watch => {
    pass("A", "P1", "09:00:00")
    wait_until("09:30:00")
    expect requests_to("south-backup").is_empty()

    set_peer("south", :status(503))
    pass("B", "P1", "10:00:00")
    board = board_at(watch, "10:10:00")
    expect whereabouts(board, "B") == (7_800.0, today("10:00:00"))
    expect board.ends_with("\n{south_on_backup}")

    wait_until("10:20:00")
    set_peer("south", :ok)
    expect not board_at(watch, "10:25:00").contains("backup")
    expect not watch.stdout().contains("ALARM") and requests_to("north-backup").is_empty()
  })
}

test "the meter is read by the backup while url refuses connections" {
  with_line(line_file(), () => {
    set_peer("north", :down)
    watch = start_command("line.json --refresh 5s")
    pass("A", "P1", "09:00:00")
    board = board_at(watch, "09:10:00")
    expect whereabouts(board, "A") == (4_200.0, today("09:00:00"))
    expect board.ends_with("\nNorth is on its backup link") and not watch.stdout().contains("ALARM")

    asked = requests_to("north-backup")
    expect asked.all(request => request.query.has("meter_since"))

    // It's asked at every second turn. The simulated clock crosses the first hour in jumps.
    expect asked.count(request => request.at > today("09:00:00")) == 27
  })
}

test "a station with neither address working has both reasons, and the backup can end that" {
  with_watch(line_file(), watch => {
    pass("A", "P1", "09:00:00")
    wait_until("09:30:00")
    set_peer("south", :status(503))
    set_peer("south-backup", :status(502))
    expect alarms(board_at(watch, "10:30:00")) == [
      "OVERDUE: P1 is past both windows, but its next signaler hasn't answered since",
      "UNREACHABLE: South: it answered with status 503; backup: it answered with status 502",
    ]
    expect not watch.stdout().contains(south_on_backup)

    wait_until("10:35:00")
    set_peer("south-backup", :ok)
    board = board_at(watch, "10:40:00")
    expect board.contains(south_on_backup) and alarms(board) == [p1_stuck_before_b]
  })
}

test "a garbled answer is faulty, whichever address gives it" {
  is_from_backup = each(false, true)
  Peers.garble(if is_from_backup { "south-backup" } else { "south" })
  with_watch(line_file(), watch => {
    if is_from_backup { set_peer("south", :status(503)) }
    board = board_at(watch, "08:05:00")
    expect alarms(board) is [alarm] and alarm.starts_with("FAULTY: South: its answer can't be read")
    expect board.contains(south_on_backup) == is_from_backup
    expect requests_to("south-backup").is_empty() != is_from_backup
  })
}

test "a trip that both addresses list goes to one pig" {
  with_watch(line_file(does_b_trip: true, has_p2: true), watch => {
    pass("A", "P1", "09:00:00")
    pass("A", "P2", "09:05:00")
    wait_until("10:02:00")
    Peers.list("B", "\{\"at\":\"{today("10:02:00")}\"\}")
    wait_until("10:04:00")
    set_peer("south", :status(503))

    board = board_at(watch, "10:06:00")
    expect whereabouts(board, "B") == (7_440.0, today("10:02:00"))
    expect whereabouts(board, "A", "P2") == (7_200.0, today("09:05:00"))
    expect board.contains(south_on_backup) and alarms(board).is_empty()
  })
}

test "a trip with a wild date is forgotten once it's no longer listed, by either address" {
  is_on_backup = each(false, true)
  with_watch(line_file(does_b_trip: true), watch => {
    pass("A", "P1", "09:00:00")
    wait_until("09:10:00")
    Peers.list("B", `{"at":"2099-01-01T00:00:00Z"}`)
    board = board_at(watch, "09:15:00")
    expect alarms(board) == ["FAULTY: South: B gives a trip in the future"]
    expect board.contains("B tripped at 2099-01-01 00:00:00, not yet matched")

    if is_on_backup { set_peer("south", :down) }
    wait_until("09:20:00")
    Peers.clear("B")
    later = board_at(watch, "09:25:00")
    expect alarms(later).is_empty() and not later.contains("not yet matched")
    expect alarms(board_at(watch, "10:30:00")) == [p1_stuck_before_b]
  })
}

test "going onto the backup link, or off it, prints one board" {
  with_line(line_file(), () => {
    watch = start_command("line.json --refresh 5h")
    wait_until("08:05:00")
    printed = watch.stdout().count(" UTC, ")
    set_peer("south", :stall)
    expect board_at(watch, "08:10:00").ends_with(south_on_backup)

    set_peer("south", :ok)
    expect not board_at(watch, "08:15:00").contains("backup")
    expect watch.stdout().count(" UTC, ") == printed + 2
  })
}
