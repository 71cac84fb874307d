// These tests run the real main against stations that each have a backup address. North has the
// meter and A at 3,600 m, and South has B at 7,200 m and C at 10,800 m. P1 is launched at 08:00,
// and the flow moves pigs at 1 m/s.
import server/scenarios { FakeResponse, Peers, set_peer, start_command }
import ./rig {
  Line, Stations, alarms, board_at, north_and_south, pass, requests_to, today, trip, two_pigs,
  wait_until, whereabouts, with_line, with_watch,
}
import ./station { Allowance }

with scenarios

with Peers = Stations.new()

const line = Line {
  stations: north_and_south,
  meter_at: "north",
  allowance: Allowance { requests: 6, per_seconds: 60 },
  has_backups: true,
  sends_dates: false,
  scene_begins: "08:00:00",
}

const south_on_backup = "South is on its backup link"
const p1_stuck_before_b = "STUCK: P1 is between A (3,600 m) and B (7,200 m)"

test "a pig is followed by the backup while url is down, and the backup isn't asked otherwise" {
  with_watch(line, watch => {
    pass("A", "09:00:00")
    wait_until("09:30:00")
    expect requests_to("south-backup").is_empty()

    set_peer("south", :status(503))
    pass("B", "10:00:00")
    board = board_at(watch, "10:10:00")
    expect whereabouts(board, "B") == (7_800.0, today("10:00:00"))
    expect board.ends_with("\n{south_on_backup}")

    wait_until("10:20:00")
    set_peer("south", :ok)
    expect not board_at(watch, "10:25:00").contains("backup")
    expect not watch.stdout().contains("ALARM") and requests_to("north-backup").is_empty()
  })
}

test "the meter is read by the backup while url refuses connections" {
  with_line(line, () => {
    set_peer("north", :down)
    watch = start_command("line.json --refresh 5s")
    pass("A", "09:00:00")
    board = board_at(watch, "09:10:00")
    expect whereabouts(board, "A") == (4_200.0, today("09:00:00"))
    expect board.ends_with("\nNorth is on its backup link") and not watch.stdout().contains("ALARM")

    asked = requests_to("north-backup")
    expect asked.all(request => request.query.has("meter_since"))

    // It's asked at every second turn. The simulated clock crosses the first hour in jumps.
    expect asked.count(request => request.at > today("09:00:00")) == 27
  })
}

test "a station with neither address working has both reasons, and the backup can end that" {
  with_watch(line, watch => {
    pass("A", "09:00:00")
    wait_until("09:30:00")
    set_peer("south", :status(503))
    set_peer("south-backup", :status(502))
    expect alarms(board_at(watch, "10:30:00")) == [
      "OVERDUE: P1 is past both windows, but its next signaler hasn't answered since",
      "UNREACHABLE: South: it answered with status 503; backup: it answered with status 502",
    ]
    expect not watch.stdout().contains(south_on_backup)

    wait_until("10:35:00")
    set_peer("south-backup", :ok)
    board = board_at(watch, "10:40:00")
    expect board.contains(south_on_backup) and alarms(board) == [p1_stuck_before_b]
  })
}

test "a garbled answer is faulty, whichever address gives it" {
  is_from_backup = each(false, true)
  address = if is_from_backup { "south-backup" } else { "south" }
  Peers.override(address, FakeResponse { body: "<html>" })
  with_watch(line, watch => {
    if is_from_backup { set_peer("south", :status(503)) }
    board = board_at(watch, "08:05:00")
    expect alarms(board) is [alarm] and alarm.starts_with("FAULTY: South: its answer can't be read")
    expect board.contains(south_on_backup) == is_from_backup
    expect requests_to("south-backup").is_empty() != is_from_backup
  })
}

test "a trip that both addresses list goes to one pig" {
  with_watch(Line { ..line, tripping: ["B"], pigs: two_pigs("08:05:00") }, watch => {
    pass("A", "09:00:00")
    pass("A", "09:05:00", "P2")
    trip("B", ["10:02:00"])
    wait_until("10:04:00")
    set_peer("south", :status(503))

    board = board_at(watch, "10:06:00")
    expect whereabouts(board, "B") == (7_440.0, today("10:02:00"))
    expect whereabouts(board, "A", "P2") == (7_200.0, today("09:05:00"))
    expect board.contains(south_on_backup) and alarms(board).is_empty()
  })
}

test "a trip with a wild date is forgotten once it's no longer listed, by either address" {
  is_on_backup = each(false, true)
  with_watch(Line { ..line, tripping: ["B"] }, watch => {
    pass("A", "09:00:00")
    wait_until("09:10:00")
    Peers.list("B", [`{"at":"2099-01-01T00:00:00Z"}`])
    board = board_at(watch, "09:15:00")
    expect alarms(board) == ["FAULTY: South: B gives a trip in the future"]
    expect board.contains("B tripped at 2099-01-01 00:00:00, not yet matched")

    if is_on_backup { set_peer("south", :down) }
    wait_until("09:20:00")
    Peers.list("B", [])
    later = board_at(watch, "09:25:00")
    expect alarms(later).is_empty() and not later.contains("not yet matched")
    expect alarms(board_at(watch, "10:30:00")) == [p1_stuck_before_b]
  })
}

test "going onto the backup link, or off it, prints one board" {
  with_line(line, () => {
    watch = start_command("line.json --refresh 5h")
    wait_until("08:05:00")
    printed = watch.stdout().count(" UTC, ")
    set_peer("south", :stall)
    expect board_at(watch, "08:10:00").ends_with(south_on_backup)

    set_peer("south", :ok)
    expect not board_at(watch, "08:15:00").contains("backup")
    expect watch.stdout().count(" UTC, ") == printed + 2
  })
}
