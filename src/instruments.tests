// These tests run the real main against stations whose instruments are at fault. A, B and C are at
// 3,600, 7,200 and 10,800 m, each at its own station, and A's has the meter. P1 is launched at
// 08:00, and the flow moves it at 1 m/s.
import server/scenarios { Peers, set_peer }
import ./rig {
  Line, Stations, alarms, board_at, pass, passage_entry, today, wait_until, whereabouts, with_watch,
}

with scenarios

with Peers = Stations.new()

const line = Line { meter_at: "a", scene_begins: "08:00:00" }

// ## A slow clock

test "a moving pig isn't stuck because its signaler's clock is slow" {
  lag = each(20m, 5h)
  Peers.set_clock_back("b", lag)
  with_watch(line, watch => {
    pass("A", "09:00:00")
    wait_until("10:00:00")
    Peers.list("B", [passage_entry(today("10:00:00") - lag)])
    board = board_at(watch, "10:55:00")
    expect whereabouts(board, "B") is some((meters, left))
      and (meters - 10_500.0).abs() <= 1.0
      and -1s <= left - today("10:00:00") <= 1s
    expect alarms(board) == ["FAULTY: Station B: its clock is slow"]
    expect not watch.stdout().contains("STUCK")
  })
}

test "a clock that's only half a minute slow is believed" {
  Peers.set_clock_back("b", 30s)
  with_watch(line, watch => {
    pass("A", "09:00:00")
    wait_until("10:00:00")
    Peers.list("B", [passage_entry(today("09:59:30"))])
    expect whereabouts(board_at(watch, "10:55:00"), "B") == (10_530.0, today("09:59:30"))
    expect not watch.stdout().contains("ALARM")
  })
}

const stuck_before_b = "STUCK: P1 is between A (3,600 m) and B (7,200 m)"

test "a signaler whose clock is slow still denies a passage" {
  Peers.set_clock_back("b", 5h)
  with_watch(line, watch => {
    pass("A", "09:00:00")
    expect alarms(board_at(watch, "10:30:00"))
      == [stuck_before_b, "FAULTY: Station B: its clock is slow"]
  })
}

test "a clock that goes back to 2000 doesn't bring an earlier run's passage into this one" {
  Peers.list("B", [passage_entry(today("10:00:00") - 24h)])
  with_watch(line, watch => {
    pass("A", "09:00:00")
    wait_until("09:30:00")
    Peers.set_clock_back("b", Clock.now() - Moment.from_seconds(946_684_800))
    expect alarms(board_at(watch, "10:30:00"))
      == [stuck_before_b, "FAULTY: Station B: its clock is slow"]
  })
}

// ## An unreadable passage

const b_is_unreadable = "FAULTY: Station B: a passage at B can't be read"

test "an unreadable passage hides neither a sound one nor the meter" {
  unreadable = `{"pig":"P0","at":"n/a"}`
  Peers.list("A", [unreadable])
  with_watch(line, watch => {
    pass("A", "09:00:00")
    board = board_at(watch, "09:10:00")
    expect whereabouts(board, "A") == (4_200.0, today("09:00:00"))
    expect board.contains("flow 706.9 m3/h")
    expect alarms(board) == ["FAULTY: Station A: a passage at A can't be read"]
  })
}

test "an unreadable passage that may be the pig's keeps it from being stuck while it's listed" {
  Peers.list("B", [each("17", `{"pig":"P1","at":"n/a"}`)])
  with_watch(line, watch => {
    pass("A", "09:00:00")
    expect alarms(board_at(watch, "10:30:00")) == [
      "OVERDUE: P1 is past both windows, but its next signaler hasn't answered since",
      b_is_unreadable,
    ]
    expect not watch.stdout().contains("STUCK")

    Peers.list("B", [])
    expect alarms(board_at(watch, "10:31:00")) == [stuck_before_b]
  })
}

test "another pig's unreadable passage doesn't hide a stuck pig" {
  Peers.list("B", [`{"pig":"P0","at":"n/a"}`])
  with_watch(line, watch => {
    pass("A", "09:00:00")
    expect alarms(board_at(watch, "10:30:00")) == [stuck_before_b, b_is_unreadable]
  })
}

test "a passage with an unreadable time that follows a denial counts as of its answer" {
  with_watch(line, watch => {
    pass("A", "09:00:00")
    expect alarms(board_at(watch, "09:59:30")).is_empty()

    Peers.list("B", [`{"pig":"P1","at":"n/a"}`])
    board = board_at(watch, "10:00:00")
    expect whereabouts(board, "B") is some((_, left)) and 0s <= left - today("10:00:00") <= 13s
    expect alarms(board) == [b_is_unreadable]
  })
}

test "a station with 100,000 unreadable signalers doesn't flood the board" {
  with_watch(line, watch => {
    pass("A", "09:00:00")
    wait_until("09:10:00")
    Peers.list_unknown("b", List.filled_by(100_000, i => "\"x{i}\":[1]"))
    board = board_at(watch, "09:10:00")
    expect whereabouts(board, "A")?.0 == 4_200.0
    expect alarms(board) is [alarm]
      and alarm.strip_prefix("FAULTY: Station B: ") is some(reason)
      and reason.size == 503
      and reason.ends_with("...")
  })
}

// ## A meter's log that stops

const stale_meter = "STALE METER: no reading since 08:10:00"

test "a meter's log that stops raises an alarm, which outlasts an outage, until it's up to date" {
  Peers.end_log(today("08:10:00"))
  with_watch(line, watch => {
    wait_until("08:25:00")
    expect not watch.stdout().contains("ALARM")

    board = board_at(watch, "08:25:01")
    expect whereabouts(board, "the launcher")?.0 == 600.0 and alarms(board) == [stale_meter]

    set_peer("a", :status(503))
    expect alarms(board_at(watch, "08:30:00"))
      == [stale_meter, "UNREACHABLE: Station A: it answered with status 503"]

    wait_until("08:50:00")
    Peers.end_log(none)
    set_peer("a", :ok)
    caught_up = board_at(watch, "08:50:00")
    expect whereabouts(caught_up, "the launcher")?.0 == 3_000.0 and alarms(caught_up).is_empty()
  })
}

test "the line's file says how soon the meter is stale" {
  Peers.end_log(today("08:10:00"))
  with_watch(Line { ..line, meter_stale_after_s: 120 }, watch => {
    wait_until("08:12:00")
    expect not watch.stdout().contains("ALARM")
    expect alarms(board_at(watch, "08:12:01")) == [stale_meter]
  })
}

// ## A meter's log that begins late

test "a pig whose flow isn't all in the meter's log says so, until its next passage" {
  Peers.begin_log(today("08:40:00"))
  with_watch(line, watch => {
    board = board_at(watch, "08:50:00")
    expect whereabouts(board, "the launcher")?.0 == 600.0 and alarms(board).is_empty()
    expect board.ends_with("\n  flow before 08:40:00 is unknown")

    pass("A", "09:00:00")
    expect not board_at(watch, "09:00:00").contains("flow before")
  })
}
