// These tests run the real main against signalers that only trip. Unless one says otherwise, A, B
// and C are at 3,600, 7,200 and 10,800 m, each at its own station. P1 is launched at 08:00, and the
// flow moves pigs at 1 m/s.
import server/scenarios { Peers, set_peer, start_command }
import ./rig {
  Line, LineStation, Stations, alarms, board_at, is_near, list_trips, pass, passage_entry, today,
  trip, two_pigs, wait_until, whereabouts, with_line, with_watch,
}

with scenarios

with Peers = Stations.new()

const all_tripping = Line { tripping: ["A", "B", "C"], meter_at: "a" }

const p1_stuck_before_a = "STUCK: P1 is between the launcher (0 m) and A (3,600 m)"

test "a pig is followed to the receiver by its trips, and a repeat after the gap is stray" {
  has_stray = each(false, true)
  bounces = ["07:30:00"[..], "09:00:00", "09:00:04", "09:00:30", "09:00:31"]
  list_trips("A", bounces[..1])
  with_watch(all_tripping, watch => {
    for count in 2..=if has_stray { 5 } else { 4 } { trip("A", bounces[..count]) }
    board = board_at(watch, "09:10:00")
    expect whereabouts(board, "A") == (4_200.0, today("09:00:00"))
    expect alarms(board) == if has_stray { ["STRAY TRIP: A at 09:00:31"] } else { [] }

    trip("B", ["10:00:00"])
    trip("C", ["11:00:00"])
    expect watch.wait_for_exit(1m) == 0
    expect watch.stdout().contains("P1: at 10,800 m, received by C at 11:00:00")
  })
}

test "of two pigs that are due, the first launched takes the trip, even by a slow clock" {
  (has_second_trip, is_slow) = (each(true, false), each(false, true))
  listed = if is_slow { ["08:46:00"[..], "08:51:00"] } else { ["09:06:00"[..], "09:11:00"] }
  var line = Line { ..all_tripping, pigs: two_pigs("08:05:00") }
  if is_slow {
    Peers.set_clock_back("a", 20m)
    line.stations.push(LineStation { name: "Station M", address: "m" })
    line.meter_at = "m"
  }

  with_watch(line, watch => {
    wait_until("09:06:00")
    list_trips("A", listed[..1])
    wait_until("09:11:00")
    if has_second_trip { list_trips("A", listed) }

    board = board_at(watch, "09:20:00")
    var expected = List<Text>()
    if not has_second_trip { expected.push(p1_stuck_before_a.replace("P1", "P2")) }
    if is_slow { expected.push("FAULTY: Station A: its clock is slow") }
    expect alarms(board) == expected and not watch.stdout().contains("STRAY")
    expect is_near(board, "P1", "A", 4_440.0)
    expect is_near(board, "P2", "A", 4_140.0) == has_second_trip
  })
}

test "a trip goes to a pig that's due before one that's late, which a later signaler then finds" {
  with_watch(Line { ..all_tripping, pigs: two_pigs("08:30:00") }, watch => {
    trip("A", ["09:30:00"])
    board = board_at(watch, "09:40:00")
    expect is_near(board, "P2", "A", 4_200.0) and alarms(board) == [p1_stuck_before_a]

    trip("B", ["10:00:00"])
    later = board_at(watch, "10:05:00")
    expect is_near(later, "P1", "B", 7_500.0) and later.contains("  not reported by A\nP2: ")
    expect is_near(later, "P2", "A", 5_700.0) and alarms(later).is_empty()
  })
}

test "pigs that lag the flow get their own trips, even if the station before is down" {
  has_outage = each(true, false)
  line = Line {
    chainages: [3_600, 3_900, 10_800],
    tripping: ["B"],
    pigs: two_pigs("08:10:00", 0.75),
  }

  with_watch(line, watch => {
    wait_until("09:15:00")
    if has_outage { set_peer("a", :status(503)) }
    pass("A", "09:20:00")
    trip("B", ["09:25:00"])
    wait_until("09:27:00")
    set_peer("a", :ok)
    pass("A", "09:30:00", "P2")
    trip("B", ["09:25:00", "09:35:00"])

    board = board_at(watch, "09:40:00")
    expect whereabouts(board, "B") == (4_800.0, today("09:25:00"))
    expect whereabouts(board, "B", "P2") == (4_200.0, today("09:35:00"))
    expect alarms(board).is_empty() and not watch.stdout().contains("STUCK")
  })
}

test "a late pig keeps its trip from one that the signaler before hasn't reported" {
  line = Line { chainages: [3_600, 3_620, 10_800], tripping: ["B"], pigs: two_pigs("08:10:00") }
  with_watch(line, watch => {
    pass("A", "09:00:00")
    trip("B", ["09:00:25"])
    board = board_at(watch, "09:05:00")
    expect is_near(board, "P1", "B", 3_895.0) and is_near(board, "P2", "the launcher", 3_300.0)
    expect alarms(board).is_empty()
  })
}

test "a due pig that the signaler before has reported takes a trip from a late one" {
  with_watch(Line { tripping: ["B"], pigs: two_pigs("08:30:00") }, watch => {
    pass("A", "09:00:00")
    pass("A", "09:30:00", "P2")
    trip("B", ["10:30:00"])
    board = board_at(watch, "10:35:00")
    expect is_near(board, "P2", "B", 7_500.0)
    expect alarms(board) == ["STUCK: P1 is between A (3,600 m) and B (7,200 m)"]
  })
}

test "a late pig takes a trip if no other is due, and is no longer stuck" {
  with_watch(all_tripping, watch => {
    expect alarms(board_at(watch, "09:25:00")) == [p1_stuck_before_a]

    trip("A", ["09:30:00"])
    board = board_at(watch, "09:40:00")
    expect is_near(board, "P1", "A", 4_200.0) and alarms(board).is_empty()
  })
}

test "a trip that's too early is stray, and keeps the pig from being stuck until a later one" {
  stray = "STRAY TRIP: B at 09:47:50"
  trips_again = each(true, false)
  with_watch(all_tripping, watch => {
    trip("A", ["09:00:00"])
    trip("B", ["09:47:50"])
    board = board_at(watch, "09:55:00")
    expect is_near(board, "P1", "A", 6_900.0) and alarms(board) == [stray]

    if trips_again { trip("B", ["09:47:50", "10:00:00"]) }
    later = board_at(watch, "10:30:00")
    if trips_again {
      expect whereabouts(later, "B")?.1 == today("10:00:00") and alarms(later).is_empty()
    } else {
      expect alarms(later) == ["OVERDUE: P1 is past both windows, but may have tripped B", stray]
    }
  })
}

test "a trip just inside the window is the pig's" {
  with_watch(all_tripping, watch => {
    trip("A", ["09:00:00"])
    trip("B", ["09:48:10"])
    board = board_at(watch, "09:55:00")
    expect whereabouts(board, "B")?.1 == today("09:48:10") and alarms(board).is_empty()
  })
}

test "a stray trip from before the pig's last report doesn't hide a stuck pig" {
  with_watch(all_tripping, watch => {
    trip("B", ["08:20:00"])
    trip("A", ["09:00:00"])
    expect alarms(board_at(watch, "10:30:00"))
      == ["STUCK: P1 is between A (3,600 m) and B (7,200 m)", "STRAY TRIP: B at 08:20:00"]
  })
}

test "a trip waits for a meter's log that has stopped, and then goes to the pig without it" {
  stale_meter = "STALE METER: no reading since 08:50:00"
  Peers.end_log(today("08:50:00"))
  with_watch(all_tripping, watch => {
    trip("A", ["09:00:00"])
    board = board_at(watch, "09:10:00")
    expect is_near(board, "P1", "the launcher", 3_000.0)
    expect board.ends_with("\nA tripped at 09:00:00, not yet matched\nALARM {stale_meter}")
    expect alarms(board) == [stale_meter]

    later = board_at(watch, "09:20:00")
    expect whereabouts(later, "A") == (3_600.0, today("09:00:00"))
    expect alarms(later) == [stale_meter] and not later.contains("not yet matched")
  })
}

test "a watch that starts late catches up on a mixed line, whichever station answers first" {
  order = each("abc", "acb", "bac", "bca", "cab", "cba")
  list_trips("A", ["09:00:00", "09:30:00"])
  Peers.list("B", [passage_entry(today("10:00:00"))])
  with_line(Line { pigs: two_pigs("08:30:00"), tripping: ["A", "C"], meter_at: "a" }, () => {
    wait_until("10:10:00")
    for i in 0..3 { Peers.set_delay(order[i..i + 1], 3s * i) }
    watch = start_command("line.json --refresh 1s")
    board = board_at(watch, "10:10:10")
    expect is_near(board, "P1", "B", 7_800.0) and is_near(board, "P2", "A", 6_000.0)
    expect alarms(board).is_empty() and not board.contains("not reported by")
    expect not watch.stdout().contains("STUCK") and not watch.stdout().contains("STRAY")

    last = order[2..].upper_ascii()
    expect watch.stdout().contains("Not polled yet: Station {last}\n")
  })
}

// By their listed times, C's trip would come first and go to P1, and B's would then confirm that.
test "trips are judged in their true order, so a slow clock's false one doesn't end the watch" {
  Peers.set_clock_back("c", 1h)
  with_line(Line { tripping: ["B", "C"], meter_at: "a" }, () => {
    pass("A", "09:00:00")
    trip("B", ["10:00:00"])
    list_trips("C", ["09:40:00"])
    wait_until("10:45:01")
    watch = start_command("line.json --refresh 1s")

    board = board_at(watch, "10:45:01")
    expect watch.wait_for_exit(1s) is none
    expect whereabouts(board, "B") == (9_900.0, today("10:00:00"))
    expect alarms(board) is [faulty, stray]
      and faulty == "FAULTY: Station C: its clock is slow"
      and stray.strip_prefix("STRAY TRIP: C at ") is some(clock)
      and (today(clock) - today("10:40:00")).abs() <= 1s
  })
}

test "a trip that begins or stops waiting prints a board" {
  with_line(all_tripping, () => {
    watch = start_command("line.json --refresh 5h")
    trip("A", ["09:00:01"])
    expect board_at(watch, "09:00:01").ends_with("A tripped at 09:00:01, not yet matched")

    expect not board_at(watch, "09:01:00").contains("not yet matched")
  })
}
