// These tests are about a pig whose passage has no usable time, and so gets its answer's.
import server/scenarios { Peers, set_peer }
import ./rig {
  Line, Stations, alarms, board_at, pass, today, trip, wait_until, whereabouts, with_watch,
}

with scenarios

with Peers = Stations.new()

const close_line = Line { b_chainage: 3_900, tripping: ["B"], meter_at: "A" }

fn take_a_down() {
  wait_until("08:58:00")
  set_peer("a", :status(503))
}

// A's station comes back, and lists P1's passage with this time.
fn bring_a_back(clock: Str, listed_time: Str) {
  wait_until(clock)
  Peers.list("A", "\{\"pig\":\"P1\",\"at\":\"{listed_time}\"\}")
  set_peer("a", :ok)
}

test "a pig gets its trip though its passage before that has no usable time, and is heard later" {
  listed_time = each("n/a", "2099-01-01T00:00:00Z")
  with_watch(close_line, watch => {
    take_a_down()
    trip("B", ["09:05:00"])
    bring_a_back("09:08:00", listed_time)

    board = board_at(watch, "09:20:00")
    expect whereabouts(board, "B") == (4_800.0, today("09:05:00"))
    expect alarms(board) is [alarm] and alarm.starts_with("FAULTY: Station A: ")
    expect not watch.stdout().contains("STUCK") and not watch.stdout().contains("STRAY TRIP")
  })
}

test "a pig that lodges after a passage with no usable time is still stuck" {
  with_watch(close_line, watch => {
    take_a_down()
    bring_a_back("09:08:00", "n/a")
    expect alarms(board_at(watch, "09:20:00")) == [
      "STUCK: P1 is between A (3,600 m) and B (3,900 m)",
      "FAULTY: Station A: a passage at A can't be read",
    ]
  })
}

// The pig goes at a steady 0.75 m/s, so only its window by speed keeps it from being stuck.
test "a passage that's heard just before the next one doesn't make a slow pig seem fast" {
  with_watch(Line { b_chainage: 3_900, planned_speed: 0.75 }, watch => {
    take_a_down()
    bring_a_back("09:26:00", "n/a")
    pass("B", "09:26:40")
    pass("C", "12:00:00")
    expect watch.wait_for_exit(1m) == 0 and not watch.stdout().contains("STUCK")
  })
}
