// These tests are about when a pig's arrival is believed, and the watch ends.
import server/scenarios { Peers, set_peer }
import ./rig { Line, Stations, alarms, board_at, pass, trip, wait_until, with_watch }

with scenarios

with Peers = Stations.new()

const unconfirmed = "UNCONFIRMED: P1 may not have reached C"

test "a false trip at the receiver doesn't end the watch on a stuck pig" {
  with_watch(Line { tripping: ["C"] }, watch => {
    pass("A", "09:00:00")
    expect alarms(board_at(watch, "11:55:00"))
      == ["STUCK: P1 is between A (3,600 m) and B (7,200 m)"]

    trip("C", ["12:00:00"])
    board = board_at(watch, "12:05:00")
    expect watch.wait_for_exit(1s) is none
    expect board.contains("P1: at 10,800 m, received by C at 12:00:00\n  not reported by B\n")
    expect alarms(board) == [unconfirmed]
  })
}

test "the receiver's report isn't confirmed by a later passage at the signaler before it" {
  with_watch(Line {}, watch => {
    pass("C", "08:00:10")
    expect alarms(board_at(watch, "08:05:00")) == [unconfirmed]

    pass("A", "09:00:00")
    pass("B", "10:00:00")
    expect alarms(board_at(watch, "10:05:00")) == [unconfirmed]
    expect watch.wait_for_exit(1s) is none
  })
}

test "a pig that the last two signalers report in turn ends the watch, with no alarm" {
  with_watch(Line {}, watch => {
    pass("A", "09:00:00")
    pass("B", "10:00:00")
    pass("C", "11:00:00")
    expect watch.wait_for_exit(1m) == 0 and not watch.stdout().contains("ALARM")
  })
}

test "an arrival is confirmed as soon as the signaler before the receiver is heard again" {
  with_watch(Line {}, watch => {
    pass("A", "09:00:00")
    wait_until("09:50:00")
    set_peer("b", :status(503))
    pass("B", "10:00:00")
    pass("C", "11:00:00")
    expect alarms(board_at(watch, "11:05:00"))
      == [unconfirmed, "UNREACHABLE: Station B: it answered with status 503"]

    wait_until("11:10:00")
    set_peer("b", :ok)
    expect watch.wait_for_exit(13s) == 0
    expect watch.stdout().ends_with("P1: at 10,800 m, received by C at 11:00:00\n\n")
  })
}
