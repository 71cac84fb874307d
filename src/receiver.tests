// These tests are about when a pig's arrival is believed, and the watch ends.
import server/scenarios { Peers, set_peer }
import ./alarm { standing_alarms }
import ./config { Config }
import ./route { Route }
import ./samples { answer, north, sample_config, sample_watch, second, south }
import ./watch { Watch }
import ./rig { Line, Stations, alarms, board_at, pass, trip, wait_until, with_watch }

with scenarios

with Peers = Stations.new()

const unconfirmed = "UNCONFIRMED: P1 may not have reached C"

test "a false trip at the receiver doesn't end the watch on a stuck pig" {
  with_watch(Line { tripping: ["C"] }, watch => {
    pass("A", "09:00:00")
    expect alarms(board_at(watch, "11:55:00"))
      == ["STUCK: P1 is between A (3,600 m) and B (7,200 m)"]

    trip("C", ["12:00:00"])
    board = board_at(watch, "12:05:00")
    expect watch.wait_for_exit(1s) is none
    expect board.contains("P1: at 10,800 m, received by C at 12:00:00\n  not reported by B\n")
    expect alarms(board) == [unconfirmed]
  })
}

test "the receiver's report isn't confirmed by a later passage at the signaler before it" {
  with_watch(Line {}, watch => {
    pass("C", "08:00:10")
    expect alarms(board_at(watch, "08:05:00")) == [unconfirmed]

    pass("A", "09:00:00")
    pass("B", "10:00:00")
    expect alarms(board_at(watch, "10:05:00")) == [unconfirmed]
    expect watch.wait_for_exit(1s) is none
  })
}

test "a pig that the last two signalers report in turn ends the watch, with no alarm" {
  with_watch(Line {}, watch => {
    pass("A", "09:00:00")
    pass("B", "10:00:00")
    pass("C", "11:00:00")
    expect watch.wait_for_exit(1m) == 0 and not watch.stdout().contains("ALARM")
  })
}

test "an arrival is confirmed as soon as the signaler before the receiver is heard again" {
  with_watch(Line {}, watch => {
    pass("A", "09:00:00")
    wait_until("09:50:00")
    set_peer("b", :status(503))
    pass("B", "10:00:00")
    pass("C", "11:00:00")
    expect alarms(board_at(watch, "11:05:00"))
      == [unconfirmed, "UNREACHABLE: Station B: it answered with status 503"]

    wait_until("11:10:00")
    set_peer("b", :ok)
    expect watch.wait_for_exit(13s) == 0
    expect watch.stdout().ends_with("P1: at 10,800 m, received by C at 11:00:00\n\n")
  })
}

test "only the signaler just before the receiver confirms it, at a time that's no later" {
  (signaler, at, is_confirmed) = each(("B", 4_000, true), ("B", 4_001, false), ("A", 1_000, false))
  var watch = sample_watch()
  for station in [north, south] {
    watch.hear(station, answer(4_100, [(signaler[..], "P1"[..], at), ("C", "P1", 4_000)]))
  }

  expect watch.are_all_arrivals_confirmed() == is_confirmed
  expect standing_alarms(watch, second(4_100)) == if is_confirmed { [] } else { [:unconfirmed(0)] }
}

test "on a line with one signaler, its word is enough" {
  config = sample_config()
  route = Route { ..config.route, points: config.route.points[..2] }
  var watch = Watch.new(Config { ..config, route, stations: config.stations[..1] }, second(0))
  watch.hear(north, answer(20, [("A", "P1", 10)]))
  expect watch.are_all_arrivals_confirmed() and standing_alarms(watch, second(20)).is_empty()
}
