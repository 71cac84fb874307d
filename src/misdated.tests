// These tests run the real main against a meter's log that has readings with the wrong time. Each
// has its true total and its true place in the log. P1 is launched at 08:00, and goes at 1 m/s.
import server/scenarios { Peers, start_command, wait }
import ./rig {
  Line, Stations, alarms, board_at, today, wait_until, whereabouts, with_line, with_watch,
}

with scenarios

with Peers = Stations.new()

const faulty_meter = "FAULTY: Station C: its meter's readings are missing or impossible"

// The logger reboots just before this reading, and its clock begins again from 2000.
fn reboot(at: Moment, misdated_count: Int) {
  for i in 0..misdated_count {
    Peers.misdate(at + 1m * i, Moment.from_seconds(946_684_800) + 1m * i)
  }
}

// Returns the board of a watch that's started at this time, once it has polled each station once.
fn first_board(clock: Str) -> Text {
  wait_until(clock)
  watch = start_command("line.json --refresh 1s")
  wait(15s)
  watch.stdout().trim().split_text("\n\n").last() else panic("a board has been printed")
}

fn expect_at_3000_m(expected_alarms: [Str]) {
  with_line(Line {}.file(), () => {
    board = first_board("08:50:01")
    expect whereabouts(board, "the launcher")?.0 == 3_000.0
    expect alarms(board) == expected_alarms.map(alarm => "{alarm}")
  })
}

test "readings that are dated in 2000 don't wipe out the flow before them" {
  reboot(today("08:40:00"), each(1, 3))
  if each(false, true) { Peers.list_newest_first() }
  expect_at_3000_m([faulty_meter])
}

test "a reading that's dated later than it was taken is skipped" {
  Peers.misdate(today("08:10:00"), today("08:45:30"))
  expect_at_3000_m([faulty_meter])
}

test "a log that's listed newest first counts" {
  Peers.list_newest_first()
  expect_at_3000_m([])
}

test "a lodged pig is still stuck after a restart, though a reading is misdated" {
  reboot(today("09:10:00"), 1)
  with_line(Line {}.file(), () => {
    expect alarms(first_board("09:20:01"))
      == ["STUCK: P1 is between the launcher (0 m) and A (3,600 m)", faulty_meter]
  })
}

// With the reading before it, this one looks like a log that's listed newest first.
test "a running watch is faulty as soon as it skips a misdated reading" {
  reboot(today("08:02:00"), 1)
  with_watch(Line {}, watch => {
    board = board_at(watch, "08:02:00")
    expect whereabouts(board, "the launcher")?.0 == 60.0 and alarms(board) == [faulty_meter]

    later = board_at(watch, "08:03:00")
    expect whereabouts(later, "the launcher")?.0 == 180.0 and alarms(later).is_empty()
  })
}
