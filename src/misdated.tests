// These tests run the real main against a meter's log that has readings with the wrong time. Each
// has its true total and its true place in the log. P1 is launched at 08:00, and goes at 1 m/s.
import server/scenarios { Peers, start_command, wait }
import ./report { RawAnswer, Reader }
import ./rig {
  Line, Stations, alarms, board_at, latest_board, today, wait_until, whereabouts, with_line,
  with_watch,
}
import ./samples { answered, north, sample_watch, second }
import ./watch { Watch }

with scenarios

with Peers = Stations.new()

const faulty_meter = "FAULTY: Station C: its meter's readings are missing or impossible"

// The logger reboots just before this reading, and its clock begins again from 2000.
fn reboot(at: Moment, misdated_count: Int) {
  for i in 0..misdated_count {
    Peers.misdate(at + 1m * i, Moment.from_seconds(946_684_800) + 1m * i)
  }
}

// Returns the board of a watch that's started at this time, once it has polled each station once.
fn first_board(clock: Str) -> Text {
  wait_until(clock)
  watch = start_command("line.json --refresh 1s")
  wait(15s)
  latest_board(watch)
}

fn expect_at_3000_m(expected_alarms: [Str]) {
  with_line(Line {}, () => {
    board = first_board("08:50:01")
    expect whereabouts(board, "the launcher")?.0 == 3_000.0
    expect alarms(board) == expected_alarms.map(alarm => "{alarm}")
  })
}

test "readings that are dated in 2000 don't wipe out the flow before them" {
  reboot(today("08:40:00"), each(1, 3))
  if each(false, true) { Peers.list_newest_first() }
  expect_at_3000_m([faulty_meter])
}

test "a reading that's dated later than it was taken is skipped" {
  Peers.misdate(today("08:10:00"), today("08:45:30"))
  expect_at_3000_m([faulty_meter])
}

test "a log that's listed newest first counts" {
  Peers.list_newest_first()
  expect_at_3000_m([])
}

test "a lodged pig is still stuck after a restart, though a reading is misdated" {
  reboot(today("09:10:00"), 1)
  with_line(Line {}, () => {
    expect alarms(first_board("09:20:01"))
      == ["STUCK: P1 is between the launcher (0 m) and A (3,600 m)", faulty_meter]
  })
}

// With the reading before it, this one looks like a log that's listed newest first.
test "a running watch is faulty as soon as it skips a misdated reading" {
  reboot(today("08:02:00"), 1)
  with_watch(Line {}, watch => {
    board = board_at(watch, "08:02:00")
    expect whereabouts(board, "the launcher")?.0 == 60.0 and alarms(board) == [faulty_meter]

    later = board_at(watch, "08:03:00")
    expect whereabouts(later, "the launcher")?.0 == 180.0 and alarms(later).is_empty()
  })
}

// ## Generated logs

// A reading that was taken, and is dated, this many minutes after the launch.
data Logged { taken: Int, dated: Int }

fn Logged.liters(self) -> Int { 6_000 * @taken }

// Returns true if the watch finds no fault with an answer that has these readings.
fn hear_log(edit watch: Watch, log: [Logged], is_newest_first: Bool) -> Bool {
  var entries = log.map(logged => {
    "\{\"at\":\"{second(60 * logged.dated)}\",\"total_m3\":{7_000 + logged.liters() / 1_000}\}"
  })

  if is_newest_first { entries.reverse() }
  body = "\{\"signalers\":\{\"A\":[]\},\"meter\":[{entries.join(",")}]\}"
  raw = RawAnswer { asked_at: second(1_000), answered_at: second(1_000), body: body.bytes }
  watch.hear(north, answered(Reader { first_launch: second(0) }.read(raw)))
  watch.links[north].health is :working
}

type Minute = Int where 0 <= it <= 15
type Date = Int where -3 <= it <= 20  // The last few are in the future.
type Pages = List<Minute> where it.size <= 4

fn sound_log() -> List<Logged> { List.filled_by(16, taken => Logged { taken, dated: taken }) }

test "however a log is dated and fetched, each of its readings counts, or its answer is faulty" (
  wrong_dates: List<(Minute, Date)>,
  page_ends: Pages,
  is_newest_first: Bool,
) {
  var log = sound_log(), watch = sample_watch(), from = 0
  for (taken, dated) in wrong_dates { log[taken].dated = dated }
  for end in page_ends.sorted() {
    page = log[from..end + 1]
    if hear_log(edit watch, page, is_newest_first) {
      expect page.all(
        logged => watch.meter.samples.any(sample => sample.at == second(60 * logged.dated))
      )
      expect Set.of(page.map(logged => logged.dated)).size == page.size
    }

    from = end
  }
}

type Inner = Int where 2 <= it <= 13

test "a pig is where it really is, however long a rebooted logger misdates its readings" (
  first: Inner,
  last: Inner,
  is_newest_first: Bool,
) {
  var log = sound_log(), watch = sample_watch()
  for taken in first..=last { log[taken].dated = taken - 14_000_000 }
  expect hear_log(edit watch, log, is_newest_first) == (first > last)
  expect watch.pigs[0].position == 900_000
}

// One that has its neighbor's date can't be told from it.
test "a pig is where it really is, whatever date one reading gets" (
  taken: Inner,
  dated: Date,
  is_newest_first: Bool,
) {
  if (dated - taken).abs() <= 1 { return }
  var log = sound_log(), watch = sample_watch()
  log[taken].dated = dated
  expect not hear_log(edit watch, log, is_newest_first)
  expect watch.meter.samples.map(sample => (sample.at, Int(sample.volume)))
    == log
      .filter(logged => logged.taken != taken)
      .map(logged => (second(60 * logged.dated), logged.liters()))
}
