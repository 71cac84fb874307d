// pigwatch LINE [--refresh TIME]
//
// Each station has a task that polls it. One loop owns the watch, takes in what they hear, and
// prints the board.
import cli
import client
import io
import queue
import settings
import tasks
import ./alarm { Headlines }
import ./board
import ./config as line_file { Config }
import ./outcome { Ending }
import ./watch { Watch }

// Follows the pigs in the file LINE until each one's arrival is confirmed.
data Options {
  line: cli.File,
  refresh: Refresh = 30s,  // print the board at least this often
}

Options is cli.Cli { line as "LINE", refresh as "--refresh TIME" }

type Refresh = Duration where it >= 1s, "must be at least 1s"

data Poll { station: Size, ending: Ending }

// A window can lapse between polls, so the alarms are looked at this often.
const alarm_check_interval = 1s

fn poll_stations(
  config: Config,
  deliver: concurrent fn(take queue.Request<Poll>) -> queue.Response<Poll>,
) {
  reader = config.reader()
  tasks.each_index(config.stations.size, index => {
    config.stations[index].keep_polling(reader, ending => {
      _ = queue.put(deliver, Poll { station: index, ending })
    })
  })
}

// Prints the board whenever there's news, and otherwise at each refresh.
fn follow_pigs(config: Config, refresh: Duration, next_poll: fn() -> tasks.Next<Poll>) {
  var watch = Watch.new(config, Clock.now())
  var shown: Headlines? = none, refresh_due = Clock.monotonic()
  while not tasks.is_canceled() {
    now = Clock.now()
    headlines = Headlines.of(watch, now)
    if shown != headlines or Clock.monotonic() >= refresh_due {
      refresh_due = Clock.monotonic() + refresh
      io.write_stdout(board.render(watch, now))
      shown = headlines
    }

    if watch.are_all_arrivals_confirmed() { return }
    patience = min(alarm_check_interval, refresh_due - Clock.monotonic())
    if tasks.limit_waits(patience, next_poll) is :ok(poll) { watch.hear(poll.station, poll.ending) }
  }
}

fn main() -> u8 {
  options = cli.read<Options>("pigwatch") catch e { return cli.report(e) }
  config = settings.load(() => line_file.read(cli.given<Options>().line.path())) catch e {
    return io.report(2, "pigwatch: {e}")
  }

  // The board reports failed polls, so the client needn't log them.
  with Http = client.new_pool(quiet: true) {
    queue.Queue<Poll>.new(config.stations.size).with_handle(polls => {
      tasks.cancel_when(
        () => follow_pigs(config, options.refresh, () => queue.pop(polls)),
        () => poll_stations(config, polls),
      )
    }) catch e {
      return io.report(3, "pigwatch: the board can't be printed: {e}")
    }
  }

  0
}
