// Simulated stations for the real main to poll, each with one signaler. The meter shows a flow of
// 1 m/s in a bore of 500 mm, from 08:00 on.
import time
import server/scenarios { FakeResponse, HostProcess, PeerRequest, Peers, wait }

pub fn today(clock: Str) -> Moment {
  time.parse("2027-03-01T{clock}Z") else panic("that's a time")
}

// Each map's key is a signaler, whose name is also its station's address.
pub shared type Stations {
  entries: Map<Text, Text> = Map(),
  clock_lags: Map<Text, Duration> = Map(),
  delays: Map<Text, Duration> = Map(),
  log_begins: Moment? = none,
  log_ends: Moment? = none,
}

pub fn Stations.new() -> Stations { Stations {} }

pub fn Stations.list(edit self, signaler: Str, entries: Str) { @entries[signaler] = entries }

pub fn Stations.set_clock_back(edit self, signaler: Str, lag: Duration) {
  @clock_lags[signaler] = lag
}

pub fn Stations.set_delay(edit self, signaler: Str, delay: Duration) { @delays[signaler] = delay }

pub fn Stations.begin_log(edit self, at: Moment) { @log_begins = at }

pub fn Stations.end_log(edit self, at: Moment?) { @log_ends = at }

// The meter logs on each minute, in which 11.781 cubic meters flow.
pub fn meter_log(from: Moment, until: Moment) -> Text {
  launch = today("08:00:00")
  var totals = List<Text>()
  for minute in (from - launch).seconds() / 60..=(until - launch).seconds() / 60 {
    totals.push("\{\"at\":\"{launch + 1m * minute}\",\"total_m3\":{11.781 * F64(minute)}\}")
  }

  "[{totals.join(",")}]"
}

pub Stations is Peers {
  fn respond(edit self, request: PeerRequest) -> FakeResponse {
    signaler = request.peer.upper_ascii()
    var body = "\"signalers\":\{\"{signaler}\":[{@entries.get(signaler) else ""}]\}"
    if request.query.get("meter_since") is some(text) {
      since = time.parse(text) else panic("that's a time")
      log = meter_log(
        max(since, @log_begins else since),
        min(request.at, @log_ends else request.at),
      )
      body.add(",\"meter\":{log}")
    }

    date = time.format_http(request.at - (@clock_lags.get(signaler) else 0s))
    delay_ms = (@delays.get(signaler) else 0s).ms()
    FakeResponse { headers: [("date", date)], body: "\{{body}\}", delay_ms }
  }
}

pub fn wait_until(clock: Str) { wait(today(clock) - Clock.now()) }

// Returns the board once each station has been polled after a time.
pub fn board_at(watch: HostProcess, clock: Str) -> Text {
  wait_until(clock)
  wait(30s)
  output = watch.stdout()
  output.trim().split_text("\n\n").last() else panic("a board has been printed")
}

pub fn alarms(board: Str) -> List<Text> {
  board.lines().filter_map(line => "{try line.strip_prefix("ALARM ")}")
}

// Returns a pig's position to the nearest meter, and the time at which it left a signaler.
pub fn whereabouts(board: Str, signaler: Str, pig: Str = "P1") -> (F64, Moment)? {
  line = try board.lines().filter_map(line => line.strip_prefix("{pig}: at ")).first()
  (meters, clock) = line.cut_text(" m, left {signaler} at ")
  ((try meters.replace(",", "").to_float()).round(), today(try clock))
}
