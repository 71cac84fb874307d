// Simulated stations for the real main to poll, each with one signaler. The meter shows a flow of
// 1 m/s in a bore of 500 mm, from 08:00 on.
import time
import server/scenarios {
  FakeResponse, HostProcess, PeerRequest, Peers, move_clock, peer_address, start_command, wait,
}
import ./main

pub fn today(clock: Str) -> Moment {
  time.parse("2027-03-01T{clock}Z") else panic("that's a time")
}

// Each map's key is a signaler, whose name is also its station's address.
pub shared type Stations {
  entries: Map<Text, Text> = Map(),
  unknown_signalers: Map<Text, Text> = Map(),  // what a station lists besides its own
  clock_lags: Map<Text, Duration> = Map(),
  delays: Map<Text, Duration> = Map(),
  log_begins: Moment? = none,
  log_ends: Moment? = none,
  wrong_dates: Map<Moment, Moment> = Map(),  // by when the reading was really taken
  is_log_newest_first: Bool = false,
}

pub fn Stations.new() -> Stations { Stations {} }

pub fn Stations.list(edit self, signaler: Str, entries: Str) { @entries[signaler] = entries }

pub fn Stations.list_unknown(edit self, signaler: Str, listings: [Text]) {
  @unknown_signalers[signaler] = listings.map(listing => ",{listing}").join("")
}

pub fn Stations.set_clock_back(edit self, signaler: Str, lag: Duration) {
  @clock_lags[signaler] = lag
}

pub fn Stations.set_delay(edit self, signaler: Str, delay: Duration) { @delays[signaler] = delay }

pub fn Stations.begin_log(edit self, at: Moment) { @log_begins = at }

pub fn Stations.end_log(edit self, at: Moment?) { @log_ends = at }

pub fn Stations.misdate(edit self, taken_at: Moment, dated: Moment) {
  @wrong_dates[taken_at] = dated
}

pub fn Stations.list_newest_first(edit self) { @is_log_newest_first = true }

// The meter logs on each minute, in which 11.781 cubic meters flow.
pub fn meter_log(
  from: Moment,
  until: Moment,
  wrong_dates: Map<Moment, Moment> = Map(),
  is_newest_first: Bool = false,
) -> Text {
  launch = today("08:00:00")
  var totals = List<Text>()
  for minute in (from - launch).seconds() / 60..=(until - launch).seconds() / 60 {
    taken_at = launch + 1m * minute
    at = wrong_dates.get(taken_at) else taken_at
    totals.push("\{\"at\":\"{at}\",\"total_m3\":{7_000.0 + 11.781 * F64(minute)}\}")
  }

  if is_newest_first { totals.reverse() }
  "[{totals.join(",")}]"
}

pub Stations is Peers {
  fn respond(edit self, request: PeerRequest) -> FakeResponse {
    signaler = request.peer.upper_ascii()
    unknown = @unknown_signalers.get(signaler) else ""
    var body = "\"signalers\":\{\"{signaler}\":[{@entries.get(signaler) else ""}]{unknown}\}"
    if request.query.get("meter_since") is some(text) {
      since = time.parse(text) else panic("that's a time")
      log = meter_log(
        max(since, @log_begins else since),
        min(request.at, @log_ends else request.at),
        @wrong_dates,
        @is_log_newest_first,
      )
      body.add(",\"meter\":{log}")
    }

    date = time.format_http(request.at - (@clock_lags.get(signaler) else 0s))
    delay_ms = (@delays.get(signaler) else 0s).ms()
    FakeResponse { headers: [("date", date)], body: "\{{body}\}", delay_ms }
  }
}

with Peers = Stations.new()

// A is at 3,600 m and C at 10,800 m, and P1 is launched at 08:00.
pub data Line {
  b_chainage: Int = 7_200,
  tripping: List<Text> = [],  // the signalers that only trip
  meter_at: Text = "C",       // M is a station with no signaler.
  p2_launch: Text? = none,
  planned_speed: F64 = 1.0,
}

fn Line.station_entry(self, name: Str, signalers: Str) -> Text {
  """
    \{"name": "Station {name}", "url": "{peer_address(name.lower_ascii())}",
     "allowance": \{"requests": 5, "per_seconds": 50\}, "has_meter": {name == @meter_at},
     "signalers": [{signalers}]\}
    """
}

fn Line.pig_entry(self, id: Str, launch: Str) -> Text {
  """
    \{"id": "{id}", "launched_at": "{today(launch)}", "planned_speed_m_s": {@planned_speed}\}
    """
}

pub fn Line.file(self) -> Text {
  var stations = List<Text>(), pigs: List<Text> = [@pig_entry("P1", "08:00:00")]
  for (name, chainage) in [("A", 3_600), ("B", @b_chainage), ("C", 10_800)] {
    signaler = """
      \{"name": "{name}", "chainage_m": {chainage}, "names_pigs": {not @tripping.has(name)}\}
      """
    stations.push(@station_entry(name, signaler))
  }

  if @meter_at == "M" { stations.push(@station_entry("M", "")) }
  if @p2_launch is some(launch) { pigs.push(@pig_entry("P2", launch)) }
  "\{\"bore_mm\": 500, \"stations\": [{stations.join(",")}], \"pigs\": [{pigs.join(",")}]\}"
}

// Runs a scene in which this text is in line.json.
pub fn with_file(text: Text, scene: fn()) {
  scenarios.run(main.main, autostart: false, files: [("line.json", text)], scene)
}

// Starts the scene a minute before the launch.
pub fn with_line(line: Text, scene: fn()) {
  with_file(line, () => {
    move_clock(-61m)
    scene()
  })
}

pub fn with_watch(line: Line, scene: fn(HostProcess)) {
  with_line(line.file(), () => scene(start_command("line.json --refresh 10s")))
}

pub fn wait_until(clock: Str) { wait(today(clock) - Clock.now()) }

pub fn list_trips(signaler: Str, clocks: [Str]) {
  Peers.list(signaler, clocks.map(clock => "\{\"at\":\"{today(clock)}\"\}").join(","))
}

// Waits until the last of these times, and then has a signaler list them all.
pub fn trip(signaler: Str, clocks: [Str]) {
  wait_until(clocks[clocks.size - 1])
  list_trips(signaler, clocks)
}

// Waits until a time, and then has a signaler list the pig's passage, after any others.
pub fn pass(signaler: Str, clock: Str, pig: Str = "P1") {
  wait_until(clock)
  entry = "\{\"pig\":\"{pig}\",\"at\":\"{today(clock)}\"\}"
  Peers.list(signaler, Peers.entries.get(signaler).map(listed => "{listed},{entry}") else entry)
}

// Returns the board once each station has been polled after a time.
pub fn board_at(watch: HostProcess, clock: Str) -> Text {
  wait_until(clock)
  wait(30s)
  output = watch.stdout()
  output.trim().split_text("\n\n").last() else panic("a board has been printed")
}

pub fn alarms(board: Str) -> List<Text> {
  board.lines().filter_map(line => "{try line.strip_prefix("ALARM ")}")
}

// Returns a pig's position to the nearest meter, and the time at which it left a signaler.
pub fn whereabouts(board: Str, signaler: Str, pig: Str = "P1") -> (F64, Moment)? {
  line = try board.lines().filter_map(line => line.strip_prefix("{pig}: at ")).first()
  (meters, clock) = line.cut_text(" m, left {signaler} at ")
  ((try meters.replace(",", "").to_float()).round(), today(try clock))
}

pub fn is_near(board: Str, pig: Str, signaler: Str, meters: F64) -> Bool {
  whereabouts(board, signaler, pig) is some((shown, _)) and (shown - meters).abs() <= 1.0
}
