// A simulated line for the real main to poll. Its meter shows a flow of 1 m/s in a bore of 500 mm,
// from 08:00 on. A signaler goes by its name, such as "B", and a station by its address, such as
// "b" or "south".
import json
import time
import server/scenarios {
  FakeResponse, HostProcess, PeerRequest, Peers, move_clock, peer_address, start_command, wait,
}
import ./main
import ./station { Allowance }

pub fn today(clock: Str) -> Moment {
  time.parse("2027-03-01T{clock}Z") else panic("that's a time")
}

// Returns a time, counted in seconds from 08:00.
pub fn moment(second: Int) -> Moment { today("08:00:00") + 1s * second }

// ## The line

pub data LineStation { name: Text, address: Text, signalers: List<Text> = [] }

pub const station_each: List<LineStation> = [
  LineStation { name: "Station A", address: "a", signalers: ["A"] },
  LineStation { name: "Station B", address: "b", signalers: ["B"] },
  LineStation { name: "Station C", address: "c", signalers: ["C"] },
]

pub const north_and_south: List<LineStation> = [
  LineStation { name: "North", address: "north", signalers: ["A"] },
  LineStation { name: "South", address: "south", signalers: ["B", "C"] },
]

pub data LinePig {
  id: Text = "P1",
  launch: Int = 0,  // in seconds from 08:00
  planned_speed: F64 = 1.0,
  // These two count only on a line that runs its pigs.
  lodges_at: Int? = none,      // the chainage in meters beyond which the pig doesn't go
  missed_at: List<Text> = [],  // the signalers that don't notice it
}

// Returns P1, and a P2 that's launched at this time.
pub fn two_pigs(p2_launch: Str, planned_speed: F64 = 1.0) -> List<LinePig> {
  launch = (today(p2_launch) - moment(0)).seconds()
  [LinePig { planned_speed }, LinePig { id: "P2", launch, planned_speed }]
}

pub data Line {
  stations: List<LineStation> = station_each,
  meter_at: Text = "c",
  allowance: Allowance = Allowance { requests: 5, per_seconds: 50 },
  has_backups: Bool = false,  // Each is at its station's address, followed by "-backup".
  sends_dates: Bool = true,
  chainages: [Int; 3] = [3_600, 7_200, 10_800],  // of A, B and C, in meters
  tripping: List<Text> = [],                     // the signalers that only trip
  pigs: List<LinePig> = [LinePig {}],
  // If this is true, the pigs ride the flow, and the signalers list them with no help from the
  // test.
  runs_pigs: Bool = false,
  log_interval_s: Int = 60,
  meter_stale_after_s: Int? = none,
  scene_begins: Text = "07:59:00",
}

fn Line.chainage(self, signaler: Str) -> Int { @chainages[signaler[0] - 'A'] }

fn Line.signaler_entry(self, name: Str) -> Text {
  kind = if @tripping.has(name) { `, "names_pigs": false` } else { "" }
  "\{\"name\": \"{name}\", \"chainage_m\": {@chainage(name)}{kind}\}"
}

fn Line.station_entry(self, station: LineStation) -> Text {
  backup = if @has_backups {
    "\"backup_url\": \"{peer_address("{station.address}-backup")}\","
  } else {
    ""
  }

  """
    \{"name": "{station.name}", "url": "{peer_address(station.address)}", {backup}
     "allowance": {json.encode(@allowance)}, "has_meter": {station.address == @meter_at},
     "signalers": [{station.signalers.map(name => @signaler_entry(name)).join(",")}]\}
    """
}

fn LinePig.entry(self) -> Text {
  """
    \{"id": "{@id}", "launched_at": "{moment(@launch)}", "planned_speed_m_s": {@planned_speed}\}
    """
}

fn Line.file(self) -> Text {
  stale_after = @meter_stale_after_s.map(seconds => "\"meter_stale_after_s\": {seconds},") else ""
  """
    \{"bore_mm": 500, {stale_after}
     "stations": [{@stations.map(station => @station_entry(station)).join(",")}],
     "pigs": [{@pigs.map(pig => pig.entry()).join(",")}]\}
    """
}

// ## The stations

pub fn passage_entry(at: Moment, pig: Str = "P1") -> Text {
  "\{\"pig\":\"{pig}\",\"at\":\"{at}\"\}"
}

pub fn trip_entry(at: Moment) -> Text { "\{\"at\":\"{at}\"\}" }

// Returns what a signaler has listed by now of the pigs that ride the flow. One that only trips
// does so twice for each.
fn Line.entries_by(self, signaler: Str, now: Moment) -> List<Text> {
  chainage = @chainage(signaler)
  var entries = List<Text>()
  for pig in @pigs {
    if (pig.lodges_at else chainage) < chainage or pig.missed_at.has(signaler) { continue }
    at = moment(pig.launch + chainage)
    if @tripping.has(signaler) {
      entries.append([at, at + 4s].filter(tripped => tripped <= now).map(trip_entry))
    } else if at <= now {
      entries.push(passage_entry(at, pig.id))
    }
  }

  entries
}

// From the second `from` until the second `to`, the meter's total is too low by `cubic_meters`.
pub data Dip { from: Int, to: Int, cubic_meters: Int }

// From the second `from` until the second `to`, the meter logs this JSON in place of its total.
pub data Blank { from: Int, to: Int, logged: Text }

// A station gives the same answer at both of its addresses, unless one is in `overrides`.
pub shared type Stations {
  line: Line = Line {},
  entries: Map<Text, List<Text>> = Map(),      // by signaler
  unknown_signalers: Map<Text, Text> = Map(),  // what a station lists besides its own
  clock_lags: Map<Text, Duration> = Map(),
  delays: Map<Text, Duration> = Map(),
  overrides: Map<Text, FakeResponse> = Map(),
  log_begins: Moment? = none,
  log_ends: Moment? = none,
  wrong_dates: Map<Moment, Moment> = Map(),  // by when the reading was really taken
  is_log_newest_first: Bool = false,
  dip: Dip? = none,
  blank: Blank? = none,
  readings_per_answer: Size? = none,
  requests: List<PeerRequest> = [],
}

pub fn Stations.new() -> Stations { Stations {} }

fn Stations.serve(edit self, line: Line) { @line = line }

// Replaces all that a signaler lists.
pub fn Stations.list(edit self, signaler: Str, take entries: List<Text>) {
  @entries[signaler] = entries
}

pub fn Stations.list_unknown(edit self, station: Str, listings: [Text]) {
  @unknown_signalers[station] = listings.map(listing => ",{listing}").join("")
}

pub fn Stations.set_clock_back(edit self, station: Str, lag: Duration) {
  @clock_lags[station] = lag
}

pub fn Stations.set_delay(edit self, station: Str, delay: Duration) { @delays[station] = delay }

// Unlike with `set_peer`, the address's requests are still recorded.
pub fn Stations.override(edit self, address: Str, take response: FakeResponse) {
  @overrides[address] = response
}

pub fn Stations.clear_overrides(edit self) { @overrides = Map() }

pub fn Stations.begin_log(edit self, at: Moment) { @log_begins = at }

pub fn Stations.end_log(edit self, at: Moment?) { @log_ends = at }

pub fn Stations.misdate(edit self, taken_at: Moment, dated: Moment) {
  @wrong_dates[taken_at] = dated
}

pub fn Stations.list_newest_first(edit self) { @is_log_newest_first = true }

pub fn Stations.set_dip(edit self, dip: Dip) { @dip = dip }

pub fn Stations.set_blank(edit self, take blank: Blank) { @blank = blank }

pub fn Stations.limit_readings(edit self, per_answer: Size) { @readings_per_answer = per_answer }

fn Stations.listing(self, signaler: Str, now: Moment) -> Text {
  entries = if @line.runs_pigs {
    @line.entries_by(signaler, now)
  } else {
    @entries.get(signaler) else []
  }

  "\"{signaler}\":[{entries.join(",")}]"
}

// Each meter of a 500 mm bore holds 0.19635 cubic meters.
fn Stations.total_at(self, second: Int) -> Text {
  if @blank is some(blank) and blank.from <= second < blank.to { return blank.logged }
  shortfall = if @dip is some(dip) and dip.from <= second < dip.to { dip.cubic_meters } else { 0 }
  "{F64(7_000 - shortfall) + 0.19635 * F64(second)}"
}

fn Stations.meter_log(self, since: Moment, now: Moment) -> Text {
  asked_from = min(since, now)
  (from, until) = (max(asked_from, @log_begins else asked_from), min(now, @log_ends else now))
  interval = @line.log_interval_s
  var totals = List<Text>()
  for tick in (from - moment(0)).seconds() / interval..=(until - moment(0)).seconds() / interval {
    taken_at = moment(tick * interval)
    at = @wrong_dates.get(taken_at) else taken_at
    totals.push("\{\"at\":\"{at}\",\"total_m3\":{@total_at(tick * interval)}\}")
  }

  if @readings_per_answer is some(limit) { totals.truncate(limit) }
  if @is_log_newest_first { totals.reverse() }
  "[{totals.join(",")}]"
}

fn Stations.body(self, address: Str, request: PeerRequest) -> Text {
  station = @line.stations.first_where(known => known.address == address) else panic("it's known")
  own = station.signalers.map(signaler => @listing(signaler, request.at)).join(",")
  signalers = "\"signalers\":\{{own}{@unknown_signalers.get(address) else ""}\}"
  if address != @line.meter_at { return "\{{signalers}\}" }

  since = time.parse(request.query.get("meter_since") else "") else panic("it's asked for")
  "\{{signalers},\"meter\":{@meter_log(since, request.at)}\}"
}

pub Stations is Peers {
  fn respond(edit self, request: PeerRequest) -> FakeResponse {
    expect request.route == ["GET", "status"]
    @requests.push(request)
    if @overrides.get(request.peer) is some(response) { return response }

    address = request.peer.trim_suffix("-backup")
    date = time.format_http(request.at - (@clock_lags.get(address) else 0s))
    FakeResponse {
      headers: if @line.sends_dates { [("date", date)] } else { [] },
      body: @body(address, request),
      delay_ms: (@delays.get(address) else 0s).ms(),
    }
  }
}

with Peers = Stations.new()

pub fn requests_to(address: Str) -> List<PeerRequest> {
  Peers.requests.filter(request => request.peer == address)
}

pub fn expect_allowances_kept() {
  allowance = Peers.line.allowance
  for station in Peers.line.stations {
    times = Peers.requests
      .filter(request => request.peer.trim_suffix("-backup") == station.address)
      .map(request => request.at)
    expect not times.is_empty()
    for i in allowance.requests..times.size {
      expect times[i] - times[i - allowance.requests] > 1s * allowance.per_seconds
    }
  }
}

// ## Playing a scene

// Runs a scene in which this text is in line.json.
pub fn with_file(text: Text, scene: fn()) {
  scenarios.run(main.main, autostart: false, files: [("line.json", text)], scene)
}

pub fn with_line(line: Line, scene: fn()) {
  Peers.serve(line)
  with_file(line.file(), () => {
    move_clock(today(line.scene_begins) - today("09:00:00"))  // A scene's clock starts at 09:00.
    scene()
  })
}

pub fn with_watch(line: Line, scene: fn(HostProcess)) {
  with_line(line, () => scene(start_command("line.json --refresh 10s")))
}

pub fn wait_until(clock: Str) { wait(today(clock) - Clock.now()) }

pub fn list_trips(signaler: Str, clocks: [Str]) {
  Peers.list(signaler, clocks.map(clock => trip_entry(today(clock))))
}

// Waits until the last of these times, and then has a signaler list them all.
pub fn trip(signaler: Str, clocks: [Str]) {
  wait_until(clocks[clocks.size - 1])
  list_trips(signaler, clocks)
}

// Waits until a time, and then has a signaler list the pig's passage, after any others.
pub fn pass(signaler: Str, clock: Str, pig: Str = "P1") {
  wait_until(clock)
  Peers.list(signaler, (Peers.entries.get(signaler) else []) + [passage_entry(today(clock), pig)])
}

// ## Reading the board

pub fn latest_board(watch: HostProcess) -> Text {
  output = watch.stdout()
  output.trim().split_text("\n\n").last() else panic("a board has been printed")
}

// Returns the board once each station has been polled after a time.
pub fn board_at(watch: HostProcess, clock: Str) -> Text {
  wait_until(clock)
  wait(30s)
  latest_board(watch)
}

pub fn alarms(board: Str) -> List<Text> {
  board.lines().filter_map(line => "{try line.strip_prefix("ALARM ")}")
}

// Returns each position that was shown, in meters.
pub fn positions(output: Str, pig: Str = "P1") -> List<F64> {
  output.lines().filter_map(line => (try line.strip_prefix("{pig}: at ")).cut(' ').0.to_float())
}

// Returns a pig's position to the nearest meter, and the time at which it left a signaler.
pub fn whereabouts(board: Str, signaler: Str, pig: Str = "P1") -> (F64, Moment)? {
  line = try board.lines().filter_map(line => line.strip_prefix("{pig}: at ")).first()
  (meters, clock) = line.cut_text(" m, left {signaler} at ")
  ((try meters.replace(",", "").to_float()).round(), today(try clock))
}

pub fn is_near(board: Str, pig: Str, signaler: Str, meters: F64) -> Bool {
  whereabouts(board, signaler, pig) is some((shown, _)) and (shown - meters).abs() <= 1.0
}
