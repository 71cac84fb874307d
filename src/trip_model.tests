// Compares the watch with a slow model of the rules for trips, which shares none of its code. Times
// are in seconds and chainages in meters, and the flow moves pigs at 1 m/s.
import ./alarm { Alarm, progress_of, standing_alarms }
import ./config { Config }
import ./report { Listing, Passage, Report, Trip }
import ./route { Point, Route }
import ./samples { answered, failed, north, second, south, tripping_config }
import ./totalizer { Reading }
import ./watch { Watch }

const names: [Str] = ["the launcher", "A", "B", "C"]
const chainages = [0, 1_000, 3_000, 4_000]

type Signaler = Int where 1 <= it <= 3
type Fate = waiting | ignored | matched | stray

data Heard { point: Signaler, at: Int, heard_at: Int, fate: Fate = :waiting }

// `reports` has the time of each pig's launch, and of its passage at each signaler.
data Model {
  reports: List<List<Int?>>,
  log_begins: Int,
  log_ends: Int? = none,
  polled: Set<Int> = Set(),
  trips: List<Heard> = [],
}

fn Model.launch(self, pig: Int) -> Int { @reports[pig][0] else panic("it has a launch") }

// Returns the pig's last report short of a point, as its point and time.
fn Model.last_report(self, pig: Int, short_of: Int) -> (Int, Int) {
  var last = (0, @launch(pig))
  for point in 1..short_of {
    if @reports[pig][point] is some(at) { last = (point, at) }
  }

  last
}

fn Model.timing(self, pig: Int, trip: Heard) -> Str {
  (from, since) = @last_report(pig, trip.point)
  if @reports[pig][trip.point] is not none
      or @reports[pig][trip.point + 1..].any(report => report is some(at) and at < trip.at)
      or since > trip.at {
    return "left out"
  }

  if since < @log_begins or (@log_ends else -1) < trip.at { return "due" }
  percent = 100.0 * F64(trip.at - since) / F64(chainages[trip.point] - chainages[from])
  if percent < 80.0 { "early" } else if percent > 120.0 { "late" } else { "due" }
}

fn Model.judge(edit self, trip: Heard) -> Fate {
  for other in @trips {
    if other.point == trip.point and other.fate is :matched and 0 <= trip.at - other.at <= 30 {
      return :ignored
    }
  }

  by_launch = List.filled_by(@reports.size, pig => pig).sorted_by(pig => (@launch(pig), pig))
  due = by_launch.filter(pig => @timing(pig, trip) == "due")
  due_or_late = by_launch.filter(pig => @timing(pig, trip) is "due" | "late")
  var chosen = due.first() else due_or_late.first() else return :stray
  if trip.point > 1 and @reports[chosen][trip.point - 1] is none { chosen = due_or_late[0] }
  @reports[chosen][trip.point] = trip.at
  :matched
}

fn Model.judge_all(edit self, now: Int) {
  if @polled.size < 2 { return }
  @trips.sort_by(trip => (trip.at, trip.point))
  for i in 0..@trips.size {
    trip = @trips[i]
    if trip.fate is :waiting
        and trip.at <= now + 60
        and ((@log_ends else -1) >= trip.at or now - trip.heard_at >= 900) {
      fate = @judge(trip)
      @trips[i].fate = fate
    }
  }
}

fn Model.times(self, point: Int, fate: Fate) -> List<Int> {
  @trips.filter(trip => trip.point == point and trip.fate == fate).map(trip => trip.at)
}

fn Model.stray(self, point: Int) -> Int? {
  latest = try @times(point, :stray).max()
  if @times(point, :matched).any(at => at > latest) { none } else { latest }
}

// ## Generated runs

// Times are multiples of 200 s, or at the edge of the gap after one, so that they often tie.
type Tick = Int where 0 <= it <= 25
type FewTicks = Int where 0 <= it <= 5
type Launches = List<FewTicks> where 1 <= it.size <= 3

table Offset | seconds: Int {
  exact      | 0
  in_gap     | 30
  past_gap   | 31
}

// `pig` counts only at a signaler that names pigs.
data Entry { point: Signaler, tick: Tick, offset: Offset, pig: FewTicks }
type Entries = List<Entry> where it.size <= 5

data Poll { after: FewTicks, is_north: Bool, is_down: Bool, log_lag: FewTicks, entries: Entries }
type Polls = List<Poll> where it.size <= 16

fn Entry.at(self) -> Int { 200 * @tick + @offset.seconds }

fn mixed_config(launches: [Int], naming: Signaler?) -> Config {
  config = tripping_config(launches)
  var points = config.route.points
  if naming is some(point) { points[point] = Point { ..points[point], names_pigs: true } }
  Config { ..config, route: Route { ..config.route, points } }
}

// Gives the model what a station says, and returns the same as a report.
fn Model.hear(edit self, poll: Poll, naming: Signaler?, now: Int) -> Report {
  var report = Report { asked_at: second(now), answered_at: second(now), signalers: Map() }
  for name in names[1..] { report.signalers[name] = Listing {} }
  if poll.is_north and now - 200 * poll.log_lag >= @log_begins {
    ends = now - 200 * poll.log_lag
    @log_ends = max(ends, @log_ends else ends)
    report.readings = [@log_begins, ends].map(at => Reading { at: second(at), liters: 100 * at })
  }

  // A waiting trip that's over a minute in the future is forgotten if its station leaves it out.
  @trips.retain(trip => {
    is_left_out = (trip.point == 1) == poll.is_north
      and not poll.entries.any(entry => entry.point == trip.point and entry.at() == trip.at)
    not (trip.fate is :waiting and trip.at > now + 60 and is_left_out)
  })

  first_launch =
    List.filled_by(@reports.size, pig => @launch(pig)).min() else panic("there's a pig")
  for entry in poll.entries.sorted_by(entry => entry.at()) {
    if (entry.point == 1) != poll.is_north { continue }
    (point, at, pig) = (entry.point, entry.at(), entry.pig % @reports.size)
    edit listing = report.signalers[names[point]]
    if naming != point {
      listing.trips.push(Trip { listed_at: second(at), at: second(at) })
      if at >= first_launch and not @trips.any(trip => trip.point == point and trip.at == at) {
        @trips.push(Heard { point, at, heard_at: now })
      }
    } else if @launch(pig) <= at <= now {
      listing.passages.push(Passage { pig: "P{pig + 1}", at: second(at) })
      @reports[pig][point] = @reports[pig][point] else at
    }
  }

  @judge_all(now)
  report
}

fn expect_same(watch: Watch, model: Model, now: Int) {
  alarms = standing_alarms(watch, second(now))
  strays = [1, 2, 3].filter_map(point => Alarm.stray_trip(point, second(try model.stray(point))))
  expect alarms.filter(alarm => alarm is :stray_trip(_, _)) == strays
  expect watch.oldest_waiting_trips()
    == [0, 1, 2, 3].map(point => model.times(point, :waiting).min().map(at => second(at)))

  for i, pig in watch.pigs {
    expect pig.sightings.map(sighting => if sighting is :passed(at, _) { some(at) } else { none })
      == model.reports[i].map(report => report.map(at => second(at)))

    (last, since) = model.last_report(i, 4)
    may_have_tripped = model.times(last + 1, :waiting).any(at => at > since)
      or (model.stray(last + 1) else -1) > since
    if alarms.has(:overdue(i, :may_have_tripped)) { expect may_have_tripped }
    if may_have_tripped {
      expect progress_of(watch, pig, second(now)) is not :stuck
        | :overdue(:signaler_not_heard | :may_be_farther_on)
    }
  }
}

test "whatever trips are listed, and whenever, the watch judges them as the model does" (
  launch_ticks: Launches,
  naming: Signaler?,
  is_log_late: Bool,
  polls: Polls,
) {
  launches = launch_ticks.map(tick => 200 * tick)
  var watch = Watch.new(mixed_config(launches, naming), second(0)), now = 0
  var model = Model {
    reports: launches.map(launch => [some(launch), none, none, none]),
    log_begins: if is_log_late { 400 } else { 0 },
  }

  for poll in polls {
    now += 300 * poll.after
    station = if poll.is_north { north } else { south }
    model.polled.add(station)
    before = watch.pigs
    if poll.is_down {
      watch.hear(station, failed(:unreachable("timed out")))
    } else {
      watch.hear(station, answered(model.hear(poll, naming, now)))
    }

    expect_same(watch, model, now)
    for point in 1..=3 {
      is_denying = not poll.is_down
        and (point == 1) == poll.is_north
        and model.times(point, :waiting).is_empty()
      for i, pig in watch.pigs {
        if pig.sightings[point] is :passed(_, _) { continue }
        expect pig.sightings[point]
          == if is_denying { :not_yet(second(now)) } else { before[i].sightings[point] }
      }
    }
  }
}
