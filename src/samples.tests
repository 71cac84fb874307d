// A small line for the tests to share. Each meter of it holds 100 liters, so a flow of 100 liters a
// second moves a pig at 1 m/s.
import web
import ./config { Config }
import ./meter { Meter }
import ./outcome { Ending, Trouble }
import ./pig { Launch, Pig }
import ./report { Listing, Passage, Report, Trip }
import ./route { Point, Route }
import ./station { Allowance, Station }
import ./totalizer { Reading }
import ./watch { Watch }

// Returns a time, counted from the launch.
pub fn second(n: Int) -> Moment { Moment.from_seconds(1_800_000_000) + 1s * n }

pub fn sample_route() -> Route {
  Route {
    points: [
      Point { name: "the launcher", chainage: 0 },
      Point { name: "A", chainage: 1_000_000 },
      Point { name: "B", chainage: 3_000_000 },
      Point { name: "C", chainage: 4_000_000 },
    ],
    cross_section: 100_000,
  }
}

pub fn sample_launch() -> Launch { Launch { id: "P1", at: second(0), planned_speed: 1_000 } }

pub fn sample_pig() -> Pig { Pig.new(sample_launch(), sample_route(), second(0)) }

// Each reading is a time in seconds and a counter.
pub fn meter_of(readings: [(Int, Int)]) -> Meter {
  var meter = Meter.new(sample_route().max_flow())
  for (at, liters) in readings { meter.record(Reading { at: second(at), liters }) }
  meter
}

pub const north = 0  // This station has the meter and A.
pub const south = 1  // This station has B and C.

pub fn sample_config(launches: List<Launch> = [sample_launch()]) -> Config {
  site = web.site("http://station")
  allowance = Allowance { requests: 5, per_seconds: 50 }
  stations: List<Station> = [
    Station { name: "North", site, allowance, signalers: [1], has_meter: true },
    Station { name: "South", site, allowance, signalers: [2, 3], has_meter: false },
  ]
  Config {
    route: sample_route(),
    tolerance: 20,
    meter_stale_after: 15m,
    trip_gap: 30s,
    stations,
    launches,
  }
}

pub fn sample_watch(launches: List<Launch> = [sample_launch()]) -> Watch {
  Watch.new(sample_config(launches), second(0))
}

// Returns a report at a time in seconds, which suits either station. Each passage is a signaler, a
// pig and a time, and each reading is a time and a counter.
pub fn sample_report(
  at: Int,
  passages: [(Str, Str, Int)] = [],
  readings: [(Int, Int)] = [],
) -> Report {
  var signalers = Map<Text, Listing>()
  for name in ["A", "B", "C"] { signalers[name] = Listing {} }
  for (name, pig, passed_at) in passages {
    signalers.get_or_insert(name, Listing {}).passages.push(Passage { pig, at: second(passed_at) })
  }

  Report {
    asked_at: second(at),
    answered_at: second(at),
    signalers,
    readings: readings.map(((read_at, liters)) => Reading { at: second(read_at), liters }),
    is_meter_sound: true,
  }
}

pub fn with_listing(take report: Report, signaler: Str, listing: Listing) -> Report {
  report.signalers[signaler] = listing
  report
}

pub fn without_listing(take report: Report, signaler: Str) -> Report {
  _ = report.signalers.swap_remove(signaler)
  report
}

// Returns the sample line with signalers that only trip, and a pig for each launch time in seconds.
pub fn tripping_config(launches: [Int] = [0]) -> Config {
  pigs = List.filled_by(launches.size, i => {
    Launch { ..sample_launch(), id: "P{i + 1}", at: second(launches[i]) }
  })

  route = sample_route()
  points = route.points.map(point => Point { ..point, names_pigs: point.chainage == 0 })
  Config { ..sample_config(pigs), route: Route { ..route, points } }
}

// Returns a report at a time in seconds, which suits either station. Each trip is a signaler and a
// time. The meter's log shows 1 m/s from the launch until `logged_until`, or else until the answer.
pub fn trips_report(at: Int, trips: [(Str, Int)] = [], logged_until: Int? = none) -> Report {
  until = logged_until else at
  var report = sample_report(at, readings: [(0, 0), (until, until * 100)])
  for (name, tripped_at) in trips {
    trip = Trip { listed_at: second(tripped_at), at: second(tripped_at) }
    report.signalers.get_or_insert(name, Listing {}).trips.push(trip)
  }

  report
}

// ## How a poll can end

pub fn answered(take report: Report) -> Ending { Ending { outcome: :answered(report) } }

pub fn failed(take trouble: Trouble) -> Ending { Ending { outcome: :failed(trouble) } }

pub fn answer(at: Int, passages: [(Str, Str, Int)] = [], readings: [(Int, Int)] = []) -> Ending {
  answered(sample_report(at, passages, readings))
}

pub fn trips_answer(at: Int, trips: [(Str, Int)] = [], logged_until: Int? = none) -> Ending {
  answered(trips_report(at, trips, logged_until))
}
