// What has become of each trip at one signaler.
import ./config { Config }
import ./matching { pig_for_trip }
import ./meter { Meter }
import ./pig { Pig }
import ./report { Report, Trip }
import ./station { request_timeout }

// A Date gives a slow clock's lag only to within a second and its poll's delay.
const max_correction_error = 1s + request_timeout

data Waiting { at: Moment, heard_at: Moment }

// A trip is known by its listed time, which is the key of `heard` and `waiting`. `matches` has
// the trip that went to each pig, by the pig's index.
pub type TripLog {
  heard: Set<Moment> = Set(),
  waiting: Map<Moment, Waiting> = Map(),
  matches: Map<Size, Trip> = Map(),
  latest_stray: Moment? = none,
}

pub fn TripLog.new() -> TripLog { TripLog {} }

// Takes in a listed trip. Only the first time counts, since a slow clock's correction varies.
pub fn TripLog.hear(edit self, trip: Trip, now: Moment, first_launch: Moment) {
  if @heard.add(trip.listed_at) and trip.at >= first_launch {
    @waiting[trip.listed_at] = Waiting { at: trip.at, heard_at: now }
  }
}

// Returns the times of the trips that are waiting, in no order.
pub fn TripLog.waiting_times(self) -> List<Moment> { @waiting.map((_, trip) => trip.at) }

// Returns the trips that needn't wait any longer for the meter, or for their time to come.
pub fn TripLog.ready_trips(self, report: Report, meter: Meter, patience: Duration) -> List<Trip> {
  var ready = List<Trip>()
  for listed_at, trip in @waiting {
    is_metered = meter.samples.last() is some(latest) and latest.at >= trip.at
    if not report.is_in_future(trip.at)
        and (is_metered or report.answered_at - trip.heard_at >= patience) {
      ready.push(Trip { listed_at, at: trip.at })
    }
  }

  ready
}

// A signaler may trip several times for one pig.
fn is_repeat(trip: Trip, earlier: Trip, gap: Duration) -> Bool {
  (apart, listed_apart) = (trip.at - earlier.at, trip.listed_at - earlier.listed_at)
  if (apart - listed_apart).abs() > max_correction_error { return 0s <= apart <= gap }

  // The clock has been steady, so its own times are exact. The corrected ones may even be swapped.
  max(apart, listed_apart) >= 0s and listed_apart.abs() <= gap
}

// Judges a waiting trip once and for all. `point` is where this log's signaler is.
pub fn TripLog.judge(
  edit self,
  listed_at: Moment,
  point: Size,
  edit pigs: List<Pig>,
  meter: Meter,
  config: Config,
) {
  waiting = @waiting.swap_remove(listed_at) else panic("the trip is waiting")
  trip = Trip { listed_at, at: waiting.at }
  if @matches.any((_, matched) => is_repeat(trip, matched, config.trip_gap)) { return }
  if pig_for_trip(pigs, point, trip.at, meter, config.tolerance) is some(index) {
    @matches[index] = trip
    pigs[index].record_passage(point, trip.at)
  } else {
    @latest_stray = max(trip.at, @latest_stray else trip.at)
  }
}

// Returns the time of the latest stray trip, unless a later trip has gone to a pig.
pub fn TripLog.standing_stray(self) -> Moment? {
  at = try @latest_stray
  if @matches.any((_, matched) => matched.at > at) { none } else { at }
}

// Returns true if a trip from after this time is waiting, or has the stray trip's alarm.
pub fn TripLog.has_unmatched_after(self, at: Moment) -> Bool {
  @waiting.any((_, trip) => trip.at > at) or (@standing_stray() is some(stray) and stray > at)
}
