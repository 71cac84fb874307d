// What has become of each trip at one signaler.
import ./config { Config }
import ./matching { is_shown_early, pig_for_trip }
import ./meter { Meter }
import ./pig { Pig }
import ./report { Report, Trip }
import ./station { request_timeout }

// A Date gives a slow clock's lag only to within a second and its poll's delay.
const max_correction_error = 1s + request_timeout

// A trip that has yet to be judged, and when it was first heard.
pub data Waiting { trip: Trip, heard_at: Moment }

// A trip is known by its listed time, which is the key of `heard` and `waiting`. `matches` has
// the trip that went to each pig, by the pig's index.
pub type TripLog {
  pub readonly heard: Set<Moment> = Set(),
  pub readonly waiting: Map<Moment, Waiting> = Map(),
  pub readonly matches: Map<Size, Trip> = Map(),
  latest_stray: Moment? = none,
}
  // No trip goes to two pigs.
  claim every pig, trip in @matches {
    every other_pig, other in @matches { pig == other_pig or trip.listed_at != other.listed_at }
  }

  claim every listed_at, held in @waiting {
    held.trip.listed_at == listed_at and @heard.has(listed_at)
  }
  claim every _, trip in @matches {
    @heard.has(trip.listed_at) and not @waiting.has(trip.listed_at)
  }

pub fn TripLog.new() -> TripLog { TripLog {} }

// Takes in a listed trip. Only the first time counts, since a slow clock's correction varies.
fn TripLog.hear(edit self, trip: Trip, now: Moment, first_launch: Moment) {
  claim @matches == old @matches and @heard.has(trip.listed_at)
  claim every listed_at: Moment {
    @waiting.get(listed_at)
      == if listed_at == trip.listed_at
          and not (old @heard).has(listed_at)
          and trip.at >= first_launch {
            Waiting { trip, heard_at: now }
          } else {
            (old @waiting).get(listed_at)
          }
  }

  if @heard.add(trip.listed_at) and trip.at >= first_launch {
    @waiting[trip.listed_at] = Waiting { trip, heard_at: now }
  }
}

// Forgets each waiting trip that's still in the future as of an answer, unless it's in `listed`,
// which is that answer's list for this signaler.
fn TripLog.forget_withdrawn(edit self, listed: [Trip], report: Report) {
  claim @matches == old @matches
  claim every listed_at: Moment {
    if (old @waiting).get(listed_at) is some(held)
        and report.exceeds_allowed_lead(held.trip.at)
        and not listed.any(trip => trip.listed_at == listed_at) {
      not @waiting.has(listed_at) and not @heard.has(listed_at)
    } else {
      @waiting.get(listed_at) == (old @waiting).get(listed_at)
        and @heard.has(listed_at) == (old @heard).has(listed_at)
    }
  }

  var withdrawn = Set<Moment>()
  for listed_at, held in @waiting {
    if report.is_in_future(held.trip.at) { withdrawn.add(listed_at) }
  }

  for done, trip in listed {
    invariant every at: Moment {
      withdrawn.has(at)
        == (@waiting.get(at) is some(held)
          and report.is_in_future(held.trip.at)
          and not listed[..done].any(earlier => earlier.listed_at == at))
    }

    withdrawn.swap_remove(trip.listed_at)
  }

  for listed_at in withdrawn {
    invariant every at: Moment {
      if withdrawn.has(at) and not _rest.has(at) {
        not @waiting.has(at) and not @heard.has(at)
      } else {
        @waiting.get(at) == (old @waiting).get(at) and @heard.has(at) == (old @heard).has(at)
      }
    }

    _ = @waiting.swap_remove(listed_at)
    @heard.swap_remove(listed_at)
  }
}

// Takes in this signaler's whole list, as an answer gives it.
pub fn TripLog.hear_list(edit self, listed: [Trip], report: Report, first_launch: Moment) {
  claim @matches == old @matches

  @forget_withdrawn(listed, report)
  for trip in listed { @hear(trip, report.answered_at, first_launch) }
}

pub fn TripLog.has_future_trip(self, report: Report) -> Bool {
  @waiting.any((_, held) => report.is_in_future(held.trip.at))
}

// Returns the times of the trips that are waiting, in no order.
pub fn TripLog.waiting_times(self) -> List<Moment> { @waiting.map((_, held) => held.trip.at) }

// Returns true if a trip needn't wait any longer for the meter, or for its time to come.
fn Waiting.is_ready(self, report: Report, meter: Meter, patience: Duration) -> Bool {
  claim result
    == (not report.exceeds_allowed_lead(@trip.at)
      and (meter.samples.any(sample => sample.at >= @trip.at)
        or report.answered_at - @heard_at >= patience))

  is_metered = meter.samples.last() is some(latest) and latest.at >= @trip.at
  not report.is_in_future(@trip.at) and (is_metered or report.answered_at - @heard_at >= patience)
}

pub fn TripLog.ready_trips(self, report: Report, meter: Meter, patience: Duration) -> List<Trip> {
  claim every trip in result {
    @waiting.get(trip.listed_at) is some(held)
      and held.trip == trip
      and held.is_ready(report, meter, patience)
  }

  claim every _, held in @waiting {
    if held.is_ready(report, meter, patience) { result.has(held.trip) }
  }

  var ready = List<Trip>()
  for _, held in @waiting {
    if held.is_ready(report, meter, patience) { ready.push(held.trip) }
  }

  ready
}

// A signaler may trip several times for one pig.
fn is_repeat(trip: Trip, earlier: Trip, gap: Duration) -> Bool {
  (apart, listed_apart) = (trip.at - earlier.at, trip.listed_at - earlier.listed_at)
  if (apart - listed_apart).abs() > max_correction_error { return 0s <= apart <= gap }

  // The clock has been steady, so its own times are exact. The corrected ones may even be swapped.
  max(apart, listed_apart) >= 0s and listed_apart.abs() <= gap
}

// Lets a claim speak of a passage, since it can't call a method that edits.
fn passed(before: Pig, point: Size, at: Moment) -> Pig {
  var after = before
  after.record_passage(point, at)
  after
}

// Judges a waiting trip once and for all. `point` is where this log's signaler is.
pub fn TripLog.judge(
  edit self,
  listed_at: Moment,
  point: Size,
  edit pigs: List<Pig>,
  meter: Meter,
  config: Config,
) {
  require point < config.route.points.size and not config.route.points[point].names_pigs
  claim pigs.size == (old pigs).size and not @waiting.has(listed_at)

  // A pig is left as it was, unless this very trip goes to it, and the meter doesn't show it early.
  claim every i in 0..pigs.size {
    before = (old pigs)[i]
    (pigs[i] == before and @matches.get(i) == (old @matches).get(i))
      or (@matches.get(i) is some(trip)
        and trip.listed_at == listed_at
        and (old @waiting).get(listed_at)?.trip == trip
        and before.sightings[point] is not :passed(_, _)
        and pigs[i] == passed(before, point, trip.at)
        and not is_shown_early(before, point, trip.at, meter, config.tolerance))
  }

  trip = @waiting.swap_remove(listed_at)?.trip else panic("the trip is waiting")
  if @matches.any((_, matched) => is_repeat(trip, matched, config.trip_gap)) { return }
  if pig_for_trip(pigs, point, trip.at, meter, config.tolerance) is some(index) {
    @matches[index] = trip
    pigs[index].record_passage(point, trip.at)
  } else {
    @latest_stray = max(trip.at, @latest_stray else trip.at)
  }
}

// Returns the time of the latest stray trip, unless a later trip has gone to a pig.
pub fn TripLog.standing_stray(self) -> Moment? {
  at = try @latest_stray
  if @matches.any((_, matched) => matched.at > at) { none } else { at }
}

// Returns true if a trip from after this time is waiting, or has the stray trip's alarm.
pub fn TripLog.has_unmatched_after(self, at: Moment) -> Bool {
  @waiting.any((_, held) => held.trip.at > at) or (@standing_stray() is some(stray) and stray > at)
}
