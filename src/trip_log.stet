// What has become of each trip at one signaler.
import ./config { Config }
import ./matching { is_shown_early, pig_for_trip }
import ./meter { Meter }
import ./pig { Pig }
import ./report { Report, Trip }
import ./station { request_timeout }

// A Date gives a slow clock's lag only to within a second and its poll's delay.
const max_correction_error = 1s + request_timeout

// A trip is known by its listed time, and `heard` has those times. `waiting` has when each trip
// that's yet to be judged was first heard. `matches` has the trip that went to each pig, by the
// pig's index.
pub type TripLog {
  pub readonly heard: Set<Moment> = Set(),
  pub readonly waiting: Map<Trip, Moment> = Map(),
  pub readonly matches: Map<Size, Trip> = Map(),
  latest_stray: Moment? = none,
}
  // No trip goes to two pigs.
  claim every pig, trip in @matches {
    every other_pig, other in @matches { pig == other_pig or trip.listed_at != other.listed_at }
  }

  // Nor does one wait twice, or after it has gone to a pig.
  claim every trip, _ in @waiting {
    @heard.has(trip.listed_at)
      and every other, _ in @waiting { other == trip or other.listed_at != trip.listed_at }
  }

  claim every _, trip in @matches {
    @heard.has(trip.listed_at) and every other, _ in @waiting { other.listed_at != trip.listed_at }
  }

pub fn TripLog.new() -> TripLog { TripLog {} }

// Takes in a listed trip. Only the first time counts, since a slow clock's correction varies.
fn TripLog.hear(edit self, trip: Trip, now: Moment, first_launch: Moment) {
  claim @matches == old @matches and @heard.has(trip.listed_at)
  claim every other: Trip {
    is_new = other == trip and not (old @heard).has(trip.listed_at) and trip.at >= first_launch
    @waiting.get(other) == if is_new { some(now) } else { (old @waiting).get(other) }
  }

  if @heard.add(trip.listed_at) and trip.at >= first_launch { @waiting[trip] = now }
}

spec fn is_withdrawn(trip: Trip, listed: [Trip], report: Report) -> Bool {
  report.exceeds_allowed_lead(trip.at)
    and not listed.any(other => other.listed_at == trip.listed_at)
}

// Forgets each waiting trip that's still in the future as of an answer, unless it's in `listed`,
// which is that answer's list for this signaler.
fn TripLog.forget_withdrawn(edit self, listed: [Trip], report: Report) {
  claim @matches == old @matches
  claim every trip: Trip {
    @waiting.get(trip)
      == if is_withdrawn(trip, listed, report) { none } else { (old @waiting).get(trip) }
  }

  claim every listed_at: Moment {
    @heard.has(listed_at)
      == ((old @heard).has(listed_at) and every trip, _ in old @waiting {
        trip.listed_at != listed_at or not is_withdrawn(trip, listed, report)
      })
  }

  var withdrawn = Map<Moment, Trip>()
  for trip, _ in @waiting {
    invariant every at, held in withdrawn {
      held.listed_at == at and @waiting.has(held) and report.is_in_future(held.at)
    }

    invariant every held, _ in @waiting {
      if not _rest.has(held) and report.is_in_future(held.at) {
        withdrawn.get(held.listed_at) == held
      }
    }

    if report.is_in_future(trip.at) { withdrawn[trip.listed_at] = trip }
  }

  for done, trip in listed {
    invariant every at, held in withdrawn { held.listed_at == at and @waiting.has(held) }
    invariant every held, _ in @waiting {
      withdrawn.has(held.listed_at) == is_withdrawn(held, listed[..done], report)
    }

    _ = withdrawn.swap_remove(trip.listed_at)
  }

  for listed_at, trip in withdrawn {
    invariant every at: Moment {
      @heard.has(at) == ((old @heard).has(at) and (_rest.has(at) or not withdrawn.has(at)))
    }

    invariant every held: Trip {
      is_gone = withdrawn.has(held.listed_at) and not _rest.has(held.listed_at)
      @waiting.get(held) == if is_gone { none } else { (old @waiting).get(held) }
    }

    _ = @waiting.swap_remove(trip)
    @heard.swap_remove(listed_at)
  }
}

// Takes in this signaler's whole list, as an answer gives it.
pub fn TripLog.hear_list(edit self, listed: [Trip], report: Report, first_launch: Moment) {
  claim @matches == old @matches

  @forget_withdrawn(listed, report)
  for trip in listed { @hear(trip, report.answered_at, first_launch) }
}

pub fn TripLog.has_future_trip(self, report: Report) -> Bool {
  @waiting.any((trip, _) => report.is_in_future(trip.at))
}

// Returns the time of the oldest waiting trip. It's asked for after every poll, so it builds no
// list.
pub fn TripLog.oldest_waiting(self) -> Moment? {
  var oldest: Moment? = none
  for trip, _ in @waiting { oldest = min(trip.at, oldest else trip.at) }
  oldest
}

// Returns true if a trip needn't wait any longer for the meter, or for its time to come.
fn is_ready(
  trip: Trip,
  heard_at: Moment,
  report: Report,
  meter: Meter,
  patience: Duration,
) -> Bool {
  claim result
    == (not report.exceeds_allowed_lead(trip.at)
      and (meter.samples.any(sample => sample.at >= trip.at)
        or report.answered_at - heard_at >= patience))

  is_metered = meter.samples.last() is some(latest) and latest.at >= trip.at
  not report.is_in_future(trip.at) and (is_metered or report.answered_at - heard_at >= patience)
}

pub fn TripLog.ready_trips(self, report: Report, meter: Meter, patience: Duration) -> List<Trip> {
  claim every trip in result {
    @waiting.get(trip) is some(heard_at) and is_ready(trip, heard_at, report, meter, patience)
  }

  claim every trip, heard_at in @waiting {
    if is_ready(trip, heard_at, report, meter, patience) { result.has(trip) }
  }

  var ready = List<Trip>()
  for trip, heard_at in @waiting {
    if is_ready(trip, heard_at, report, meter, patience) { ready.push(trip) }
  }

  ready
}

// A signaler may trip several times for one pig.
fn is_repeat(trip: Trip, earlier: Trip, gap: Duration) -> Bool {
  (apart, listed_apart) = (trip.at - earlier.at, trip.listed_at - earlier.listed_at)
  if (apart - listed_apart).abs() > max_correction_error { return 0s <= apart <= gap }

  // The clock has been steady, so its own times are exact. The corrected ones may even be swapped.
  max(apart, listed_apart) >= 0s and listed_apart.abs() <= gap
}

// Lets a claim speak of a passage, since it can't call a method that edits.
fn passed(before: Pig, point: Size, at: Moment) -> Pig {
  var after = before
  after.record_passage(point, at)
  after
}

// Judges a waiting trip once and for all. `point` is where this log's signaler is.
pub fn TripLog.judge(
  edit self,
  trip: Trip,
  point: Size,
  edit pigs: List<Pig>,
  meter: Meter,
  config: Config,
) {
  require point < config.route.points.size and not config.route.points[point].names_pigs
  claim pigs.size == (old pigs).size and not @waiting.has(trip)

  // A pig is left as it was, unless this very trip goes to it, and the meter doesn't show it early.
  claim every i in 0..pigs.size {
    before = (old pigs)[i]
    (pigs[i] == before and @matches.get(i) == (old @matches).get(i))
      or (@matches.get(i) == trip
        and (old @waiting).has(trip)
        and before.sightings[point] is not :passed(_, _)
        and pigs[i] == passed(before, point, trip.at)
        and not is_shown_early(before, point, trip.at, meter, config.tolerance))
  }

  _ = @waiting.swap_remove(trip) else panic("the trip is waiting")
  if @matches.any((_, matched) => is_repeat(trip, matched, config.trip_gap)) { return }
  if pig_for_trip(pigs, point, trip.at, meter, config.tolerance) is some(index) {
    @matches[index] = trip
    pigs[index].record_passage(point, trip.at)
  } else {
    @latest_stray = max(trip.at, @latest_stray else trip.at)
  }
}

// Returns the time of the latest stray trip, unless a later trip has gone to a pig.
pub fn TripLog.standing_stray(self) -> Moment? {
  at = try @latest_stray
  if @matches.any((_, matched) => matched.at > at) { none } else { at }
}

// Returns true if a trip from after this time is waiting, or has the stray trip's alarm.
pub fn TripLog.has_unmatched_after(self, at: Moment) -> Bool {
  @waiting.any((trip, _) => trip.at > at) or (@standing_stray() is some(stray) and stray > at)
}
