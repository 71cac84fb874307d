// Decides which pig a trip belongs to, by how much had flowed since each was last reported.
// A passage with no time of its own counts for nothing in the trips farther on.
import ./arrival { Tolerance }
import ./meter { Meter }
import ./pig { Pig, Start }

type Timing = early | due | late

// Returns true if a point has reported the pig, or a later one did before this time.
spec fn was_beyond(pig: Pig, point: Int, at: Moment) -> Bool {
  any i in max(point, 0)..pig.sightings.size {
    pig.sightings[i] is :passed(passed_at, _) and (i == point or passed_at < at)
  }
}

// Returns by how much the flow from the pig's report at `from` until a time is over a percentage of
// the pipe up to `point`, in hundredths of a cubic millimeter. Returns none if the meter's log
// doesn't cover all that time.
spec fn excess_flow(
  pig: Pig,
  from: Int,
  point: Int,
  at: Moment,
  meter: Meter,
  percent: Int,
) -> Int? {
  some(:passed(since, _)) = pig.sightings.get(from) else return none
  if not meter.samples.any(sample => sample.at <= since) { return none }
  liters = (try meter.volume_at(at)) - (try meter.volume_at(since))
  length = (try pig.route.points.get(point)).chainage - pig.route.points[from].chainage
  liters * 1_000_000 * 100 - length * pig.route.cross_section * percent
}

// Returns true if the meter shows that too little had flowed for the pig to make a trip.
pub spec fn is_shown_early(pig: Pig, point: Int, at: Moment, meter: Meter, tolerance: Int) -> Bool {
  any from in 0..point {
    pig.is_last_timed_before(from, point)
      and excess_flow(pig, from, point, at, meter, 100 - tolerance) is some(excess)
      and excess < 0
  }
}

// Returns none if the reports show that the pig can't have made a trip at this point and time.
fn start_for(pig: Pig, point: Size, at: Moment) -> Start? {
  require 0 < point < pig.sightings.size
  claim every from in 0..point {
    if pig.is_last_timed_before(from, point) and pig.sightings[from] is :passed(since, _) {
      result
        == if was_beyond(pig, point, at) or since > at {
          none
        } else {
          Start { point: from, at: since }
        }
    }
  }

  claim if result is some(start) { pig.is_last_timed_before(start.point, point) }

  if pig.sightings[point] is :passed(_, _) { return none }
  for i in point + 1..pig.last + 1 {
    if pig.sightings[i] is :passed(passed_at, _) and passed_at < at { return none }
  }

  start = pig.last_timed_before(point)
  if start.at > at { none } else { start }
}

// Returns none if the pig can't have made the trip.
fn timing(pig: Pig, point: Size, at: Moment, meter: Meter, tolerance: Tolerance) -> Timing? {
  require 0 < point < pig.sightings.size
  claim every from in 0..point {
    if pig.is_last_timed_before(from, point) and pig.sightings[from] is :passed(since, _) {
      if was_beyond(pig, point, at) or since > at {
        result is none
      } else if (excess_flow(pig, from, point, at, meter, 100 - tolerance) else 0) < 0 {
        result == :early
      } else if (excess_flow(pig, from, point, at, meter, 100 + tolerance) else 0) > 0 {
        result == :late
      } else {
        result == :due
      }
    }
  }

  claim if result is some(:due | :late) {
    pig.sightings[point] is not :passed(_, _)
      and not is_shown_early(pig, point, at, meter, tolerance)
  }

  start = try start_for(pig, point, at)
  liters = meter.volume_during(start.at, at) else return :due
  length = pig.route.points[point].chainage - pig.route.points[start.point].chainage

  // Both are in cubic millimeters, so that nothing is rounded.
  flowed = liters * 1_000_000
  pipe = i128(length) * pig.route.cross_section
  if flowed * 100 < pipe * (100 - tolerance) { return :early }
  if flowed * 100 > pipe * (100 + tolerance) { :late } else { :due }
}

spec fn is_ahead(pigs: [Pig], first: Int, second: Int) -> Bool {
  a = pigs.get(first) else return false
  b = pigs.get(second) else return false
  a.launch.at < b.launch.at or (a.launch.at == b.launch.at and first <= second)
}

spec fn is_first_due(
  pigs: [Pig],
  index: Int,
  point: Size,
  at: Moment,
  meter: Meter,
  tolerance: Tolerance,
) -> Bool {
  0 <= index < pigs.size and every i, pig in pigs {
    is_due = 0 < point < pig.sightings.size and timing(pig, point, at, meter, tolerance) == :due
    if i == index { is_due } else { not is_due or is_ahead(pigs, index, i) }
  }
}

// Of several pigs, the one with the least rank is ahead.
data Rank is Ordered { launched_at: Moment, index: Size }

// Returns the index of the first launched pig whose timing is one of those wanted.
fn first_launched(pigs: [Pig], timings: [Timing?], wanted: [Timing?]) -> Size? {
  require timings.size == pigs.size
  claim if result is some(index) { index < pigs.size and wanted.has(timings[index]) }
  claim every i in 0..pigs.size {
    if wanted.has(timings[i]) { result is some(index) and is_ahead(pigs, index, i) }
  }

  var best: Rank? = none
  for index, pig in pigs {
    invariant if best is some(chosen) {
      chosen.index < index
        and chosen.launched_at == pigs[chosen.index].launch.at
        and wanted.has(timings[chosen.index])
    }

    invariant every i in 0..index {
      if wanted.has(timings[i]) {
        best is some(chosen) and chosen <= Rank { launched_at: pigs[i].launch.at, index: i }
      }
    }

    if not wanted.has(timings[index]) { continue }
    rank = Rank { launched_at: pig.launch.at, index }
    best = min(rank, best else rank)
  }

  best?.index
}

// Returns the index of the pig that a trip goes to, or none if it's stray.
pub fn pig_for_trip(
  pigs: [Pig],
  point: Size,
  at: Moment,
  meter: Meter,
  tolerance: Tolerance,
) -> Size? {
  require point > 0 and every pig in pigs { point < pig.sightings.size }

  // Whichever pig gets the trip has no passage there, and the meter doesn't show it to be early.
  claim if result is some(index) {
    index < pigs.size
      and pigs[index].sightings[point] is not :passed(_, _)
      and not is_shown_early(pigs[index], point, at, meter, tolerance)
  }

  // A trip is stray just when no pig is due or late.
  claim (result is none) == every pig in pigs {
    timing(pig, point, at, meter, tolerance) is not some(:due | :late)
  }

  // No pig takes a trip from one ahead of it that may have made it, unless the signaler just before
  // has shown that it's near.
  claim if result is some(index) and not pigs[index].is_timed_at(point - 1) {
    every i, pig in pigs {
      timing(pig, point, at, meter, tolerance) is not some(:due | :late) or is_ahead(pigs, index, i)
    }
  }

  // The first launched pig that's due gets it, if the signaler just before has timed that pig.
  // Otherwise it's the first launched that's due or late. Ties go by the file.
  claim if result is some(index) {
    timing(pigs[index], point, at, meter, tolerance) is some(:due | :late)
  }

  claim every first, pig in pigs {
    if is_first_due(pigs, first, point, at, meter, tolerance) and pig.is_timed_at(point - 1) {
      result == first
    }
  }

  claim if result is some(index) and not is_first_due(pigs, index, point, at, meter, tolerance) {
    every i, pig in pigs {
      timing(pig, point, at, meter, tolerance) is not some(:due | :late) or is_ahead(pigs, index, i)
    }
  }

  timings = pigs.map(pig => timing(pig, point, at, meter, tolerance))

  // Measured from farther back, a pig that lags the flow is due while the one ahead makes its trip.
  if first_launched(pigs, timings, [:due]) is some(index)
      and pigs[index].last_timed_before(point).point == point - 1 {
    return index
  }

  first_launched(pigs, timings, [:due, :late])
}
