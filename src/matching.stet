// Decides which pig a trip belongs to, by how much had flowed since each was last reported.
import ./arrival { Tolerance }
import ./meter { Meter }
import ./pig { Pig }

type Timing = early | due | late

// The report, or the launch, from which a pig's way to a signaler is measured.
data Start { point: Size, at: Moment }

// Returns none if the reports show that the pig can't have made a trip at this point and time.
fn start_for(pig: Pig, point: Size, at: Moment) -> Start? {
  require 0 < point < pig.sightings.size

  if pig.sightings[point] is :passed(_) { return none }
  for i in point + 1..pig.last + 1 {
    if pig.sightings[i] is :passed(passed_at) and passed_at < at { return none }
  }

  for i in reverse 0..min(point, pig.last + 1) {
    :passed(passed_at) = pig.sightings[i] else continue
    return if passed_at > at { none } else { Start { point: i, at: passed_at } }
  }

  panic("the launcher has reported the pig")
}

// Returns none if the pig can't have made the trip.
fn timing(pig: Pig, point: Size, at: Moment, meter: Meter, tolerance: Tolerance) -> Timing? {
  require 0 < point < pig.sightings.size

  start = try start_for(pig, point, at)
  liters = meter.volume_during(start.at, at) else return :due
  length = pig.route.points[point].chainage - pig.route.points[start.point].chainage

  // Both are in cubic millimeters, so that nothing is rounded.
  flowed = liters * 1_000_000
  pipe = i128(length) * pig.route.cross_section
  if flowed * 100 < pipe * (100 - tolerance) { return :early }
  if flowed * 100 > pipe * (100 + tolerance) { :late } else { :due }
}

// Returns the index of the pig that a trip goes to, or none if it's stray.
pub fn pig_for_trip(
  pigs: [Pig],
  point: Size,
  at: Moment,
  meter: Meter,
  tolerance: Tolerance,
) -> Size? {
  require point > 0 and every pig in pigs { point < pig.sightings.size }

  var due: Size? = none, late: Size? = none
  for index, pig in pigs {
    match timing(pig, point, at, meter, tolerance) {
      some(:due) => due = first_launched(pigs, due, index)
      some(:late) => late = first_launched(pigs, late, index)
      some(:early) | none => {}
    }
  }

  due else late
}

// A tie goes to `earlier`, which comes first in the file.
fn first_launched(pigs: [Pig], earlier: Size?, later: Size) -> Size {
  if earlier is some(index) and pigs[index].launch.at <= pigs[later].launch.at {
    index
  } else {
    later
  }
}
