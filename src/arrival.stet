// Predicts when a pig will reach its next signaler, and decides whether it's stuck.
import ./meter { Meter, Sample }
import ./pig { Pig, Start }
import ./route { Millimeters }

// How far a window reaches to each side of the prediction, as a percentage of the segment.
pub type Tolerance = Int where 0 <= it <= 100

pub data Window { opens: Moment, expected: Moment, closes: Moment }

// A speed, kept as a ratio so that nothing is rounded.
data Pace { distance: Millimeters, time: Duration } where distance > 0

// Why a pig that's past one of its windows isn't called stuck.
pub type Doubt =
  | flow_window_open
  | speed_window_open
  | signaler_not_heard
  | may_be_farther_on
  | may_have_tripped

// A pig that the receiver has reported is *received*, and is either `unconfirmed` or `confirmed`.
pub type Progress = awaiting_launch | on_time | overdue(Doubt) | stuck | unconfirmed | confirmed

// Returns the length of the segment that the pig is in, or none once it has been received.
fn segment_length(pig: Pig) -> Millimeters? {
  next = try pig.next_point()
  next.chainage - pig.last_point().chainage
}

spec fn distance_to(pig: Pig, point: Int) -> Int {
  (pig.route.points.get(point)?.chainage else 0) - pig.route.points[pig.last].chainage
}

fn planned_pace(pig: Pig) -> Pace { Pace { distance: pig.launch.planned_speed, time: 1s } }

fn Pace.is_slower_than(self, other: Pace) -> Bool {
  i128(@distance) * other.time.micros() < i128(other.distance) * @time.micros()
}

// Returns the speed from an earlier report to the last, or the planned speed if the two reports'
// times are out of order.
fn pace_from(pig: Pig, start: Start) -> Pace {
  require start.point < pig.last
  claim result.time > 0s
  claim if start.at < pig.last_seen_at() {
    result.distance == pig.route.points[pig.last].chainage - pig.route.points[start.point].chainage
      and result.time == pig.last_seen_at() - start.at
  } else {
    result == Pace { distance: pig.launch.planned_speed, time: 1s }
  }

  if start.at >= pig.last_seen_at() { return planned_pace(pig) }
  distance = pig.last_point().chainage - pig.route.points[start.point].chainage
  Pace { distance, time: pig.last_seen_at() - start.at }
}

// Returns the speed between the last two points that reported the pig, or in the first segment the
// planned speed. An untimed passage that's heard late would make the pig seem fast after it, so the
// speed is taken across that passage if that's slower.
fn last_pace(pig: Pig) -> Pace {
  claim result.time > 0s
  claim if pig.last == 0 {
    result == Pace { distance: pig.launch.planned_speed, time: 1s }
  }

  claim every i in 0..pig.last {
    if pig.sightings[i] is :passed(at, _)
        and every j in i + 1..pig.last { pig.sightings[j] is not :passed(_, _) } {
      direct = pace_from(pig, Start { point: i, at })
      across = pace_from(pig, pig.last_timed_before(pig.last))
      is_slower = across.distance * direct.time.micros() < direct.distance * across.time.micros()
      result == if not pig.is_timed_at(i) and is_slower { across } else { direct }
    }
  }

  if pig.last == 0 { return planned_pace(pig) }
  direct = pace_from(pig, pig.last_report_before(pig.last))
  across = pace_from(pig, pig.last_timed_before(pig.last))
  if across.is_slower_than(direct) { across } else { direct }
}

// Returns true if, at its last speed, the pig would have gone more than this percentage of its
// segment by a time.
spec fn has_speed_exceeded(pig: Pig, by: Moment, percent: Int) -> Bool {
  pace = last_pace(pig)
  (by.micros() - pig.last_seen_at().micros()) * pace.distance * 100
    > distance_to(pig, pig.last + 1) * percent * pace.time.micros()
}

// Returns when the pig will have covered a percentage of its segment at its last speed.
fn due_by_speed(pig: Pig, percent: u8) -> Moment? {
  claim every by: Moment {
    (result is some(due) and due < by)
      == (pig.last + 1 < pig.sightings.size and has_speed_exceeded(pig, by, percent))
  }

  pace = last_pace(pig)
  scaled_distance = i128(try segment_length(pig)) * percent
  micros = scaled_distance * pace.time.micros() / (pace.distance * 100)
  prove micros >= 0

  Moment.checked_from_micros(try Int.of(micros + pig.last_seen_at().micros()))
}

// Returns the meter's volume at which the flow will have covered a percentage of the pig's segment.
fn volume_due(pig: Pig, meter: Meter, percent: u8) -> i128? {
  distance = ((try segment_length(pig)) * percent).ceil_div(100)
  (try meter.volume_at(pig.last_seen_at())) + pig.route.volume_for(distance)
}

// Returns none if the pig has been received, or is too slow for the answer to be a date.
pub fn window_by_speed(pig: Pig, tolerance: Tolerance) -> Window? {
  Window {
    opens: try due_by_speed(pig, u8(100 - tolerance)),
    expected: try due_by_speed(pig, 100),
    closes: try due_by_speed(pig, u8(100 + tolerance)),
  }
}

// Returns none if the pig has been received, or the flow since its last report is unknown or has
// stopped short.
pub fn window_by_flow(pig: Pig, meter: Meter, tolerance: Tolerance) -> Window? {
  opens = try meter.due_at(try volume_due(pig, meter, u8(100 - tolerance)))
  Window {
    opens: max(opens, pig.last_seen_at()),
    expected: try meter.due_at(try volume_due(pig, meter, 100)),
    closes: try meter.due_at(try volume_due(pig, meter, u8(100 + tolerance))),
  }
}

// Returns true if what flowed between the pig's last report and a sample fills this percentage of
// the pipe up to a point ahead.
spec fn has_flow_covered(pig: Pig, meter: Meter, sample: Sample, point: Int, percent: Int) -> Bool {
  start = meter.volume_at(pig.last_seen_at()) else return false
  millimeters = (sample.volume - start) * 1_000_000 / pig.route.cross_section
  sample.volume >= start and millimeters * 100 >= distance_to(pig, point) * percent
}

// This window closes only once its volume has been metered. A prediction isn't enough, since the
// flow may have slowed or stopped after the latest reading.
fn closed_by_flow(pig: Pig, meter: Meter, tolerance: Tolerance) -> Moment? {
  meter.reached_at(try volume_due(pig, meter, u8(100 + tolerance)))
}

fn has_lapsed_by_flow(pig: Pig, meter: Meter, tolerance: Tolerance, by: Moment) -> Bool {
  claim result
    == (pig.last + 1 < pig.sightings.size and any sample in meter.samples {
      sample.at < by and has_flow_covered(pig, meter, sample, pig.last + 1, 100 + tolerance)
    })

  closed_by_flow(pig, meter, tolerance) is some(closed) and closed < by
}

fn has_lapsed_by_speed(pig: Pig, tolerance: Tolerance, by: Moment) -> Bool {
  claim result
    == (pig.last + 1 < pig.sightings.size and has_speed_exceeded(pig, by, 100 + tolerance))

  due_by_speed(pig, u8(100 + tolerance)) is some(closes) and closes < by
}

// Returns true if the pig is known not to have passed a signaler ahead by a time. Either the
// signaler has said so, or too little had flowed for a window there to open.
fn was_short_of(pig: Pig, meter: Meter, tolerance: Tolerance, point: Size, at: Moment) -> Bool {
  if pig.sightings[point] is :not_yet(asked_at) and asked_at >= at { return true }
  liters = meter.volume_during(pig.last_seen_at(), at) else return false
  length = pig.route.points[point].chainage - pig.last_point().chainage
  pig.route.distance_for(liters) * 100 < length * (100 - tolerance)
}

// The next signaler may have missed the pig, and a later one may hold a passage that we haven't
// heard. Returns true if none did when both windows had closed, or when the watch began if that's
// later. That time doesn't move on, so an outage afterward can't take a stuck pig's alarm away.
fn is_ruled_out_farther_on(pig: Pig, meter: Meter, tolerance: Tolerance) -> Bool {
  by_flow = closed_by_flow(pig, meter, tolerance) else return false
  by_speed = due_by_speed(pig, u8(100 + tolerance)) else return false
  at = max(max(by_flow, by_speed), pig.watched_since)
  every point in pig.last + 2..pig.sightings.size { was_short_of(pig, meter, tolerance, point, at) }
}

// Returns true if, before this time, the meter had counted enough since the pig's last report to
// fill its whole segment and the tolerance.
spec fn was_segment_swept(pig: Pig, meter: Meter, tolerance: Int, by: Moment) -> Bool {
  start = meter.volume_at(pig.last_seen_at()) else return false
  length = pig.route.points[pig.last + 1].chainage - pig.route.points[pig.last].chainage
  any sample in meter.samples {
    sample.at < by
      and (sample.volume - start) * 1_000_000 * 100
        >= length * (100 + tolerance) * pig.route.cross_section
  }
}

// `may_have_tripped` is true if the next signaler has a waiting or stray trip from after the pig's
// last report, or after its last timed one.
pub fn progress(
  pig: Pig,
  meter: Meter,
  tolerance: Tolerance,
  now: Moment,
  may_have_tripped: Bool = false,
) -> Progress {
  // A pig is stuck just when its next signaler was asked after both windows had lapsed, and still
  // hadn't seen it, and it can't have been seen farther on.
  claim (result is :stuck)
    == (now >= pig.launch.at
      and not may_have_tripped
      and pig.sightings.get(pig.last + 1) is some(:not_yet(asked_at))
      and has_lapsed_by_flow(pig, meter, tolerance, min(asked_at, now))
      and has_lapsed_by_speed(pig, tolerance, min(asked_at, now))
      and is_ruled_out_farther_on(pig, meter, tolerance))

  // Past both windows, a pig that may have tripped its next signaler says so, and no other does.
  claim (result is :overdue(:may_have_tripped))
    == (now >= pig.launch.at
      and may_have_tripped
      and has_lapsed_by_flow(pig, meter, tolerance, now)
      and has_lapsed_by_speed(pig, tolerance, now))

  // No crew is sent after a pig that the flow couldn't have delivered yet, or that a silent
  // signaler may have seen.
  claim if result is :stuck {
    pig.sightings[pig.last + 1] is :not_yet(asked_at)
      and was_segment_swept(pig, meter, tolerance, asked_at)
  }

  // Nor is one sent after a pig that may have passed a later signaler before the watch began. The
  // meter can only rule that out if its log covers all of the time until then.
  claim if result is :stuck {
    every point in pig.last + 2..pig.sightings.size {
      (pig.sightings[point] is :not_yet(asked_at) and asked_at >= pig.watched_since)
        or (meter.samples.any(sample => sample.at <= pig.last_seen_at())
          and meter.samples.any(sample => sample.at >= pig.watched_since)
          and every sample in meter.samples {
            sample.at > pig.watched_since
              or not has_flow_covered(pig, meter, sample, point, 100 - tolerance)
          })
    }
  }

  // Once both windows have lapsed, a denial from every signaler ahead is enough, barring a trip.
  claim every lapsed: Moment {
    if pig.launch.at <= now
        and not may_have_tripped
        and pig.watched_since <= lapsed <= now
        and has_lapsed_by_flow(pig, meter, tolerance, lapsed)
        and has_lapsed_by_speed(pig, tolerance, lapsed)
        and every point in pig.last + 1..pig.sightings.size {
          pig.sightings[point] is :not_yet(asked_at) and asked_at >= lapsed
        } {
      result is :stuck
    }
  }

  // A pig in the line is stuck or overdue just when it's past either window.
  claim (result is :stuck | :overdue(_))
    == (now >= pig.launch.at
      and pig.last + 1 < pig.sightings.size
      and (has_lapsed_by_flow(pig, meter, tolerance, now)
        or has_lapsed_by_speed(pig, tolerance, now)))

  // A pig is unconfirmed just when the receiver has reported it, and nothing confirms that.
  claim (result is :unconfirmed)
    == (pig.sightings.last() is some(:passed(_, _)) and not pig.is_arrival_confirmed())

  next = pig.sightings.get(pig.last + 1) else {
    return if pig.is_arrival_confirmed() { :confirmed } else { :unconfirmed }
  }

  if now < pig.launch.at { return :awaiting_launch }

  // Only the signaler's word shows that there was no passage, and only up to when it was asked.
  if next is :not_yet(asked_at)
      and not may_have_tripped
      and has_lapsed_by_flow(pig, meter, tolerance, min(asked_at, now))
      and has_lapsed_by_speed(pig, tolerance, min(asked_at, now)) {
    return if is_ruled_out_farther_on(pig, meter, tolerance) {
      :stuck
    } else {
      :overdue(:may_be_farther_on)
    }
  }

  progress_short_of_stuck(
    has_lapsed_by_flow(pig, meter, tolerance, now),
    has_lapsed_by_speed(pig, tolerance, now),
    may_have_tripped,
  )
}

table progress_short_of_stuck(
  is_flow_lapsed: Bool,
  is_speed_lapsed: Bool,
  may_have_tripped: Bool,
) -> Progress {
  false | false | _     => :on_time
  false | true  | _     => :overdue(:flow_window_open)
  true  | false | _     => :overdue(:speed_window_open)
  true  | true  | false => :overdue(:signaler_not_heard)
  true  | true  | true  => :overdue(:may_have_tripped)
}
