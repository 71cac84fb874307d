// One pig's run: what the signalers have said of it, and where it's estimated to be.
import ./meter { Meter }
import ./route { Millimeters, Point, Route, top_speed }

pub type MillimetersPerSecond = Int where 1 <= it <= top_speed

pub data Launch { id: Text, at: Moment, planned_speed: MillimetersPerSecond }

// A passage is untimed if its own time can't be used. It then has the time of its answer, so the
// pig may have gone by long before.
pub type Stamp = timed | untimed

// What a point has said of the pig. `not_yet` holds when the latest answered poll was sent.
pub type Sighting = unheard | not_yet(Moment) | passed(Moment, Stamp)

// A report, or the launch, from which a pig's way is measured.
pub data Start { point: Size, at: Moment }

// `sightings` has an entry for each of the route's points, and `last` is the farthest of them that
// has reported the pig. `watched_since` is when this run of the watch began.
pub type Pig {
  pub readonly launch: Launch,
  pub readonly route: Route,
  pub readonly watched_since: Moment,
  pub readonly sightings: List<Sighting>,
  pub readonly last: Size,
  pub readonly position: Millimeters,
}
  claim @sightings.size == @route.points.size and @last < @sightings.size
  claim @sightings[0] == :passed(@launch.at, :timed)
  claim @sightings[@last] is :passed(_, _)
  claim every i in @last + 1..@sightings.size { @sightings[i] is not :passed(_, _) }

  // The estimate lies between the farthest report and the next signaler, or is at the receiver.
  claim @position >= @route.points[@last].chainage
  claim @position <= @route.points[min(@last + 1, @sightings.size - 1)].chainage

  // The estimate never moves backward.
  claim every method { @position >= old @position }
  claim every method {
    @launch == old @launch and @route == old @route and @watched_since == old @watched_since
  }

pub fn Pig.new(launch: Launch, route: Route, watched_since: Moment) -> Pig {
  var sightings = List.filled(route.points.size, Sighting.unheard)
  sightings[0] = :passed(launch.at, :timed)
  Pig { launch, route, watched_since, sightings, last: 0, position: route.points[0].chainage }
}

pub fn Pig.last_point(self) -> read Point { @route.points[@last] }

// Returns the signaler that the pig is heading for, or none once it has been received.
pub fn Pig.next_point(self) -> read Point? { @route.points.get(@last + 1) }

pub fn Pig.last_seen_at(self) -> Moment {
  claim @sightings[@last] is :passed(at, _) and at == result

  :passed(at, _) = @sightings[@last] else panic("the last point has reported the pig")
  at
}

// Returns true if a point has reported the pig, with a time of its own.
pub spec fn Pig.is_timed_at(self, point: Int) -> Bool {
  0 <= point < @sightings.size and @sightings[point] is :passed(_, :timed)
}

// Returns true if `from` is the pig's farthest timed report, or its launch, short of a point.
pub spec fn Pig.is_last_timed_before(self, from: Int, point: Int) -> Bool {
  from < point and @is_timed_at(from) and every i in from + 1..point { not @is_timed_at(i) }
}

pub fn Pig.last_timed_before(self, point: Size) -> Start {
  require point > 0
  claim @is_last_timed_before(result.point, point)
    and @sightings[result.point] == :passed(result.at, :timed)

  for i in reverse 0..min(point, @last + 1) {
    if @sightings[i] is :passed(at, :timed) { return Start { point: i, at } }
  }

  panic("the launcher has reported the pig")
}

// Returns the pig's farthest report short of a point, timed or not, or else its launch.
pub fn Pig.last_report_before(self, point: Size) -> Start {
  require 0 < point <= @sightings.size
  claim result.point < point and @sightings[result.point] is :passed(at, _) and at == result.at
  claim every i in result.point + 1..point { @sightings[i] is not :passed(_, _) }

  for i in reverse 0..point {
    if @sightings[i] is :passed(at, _) { return Start { point: i, at } }
  }

  panic("the launcher has reported the pig")
}

// Returns the time after which a trip at the next signaler may be this pig's. If the last report is
// untimed, the pig may have left at any time since the timed one before it. But that one can be
// dated later still, by a clock that's fast, and a trip from after the last report has to count
// even then (rule 13 in NOTES.md). So this is the earlier of the two.
pub fn Pig.earliest_departure(self) -> Moment {
  claim every from in 0..=@last {
    if @is_last_timed_before(from, @last + 1) and @sightings[from] is :passed(at, _) {
      result == min(at, @last_seen_at())
    }
  }

  min(@last_timed_before(@last + 1).at, @last_seen_at())
}

// Returns true if the receiver has reported the pig, and so has any signaler just before it, at a
// time that's no later.
pub fn Pig.is_arrival_confirmed(self) -> Bool {
  claim result
    == (@last + 1 == @route.points.size and every point in max(@last - 1, 1)..=@last {
      @sightings[point] is :passed(at, _) and at <= @last_seen_at()
    })

  receiver = @sightings.size - 1
  :passed(arrived_at, _) = @sightings[receiver] else return false
  receiver == 1 or (@sightings[receiver - 1] is :passed(at, _) and at <= arrived_at)
}

// Returns true if a point's latest word is that the pig, though launched, hadn't come.
pub fn Pig.is_denied_at(self, point: Size) -> Bool {
  @sightings.get(point) is some(:not_yet(asked_at)) and asked_at >= @launch.at
}

// Takes a signaler's report of a passage. Only its first report counts, and one that comes after a
// later signaler's doesn't pull the estimate back.
pub fn Pig.record_passage(edit self, point: Size, at: Moment, stamp: Stamp = :timed) {
  require point < @sightings.size
  claim if point > old @last {
    @last == point and @position == @route.points[point].chainage
  }

  claim if point <= old @last { @last == old @last and @position == old @position }
  claim @sightings[point]
    == if (old @sightings)[point] is :passed(_, _) {
      (old @sightings)[point]
    } else {
      :passed(at, stamp)
    }

  claim every i in 0..@sightings.size { i == point or @sightings[i] == (old @sightings)[i] }

  if @sightings[point] is :passed(_, _) { return }
  @sightings[point] = :passed(at, stamp)
  if point > @last {
    @last = point
    @position = @route.points[point].chainage
  }
}

// Notes that a signaler, when it was asked at this time, hadn't seen the pig.
pub fn Pig.record_absence(edit self, point: Size, asked_at: Moment) {
  require point < @sightings.size
  claim @last == old @last and @position == old @position
  claim @sightings[point]
    == if (old @sightings)[point] is :passed(_, _) {
      (old @sightings)[point]
    } else {
      :not_yet(asked_at)
    }

  claim every i in 0..@sightings.size { i == point or @sightings[i] == (old @sightings)[i] }

  if @sightings[point] is not :passed(_, _) { @sightings[point] = :not_yet(asked_at) }
}

// Returns the last report's chainage plus the volume since then divided by the cross-section,
// unless that's behind the pig's position, or beyond the next signaler.
pub spec fn Pig.estimate(self, meter: Meter) -> Int {
  next = @route.points.get(@last + 1) else return @position
  traveled = meter.volume_since(@last_seen_at()) * 1_000_000 / @route.cross_section
  max(@position, min(@route.points[@last].chainage + traveled, next.chainage))
}

// Moves the estimate on by what has flowed since the last report, as far as the next signaler.
pub fn Pig.advance(edit self, meter: Meter) {
  claim @sightings == old @sightings and @last == old @last
  claim @position == (old self).estimate(meter)

  next = @next_point() else return
  traveled = @route.distance_for(meter.volume_since(@last_seen_at()))
  estimate = min(traveled + @last_point().chainage, i128(next.chainage))
  if estimate > @position { @position = Int(estimate) }
}

// Returns the signalers behind the pig that haven't reported it.
pub fn Pig.skipped_points(self) -> List<Point> {
  var skipped = List<Point>()
  for i in 0..@last {
    if @sightings[i] is not :passed(_, _) { skipped.push(@route.points[i]) }
  }

  skipped
}
