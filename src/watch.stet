// All that the watch knows, and how each poll adds to it. Nothing here waits or reads a clock.
import ./config { Config }
import ./meter { Meter }
import ./outcome { Ending, Trouble, fault_reason }
import ./passages { hear_passages, is_reported, may_be_reported, sighting_after }
import ./pig { Pig }
import ./report { Report, Trip }
import ./route { Point }
import ./trip_log { TripLog }

pub type Health = not_polled | working | troubled(Trouble)

// How a station's latest poll went.
pub data Link { health: Health = :not_polled, is_on_backup: Bool = false }

// `links` has an entry for each of the configured stations, and `trip_logs` for each of the route's
// points. While the meter is stale, `meter_stale_since` is the time of its newest reading.
pub type Watch {
  pub readonly config: Config,
  pub readonly links: List<Link>,
  pub readonly meter: Meter,
  pub readonly meter_stale_since: Moment? = none,
  pub readonly pigs: List<Pig>,
  pub readonly trip_logs: List<TripLog>,
}
  claim @trip_logs.size == @config.route.points.size
  claim @links.size == @config.stations.size and @pigs.size == @config.launches.size
  claim every i in 0..@pigs.size {
    @pigs[i].launch == @config.launches[i] and @pigs[i].route == @config.route
  }

  // Each passage at a signaler that only trips is the trip that its log has given to that pig.
  claim every i in 0..@pigs.size, point in 1..@trip_logs.size {
    if not @config.route.points[point].names_pigs
        and @pigs[i].sightings[point] is :passed(at, stamp) {
      @trip_logs[point].matches.get(i)?.at == at and stamp is :timed
    }
  }

pub fn Watch.new(config: Config, now: Moment) -> Watch {
  claim every pig in result.pigs { pig.watched_since == now }
  claim result.meter_stale_since is none

  Watch {
    config,
    links: List.filled(config.stations.size, Link {}),
    meter: Meter.new(config.route.max_flow()),
    pigs: config.launches.map(launch => Pig.new(launch, config.route, now)),
    trip_logs: List.filled(config.route.points.size, TripLog.new()),
  }
}

// Returns true if `pig` knows what `before` did, and what a report says of these points.
spec fn has_heard(pig: Pig, before: Pig, report: Report, points: [Size]) -> Bool {
  pig.sightings.size == before.sightings.size and every point in 0..pig.sightings.size {
    pig.sightings[point]
      == if points.has(point) {
        sighting_after(report, before, point)
      } else {
        before.sightings[point]
      }
  }
}

// Returns true if a signaler only trips, and a report has its list, with no unreadable entry.
spec fn has_readable_trips(signaler: Point, report: Report) -> Bool {
  not signaler.names_pigs
    and report.signalers.get(signaler.name) is some(listing)
    and listing.pigs_with_unreadable_time.is_empty()
    and not listing.has_nameless_entry
}

// Returns true if `pig` is `before`, but for any new passages at signalers that only trip.
spec fn has_only_tripped(pig: Pig, before: Pig) -> Bool {
  pig.sightings.size == before.sightings.size and every point in 0..pig.sightings.size {
    pig.sightings[point] == before.sightings[point]
      or (not pig.route.points[point].names_pigs
        and pig.sightings[point] is :passed(_, _)
        and before.sightings[point] is not :passed(_, _))
  }
}

spec fn is_all_counted(report: Report, meter: Meter) -> Bool {
  report.is_meter_sound and every reading in report.readings { meter.readings.has(reading) }
}

spec fn is_placed(pig: Pig, before: Pig, meter: Meter, is_meter_read: Bool) -> Bool {
  if pig.last != before.last {
    return pig.last > before.last and pig.position == pig.route.points[pig.last].chainage
  }

  pig.position == if is_meter_read { before.estimate(meter) } else { before.position }
}

// Takes in the ending of a poll, which counts the same whichever address gave it.
pub fn Watch.hear(edit self, station: Size, ending: Ending) {
  // A poll that failed says nothing about any pig.
  claim if ending.outcome is :failed(trouble) {
    @pigs == old @pigs
      and @meter == old @meter
      and @links[station].health == :troubled(trouble)
      and @trip_logs == old @trip_logs
  }

  // Whatever a station says, no pig is dropped or moved backward.
  claim @pigs.size == (old @pigs).size
  claim every i in 0..@pigs.size { @pigs[i].position >= (old @pigs)[i].position }

  // Of the signalers that name pigs, an answer speaks for its station's own, and for no others.
  claim if ending.outcome is :answered(report) {
    every i in 0..@pigs.size, point in 0..@config.route.points.size {
      if @config.route.points[point].names_pigs {
        @pigs[i].sightings[point]
          == if @config.stations[station].signalers.has(point) {
            sighting_after(report, (old @pigs)[i], point)
          } else {
            (old @pigs)[i].sightings[point]
          }
      }
    }
  }

  // One that only trips keeps each passage, and gives none until every station has been polled. It
  // denies the other pigs just when its own station gives a readable list, and no trip is left
  // waiting.
  claim if ending.outcome is :answered(report) {
    every i in 0..@pigs.size, point in 0..@config.route.points.size {
      (signaler, before, after) =
        (@config.route.points[point], (old @pigs)[i].sightings[point], @pigs[i].sightings[point])
      if not signaler.names_pigs {
        if after is :passed(_, _) and before is not :passed(_, _) {
          every link in @links { link.health is not :not_polled }
        } else if before is not :passed(_, _)
            and @config.stations[station].signalers.has(point)
            and has_readable_trips(signaler, report)
            and @trip_logs[point].waiting.is_empty() {
          after == :not_yet(report.asked_at)
        } else {
          after == before
        }
      }
    }
  }

  // A pig that's reported farther on is put exactly there, and otherwise only the meter moves a
  // pig.
  claim if ending.outcome is :answered(_) {
    every i in 0..@pigs.size {
      is_placed(@pigs[i], (old @pigs)[i], @meter, @config.stations[station].has_meter)
    }
  }

  // Whatever time a signaler puts on a pig's passage, it's no longer taken to deny one.
  claim if ending.outcome is :answered(report) {
    every pig in @pigs, point in @config.stations[station].signalers {
      not (is_reported(report, pig, point) and pig.is_denied_at(point))
    }
  }

  // Only a denial makes a pig stuck, and none comes from a signaler while it lists an unreadable
  // entry that may be that pig's.
  claim if ending.outcome is :answered(report) {
    every i in 0..@pigs.size, point in 0..@pigs[i].sightings.size {
      if may_be_reported(report, @pigs[i], point) and @pigs[i].sightings[point] is :not_yet(_) {
        @pigs[i].sightings[point] == (old @pigs)[i].sightings[point]
      }
    }
  }

  // The meter is brought up to date by its own station's readings, and by nothing else.
  claim if ending.outcome is :answered(report) and @config.stations[station].has_meter {
    every reading in report.readings {
      @meter.samples.last() is some(latest) and latest.at >= reading.at
    }
  } else {
    @meter == old @meter
  }

  // No reading is skipped without making its answer faulty.
  claim if ending.outcome is :answered(report)
      and @config.stations[station].has_meter
      and not is_all_counted(report, @meter) {
    @links[station].health is :troubled(:faulty(_))
  }

  // Each answer from the meter's station settles whether it's stale, and nothing else does.
  claim if ending.outcome is :answered(report) and @config.stations[station].has_meter {
    if @meter.samples.last() is some(latest)
        and report.asked_at - latest.at > @config.meter_stale_after {
      @meter_stale_since == latest.at
    } else {
      @meter_stale_since is none
    }
  } else {
    @meter_stale_since == old @meter_stale_since
  }

  // A station that answers is no longer unreachable, and no other station's alarm changes.
  claim if ending.outcome is :answered(_) {
    @links[station].health is :working | :troubled(:faulty(_))
  }

  claim every other in 0..@links.size { other == station or @links[other] == (old @links)[other] }

  // Whether a station is on its backup link goes by its own latest poll.
  claim @links[station].is_on_backup == ending.is_on_backup

  // A slow clock never goes without an alarm.
  claim if ending.outcome is :answered(report) and report.clock_lag is not none {
    @links[station].health is :troubled(:faulty(_))
  }

  @links[station].is_on_backup = ending.is_on_backup
  match ending.outcome {
    :failed(trouble) => @links[station].health = :troubled(trouble)
    :answered(report) => {
      var faults = report.faults()

      // The flow comes first, so that a passage in the same report leaves the pig at its signaler.
      if @config.stations[station].has_meter { faults.append(@hear_meter(report)) }
      heard = @hear_signalers(@config.stations[station].signalers, report)
      faults.append(heard.faults)
      @links[station].health = health_after_answer(faults)

      // This station now counts as polled, and a trip that needn't wait holds back no denial.
      if not @is_catching_up() { @judge_trips(report) }
      @deny_unmatched(heard.readable_trip_lists, report.asked_at)
    }
  }
}

fn health_after_answer(faults: [Text]) -> Health {
  if faults.is_empty() { :working } else { :troubled(:faulty(fault_reason(faults.join("; ")))) }
}

// Counts the readings that are sound, and moves the pigs on. Returns what's wrong with the rest.
fn Watch.hear_meter(edit self, report: Report) -> List<Text> {
  claim @config == old @config and @links == old @links and @trip_logs == old @trip_logs
  claim before Meter.record(_, recorded) { report.readings.has(recorded) }
  claim every reading in report.readings {
    @meter.samples.last() is some(latest) and latest.at >= reading.at
  }

  claim every i in 0..@pigs.size {
    (pig, before) = (@pigs[i], (old @pigs)[i])
    pig.sightings == before.sightings
      and pig.last == before.last
      and pig.position == before.estimate(@meter)
  }

  claim result.is_empty() == is_all_counted(report, @meter)

  for reading in report.readings { @meter.record(reading) }
  @meter_stale_since = @meter.stale_since(report.asked_at, @config.meter_stale_after)
  for edit pig in @pigs { pig.advance(@meter) }

  // A reading can be in order in its own answer, and yet be older than one from an earlier answer.
  is_sound = report.is_meter_sound and report.readings.all(reading => @meter.has_counted(reading))
  if is_sound { [] } else { ["its meter's readings are missing or impossible"] }
}

// `readable_trip_lists` has the points that only trip, and whose whole lists could be read.
data Heard { faults: List<Text>, readable_trip_lists: List<Size> }

// Takes in the passages and trips that an answer lists at these points, which are its station's
// own.
fn Watch.hear_signalers(edit self, points: [Size], report: Report) -> Heard {
  claim identical(self, Watch { ..old self, pigs: @pigs, trip_logs: @trip_logs })
  claim every i in 0..@pigs.size {
    has_heard(@pigs[i], (old @pigs)[i], report, points)
      and is_placed(@pigs[i], (old @pigs)[i], @meter, false)
  }

  claim every i in 0..@pigs.size { @pigs[i].position >= (old @pigs)[i].position }
  claim every point: Size {
    result.readable_trip_lists.has(point)
      == (points.has(point) and has_readable_trips(@config.route.points[point], report))
  }

  // The faults of trips are given after all of the others.
  var faults = List<Text>(), trip_faults = List<Text>(), readable_trip_lists = List<Size>()
  for done, point in points {
    invariant every i in 0..@pigs.size {
      has_heard(@pigs[i], (old @pigs)[i], report, points[..done])
    }

    invariant every i in 0..@pigs.size { is_placed(@pigs[i], (old @pigs)[i], @meter, false) }
    invariant every other: Size {
      readable_trip_lists.has(other)
        == (points[..done].has(other) and has_readable_trips(@config.route.points[other], report))
    }

    prove every other: Size {
      points[..done + 1].has(other) == (other == point or points[..done].has(other))
    }

    signaler = @config.route.points[point]
    match report.signalers.get(signaler.name) {
      none => faults.push("it left out the signaler {signaler.name}")
      some(listing) if signaler.names_pigs => {
        for id in hear_passages(edit @pigs, point, listing, report) {
          faults.push("{signaler.name} gives {id} a passage in the future")
        }
      }
      some(listing) => {
        @trip_logs[point].hear_list(listing.trips, report, @config.first_launch())
        if listing.is_readable() { readable_trip_lists.push(point) }
      }
    }

    if @trip_logs[point].has_future_trip(report) {
      trip_faults.push("{signaler.name} gives a trip in the future")
    }
  }

  Heard { faults: faults + trip_faults, readable_trip_lists }
}

// Judges the trips that are done waiting as of an answer, oldest first across the line. That's by
// their corrected times, since the listed ones are by different clocks.
fn Watch.judge_trips(edit self, report: Report) {
  claim every i in 0..@pigs.size { @pigs[i].position >= (old @pigs)[i].position }
  claim every i in 0..@pigs.size {
    has_only_tripped(@pigs[i], (old @pigs)[i])
      and is_placed(@pigs[i], (old @pigs)[i], @meter, false)
  }

  var ready = List<(Size, Trip)>()
  for point, log in @trip_logs {
    for trip in log.ready_trips(report, @meter, @config.meter_stale_after) {
      ready.push((point, trip))
    }
  }

  ready.sort_by(((_, trip)) => trip.at)
  for (point, trip) in ready {
    @trip_logs[point].judge(trip, point, edit @pigs, @meter, @config)
  }
}

// Each of these signalers, which only trip, denies every pig that it hasn't been matched with,
// unless it has a trip that may yet go to one.
fn Watch.deny_unmatched(edit self, points: [Size], asked_at: Moment) {
  claim every i in 0..@pigs.size {
    @pigs[i].last == (old @pigs)[i].last and @pigs[i].position == (old @pigs)[i].position
  }

  claim every i in 0..@pigs.size, point in 0..@trip_logs.size {
    known = (old @pigs)[i].sightings[point]
    @pigs[i].sightings[point]
      == if points.has(point)
          and known is not :passed(_, _)
          and @trip_logs[point].waiting.is_empty() {
            :not_yet(asked_at)
          } else {
            known
          }
  }

  for point in points {
    if not @trip_logs[point].waiting.is_empty() { continue }
    for edit pig in @pigs { pig.record_absence(point, asked_at) }
  }
}

// Returns true until every station has been polled, even in vain.
pub fn Watch.is_catching_up(self) -> Bool { @links.any(link => link.health is :not_polled) }

// Returns the time of each point's oldest waiting trip, if it has one.
pub fn Watch.oldest_waiting_trips(self) -> List<Moment?> {
  @trip_logs.map(log => log.oldest_waiting())
}

pub fn Watch.are_all_arrivals_confirmed(self) -> Bool {
  // If the line has another signaler, the watch never ends on the receiver's word alone.
  claim if result and @config.route.points.size > 2 {
    every pig in @pigs {
      any i in 1..pig.sightings.size - 1 { pig.sightings[i] is :passed(_, _) }
    }
  }

  claim result == every pig in @pigs { pig.is_arrival_confirmed() }

  @pigs.all(pig => pig.is_arrival_confirmed())
}
