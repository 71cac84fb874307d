// All that the watch knows, and how each poll adds to it. Nothing here waits or reads a clock.
import ./config { Config }
import ./meter { Meter }
import ./outcome { Ending, Trouble, fault_reason }
import ./pig { Launch, Pig, Sighting }
import ./report { Listing, Passage, Report, Trip, slow_clock_fault }
import ./route { Point }
import ./station { Station }
import ./trip_log { TripLog }

pub type Health = not_polled | working | troubled(Trouble)

// How a station's latest poll went.
pub data Link { health: Health = :not_polled, is_on_backup: Bool = false }

// `links` has an entry for each of the configured stations, and `trip_logs` for each of the route's
// points. While the meter is stale, `meter_stale_since` is the time of its newest reading.
pub type Watch {
  pub readonly config: Config,
  pub readonly links: List<Link>,
  pub readonly meter: Meter,
  pub readonly meter_stale_since: Moment? = none,
  pub readonly pigs: List<Pig>,
  pub readonly trip_logs: List<TripLog>,
}
  claim @trip_logs.size == @config.route.points.size
  claim @links.size == @config.stations.size and @pigs.size == @config.launches.size
  claim every i in 0..@pigs.size {
    @pigs[i].launch == @config.launches[i] and @pigs[i].route == @config.route
  }

  // Each passage at a signaler that only trips is the trip that its log has given to that pig.
  claim every i in 0..@pigs.size, point in 1..@trip_logs.size {
    if not @config.route.points[point].names_pigs and @pigs[i].sightings[point] is :passed(at, _) {
      @trip_logs[point].matches.get(i)?.at == at
    }
  }

pub fn Watch.new(config: Config, now: Moment) -> Watch {
  claim every pig in result.pigs { pig.watched_since == now }
  claim result.meter_stale_since is none

  Watch {
    config,
    links: List.filled(config.stations.size, Link {}),
    meter: Meter.new(config.route.max_flow()),
    pigs: config.launches.map(launch => Pig.new(launch, config.route, now)),
    trip_logs: List.filled(config.route.points.size, TripLog.new()),
  }
}

// A passage from before the launch belongs to an earlier run of the same pig.
spec fn is_own(passage: Passage, launch: Launch) -> Bool {
  passage.pig == launch.id and passage.at >= launch.at
}

fn first_passage(passages: [Passage], launch: Launch) -> Moment? {
  claim if result is some(at) {
    any passage in passages { is_own(passage, launch) and passage.at == at }
  }

  claim every passage in passages {
    if is_own(passage, launch) { result is some(at) and at <= passage.at }
  }

  passages
    .filter(passage => passage.pig == launch.id and passage.at >= launch.at)
    .map(passage => passage.at)
    .min()
}

// Returns what's known of a pig at a point, once the passages in its own station's report are in.
spec fn sighting_after(report: Report, pig: Pig, point: Int) -> Sighting {
  known = pig.sightings.get(point) else return :unheard
  if known is :passed(_, _) or not pig.route.points[point].names_pigs { return known }
  listing = report.signalers.get(pig.route.points[point].name) else return known
  if first_passage(listing.passages, pig.launch) is some(at) {
    if not report.exceeds_allowed_lead(at) { return :passed(at, :timed) }
  } else if not listing.pigs_with_unreadable_time.has(pig.launch.id) {
    return if listing.has_nameless_entry { known } else { :not_yet(report.asked_at) }
  }

  if known is :not_yet(asked_at) and asked_at >= pig.launch.at {
    :passed(report.answered_at, :untimed)
  } else {
    known
  }
}

spec fn is_reported(report: Report, pig: Pig, point: Int) -> Bool {
  name = pig.route.points.get(point)?.name else return false
  listing = report.signalers.get(name) else return false
  pig.route.points[point].names_pigs
    and (listing.pigs_with_unreadable_time.has(pig.launch.id)
      or any passage in listing.passages { is_own(passage, pig.launch) })
}

spec fn may_be_reported(report: Report, pig: Pig, point: Int) -> Bool {
  name = pig.route.points.get(point)?.name else return false
  listing = report.signalers.get(name) else return false
  listing.has_nameless_entry or listing.pigs_with_unreadable_time.has(pig.launch.id)
}

// Returns true if `pig` knows what `before` did, and what a report says of these points.
spec fn has_heard(pig: Pig, before: Pig, report: Report, points: [Size]) -> Bool {
  pig.sightings.size == before.sightings.size and every point in 0..pig.sightings.size {
    pig.sightings[point]
      == if points.has(point) {
        sighting_after(report, before, point)
      } else {
        before.sightings[point]
      }
  }
}

// Returns true if a signaler that only trips has answered, and holds nothing that may go to a pig.
spec fn is_clear(signaler: Point, log: TripLog, report: Report) -> Bool {
  not signaler.names_pigs
    and log.waiting.is_empty()
    and report.signalers.get(signaler.name) is some(listing)
    and listing.pigs_with_unreadable_time.is_empty()
    and not listing.has_nameless_entry
}

// Returns true if `pig` is `before`, but for any new passages at signalers that only trip.
spec fn has_only_tripped(pig: Pig, before: Pig) -> Bool {
  pig.sightings.size == before.sightings.size and every point in 0..pig.sightings.size {
    pig.sightings[point] == before.sightings[point]
      or (not pig.route.points[point].names_pigs
        and pig.sightings[point] is :passed(_, _)
        and before.sightings[point] is not :passed(_, _))
  }
}

spec fn is_all_counted(report: Report, meter: Meter) -> Bool {
  report.is_meter_sound and every reading in report.readings { meter.readings.has(reading) }
}

spec fn is_placed(pig: Pig, before: Pig, meter: Meter, is_meter_read: Bool) -> Bool {
  if pig.last != before.last {
    return pig.last > before.last and pig.position == pig.route.points[pig.last].chainage
  }

  pig.position == if is_meter_read { before.estimate(meter) } else { before.position }
}

// Takes in the ending of a poll, which counts the same whichever address gave it.
pub fn Watch.hear(edit self, station: Size, ending: Ending) {
  // A poll that failed says nothing about any pig.
  claim if ending.outcome is :failed(trouble) {
    @pigs == old @pigs
      and @meter == old @meter
      and @links[station].health == :troubled(trouble)
      and @trip_logs == old @trip_logs
  }

  // Whatever a station says, no pig is dropped or moved backward.
  claim @pigs.size == (old @pigs).size
  claim every i in 0..@pigs.size { @pigs[i].position >= (old @pigs)[i].position }

  // Of the signalers that name pigs, an answer speaks for its station's own, and for no others.
  claim if ending.outcome is :answered(report) {
    every i in 0..@pigs.size, point in 0..@config.route.points.size {
      if @config.route.points[point].names_pigs {
        @pigs[i].sightings[point]
          == if @config.stations[station].signalers.has(point) {
            sighting_after(report, (old @pigs)[i], point)
          } else {
            (old @pigs)[i].sightings[point]
          }
      }
    }
  }

  // One that only trips keeps each passage, and gives none until every station has been polled. It
  // denies the other pigs just when its own station answers, and it's then clear.
  claim if ending.outcome is :answered(report) {
    every i in 0..@pigs.size, point in 0..@config.route.points.size {
      (signaler, before, after) =
        (@config.route.points[point], (old @pigs)[i].sightings[point], @pigs[i].sightings[point])
      if not signaler.names_pigs {
        if after is :passed(_, _) and before is not :passed(_, _) {
          every link in @links { link.health is not :not_polled }
        } else if before is not :passed(_, _)
            and @config.stations[station].signalers.has(point)
            and is_clear(signaler, @trip_logs[point], report) {
          after == :not_yet(report.asked_at)
        } else {
          after == before
        }
      }
    }
  }

  // A pig that's reported farther on is put exactly there, and otherwise only the meter moves a
  // pig.
  claim if ending.outcome is :answered(_) {
    every i in 0..@pigs.size {
      is_placed(@pigs[i], (old @pigs)[i], @meter, @config.stations[station].has_meter)
    }
  }

  // Whatever time a signaler puts on a pig's passage, it's no longer taken to deny one.
  claim if ending.outcome is :answered(report) {
    every pig in @pigs, point in @config.stations[station].signalers {
      not (is_reported(report, pig, point) and pig.is_denied_at(point))
    }
  }

  // Only a denial makes a pig stuck, and none comes from a signaler while it lists an unreadable
  // entry that may be that pig's.
  claim if ending.outcome is :answered(report) {
    every i in 0..@pigs.size, point in 0..@pigs[i].sightings.size {
      if may_be_reported(report, @pigs[i], point) and @pigs[i].sightings[point] is :not_yet(_) {
        @pigs[i].sightings[point] == (old @pigs)[i].sightings[point]
      }
    }
  }

  // The meter is brought up to date by its own station's readings, and by nothing else.
  claim if ending.outcome is :answered(report) and @config.stations[station].has_meter {
    every reading in report.readings {
      @meter.samples.last() is some(latest) and latest.at >= reading.at
    }
  } else {
    @meter == old @meter
  }

  // No reading is skipped without making its answer faulty.
  claim if ending.outcome is :answered(report)
      and @config.stations[station].has_meter
      and not is_all_counted(report, @meter) {
    @links[station].health is :troubled(:faulty(_))
  }

  // Each answer from the meter's station settles whether it's stale, and nothing else does.
  claim if ending.outcome is :answered(report) and @config.stations[station].has_meter {
    if @meter.samples.last() is some(latest)
        and report.asked_at - latest.at > @config.meter_stale_after {
      @meter_stale_since == latest.at
    } else {
      @meter_stale_since is none
    }
  } else {
    @meter_stale_since == old @meter_stale_since
  }

  // A station that answers is no longer unreachable, and no other station's alarm changes.
  claim if ending.outcome is :answered(_) {
    @links[station].health is :working | :troubled(:faulty(_))
  }

  claim every other in 0..@links.size { other == station or @links[other] == (old @links)[other] }

  // Whether a station is on its backup link goes by its own latest poll.
  claim @links[station].is_on_backup == ending.is_on_backup

  // A slow clock never goes without an alarm.
  claim if ending.outcome is :answered(report) and report.clock_lag is not none {
    @links[station].health is :troubled(:faulty(_))
  }

  @links[station].is_on_backup = ending.is_on_backup
  @links[station].health = match ending.outcome {
    :failed(trouble) => :troubled(trouble)
    :answered(report) => {
      var faults = @apply_report(@config.stations[station], report)
      faults.append(@hear_trips(@config.stations[station], report))
      if @config.stations[station].has_meter {
        @meter_stale_since = @meter.stale_since(report.asked_at, @config.meter_stale_after)
      }

      if faults.is_empty() { :working } else { :troubled(:faulty(fault_reason(faults.join("; ")))) }
    }
  }

  // This station now counts as polled, and a trip that needn't wait holds back no denial.
  if ending.outcome is :answered(report) {
    if not @is_catching_up() { @judge_trips(report) }
    @hear_absences(@config.stations[station], report)
  }
}

// Uses the parts of a report that are sound, and returns what was wrong with the rest.
fn Watch.apply_report(edit self, station: Station, report: Report) -> List<Text> {
  claim @config == old @config and @links == old @links and @trip_logs == old @trip_logs
  claim before Meter.record(_, recorded) { report.readings.has(recorded) }
  claim if station.has_meter {
    every reading in report.readings {
      @meter.samples.last() is some(latest) and latest.at >= reading.at
    }
  } else {
    @meter == old @meter
  }

  claim every i in 0..@pigs.size {
    has_heard(@pigs[i], (old @pigs)[i], report, station.signalers)
      and is_placed(@pigs[i], (old @pigs)[i], @meter, station.has_meter)
  }

  claim every i in 0..@pigs.size { @pigs[i].position >= (old @pigs)[i].position }
  claim if report.clock_lag is not none { not result.is_empty() }
  claim if station.has_meter and not is_all_counted(report, @meter) { not result.is_empty() }

  var faults = List<Text>()
  if report.clock_lag is not none { faults.push(slow_clock_fault) }
  for name, listing in report.signalers {
    if not listing.is_readable() { faults.push("a passage at {name} can't be read") }
  }

  // The flow comes first, so that a passage in the same report leaves the pig at its signaler.
  if station.has_meter {
    for reading in report.readings { @meter.record(reading) }

    // A reading can be in order in its own answer, and yet be older than one from an earlier
    // answer.
    if not (report.is_meter_sound and report.readings.all(reading => @meter.has_counted(reading))) {
      faults.push("its meter's readings are missing or impossible")
    }

    for edit pig in @pigs { pig.advance(@meter) }
  }

  for done, point in station.signalers {
    invariant every i in 0..@pigs.size {
      has_heard(@pigs[i], (old @pigs)[i], report, station.signalers[..done])
    }

    // Stated so that the prover needn't search for it.
    invariant every i in 0..@pigs.size {
      is_placed(@pigs[i], (old @pigs)[i], @meter, station.has_meter)
    }

    prove every other: Size {
      station.signalers[..done + 1].has(other)
        == (other == point or station.signalers[..done].has(other))
    }

    name = @config.route.points[point].name
    listing = report.signalers.get(name) else {
      faults.push("it left out the signaler {name}")
      continue
    }

    if not @config.route.points[point].names_pigs { continue }
    for edit pig in @pigs {
      if not hear_signaler(edit pig, point, listing, report) {
        faults.push("{name} gives {pig.launch.id} a passage in the future")
      }
    }
  }

  faults
}

// Tells a pig what one signaler has said. Returns false if its passage is in the future.
fn hear_signaler(edit pig: Pig, point: Size, listing: Listing, report: Report) -> Bool {
  require point < pig.sightings.size and pig.route.points[point].names_pigs
  claim pig.launch == old pig.launch and pig.route == old pig.route
  claim if report.signalers.get(pig.route.points[point].name) is some(listed)
      and listed == listing {
    pig.sightings[point] == sighting_after(report, old pig, point)
  }

  claim every i in 0..pig.sightings.size {
    i == point or pig.sightings[i] == (old pig.sightings)[i]
  }

  claim if pig.last == old pig.last {
    pig.position == old pig.position
  } else {
    pig.last > old pig.last and pig.position == pig.route.points[pig.last].chainage
  }

  first = first_passage(listing.passages, pig.launch)
  if first is some(at) and not report.is_in_future(at) {
    pig.record_passage(point, at)
    return true
  }

  if first is not none or listing.pigs_with_unreadable_time.has(pig.launch.id) {
    // After a denial the passage is a new one, and only its time is wrong. Without one, it may be
    // from an earlier run.
    if pig.is_denied_at(point) { pig.record_passage(point, report.answered_at, :untimed) }
  } else if not listing.has_nameless_entry {
    pig.record_absence(point, report.asked_at)
  }

  first is none
}

// Takes in the trips that a station's own signalers list, and returns what's wrong with them.
fn Watch.hear_trips(edit self, station: Station, report: Report) -> List<Text> {
  claim identical(self, Watch { ..old self, trip_logs: @trip_logs })

  var faults = List<Text>()
  for point in station.signalers {
    if @config.route.points[point].names_pigs { continue }
    name = @config.route.points[point].name
    if report.signalers.get(name) is some(listing) {
      @trip_logs[point].forget_withdrawn(listing.trips, report)
      first_launch = @config.first_launch()
      for trip in listing.trips {
        @trip_logs[point].hear(trip, report.answered_at, first_launch)
      }
    }

    if @trip_logs[point].waiting_times().any(at => report.is_in_future(at)) {
      faults.push("{name} gives a trip in the future")
    }
  }

  faults
}

// Judges the trips that are done waiting as of an answer, oldest first across the line.
fn Watch.judge_trips(edit self, report: Report) {
  claim every i in 0..@pigs.size { @pigs[i].position >= (old @pigs)[i].position }
  claim every i in 0..@pigs.size {
    has_only_tripped(@pigs[i], (old @pigs)[i])
      and is_placed(@pigs[i], (old @pigs)[i], @meter, false)
  }

  var ready = List<(Size, Trip)>()
  for point, log in @trip_logs {
    for trip in log.ready_trips(report, @meter, @config.meter_stale_after) {
      ready.push((point, trip))
    }
  }

  ready.sort_by(((_, trip)) => trip.at)
  for (point, trip) in ready {
    @trip_logs[point].judge(trip.listed_at, point, edit @pigs, @meter, @config)
  }
}

// A signaler that only trips denies every pig that it hasn't been matched with, unless it has a
// trip that may yet go to one, or an entry that can't be read.
fn Watch.hear_absences(edit self, station: Station, report: Report) {
  claim every i in 0..@pigs.size {
    @pigs[i].last == (old @pigs)[i].last and @pigs[i].position == (old @pigs)[i].position
  }

  claim every i in 0..@pigs.size, point in 0..@trip_logs.size {
    known = (old @pigs)[i].sightings[point]
    @pigs[i].sightings[point]
      == if station.signalers.has(point)
          and known is not :passed(_, _)
          and is_clear(@config.route.points[point], @trip_logs[point], report) {
            :not_yet(report.asked_at)
          } else {
            known
          }
  }

  for point in station.signalers {
    if @config.route.points[point].names_pigs { continue }
    listing = report.signalers.get(@config.route.points[point].name) else continue
    if listing.is_readable() and @trip_logs[point].waiting.is_empty() {
      for edit pig in @pigs { pig.record_absence(point, report.asked_at) }
    }
  }
}

// Returns true until every station has been polled, even in vain.
pub fn Watch.is_catching_up(self) -> Bool { @links.any(link => link.health is :not_polled) }

// Returns the time of each point's oldest waiting trip, if it has one.
pub fn Watch.oldest_waiting_trips(self) -> List<Moment?> {
  @trip_logs.map(log => log.waiting_times().min())
}

pub fn Watch.are_all_arrivals_confirmed(self) -> Bool {
  // If the line has another signaler, the watch never ends on the receiver's word alone.
  claim if result and @config.route.points.size > 2 {
    every pig in @pigs {
      any i in 1..pig.sightings.size - 1 { pig.sightings[i] is :passed(_, _) }
    }
  }

  claim result == every pig in @pigs { pig.is_arrival_confirmed() }

  @pigs.all(pig => pig.is_arrival_confirmed())
}
