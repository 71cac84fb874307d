// All that the watch knows, and the alarms that follow. Nothing here waits or reads a clock.
import ./arrival { Doubt, Progress }
import ./config { Config }
import ./meter { Meter }
import ./pig { Pig }
import ./report { Report }
import ./station { Outcome, Station, Trouble }

// How a station's latest poll went.
pub type Link = not_polled | working | troubled(Trouble)

// `links` has an entry for each of the configured stations.
pub type Watch {
  pub readonly config: Config,
  pub readonly links: List<Link>,
  pub readonly meter: Meter,
  pub readonly pigs: List<Pig>,
}

// `pig` and `station` are indexes into the watch's lists.
pub type Alarm =
  | stuck(pig: Size)
  | overdue(pig: Size, doubt: Doubt)
  | station(station: Size, trouble: Trouble)
  | no_flow

pub fn Watch.new(config: Config, now: Moment) -> Watch {
  Watch {
    config,
    links: List.filled(config.stations.size, Link.not_polled),
    meter: Meter.new(),
    pigs: config.launches.map(launch => Pig.new(launch, config.route, now)),
  }
}

// Takes in the outcome of a poll.
pub fn Watch.hear(edit self, station: Size, outcome: Outcome) {
  // A poll that failed says nothing about any pig.
  claim if outcome is :failed(trouble) {
    @pigs == old @pigs and @meter == old @meter and @links[station] == :troubled(trouble)
  }

  // Whatever a station says, no pig is dropped or moved backward.
  claim @pigs.size == (old @pigs).size
  claim every i in 0..@pigs.size { @pigs[i].position >= (old @pigs)[i].position }

  @links[station] = match outcome {
    :failed(trouble) => :troubled(trouble)
    :answered(report) => {
      faults = @apply_report(@config.stations[station], report)
      if faults.is_empty() { :working } else { :troubled(:faulty(faults.join("; "))) }
    }
  }
}

// Uses the parts of a report that are sound, and returns what was wrong with the rest.
fn Watch.apply_report(edit self, station: Station, report: Report) -> List<Text> {
  var faults = List<Text>()

  // The flow comes first, so that a passage in the same report leaves the pig at its signaler.
  if station.has_meter {
    if not report.is_meter_sound {
      faults.push("its meter's readings are missing or impossible")
    }

    for reading in report.readings { @meter.record(reading) }
    for edit pig in @pigs { pig.advance(@meter) }
  }

  for point in station.signalers {
    name = @config.route.points[point].name
    passages = report.signalers.get(name) else {
      faults.push("it left out the signaler {name}")
      continue
    }

    for edit pig in @pigs {
      // A passage from before the launch belongs to an earlier run of the same pig.
      times = passages
        .filter(passage => passage.pig == pig.launch.id and passage.at >= pig.launch.at)
        .map(passage => passage.at)
      match times.min() {
        none => pig.record_absence(point, report.asked_at)
        some(at) if report.is_in_future(at) => {
          faults.push("{name} gives {pig.launch.id} a passage in the future")
        }
        some(at) => pig.record_passage(point, at)
      }
    }
  }

  faults
}

pub fn Watch.progress(self, pig: Pig, now: Moment) -> Progress {
  arrival.progress(pig, @meter, @config.tolerance, now)
}

pub fn Watch.has_received_all(self) -> Bool { @pigs.all(pig => pig.next_point() is none) }

// Returns the alarms that stand at this time, with those about pigs first.
pub fn Watch.alarms(self, now: Moment) -> List<Alarm> {
  var alarms = List<Alarm>()
  for index, pig in @pigs {
    match @progress(pig, now) {
      :stuck => alarms.push(:stuck(index))
      :overdue(doubt) => alarms.push(:overdue(index, doubt))
      :awaiting_launch | :on_time | :received => {}
    }
  }

  // A pig that blocks the line stops the flow, perhaps long before either window lapses.
  is_pig_in_line = @pigs.any(pig => pig.launch.at <= now and pig.next_point() is not none)
  if is_pig_in_line and @meter.recent_flow()?.liters == 0 { alarms.push(:no_flow) }

  for index, link in @links {
    if link is :troubled(trouble) { alarms.push(:station(index, trouble)) }
  }

  alarms
}

// What a controller should see as soon as it changes. `last_points` has an entry for each pig.
pub data Headlines { alarms: List<Alarm>, last_points: List<Size>, is_catching_up: Bool }

pub fn Watch.headlines(self, now: Moment) -> Headlines {
  Headlines {
    alarms: @alarms(now),
    last_points: @pigs.map(pig => pig.last),
    is_catching_up: @links.has(:not_polled),
  }
}
