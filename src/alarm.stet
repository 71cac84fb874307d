// The alarms that follow from what the watch knows.
import ./arrival { Doubt, Progress }
import ./outcome { Trouble }
import ./pig { Pig }
import ./watch { Watch }

// `pig`, `station` and `point` are indexes into the watch's lists.
pub type Alarm =
  | stuck(pig: Size)
  | overdue(pig: Size, doubt: Doubt)
  | unconfirmed(pig: Size)
  | station(station: Size, trouble: Trouble)
  | no_flow
  | stale_meter(since: Moment)
  | stray_trip(point: Size, at: Moment)

fn may_have_tripped_next(watch: Watch, pig: Pig) -> Bool {
  claim result
    == (watch.trip_logs.get(pig.last + 1) is some(log)
      and ((any trip, _ in log.waiting { trip.at > pig.earliest_departure() })
        or (log.standing_stray() is some(stray) and stray > pig.earliest_departure())))

  watch.trip_logs.get(pig.last + 1) is some(log)
    and log.has_unmatched_after(pig.earliest_departure())
}

pub fn progress_of(watch: Watch, pig: Pig, now: Moment) -> Progress {
  arrival.progress(pig, watch.meter, watch.config.tolerance, now, may_have_tripped_next(watch, pig))
}

// Returns the alarms that stand at this time, with those about pigs first.
pub fn standing_alarms(watch: Watch, now: Moment) -> List<Alarm> {
  // Each pig that's judged stuck or overdue is named in that alarm, and no other pig is.
  claim every index: Size {
    result.has(:stuck(index))
      == (index < watch.pigs.size
        and arrival.progress(
          watch.pigs[index],
          watch.meter,
          watch.config.tolerance,
          now,
          may_have_tripped_next(watch, watch.pigs[index]),
        ) is :stuck)
  }

  claim every index: Size, doubt: Doubt {
    result.has(:overdue(index, doubt))
      == (index < watch.pigs.size
        and arrival.progress(
          watch.pigs[index],
          watch.meter,
          watch.config.tolerance,
          now,
          may_have_tripped_next(watch, watch.pigs[index]),
        ) == :overdue(doubt))
  }

  // A pig that the receiver has reported has an alarm for as long as it keeps the watch running.
  claim every index: Size {
    result.has(:unconfirmed(index))
      == (watch.pigs.get(index) is some(pig)
        and pig.sightings.last() is some(:passed(_, _))
        and not pig.is_arrival_confirmed())
  }

  // No pig is stuck while a trip from after its last report waits at its next signaler.
  claim every index, pig in watch.pigs {
    if result.has(:stuck(index)) {
      every trip, _ in watch.trip_logs[pig.last + 1].waiting { trip.at <= pig.last_seen_at() }
    }
  }

  // Each signaler's standing stray trip has an alarm, and no other trip does.
  claim every point: Size, at: Moment {
    result.has(:stray_trip(point, at))
      == (point < watch.trip_logs.size and watch.trip_logs[point].standing_stray() == at)
  }

  // Each station whose latest poll went wrong has its own alarm, and no other does.
  claim every index: Size, trouble: Trouble {
    result.has(:station(index, trouble)) == (watch.links.get(index)?.health == :troubled(trouble))
  }

  // There's no flow just when a pig is in the line, and 5 minutes of readings have added nothing.
  claim result.has(:no_flow)
    == (watch.pigs.any(pig => pig.launch.at <= now and pig.last + 1 < pig.sightings.size)
      and watch.meter.samples.last() is some(latest)
      and any sample in watch.meter.samples {
        sample.volume == latest.volume and latest.at - sample.at >= 5m
      })

  // A stale meter has an alarm just when a pig is in the line.
  claim every since: Moment {
    result.has(:stale_meter(since))
      == (watch.meter_stale_since == since
        and watch.pigs.any(pig => pig.launch.at <= now and pig.last + 1 < pig.sightings.size))
  }

  var alarms = List<Alarm>()
  for index, pig in watch.pigs {
    match progress_of(watch, pig, now) {
      :stuck => alarms.push(:stuck(index))
      :overdue(doubt) => alarms.push(:overdue(index, doubt))
      :unconfirmed => alarms.push(:unconfirmed(index))
      :awaiting_launch | :on_time | :confirmed => {}
    }
  }

  // A pig that blocks the line stops the flow, perhaps long before either window lapses.
  is_pig_in_line = watch.pigs.any(pig => pig.launch.at <= now and pig.next_point() is not none)
  if is_pig_in_line and watch.meter.has_stopped() { alarms.push(:no_flow) }
  if is_pig_in_line and watch.meter_stale_since is some(since) { alarms.push(:stale_meter(since)) }

  for index, link in watch.links {
    if link.health is :troubled(trouble) { alarms.push(:station(index, trouble)) }
  }

  for point, log in watch.trip_logs {
    if log.standing_stray() is some(at) { alarms.push(:stray_trip(point, at)) }
  }

  alarms
}

// What a controller should see as soon as it changes. `last_points` has an entry for each pig.
pub data Headlines {
  alarms: List<Alarm>,
  last_points: List<Size>,
  oldest_waiting_trips: List<Moment?>,
  is_on_backup: List<Bool>,
  is_catching_up: Bool,
}

pub fn Headlines.of(watch: Watch, now: Moment) -> Headlines {
  Headlines {
    alarms: standing_alarms(watch, now),
    last_points: watch.pigs.map(pig => pig.last),
    oldest_waiting_trips: watch.oldest_waiting_trips(),
    is_on_backup: watch.links.map(link => link.is_on_backup),
    is_catching_up: watch.is_catching_up(),
  }
}
