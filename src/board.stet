// Writes out what the controller sees. All times are in UTC.
import printf
import time
import ./alarm { Alarm, progress_of, standing_alarms }
import ./arrival { Doubt, Window }
import ./meter { Meter }
import ./pig { Pig }
import ./route { Millimeters, Point }
import ./watch { Watch }

type Thousandths = Decimal(3)

fn meters(length: Millimeters) -> Text {
  "{Thousandths.units(length).text().without_trailing_zeros().with_commas()} m"
}

fn place(point: Point) -> Text { "{point.name} ({meters(point.chainage)})" }

fn clock_time(at: Moment) -> Text {
  clock = time.time_of_day(at)
  "{clock.hour.zero_pad(2)}:{clock.minute.zero_pad(2)}:{clock.second.zero_pad(2)}"
}

// Leaves out the date if it's today's.
fn when(at: Moment, now: Moment) -> Text {
  if time.date(at) == time.date(now) { clock_time(at) } else { "{time.date(at)} {clock_time(at)}" }
}

fn flow_text(meter: Meter, now: Moment) -> Text {
  flow = meter.recent_flow() else return "flow unknown"
  cubic_meters_per_hour = F64(flow.liters) / 1_000.0 / flow.period.float_seconds() * 3_600.0
  read_at = meter.samples[meter.samples.size - 1].at
  "flow {cubic_meters_per_hour.to_fixed(1)} m3/h at {when(read_at, now)}"
}

fn window_text(window: Window?, now: Moment) -> Text {
  some(times) = window else return "unknown"
  "{when(times.opens, now)} to {when(times.closes, now)}"
}

fn pig_lines(watch: Watch, pig: Pig, now: Moment) -> List<Text> {
  id = pig.launch.id
  last_seen = "{pig.last_point().name} at {when(pig.last_seen_at(), now)}"
  if progress_of(watch, pig, now) is :awaiting_launch { return ["{id}: to leave {last_seen}"] }

  var lines = List<Text>()
  if pig.next_point() is some(next) {
    by_flow = arrival.window_by_flow(pig, watch.meter, watch.config.tolerance)
    by_speed = arrival.window_by_speed(pig, watch.config.tolerance)
    expected = (by_flow else by_speed).map(window => when(window.expected, now)) else "unknown"
    lines.push("{id}: at {meters(pig.position)}, left {last_seen}")
    lines.push("  next      {place(next)}")
    lines.push("  expected  {expected}")
    lines.push("  by flow   {window_text(by_flow, now)}")
    lines.push("  by speed  {window_text(by_speed, now)}")
  } else {
    lines.push("{id}: at {meters(pig.position)}, received by {last_seen}")
  }

  skipped = pig.skipped_points().map(point => point.name)
  if not skipped.is_empty() { lines.push("  not reported by {skipped.join(", ")}") }
  if pig.next_point() is not none
      and watch.meter.samples.first() is some(first)
      and first.at > pig.last_seen_at() {
    lines.push("  flow before {when(first.at, now)} is unknown")
  }

  lines
}

fn doubt_text(doubt: Doubt, next: Point) -> Text {
  match doubt {
    :flow_window_open => "is late by speed, but not yet by metered flow"
    :speed_window_open => "is late by metered flow, but not yet by speed"
    :signaler_not_heard => "is past both windows, but its next signaler hasn't answered since"
    :may_be_farther_on =>
      "is past both windows, but may have passed a signaler that's not been heard"
    :may_have_tripped => "is past both windows, but may have tripped {next.name}"
  }
}

fn alarm_text(watch: Watch, alarm: Alarm, now: Moment) -> Text {
  match alarm {
    :stuck(index) => {
      pig = watch.pigs[index]
      next = pig.next_point() else panic("a stuck pig hasn't been received")
      "STUCK: {pig.launch.id} is between {place(pig.last_point())} and {place(next)}"
    }
    :overdue(index, doubt) => {
      pig = watch.pigs[index]
      next = pig.next_point() else panic("an overdue pig hasn't been received")
      "OVERDUE: {pig.launch.id} {doubt_text(doubt, next)}"
    }
    :unconfirmed(index) => {
      pig = watch.pigs[index]
      "UNCONFIRMED: {pig.launch.id} may not have reached {pig.last_point().name}"
    }
    :no_flow => "NO FLOW: the meter has stopped with a pig in the line"
    :stale_meter(since) => "STALE METER: no reading since {when(since, now)}"
    :stray_trip(point, at) =>
      "STRAY TRIP: {watch.config.route.points[point].name} at {when(at, now)}"
    :station(index, trouble) => {
      (label, reason) = match trouble {
        :unreachable(reason) => ("UNREACHABLE", reason)
        :faulty(reason) => ("FAULTY", reason)
      }

      // The reason may quote what the station sent.
      "{label}: {watch.config.stations[index].name}: {printf.replace_control_chars(reason)}"
    }
  }
}

// Returns the whole board, which ends with a blank line.
pub fn render(watch: Watch, now: Moment) -> Text {
  var lines: List<Text> = ["{time.date(now)} {clock_time(now)} UTC, {flow_text(watch.meter, now)}"]

  var unpolled = List<Text>()
  for index, link in watch.links {
    if link.health is :not_polled { unpolled.push(watch.config.stations[index].name) }
  }

  if not unpolled.is_empty() {
    lines.push("Pigs may be farther on than shown. Not polled yet: {unpolled.join(", ")}")
  }

  for pig in watch.pigs { lines.append(pig_lines(watch, pig, now)) }
  for point, oldest in watch.oldest_waiting_trips() {
    some(at) = oldest else continue
    lines.push(
      "{watch.config.route.points[point].name} tripped at {when(at, now)}, not yet matched"
    )
  }

  for index, station in watch.config.stations {
    if watch.links[index].is_on_backup { lines.push("{station.name} is on its backup link") }
  }

  for alarm in standing_alarms(watch, now) { lines.push("ALARM {alarm_text(watch, alarm, now)}") }
  "{lines.join("\n")}\n\n"
}
