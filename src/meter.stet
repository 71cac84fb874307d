// The flow meter's history, which says how much had flowed at a time, and when a volume is due.
import ./route { LitersPerSecond }
import ./totalizer { Reading, Totalizer }

// `volume` is the liters that have flowed since the first reading. Unlike the counter, it carries
// on after the meter is reset, so it can outgrow a Counter.
pub data Sample { at: Moment, volume: i128 }

// A flow of `liters` in each `period`.
pub data Flow { liters: i128, period: Duration }

// The flow is averaged over this long, since a coarse counter may not move between two readings.
const averaging_period = 5m

// `readings` has each reading that has been counted, even one whose sample was dropped.
pub type Meter {
  pub readonly readings: List<Reading> = [],
  pub readonly samples: List<Sample> = [],
  max_flow: LitersPerSecond,
  totalizer: Totalizer? = none,  // none until the first reading
}
  // The searches below rely on this: the samples rise in time, and never fall in volume.
  claim every j in 0..@samples.size, i in 0..j {
    @samples[i].at < @samples[j].at and @samples[i].volume <= @samples[j].volume
  }

  claim every j in 0..@readings.size, i in 0..j { @readings[i].at < @readings[j].at }
  claim @samples.last()?.volume == @totalizer?.volume
    and @samples.last()?.at == @readings.last()?.at

pub fn Meter.new(max_flow: LitersPerSecond) -> Meter { Meter { max_flow } }

// Lets a claim speak of a count, since it can't call a method that edits.
fn counted(before: Totalizer, reading: Reading) -> Totalizer {
  var after = before
  after.count(reading)
  after
}

// Adds a reading, unless it's no newer than the latest one.
pub fn Meter.record(edit self, reading: Reading) {
  claim if (old @samples).last() is some(latest) and reading.at <= latest.at {
    @samples == old @samples and @readings == old @readings
  } else {
    @samples.last()?.at == reading.at
      and @readings == old @readings + [reading]
      and @totalizer == counted(old @totalizer else Totalizer.new(reading, @max_flow), reading)
  }

  // Only samples from during a dip are ever dropped, and none is changed.
  claim every i, sample in old @samples {
    @samples.get(i) == sample
      or ((old @totalizer)?.stalled_since is some(since) and sample.at > since)
  }

  if @samples.last() is some(latest) and reading.at <= latest.at { return }
  var totalizer = @totalizer.take() else Totalizer.new(reading, @max_flow)
  stalled_since = totalizer.stalled_since
  totalizer.count(reading)

  // What flowed during a dip is spread over it. If it all came at the end, a pig that had passed a
  // signaler meanwhile would be moved on by flow from before its passage.
  if stalled_since is some(since) and totalizer.stalled_since is none {
    @samples.truncate(@samples.partition_point(sample => sample.at <= since))
  }

  @samples.push(Sample { at: reading.at, volume: totalizer.volume })
  @readings.push(reading)
  @totalizer = totalizer
}

pub fn Meter.has_counted(self, reading: Reading) -> Bool {
  claim result == @readings.has(reading)

  @readings.get(@readings.partition_point(earlier => earlier.at < reading.at)) == reading
}

// Returns the volume on a straight line between two samples, rounded down.
spec fn volume_between(before: Sample, after: Sample, at: Moment) -> Int {
  length = after.at.micros() - before.at.micros()
  if length <= 0 { return before.volume }
  before.volume + (after.volume - before.volume) * (at.micros() - before.at.micros()) / length
}

// Returns the volume at a time, supposing an even flow between readings. Returns none if the meter
// hasn't been read that late yet. Flow from before the first reading isn't counted.
pub fn Meter.volume_at(self, at: Moment) -> i128? {
  claim (result is none) == every sample in @samples { sample.at < at }
  claim if @samples.first() is some(first) and at <= first.at { result == first.volume }
  claim every i in 1..@samples.size {
    if @samples[i - 1].at < at <= @samples[i].at {
      result is some(volume) and volume == volume_between(@samples[i - 1], @samples[i], at)
    }
  }

  // No flow is put on the wrong side of a reading.
  claim if result is some(volume) {
    every sample in @samples {
      (sample.at > at or sample.volume <= volume) and (sample.at < at or volume <= sample.volume)
    }
  }

  index = @samples.partition_point(sample => sample.at < at)
  after = try @samples.get(index)
  before = @samples.get(index - 1) else return after.volume
  flowed = (after.volume - before.volume) * (at - before.at).micros()
  before.volume + flowed / (after.at - before.at).micros()
}

// Returns the liters that are known to have flowed since a time.
pub fn Meter.volume_since(self, at: Moment) -> i128 {
  claim result >= 0
  claim result
    == if @volume_at(at) is some(start) { @samples[@samples.size - 1].volume - start } else { 0 }

  start = @volume_at(at) else return 0
  @samples[@samples.size - 1].volume - start
}

// Returns the liters that flowed between two times, or none if the log doesn't cover them both.
pub fn Meter.volume_during(self, from: Moment, until: Moment) -> i128? {
  if (try @samples.first()).at > from { return none }
  (try @volume_at(until)) - (try @volume_at(from))
}

// Returns the time of the first reading that showed this volume, or none if none has yet.
pub fn Meter.reached_at(self, volume: i128) -> Moment? {
  claim if result is some(at) {
    any sample in @samples { sample.at == at and sample.volume >= volume }
  }

  claim every sample in @samples {
    if sample.volume >= volume { result is some(at) and at <= sample.at }
  }

  @samples.get(@samples.partition_point(sample => sample.volume < volume))?.at
}

// Returns the flow up to the latest reading, or none until there are two readings.
pub fn Meter.recent_flow(self) -> Flow? {
  if @samples.size < 2 { return none }
  latest = @samples[@samples.size - 1]
  start = max(@samples[0].at, latest.at - averaging_period)
  Flow { liters: @volume_since(start), period: latest.at - start }
}

// Returns true if the readings have added nothing for a whole averaging period.
pub fn Meter.has_stopped(self) -> Bool {
  latest = @samples.last() else return false
  @reached_at(latest.volume) is some(at) and latest.at - at >= averaging_period
}

// Returns the time of the newest reading, if that's more than `limit` before a time.
pub fn Meter.stale_since(self, at: Moment, limit: Duration) -> Moment? {
  latest = try @samples.last()
  if at - latest.at > limit { latest.at } else { none }
}

// Returns when the meter showed this volume, or else when it will if the flow keeps up. Returns
// none if the flow is unknown, has stopped, or is too slow for the answer to be a date.
pub fn Meter.due_at(self, volume: i128) -> Moment? {
  if @reached_at(volume) is some(at) { return at }
  flow = try @recent_flow()
  if flow.liters == 0 { return none }
  latest = @samples[@samples.size - 1]
  micros_left = (volume - latest.volume) * flow.period.micros() / flow.liters
  Moment.checked_from_micros(try Int.of(micros_left + latest.at.micros()))
}
