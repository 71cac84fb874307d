// Turns the totals that a meter shows into the volume that has flowed. A total can fall because of
// backflow, a glitch or a reset, and its climb back to where it was isn't flow. Nor is a leap that
// the pipe couldn't have carried.
import ./route { LitersPerSecond }

// What a meter's counter may show, which is up to 10^12 cubic meters.
pub type Counter = Int where 0 <= it <= 1_000_000_000_000_000

pub data Reading { at: Moment, liters: Counter }

// A total, and the volume that had been counted when the meter showed it.
data Level { liters: Counter, volume: i128 }

pub type Totalizer {
  // The most that the pipe could carry, in either direction.
  max_flow: LitersPerSecond,
  // The liters that have flowed since the first reading.
  pub readonly volume: i128 = 0,
  // The time of the last reading before the total fell, if no flow has been counted since.
  pub readonly stalled_since: Moment? = none,
  // When flow was last counted, or the time of the first reading. A rise is judged from then, and
  // not from the previous reading, since a coarse counter holds its flow back for several readings.
  rose_at: Moment,
  // The highest total since the latest reset.
  peak: Reading,
  // The levels that the total was reset from, latest last. A reset may yet prove to be a glitch.
  before_resets: List<Level> = [],
}
  claim every level in @before_resets { level.volume <= @volume and level.liters > @peak.liters }
  claim every i in 0..@before_resets.size, j in 0..i {
    @before_resets[j].liters > @before_resets[i].liters
      and @before_resets[j].volume <= @before_resets[i].volume
  }

pub fn Totalizer.new(first: Reading, max_flow: LitersPerSecond) -> Totalizer {
  Totalizer { max_flow, rose_at: first.at, peak: first }
}

fn Totalizer.could_flow(self, liters: i128, time: Duration) -> Bool {
  liters * 1_000_000 <= i128(@max_flow) * time.micros()
}

// Takes the meter's next reading.
pub fn Totalizer.count(edit self, reading: Reading) {
  // No more is counted than the pipe could carry since flow was last counted.
  spec capacity = (old @max_flow) * (reading.at.micros() - (old @rose_at).micros()) / 1_000_000
  claim @volume <= old @volume + max(capacity, 0)
  claim @rose_at == if @volume > old @volume { reading.at } else { old @rose_at }

  // No more is counted than the total has risen by, and no rise that the pipe could carry is lost
  // until there's a reset.
  claim old @volume <= @volume <= old @volume + max(reading.liters - old @peak.liters, 0)
  claim if (old @before_resets).is_empty() and 0 <= reading.liters - old @peak.liters <= capacity {
    @volume == old @volume + (reading.liters - old @peak.liters) and @peak == reading
  }

  // A total that falls doesn't lose track of where it was.
  claim if reading.liters < old @peak.liters {
    @peak == old @peak
      or @before_resets.last() == Level { liters: old @peak.liters, volume: old @volume }
  }

  // Nor is a level forgotten until the total is back there.
  claim every level in old @before_resets {
    reading.liters >= level.liters or @before_resets.has(level)
  }

  // Once the total is back at a level that it fell from, its climb there doesn't count.
  claim every level in old @before_resets {
    if reading.liters >= level.liters {
      @volume <= max(old @volume, level.volume + (reading.liters - level.liters))
    }
  }

  if reading.liters < @peak.liters {
    @stalled_since = @stalled_since else @peak.at

    // Any other fall may be backflow, which has to be made up however long that takes.
    is_reset = reading.liters * 2 < @peak.liters
      or not @could_flow(@peak.liters - reading.liters, reading.at - @peak.at)
    if is_reset {
      @before_resets.push(Level { liters: @peak.liters, volume: @volume })
      @peak = reading
    }

    return
  }

  var base = Level { liters: @peak.liters, volume: @volume }
  while @before_resets.last() is some(level) and reading.liters >= level.liters {
    base = level
    _ = @before_resets.pop()
  }

  @peak = reading

  // A step that goes at least halfway back to an earlier level is part of coming back.
  if @before_resets.last() is some(level) and reading.liters * 2 >= base.liters + level.liters {
    return
  }

  volume = base.volume + (reading.liters - base.liters)
  if volume > @volume and @could_flow(volume - @volume, reading.at - @rose_at) {
    @volume = volume
    @rose_at = reading.at
    @stalled_since = none
  }
}

// However far the total dips in one reading, its coming back adds no more than its net rise.
pub fn dip_adds_no_flow(before: Totalizer, dip: Reading, back: Reading) -> Bool {
  require dip.liters < before.peak.liters <= back.liters
  claim result

  var after = before
  after.count(dip)
  after.count(back)
  after.volume <= before.volume + (back.liters - before.peak.liters)
}
