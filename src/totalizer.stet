// Turns the totals that a meter shows into the volume that has flowed. A total can fall because of
// backflow, a glitch or a reset, and its climb back to where it was isn't flow.

// What a meter's counter may show, which is up to 10^12 cubic meters.
pub type Counter = Int where 0 <= it <= 1_000_000_000_000_000

pub data Reading { at: Moment, liters: Counter }

// A total, and the volume that had been counted when the meter showed it.
data Level { liters: Counter, volume: i128 }

// A total that stays low for longer than this was reset.
const longest_dip = 5m

pub type Totalizer {
  // The liters that have flowed since the first reading.
  pub readonly volume: i128 = 0,
  // The time of the last reading before the total fell, if no flow has been counted since.
  pub readonly stalled_since: Moment? = none,
  // The highest total since the latest reset.
  peak: Reading,
  // The levels that the total was reset from, latest last. A reset may yet prove to be a glitch.
  before_resets: List<Level> = [],
}

pub fn Totalizer.new(first: Reading) -> Totalizer { Totalizer { peak: first } }

// Takes the meter's next reading.
pub fn Totalizer.count(edit self, reading: Reading) {
  if reading.liters < @peak.liters {
    @stalled_since = @stalled_since else @peak.at
    is_reset = reading.liters * 2 < @peak.liters or reading.at - @peak.at > longest_dip
    if is_reset {
      @before_resets.push(Level { liters: @peak.liters, volume: @volume })
      @peak = reading
    }

    return
  }

  // A total that gets at least halfway back to an earlier level in one step has come back to it.
  var base = Level { liters: @peak.liters, volume: @volume }
  while @before_resets.last() is some(level) and reading.liters * 2 >= base.liters + level.liters {
    base = level
    _ = @before_resets.pop()
  }

  @peak = Reading { at: reading.at, liters: max(reading.liters, base.liters) }
  volume = base.volume + (reading.liters - base.liters)
  if volume > @volume {
    @volume = volume
    @stalled_since = none
  }
}
