// A small line for the tests to share. Each meter of it holds 100 liters, so a flow of 100 liters a
// second moves a pig at 1 m/s.
import ./meter { Meter, Reading }
import ./pig { Launch, Pig }
import ./route { Point, Route }

// Returns a time, counted from the launch.
pub fn second(n: Int) -> Moment { Moment.from_seconds(1_800_000_000) + 1s * n }

pub fn sample_route() -> Route {
  Route {
    points: [
      Point { name: "the launcher", chainage: 0 },
      Point { name: "A", chainage: 1_000_000 },
      Point { name: "B", chainage: 3_000_000 },
      Point { name: "C", chainage: 4_000_000 },
    ],
    cross_section: 100_000,
  }
}

pub fn sample_launch() -> Launch { Launch { id: "P1", at: second(0), planned_speed: 1_000 } }

pub fn sample_pig() -> Pig { Pig.new(sample_launch(), sample_route()) }

// Each reading is a time in seconds and a counter.
pub fn meter_of(readings: [(Int, Int)]) -> Meter {
  var meter = Meter.new()
  for (at, liters) in readings { meter.record(Reading { at: second(at), liters }) }
  meter
}
