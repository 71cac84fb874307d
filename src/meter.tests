import ./samples { meter_of, second }

test "the volume between two readings is interpolated" {
  meter = meter_of([(100, 5_000), (200, 6_000), (300, 6_100)])
  expect meter.volume_at(second(125)) == 250
  expect meter.volume_since(second(125)) == 850
  expect meter.volume_since(second(300)) == 0
}

test "no flow is made up outside the readings" {
  meter = meter_of([(100, 5_000), (200, 6_000)])
  expect meter.volume_since(second(0)) == 1_000
  expect meter.volume_at(second(201)) is none
  expect meter.volume_since(second(201)) == 0
  expect meter_of([]).volume_since(second(0)) == 0
}

test "a reading that's repeated or late is ignored" {
  expect meter_of([(0, 0), (10, 100), (10, 900), (5, 50), (20, 200)]).samples
    == meter_of([(0, 0), (10, 100), (20, 200)]).samples
}

test "counting carries on after the counter is reset" {
  expect meter_of([(0, 9_000), (10, 9_100), (20, 40), (30, 140)]).volume_since(second(0)) == 200
}

test "what flowed during a dip is spread over it, once the total is back" {
  low = each(0, 8_000)
  meter = meter_of([(0, 9_000), (10, 9_100), (20, low), (30, low), (40, low), (50, 9_500)])
  expect meter.volume_since(second(0)) == 500 and meter.volume_since(second(40)) == 100
}

test "a line that runs backward has no flow" {
  meter = meter_of([(0, 9_000), (100, 9_100), (200, 9_050), (300, 9_000), (400, 8_950)])
  expect meter.recent_flow() == Flow { liters: 0, period: 5m }
}

test "a volume is due when it was read, or else when the recent flow will bring it" {
  meter = meter_of([(0, 0), (600, 60_000), (900, 63_000)])
  expect meter.recent_flow() == Flow { liters: 3_000, period: 5m }
  expect meter.reached_at(60_000) == second(600)
  expect meter.due_at(60_001) == second(900)
  expect meter.reached_at(64_000) is none
  expect meter.due_at(64_000) == second(1_000)
}

test "nothing is due while the flow is unknown, stopped or a mere trickle" {
  expect meter_of([(0, 0)]).due_at(1) is none
  expect meter_of([(0, 0), (60, 500), (360, 500)]).due_at(501) is none
  expect meter_of([(0, 0), (300, 1)]).due_at(1_000_000_000_000) is none
}

test "whatever is read, the volume never falls" (readings: List<Reading>, a: Moment, b: Moment) {
  var meter = meter_of([])
  for reading in readings { meter.record(reading) }
  expect meter.volume_since(min(a, b)) >= meter.volume_since(max(a, b)) >= 0
  if meter.due_at(1_000_000) is some(at) { expect at > meter.samples[0].at }
}

type SignedFlow = Int where -3_000 <= it <= 3_000  // in liters a second, which is up to 30 m/s
type Interval = Int where 1 <= it <= 900
type Legs = List<(SignedFlow, Interval)> where it.size <= 30

test "with a true meter, the volume is the most that has flowed net, whichever way the line runs" (
  legs: Legs,
) {
  var readings: List<(Int, Int)> = [(0, 1_000_000_000)], now = 0, net = 0, most = 0
  for (flow, interval) in legs {
    now += interval
    net += flow * interval
    most = max(most, net)
    readings.push((now, 1_000_000_000 + net))
    expect meter_of(readings).volume_since(second(0)) == most
  }
}
