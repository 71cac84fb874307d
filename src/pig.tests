import ./samples { meter_of, sample_pig, second }
import ./totalizer { Reading }

test "the estimate is the volume since the launch, divided by the cross-section" {
  var pig = sample_pig()
  pig.advance(meter_of([(-100, 0), (100, 20_000), (250, 35_000)]))
  expect pig.position == 250_000
}

test "the estimate waits at a signaler that hasn't reported" {
  var pig = sample_pig()
  pig.advance(meter_of([(0, 0), (9_000, 900_000)]))
  expect pig.position == 1_000_000 and pig.last == 0
}

test "a report resets the estimate, and flow then counts from the time of the passage" {
  var pig = sample_pig()
  meter = meter_of([(0, 0), (900, 90_000)])
  pig.advance(meter)
  pig.record_passage(1, second(800))
  expect pig.position == 1_000_000

  pig.advance(meter)
  expect pig.position == 1_100_000

  // Stations repeat a passage in every answer, and a signaler may trip twice.
  pig.record_passage(1, second(850))
  pig.record_absence(1, second(900))
  expect pig.position == 1_100_000 and pig.last_seen_at() == second(800)
}

test "a later signaler's report is believed, and a late one doesn't pull the pig back" {
  var pig = sample_pig()
  pig.record_passage(2, second(3_000))
  expect pig.position == 3_000_000 and pig.skipped_points().map(point => point.name) == ["A"]

  pig.record_passage(1, second(1_000))
  expect pig.position == 3_000_000 and pig.skipped_points().is_empty()
}

test "a received pig stays at the receiver" {
  var pig = sample_pig()
  pig.record_passage(3, second(4_000))
  pig.advance(meter_of([(0, 0), (9_000, 900_000)]))
  expect pig.position == 4_000_000 and pig.next_point() is none
}

type Signaler = Int where 1 <= it <= 3
type Event = passage(Signaler, Moment) | absence(Signaler, Moment) | reading(Reading)

test "in any order of events, the estimate keeps to its rules" (events: List<Event>) {
  chainages = [0, 1_000_000, 3_000_000, 4_000_000, 4_000_000]
  var pig = sample_pig(), meter = meter_of([]), farthest = 0
  for event in events {
    before = pig.position
    match event {
      :passage(point, at) => {
        pig.record_passage(point, at)
        if point > farthest { expect pig.position == chainages[point] }
        farthest = max(farthest, point)
      }
      :absence(point, at) => pig.record_absence(point, at)
      :reading(reading) => {
        meter.record(reading)
        pig.advance(meter)
      }
    }

    expect before <= pig.position <= chainages[farthest + 1]
  }
}
