import ./samples { meter_of, sample_launch, sample_pig, sample_route, second }
import ./totalizer { Reading }

fn window(opens: Int, expected: Int, closes: Int) -> Window {
  Window { opens: second(opens), expected: second(expected), closes: second(closes) }
}

// Each passage is a signaler's index and a time in seconds.
fn pig_after(passages: [(Int, Int)]) -> Pig {
  var pig = sample_pig()
  for (point, at) in passages { pig.record_passage(point, second(at)) }
  pig
}

// Returns the progress at `now` of a pig that A hadn't seen at `asked_at`. Its window by speed
// closes at 1,200 s, and its window by flow at 120,000 liters.
fn progress_to_a(readings: [(Int, Int)], asked_at: Int, now: Int) -> Progress {
  var pig = sample_pig()
  pig.record_absence(1, second(asked_at))
  progress(pig, meter_of(readings), 20, second(now))
}

test "the window by speed uses the last completed segment, or at first the planned speed" {
  expect window_by_speed(sample_pig(), 20) == window(800, 1_000, 1_200)
  expect window_by_speed(pig_after([(1, 500)]), 20) == window(1_300, 1_500, 1_700)
  expect window_by_speed(pig_after([(1, 500), (2, 4_500)]), 10) == window(6_300, 6_500, 6_700)
  expect window_by_speed(pig_after([(3, 4_000)]), 20) is none
}

test "the speed is taken across a signaler that missed the pig" {
  expect window_by_speed(pig_after([(2, 1_500)]), 20) == window(1_900, 2_000, 2_100)
}

test "reports at the same time, or out of order, give no speed" {
  expect window_by_speed(pig_after([(1, 900), (2, 900)]), 20) == window(1_700, 1_900, 2_100)
  expect window_by_speed(pig_after([(1, 950), (2, 900)]), 20) == window(1_700, 1_900, 2_100)
}

test "the speed is taken across an untimed passage only if that's slower" {
  for (heard_at, expected) in [(2_900, 4_000), (600, 4_200), (3_100, 4_000)] {
    var pig = pig_after([(2, 3_000)])
    pig.record_passage(1, second(heard_at), :untimed)
    expect window_by_speed(pig, 20)?.expected == second(expected)
  }
}

test "the window by flow follows the flow" {
  expect window_by_flow(sample_pig(), meter_of([(0, 0), (500, 50_000)]), 20)
    == window(800, 1_000, 1_200)
  expect window_by_flow(sample_pig(), meter_of([(0, 0), (500, 50_000), (900, 70_000)]), 20)
    == window(1_100, 1_500, 1_900)
  expect window_by_flow(pig_after([(1, 400)]), meter_of([(0, 0), (500, 50_000)]), 20)
    == window(2_000, 2_400, 2_800)
}

test "there's no window by flow without flow, or without a reading since the passage" {
  expect window_by_flow(sample_pig(), meter_of([(0, 0), (100, 900), (400, 900)]), 20) is none
  expect window_by_flow(pig_after([(1, 600)]), meter_of([(0, 0), (500, 50_000)]), 20) is none
}

test "a pig is stuck only after both windows have lapsed" {
  expect progress_to_a([], -9, -1) == :awaiting_launch
  expect progress_to_a([(0, 0), (1_200, 120_000)], 1_200, 1_200) == :on_time
  expect progress_to_a([(0, 0), (1_200, 120_000)], 1_201, 1_201) == :stuck
  expect progress_to_a([(0, 0), (1_200, 119_999)], 1_201, 1_201) == :overdue(:flow_window_open)
  expect progress_to_a([(0, 0), (600, 120_000)], 1_200, 1_200) == :overdue(:speed_window_open)
}

test "a meter that has gone quiet doesn't let the window by flow lapse" {
  expect progress_to_a([(0, 0), (500, 50_000)], 9_000, 9_000) == :overdue(:flow_window_open)
}

test "a signaler that hasn't answered since the windows lapsed can't make a pig stuck" {
  readings = [(0, 0), (1_300, 130_000)]
  expect progress_to_a(readings, 1_250, 9_000) == :overdue(:signaler_not_heard)
  expect progress(sample_pig(), meter_of(readings), 20, second(9_000))
    == :overdue(:signaler_not_heard)
}

// B's window by flow, counted from the launcher, opens at 240,000 liters.
test "a later signaler has to answer too, if the flow could have brought the pig there" {
  expect progress_to_a([(0, 0), (1_300, 239_999), (9_000, 900_000)], 9_000, 9_000) == :stuck

  var pig = sample_pig()
  meter = meter_of([(0, 0), (1_300, 240_000)])
  pig.record_absence(1, second(1_400))
  pig.record_absence(2, second(1_299))
  expect progress(pig, meter, 20, second(1_400)) == :overdue(:may_be_farther_on)

  pig.record_absence(2, second(1_300))
  expect progress(pig, meter, 20, second(1_400)) == :stuck
}

test "the flow that could have brought a pig farther on counts until both windows have closed" {
  expect progress_to_a([(0, 0), (600, 120_000), (1_200, 240_000)], 1_300, 1_300)
    == :overdue(:may_be_farther_on)
}

// With windows of 10%, C's opens 270,000 liters after A.
test "that flow counts from the last passage, and by the line's own window width" {
  var pig = pig_after([(1, 1_000)])
  pig.record_absence(2, second(3_400))
  for (liters, expected) in [(369_999, Progress.stuck), (370_000, :overdue(:may_be_farther_on))] {
    meter = meter_of([(0, 0), (1_000, 100_000), (3_300, liters)])
    expect progress(pig, meter, 10, second(3_400)) == expected
  }
}

test "a watch that began late has to hear from each signaler that the pig could have reached" {
  var pig = Pig.new(sample_launch(), sample_route(), second(3_500))
  meter = meter_of([(0, 0), (1_200, 120_000), (3_600, 360_000)])
  for point in [1, each(2, 3)] { pig.record_absence(point, second(3_600)) }
  expect progress(pig, meter, 20, second(3_600)) == :overdue(:may_be_farther_on)

  for point in [2, 3] { pig.record_absence(point, second(3_600)) }
  expect progress(pig, meter, 20, second(3_600)) == :stuck
}

test "a meter's log that's only partly fetched rules no signaler out" {
  var pig = Pig.new(sample_launch(), sample_route(), second(3_500))
  pig.record_absence(1, second(3_600))
  expect progress(pig, meter_of([(0, 0), (1_200, 120_000)]), 20, second(3_600))
    == :overdue(:may_be_farther_on)
}

// The pig has had 3,500 s of flow, of which the log shows the last 1,500.
test "a meter's log that begins after the pig was last seen rules no signaler out" {
  var pig = Pig.new(sample_launch(), sample_route(), second(3_500))
  pig.record_absence(1, second(3_600))
  expect progress(pig, meter_of([(2_000, 200_000), (3_500, 350_000)]), 20, second(3_600))
    == :overdue(:may_be_farther_on)
}

test "a passage clears a stuck pig" {
  var pig = sample_pig()
  meter = meter_of([(0, 0), (2_000, 200_000)])
  pig.record_absence(1, second(2_001))
  expect progress(pig, meter, 20, second(2_002)) == :stuck

  pig.record_passage(1, second(2_005))
  expect progress(pig, meter, 20, second(2_010)) == :on_time

  pig.record_passage(3, second(5_000))
  expect progress(pig, meter, 20, second(99_000)) == :unconfirmed

  pig.record_passage(2, second(4_000))
  expect progress(pig, meter, 20, second(99_000)) == :confirmed
}

test "whatever the times and readings, a window's times are in order" (
  at_a: Moment,
  at_b: Moment?,
  readings: List<Reading>,
  tolerance: Tolerance,
) {
  var pig = sample_pig(), meter = meter_of([])
  pig.record_passage(1, at_a)
  if at_b is some(at) { pig.record_passage(2, at) }
  for reading in readings { meter.record(reading) }
  for predicted in [window_by_speed(pig, tolerance), window_by_flow(pig, meter, tolerance)] {
    some(times) = predicted else continue
    expect pig.last_seen_at() <= times.opens <= times.expected <= times.closes
  }
}
