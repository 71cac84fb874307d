// A is at 1,000 m, B at 3,000 m and C at 4,000 m.
import ./pig { Launch }
import ./samples { meter_of, sample_launch, sample_route, second }

const a = 1
const b = 2
const c = 3

// Each passage is a signaler and a time in seconds.
fn launched(at: Int, passages: [(Int, Int)] = []) -> Pig {
  var pig = Pig.new(Launch { ..sample_launch(), at: second(at) }, sample_route(), second(0))
  for (point, passed_at) in passages { pig.record_passage(point, second(passed_at)) }
  pig
}

// The flow moves pigs at 1 m/s.
fn steady_log(from: Int = 0, until: Int = 9_000) -> Meter {
  meter_of([(from, from * 100), (until, until * 100)])
}

fn timing_at(pig: Pig, point: Size, at: Int, meter: Meter = steady_log()) -> Timing? {
  timing(pig, point, second(at), meter, 20)
}

fn pig_at_a(launches: [Int], at: Int) -> Size? {
  pig_for_trip(launches.map(launch => launched(launch)), a, second(at), steady_log(), 20)
}

test "a pig is due from one edge of its window by flow to the other, to the liter" {
  for (liters, expected) in [
    (79_999, Timing.early),
    (80_000, :due),
    (120_000, :due),
    (120_001, :late),
  ] {
    expect timing_at(launched(0), a, 500, meter_of([(0, 0), (500, liters)])) == expected
  }
}

test "the line's own window width decides" {
  expect timing(launched(0), a, second(0), steady_log(), 100) == :due
  expect [999, 1_000, 1_001].map(at => timing(launched(0), a, second(at), steady_log(), 0))
    == [:early, :due, :late]
}

test "the flow counts from the farthest report short of the signaler" {
  expect timing_at(launched(0), c, 3_200) == :due
  expect timing_at(launched(0, [(a, 500)]), c, 2_900) == :due
  expect timing_at(launched(0, [(a, 500), (b, 2_500)]), c, 3_200) == :early
  expect timing_at(launched(0, [(a, 500), (c, 4_000)]), b, 2_100) == :due
}

test "a pig that the signaler has reported, or that was elsewhere at the time, is left out" {
  expect timing_at(launched(0, [(a, 1_100)]), a, 1_000) is none
  expect timing_at(launched(1_001), a, 1_000) is none
  expect timing_at(launched(0, [(a, 3_001)]), b, 3_000) is none
  expect timing_at(launched(0, [(b, 999), (c, 4_000)]), a, 1_000) is none
  expect timing_at(launched(0, [(b, 3_000), (c, 999)]), a, 1_000) is none
}

test "a report at the very time of the trip leaves no pig out" {
  expect timing_at(launched(1_000), a, 1_000) == :early
  expect timing_at(launched(0, [(b, 1_000)]), a, 1_000) == :due
}

test "a pig is due if the meter's log doesn't cover all the time since its report" {
  at = each(100, 5_000)
  for meter in [meter_of([]), steady_log(from: 1), steady_log(until: at - 1)] {
    expect timing_at(launched(0), a, at, meter) == :due
  }

  expect timing_at(launched(0), a, at, steady_log(until: at)) is some(:early | :late)
}

test "a due pig comes before a late one only if the signaler just before has reported it" {
  late = launched(0)
  for (due, expected) in [(launched(1_000), 1), (launched(1_000, [(a, 2_000)]), 0)] {
    expect pig_for_trip([due, late], b, second(4_000), steady_log(), 20) == expected
  }
}

// Returns the pig with a passage that has no usable time, and was heard at this one.
fn with_untimed(before: Pig, point: Size, heard_at: Int) -> Pig {
  var pig = before
  pig.record_passage(point, second(heard_at), :untimed)
  pig
}

type Kiloseconds = Int where 0 <= it <= 5

test "trips farther on are judged as if an untimed passage hadn't been reported" (
  launches: [Kiloseconds; 2],
  heard_at: Kiloseconds,
  tripped_at: Kiloseconds,
) {
  (untimed_point, point) = each((a, b), (a, c), (b, c))
  pigs = launches.map(at => launched(1_000 * at))
  heard = [with_untimed(pigs[0], untimed_point, 1_000 * heard_at), pigs[1]]
  expect pig_for_trip(heard, point, second(1_000 * tripped_at), steady_log(), 20)
    == pig_for_trip(pigs, point, second(1_000 * tripped_at), steady_log(), 20)
}

test "at the first signaler, a trip goes to the first launched pig that's due, or else late" {
  // Ties go by the file.
  expect pig_at_a([200, 100, 0, 100], 1_250) == 1
  expect pig_at_a([200, 100, 4_900, 100], 5_000) == 1
  expect pig_at_a([300, 2_000], 1_000) is none
}
