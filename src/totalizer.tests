import ./samples { second }

// Returns the volume after each of these totals, which are read a minute apart.
fn volumes(totals: [Int], max_flow: LitersPerSecond = 10_000) -> List<i128> {
  var totalizer = Totalizer.new(Reading { at: second(0), liters: totals[0] }, max_flow)
  var found = List<i128>()
  for minute, liters in totals {
    totalizer.count(Reading { at: second(60 * minute), liters })
    found.push(totalizer.volume)
  }

  found
}

test "a total that dips and comes back adds only its net rise" {
  expect volumes([7_000, 7_010, 0, 7_030]) == [0, 10, 10, 30]
  expect volumes([7_000, 6_999, 7_000, 6_999, 7_000]) == [0, 0, 0, 0, 0]
  expect volumes([7_000, 100, 110, 120, 7_040]) == [0, 0, 10, 20, 40]
  expect volumes([7_000, 3_000, 3_010, 0, 7_040]) == [0, 0, 10, 10, 40]
  expect volumes([7_000, 0, 5_000, 6_000, 7_040]) == [0, 0, 0, 0, 40]
  expect volumes([7_000, 100, 110, 120, 5_000, 7_040]) == [0, 0, 10, 20, 20, 40]
}

test "backflow has to be made up before more flow counts" {
  expect volumes([7_000, 6_900, 6_800, 6_900, 7_000, 7_100]) == [0, 0, 0, 0, 0, 100]
  expect volumes([7_000, 6_000, 6_010, 6_020, 6_030, 6_040, 6_050, 6_060]).last() == 0
}

test "a total that falls below half, or faster than the pipe could flow, was reset" {
  expect volumes([7_000, 3_499, 3_509]) == [0, 0, 10]
  expect volumes([7_000, 3_500, 3_510]) == [0, 0, 0]
  expect volumes([7_000, 6_399, 6_409], max_flow: 10) == [0, 0, 10]
  expect volumes([7_000, 6_400, 6_410], max_flow: 10) == [0, 0, 0]
}

test "a rise is flow if the pipe could have carried it since the total last rose" {
  expect volumes([7_000, 7_600, 8_201, 8_211], max_flow: 10) == [0, 600, 600, 610]
  expect volumes([7_000, 7_000, 8_000, 8_000, 9_000], max_flow: 10) == [0, 0, 1_000, 1_000, 2_000]
}

test "a dip is still undone after a real reset, or after it has lasted long" {
  expect volumes([8_000, 3_000, 3_010, 0, 3_030]) == [0, 0, 10, 10, 30]
  long_dip = [7_000, 6_000, 6_010, 6_020, 6_030, 6_040, 6_050, 6_060, 7_080]
  expect volumes(long_dip, max_flow: each(10, 10_000)).last() == 80
}

test "a total that climbs past its old level after a reset loses two steps" {
  expect volumes([350, 0, 100, 200, 300, 400, 500]) == [0, 0, 100, 200, 200, 200, 300]
}

type Liters = Int where 0 <= it <= 1_000
type Depth = Int where 0 <= it <= 1_000_000
type FewSteps = List<Liters> where it.size <= 20

// The meter reads too low by `depth` while each of `during` flows, and right again after `after`.
data Glitch { depth: Depth, during: FewSteps, after: Liters }

test "no dips make up flow, and none is lost once they're over" (glitches: List<Glitch>) {
  var now = second(0), flowed = 0
  var totalizer = Totalizer.new(Reading { at: now, liters: 1_000_000 }, 10_000)
  for glitch in glitches {
    for liters in glitch.during {
      now += 10s
      flowed += liters
      totalizer.count(Reading { at: now, liters: 1_000_000 + flowed - glitch.depth })
      expect totalizer.volume <= flowed
    }

    now += 10s
    flowed += glitch.after
    totalizer.count(Reading { at: now, liters: 1_000_000 + flowed })
    expect totalizer.volume == flowed
  }
}

type Blunder = Int where 0 <= it <= 4
type WildSteps = List<(Liters, Blunder)> where it.size <= 40

// Each blunder puts the total out by that many times 100,000 m3.
test "wild totals make up no flow, and counting carries on once they hold steady" (
  first: Blunder,
  steps: WildSteps,
) {
  var now = second(0), flowed = 0, error = first * 100_000_000
  var totalizer = Totalizer.new(Reading { at: now, liters: error }, 10_000)
  for (liters, blunder) in steps {
    now += 10s
    flowed += liters
    error = blunder * 100_000_000
    totalizer.count(Reading { at: now, liters: flowed + error })
    expect totalizer.volume <= flowed
  }

  totalizer.count(Reading { at: now + 10s, liters: flowed + error + 500 })
  before = totalizer.volume
  totalizer.count(Reading { at: now + 20s, liters: flowed + error + 1_000 })
  expect totalizer.volume == before + 500
}
