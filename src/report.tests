import ./samples { second }

fn parsed(body: Str, clock_lag: Duration? = none) -> Report {
  Report.parse(body, second(100), second(101), clock_lag)
}

// Each total is a time in seconds and a JSON number.
fn parsed_totals(totals: [(Int, Str)]) -> Report {
  items = totals.map(((at, total)) => "\{\"at\":\"{second(at)}\",\"total_m3\":{total}\}")
  parsed("\{\"meter\":[{items.join(",")}]\}")
}

test "passages are read by signaler, in any time zone" {
  report =
    parsed(`{"signalers":{"A":[{"pig":"P1","at":"2027-01-15T09:00:50+01:00"}],"B":[]},"x":1}`)
  expect report.signalers.get("A") is some([passage])
    and passage == Passage { pig: "P1", at: second(50) }
  expect report.signalers.get("B") is some([])
  expect not report.is_meter_sound
}

test slow_clock_lag {
  none, second(100)             => none
  second(9_000), second(100)    => none
  second(40), second(100)       => none
  second(40), second(100) + 1ms => 60_001ms
}

test "a slow clock's passages are moved later, but not into the future, and its readings aren't" {
  entries = [-900, 61, 62].map(at => "\{\"pig\":\"P1\",\"at\":\"{second(at)}\"\}")
  total = "\{\"at\":\"{second(0)}\",\"total_m3\":1\}"
  report = parsed("\{\"signalers\":\{\"A\":[{entries.join(",")}]\},\"meter\":[{total}]\}", 100s)
  expect report.signalers.get("A") is some(passages)
    and passages.map(passage => passage.at) == [second(-800), second(161), second(62)]
  expect report.readings == [Reading { at: second(0), liters: 1_000 }]
}

test "readings are put in order, and rounded to liters" {
  report = parsed_totals([(20, "12.3456"), (10, "12")])
  expect report.is_meter_sound
  expect report.readings
    == [Reading { at: second(10), liters: 12_000 }, Reading { at: second(20), liters: 12_346 }]
}

test "a reading that can't be right is left out, and marks the meter" {
  bad: (Int, Str) = each((20, "-1"), (20, "1e13"), (20, "1e300"), (162, "13"))
  report = parsed_totals([bad, (161, "12")])
  expect report.readings == [Reading { at: second(161), liters: 12_000 }]
  expect not report.is_meter_sound
}

test "a meter's log with nothing in it marks the meter" {
  expect not parsed_totals([]).is_meter_sound
}

test "an answer in another format is refused" {
  body = each("", "<html>", `{"signalers":{"A":[{"pig":"P1"}]}}`, `{"signalers":{"A":null}}`)
  expect parsed(body) fails json.Error { .. }
}
