// These tests give a watch the answers of signalers that only trip. A is at 1,000 m, B at 3,000 m
// and C at 4,000 m, and the flow moves pigs at 1 m/s.
import ./board
import ./report { Listing, Report }
import ./samples { north, second, south, tripping_config, trips_answer }
import ./station { Outcome }
import ./watch { Watch }

fn new_watch(launches: [Int] = [0]) -> Watch { Watch.new(tripping_config(launches), second(0)) }

// Returns the board's lines that come after the pigs'.
fn notices(watch: Watch, now: Int) -> List<Text> {
  text = board.render(watch, second(now))
  lines = text.lines().filter(line => line.starts_with("ALARM") or line.contains(" tripped at "))
  lines.map(line => "{line}")
}

fn with_listing(outcome: Outcome, signaler: Str, listing: Listing) -> Outcome {
  :answered(given) = outcome else panic("it's an answer")
  var report = given
  report.signalers[signaler] = listing
  :answered(report)
}

// ## Waiting

test "the board has each signaler's oldest waiting trip, in order of chainage" {
  var watch = new_watch()
  before = watch.headlines(second(900))
  watch.hear(south, trips_answer(900, [("C", 100), ("B", 800), ("B", 0), ("B", -1), ("A", 50)]))
  expect notices(watch, 900)
    == ["B tripped at 08:00:00, not yet matched", "C tripped at 08:01:40, not yet matched"]
  expect watch.headlines(second(900)) != before
}

test "a trip is ignored only if it's before the first launch, wherever that is in the file" {
  var watch = new_watch([500, 100])
  watch.hear(south, trips_answer(900, [("B", 99), ("C", 100)]))
  expect notices(watch, 900) == ["C tripped at 08:01:40, not yet matched"]
}

test "a signaler denies nothing while it has a waiting trip or an unreadable entry" {
  var watch = new_watch()
  watch.hear(south, trips_answer(100))
  watch.hear(
    south,
    each(
      trips_answer(200, [("B", 150)]),
      with_listing(trips_answer(200), "B", Listing { has_nameless_entry: true }),
    ),
  )
  expect watch.pigs[0].sightings[2..] == [:not_yet(second(100)), :not_yet(second(200))]
}

test "a trip makes its station faulty while it's over a minute in the future" {
  var watch = new_watch()
  waiting = "B tripped at 08:15:00, not yet matched"
  watch.hear(south, trips_answer(839, [("B", 900)]))
  expect notices(watch, 839) == [waiting, "ALARM FAULTY: South: B gives a trip in the future"]

  watch.hear(south, trips_answer(840, [("B", 900)]))
  expect notices(watch, 840) == [waiting]
}

test "a trip keeps the time that it had when it was first heard, even if that's too early" {
  first = each(500, -1)
  var watch = new_watch()
  for at in [first, 499, 501] {
    trips: List<Trip> = [Trip { listed_at: second(-700), at: second(at) }]
    watch.hear(south, with_listing(trips_answer(600), "B", Listing { trips }))
  }

  expect watch.trip_logs[2].waiting_times() == if first < 0 { [] } else { [second(500)] }
}
