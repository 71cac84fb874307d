import ./pig { Launch, Sighting }
import ./samples { answered, north, sample_launch, sample_watch, second, south }

// Reads the answer to a poll at `asked_at`, which took a second.
fn parsed(
  body: Str,
  date: Str = "",
  tripping: [Text] = [],
  asked_at: Moment = second(100),
) -> Report {
  reader = Reader { first_launch: second(0), tripping_signalers: Set.of(tripping) }
  reader.read(RawAnswer { asked_at, answered_at: asked_at + 1s, date, body: body.bytes })
}

// Returns the Date of a clock that's 100 s slow.
fn slow_date() -> Text { time.format_http(second(0)) }

// Each total is a time in seconds and a JSON number.
fn parsed_totals(totals: [(Int, Str)]) -> Report {
  items = totals.map(((at, total)) => "\{\"at\":\"{second(at)}\",\"total_m3\":{total}\}")
  parsed("\{\"meter\":[{items.join(",")}]\}")
}

test "passages are read by signaler, in any time zone" {
  report =
    parsed(`{"signalers":{"A":[{"pig":"P1","at":"2027-01-15T09:00:50+01:00"}],"B":[]},"x":1}`)
  expect report.signalers.get("A") == Listing { passages: [Passage { pig: "P1", at: second(50) }] }
  expect report.signalers.get("B") == Listing {}
  expect not report.is_meter_sound
}

test slow_clock_lag {
  none, second(100)             => none
  second(9_000), second(100)    => none
  second(40), second(100)       => none
  second(40), second(100) + 1ms => 60_001ms
}

test "a slow clock's passages are moved later, but not into the future, and its readings aren't" {
  entries = [-900, 61, 62].map(at => "\{\"pig\":\"P1\",\"at\":\"{second(at)}\"\}")
  total = "\{\"at\":\"{second(0)}\",\"total_m3\":1\}"
  report =
    parsed("\{\"signalers\":\{\"A\":[{entries.join(",")}]\},\"meter\":[{total}]\}", slow_date())
  expect report.signalers.get("A") is some(listing)
    and listing.passages.map(passage => passage.at) == [second(-800), second(161), second(62)]
  expect report.readings == [Reading { at: second(0), liters: 1_000 }]
}

test "the earliest Date and the latest passage don't overflow" {
  body = `{"signalers":{"A":[{"pig":"P1","at":"9999-12-31T23:59:59Z"}]}}`
  report = parsed(body, "Sat, 01 Jan 0000 00:00:00 GMT")
  expect report.clock_lag is not none
  expect report.signalers.get("A") is some(listing)
    and listing.passages[0].at == time.parse("9999-12-31T23:59:59Z")
}

test "readings are put in order, and rounded to liters" {
  report = parsed_totals([(20, "12.3456"), (10, "12")])
  expect report.is_meter_sound
  expect report.readings
    == [Reading { at: second(10), liters: 12_000 }, Reading { at: second(20), liters: 12_346 }]
}

test "a reading that can't be right is left out, and marks the meter" {
  bad: (Int, Str) = each((20, "-1"), (20, "1e13"), (20, "1e300"), (162, "13"))
  report = parsed_totals([bad, (161, "12")])
  expect report.readings == [Reading { at: second(161), liters: 12_000 }]
  expect not report.is_meter_sound
}

test "a reading that's listed twice is sound, but a second total for its time isn't" {
  (total, is_sound) = each(("12", true), ("13", false))
  report = parsed_totals([(10, "12"), (10, total), (20, "14")])
  expect report.readings.map(reading => reading.liters) == [12_000, 14_000]
  expect report.is_meter_sound == is_sound
}

test "the log isn't read on from a misdated reading" {
  expect parsed_totals([(10, "1"), (90, "2"), (30, "3"), (40, "4")]).logged_until == second(40)
}

test "a meter's log with nothing in it marks the meter" {
  expect not parsed_totals([]).is_meter_sound
}

test "an answer in another format is refused" {
  body = each("", "<html>", `{"signalers":{"A":{"pig":"P1"}}}`, `{"signalers":{"A":null}}`)
  expect parsed(body) fails json.Error { .. }
}

// ## Trips

// Returns what's read of these entries at A, which only trips.
fn parsed_trips(entries: Str, date: Str = "") -> Listing {
  body = "\{\"signalers\":\{\"A\":[{entries}]\}\}"
  report = parsed(body, date, ["A"])
  report.signalers.get("A") else panic("it's listed")
}

test "a trip is read by its time, whatever it says of a pig" {
  pig = each("", `"pig":"P1",`, `"pig":7,`, `"pig":null,`, `"pig":"P0","pig":"P1",`)
  expect parsed_trips("\{{pig}\"at\":\"2027-01-15T09:00:50+01:00\"\}")
    == Listing { trips: [Trip { listed_at: second(50), at: second(50) }] }
}

test "a trip with no readable time is an entry with no pig, and hides no other" {
  entry = each(`{"at":"n/a"}`, `{"pig":"P1","at":"n/a"}`, `{"pig":"P1"}`, `{}`, "17", "null")
  expect parsed_trips("{entry},\{\"at\":\"{second(50)}\"\}")
    == Listing { trips: [Trip { listed_at: second(50), at: second(50) }], has_nameless_entry: true }
}

test "a slow clock's trips are moved as passages are, and keep their listed times" {
  entries = [-900, 61, 62].map(at => "\{\"at\":\"{second(at)}\"\}")
  expect parsed_trips(entries.join(","), slow_date()).trips.map(trip => (trip.listed_at, trip.at))
    == [(second(-900), second(-800)), (second(61), second(161)), (second(62), second(62))]
}

test "a signaler that names pigs lists no trips, though another in its answer does" {
  trip = "[\{\"at\":\"{second(50)}\"\}]"
  body = "\{\"signalers\":\{\"A\":{trip},\"B\":{trip}\}\}"
  report = parsed(body, tripping: ["A"])
  expect report.signalers.get("B") == Listing { has_nameless_entry: true }
}

// ## Generated answers

// What an entry says of the pig that it names. One that's `nameless` names none.
type Meaning = sound | earlier_run | untimed | nameless

// In each, PIG stands for the entry's pig.
table Form    | meaning: Meaning | is_readable: Bool | json: Str {
  sound       | :sound           | true              | `{"pig":"PIG","at":"2027-01-15T08:00:50Z"}`
  earlier_run | :earlier_run     | true              | `{"pig":"PIG","at":"2027-01-14T08:00:50Z"}`
  future      | :untimed         | true              | `{"pig":"PIG","at":"2027-01-16T08:00:50Z"}`
  bad_time    | :untimed         | false             | `{"pig":"PIG","at":"n/a"}`
  null_time   | :untimed         | false             | `{"at":null,"pig":"PIG"}`
  no_time     | :untimed         | false             | `{"pig":"PIG"}`
  bad_pig     | :nameless        | false             | `{"pig":1,"at":"2027-01-15T08:00:50Z"}`
  no_pig      | :nameless        | false             | `{"at":"2027-01-15T08:00:50Z"}`
  two_pigs    | :nameless        | false             | `{"pig":"P0","pig":"PIG","at":"2027-01-15T08:00:50Z"}`
  number      | :nameless        | false             | `17`
  null_entry  | :nameless        | false             | `null`
  list        | :nameless        | false             | `["PIG","2027-01-15T08:00:50Z"]`
}

type Signaler = Int where 0 <= it <= 2
type PigNumber = Int where 0 <= it <= 2  // P0 isn't followed.
data Listed { signaler: Signaler, pig: PigNumber, form: Form }
type Entries = List<Listed> where it.size <= 6
type Answers = List<Entries> where it.size <= 4

const signaler_names: [Str] = ["A", "B", "C"]

fn answer_body(entries: Entries, read_at: Moment) -> Text {
  lists = List.filled_by(3, signaler => {
    own = entries.filter(entry => entry.signaler == signaler)
    items = own.map(entry => entry.form.json.replace("PIG", "P{entry.pig}"))
    "\"{signaler_names[signaler]}\":[{items.join(",")}]"
  })

  "\{\"signalers\":\{{lists.join(",")}\},\"meter\":[\{\"at\":\"{read_at}\",\"total_m3\":1\}]\}"
}

// Returns what's known of a pig at a signaler, once that has listed these entries.
fn modeled_sighting(
  known: Sighting,
  entries: [Listed],
  pig: PigNumber,
  report: Report,
) -> Sighting {
  if known is :passed(_, _) { return known }
  own = entries.filter(entry => entry.pig == pig).map(entry => entry.form.meaning)
  if own.has(:sound) { return :passed(second(50), :timed) }
  if own.has(:untimed) {
    return if known is :unheard { known } else { :passed(report.answered_at, :untimed) }
  }

  if entries.any(entry => entry.form.meaning is :nameless) { return known }
  :not_yet(report.asked_at)
}

test "whatever a signaler lists, no entry denies a pig that it may be of, or hides anything else" (
  answers: Answers,
) {
  var watch = sample_watch([sample_launch(), Launch { ..sample_launch(), id: "P2" }])
  for turn, entries in answers {
    asked_at = second(100 * (turn + 1))
    report = parsed(answer_body(entries, asked_at), asked_at: asked_at)
    before = watch.pigs
    for station in [north, south] { watch.hear(station, answered(report)) }
    expect watch.meter.samples.last()?.at == asked_at

    for signaler, name in signaler_names {
      listed = entries.filter(entry => entry.signaler == signaler)
      for i, pig in watch.pigs {
        expect pig.sightings[signaler + 1]
          == modeled_sighting(before[i].sightings[signaler + 1], listed, i + 1, report)
      }

      health = watch.links[if name == "A" { north } else { south }].health
      expect listed.any(entry => not entry.form.is_readable)
        == (health is :troubled(:faulty(reason)) and reason.contains("at {name} can't be read"))
    }
  }
}
