// Reads a station's answer to a poll. README.md describes the format.
import json { Json, RawJson }
import ./totalizer { Counter, Reading }

// How far a station's clock may be ahead of ours. A time beyond that can't be right, and believing
// it would hold a pig's windows open.
const max_clock_lead = 1m

pub data Passage is Json { pig: Text, at: Moment }

// The meter's entries and their totals are read one by one. A bad one stays in the log for good, so
// it mustn't spoil the rest.
data Total is Json { at: Moment, total_m3: RawJson? }
data Answer is Json { signalers: Map<Text, List<Passage>> = Map(), meter: List<RawJson>? }

pub data Report {
  // The answer covers every passage until this time, when the poll was sent.
  asked_at: Moment,
  answered_at: Moment,
  signalers: Map<Text, List<Passage>>,
  // The meter's usable readings, oldest first.
  readings: List<Reading> = [],
  // How far the meter's log goes, counting entries whose totals can't be used.
  logged_until: Moment? = none,
  // True if the meter's log has entries, and none is garbled, out of range or in the future.
  is_meter_sound: Bool = false,
}

pub fn Report.is_in_future(self, at: Moment) -> Bool { at > @answered_at + max_clock_lead }

fn Total.counter(self) -> Counter? {
  cubic_meters = try json.try_decode<F64>((try @total_m3).text())
  Counter.of(try (cubic_meters * 1_000.0).round().to_int())
}

pub fn Report.parse(body: [u8], asked_at: Moment, answered_at: Moment) -> Report {
  answer = json.decode<Answer>(body)
  var report = Report { asked_at, answered_at, signalers: answer.signalers }
  entries = answer.meter else return report
  for entry in entries {
    total = json.try_decode<Total>(entry.text()) else continue
    if report.is_in_future(total.at) { continue }
    report.logged_until = max(total.at, report.logged_until else total.at)
    if total.counter() is some(liters) { report.readings.push(Reading { at: total.at, liters }) }
  }

  report.readings.sort_by(reading => reading.at)
  report.is_meter_sound = not entries.is_empty() and report.readings.size == entries.size
  report
}
