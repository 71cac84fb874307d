// Reads a station's answer to a poll. README.md describes the format.
import json { Json }
import ./totalizer { Counter, Reading }

// How far a station's clock may be ahead of ours. A time beyond that can't be right, and believing
// it would hold a pig's windows open.
const max_clock_lead = 1m

pub data Passage is Json { pig: Text, at: Moment }
data Total is Json { at: Moment, total_m3: F64 }
data Answer is Json { signalers: Map<Text, List<Passage>> = Map(), meter: List<Total>? }

pub data Report {
  // The answer covers every passage until this time, when the poll was sent.
  asked_at: Moment,
  answered_at: Moment,
  signalers: Map<Text, List<Passage>>,
  // The meter's usable readings, oldest first.
  readings: List<Reading> = [],
  // False if the meter was left out, or had a reading that's out of range or in the future.
  is_meter_sound: Bool = false,
}

pub fn Report.is_in_future(self, at: Moment) -> Bool { at > @answered_at + max_clock_lead }

fn counter_of(cubic_meters: F64) -> Counter? {
  Counter.of(try (cubic_meters * 1_000.0).round().to_int())
}

pub fn Report.parse(body: [u8], asked_at: Moment, answered_at: Moment) -> Report {
  answer = json.decode<Answer>(body)
  var report = Report { asked_at, answered_at, signalers: answer.signalers }
  totals = answer.meter else return report
  for total in totals {
    liters = counter_of(total.total_m3) else continue
    if not report.is_in_future(total.at) { report.readings.push(Reading { at: total.at, liters }) }
  }

  report.readings.sort_by(reading => reading.at)
  report.is_meter_sound = report.readings.size == totals.size
  report
}
