// Reads a station's answer to a poll. README.md describes the format.
import json { Json, RawJson }
import time
import ./meter_log
import ./totalizer { Counter, Reading }

// How far a station's clock may be ahead of ours. A time beyond that can't be right, and believing
// it would hold a pig's windows open.
const max_clock_lead = 1m

// How far a station's clock may be behind ours before it's called slow.
const max_clock_lag = 1m

pub const slow_clock_fault = "its clock is slow"

// An answer with status 200, as it came. `date` is its Date header, or empty if it had none.
pub data RawAnswer { asked_at: Moment, answered_at: Moment, date: Text = "", body: List<u8> }

// What has to be known of the line to read an answer. Any answer may list any station's signalers.
pub data Reader { first_launch: Moment, tripping_signalers: Set<Text> = Set() }

pub data Passage is Json { pig: Text, at: Moment }

// `listed_at` is by the station's clock, and is what the trip is known by. `at` is by ours.
pub data Trip { listed_at: Moment, at: Moment }

// What a signaler lists, which is passages if it names pigs, and otherwise trips. Of an entry that
// can't be read, only its pig is kept, if it's a passage that has one.
pub data Listing {
  passages: List<Passage> = [],
  trips: List<Trip> = [],
  pigs_with_unreadable_time: List<Text> = [],
  has_nameless_entry: Bool = false,
}

// Passages, the meter's entries and their totals are read one by one. A bad one stays in its log
// for good, so it mustn't spoil the rest.
data NamedEntry is Json { pig: Text }
data TripEntry is Json { at: Moment }
data Total is Json { at: Moment, total_m3: RawJson? }
data Answer is Json { signalers: Map<Text, List<RawJson>> = Map(), meter: List<RawJson>? }

pub data Report {
  // The answer covers every passage until this time, when the poll was sent.
  asked_at: Moment,
  answered_at: Moment,
  // How slow the station's clock is, or none if it isn't known to be. The passages and trips have
  // been corrected for this, and the meter's readings haven't.
  clock_lag: Duration? = none,
  signalers: Map<Text, Listing>,
  // The meter's usable readings, oldest first.
  readings: List<Reading> = [],
  // How far the meter's log goes, counting entries whose totals can't be used, but no misdated one.
  logged_until: Moment? = none,
  // True if the meter's log has entries, and none is garbled, out of range, out of order or in the
  // future.
  is_meter_sound: Bool = false,
}

pub fn Report.is_in_future(self, at: Moment) -> Bool { at > @answered_at + max_clock_lead }

// The claims use these two in place of the constants, so that a slip in one can't change both.
// A station's clock may lead ours by 60 s, so a time that's any further past its answer's is wrong.
pub spec fn Report.exceeds_allowed_lead(self, at: Moment) -> Bool { at > @answered_at + 60s }

// It may also lag by 60 s, before it's called slow.
spec fn exceeds_allowed_lag(date: Moment, asked_at: Moment) -> Bool { asked_at - date > 60s }

// Returns how far a station's clock is behind, if its answer's Date shows that it's slow.
pub fn slow_clock_lag(date: Moment?, asked_at: Moment) -> Duration? {
  claim result
    == if date is some(shown) and exceeds_allowed_lag(shown, asked_at) {
      asked_at - shown
    } else {
      none
    }

  lag = asked_at - (try date)
  if lag > max_clock_lag { lag } else { none }
}

pub fn RawAnswer.clock_lag(self) -> Duration? {
  slow_clock_lag(time.parse_http(@date, @answered_at), @asked_at)
}

// Returns the time by our clock of a passage that the station lists at this time.
fn Report.corrected(self, listed_at: Moment) -> Moment {
  claim if @clock_lag is some(lag) and not @exceeds_allowed_lead(listed_at + lag) {
    result == listed_at + lag
  } else {
    result == listed_at
  }

  moved = listed_at + (@clock_lag else return listed_at)

  // A passage that would land in the future was stamped before the clock went back.
  if @is_in_future(moved) { listed_at } else { moved }
}

// A clock that's steadily slow, and shows it, gives the time that a right one would, to within a
// second and the poll's delay. `date` is that clock's time at `dated_at`, cut to a whole second.
pub proof fn steady_lag_is_undone(
  report: Report,
  date: Moment,
  dated_at: Moment,
  listed_at: Moment,
  passed_at: Moment,
) {
  spec lag = passed_at - listed_at

  require report.asked_at <= dated_at <= report.answered_at and passed_at <= report.answered_at
  require 0s <= (dated_at - date) - lag < 1s and exceeds_allowed_lag(date, report.asked_at)
  require report.clock_lag == slow_clock_lag(date, report.asked_at)

  claim report.asked_at - report.answered_at <= report.corrected(listed_at) - passed_at < 1s
}

pub fn Listing.is_readable(self) -> Bool {
  @pigs_with_unreadable_time.is_empty() and not @has_nameless_entry
}

// Returns the faults that an answer shows by itself, whichever station gave it.
pub fn Report.faults(self) -> List<Text> {
  claim if @clock_lag is not none { not result.is_empty() }

  var faults = List<Text>()
  if @clock_lag is not none { faults.push(slow_clock_fault) }
  for name, listing in @signalers {
    if not listing.is_readable() { faults.push("a passage at {name} can't be read") }
  }

  faults
}

fn Report.read_passages(self, entries: [RawJson]) -> Listing {
  var listing = Listing {}
  for entry in entries {
    if json.try_decode<Passage>(entry.text()) is some(passage) {
      listing.passages.push(Passage { ..passage, at: @corrected(passage.at) })
    } else if json.try_decode<NamedEntry>(entry.text()) is some(named) {
      listing.pigs_with_unreadable_time.push(named.pig)
    } else {
      listing.has_nameless_entry = true
    }
  }

  listing
}

fn Report.read_trips(self, entries: [RawJson]) -> Listing {
  var listing = Listing {}
  for entry in entries {
    if json.try_decode<TripEntry>(entry.text()) is some(trip) {
      listing.trips.push(Trip { listed_at: trip.at, at: @corrected(trip.at) })
    } else {
      listing.has_nameless_entry = true
    }
  }

  listing
}

fn Total.counter(self) -> Counter? {
  cubic_meters = try json.try_decode<F64>((try @total_m3).text())
  Counter.of(try (cubic_meters * 1_000.0).round().to_int())
}

// Returns none if the entry's time can't be read, or is in the future.
fn Report.read_log_entry(self, entry: RawJson) -> meter_log.Entry? {
  total = try json.try_decode<Total>(entry.text())
  if @is_in_future(total.at) { return none }
  meter_log.Entry { at: total.at, liters: total.counter() }
}

fn Report.read_meter_log(edit self, entries: [RawJson], first_launch: Moment) {
  var dated = entries.filter_map(entry => @read_log_entry(entry))
  are_all_dated = dated.size == entries.size

  // An entry that's merely listed twice isn't out of order.
  dated.dedup()
  dated_count = dated.size
  ordered = meter_log.in_order(dated, first_launch)
  are_all_in_order = ordered.size == dated_count
  @logged_until = ordered.last()?.at

  @readings = ordered.filter_map(entry => Reading { at: entry.at, liters: try entry.liters })
  are_all_totals_usable = @readings.size == ordered.size

  @is_meter_sound =
    not entries.is_empty() and are_all_dated and are_all_in_order and are_all_totals_usable
}

// Fails if the answer isn't in the format at all. A bad entry is only noted in the report.
pub fn Reader.read(self, raw: RawAnswer) -> Report {
  answer = json.decode<Answer>(raw.body)
  var report = Report {
    asked_at: raw.asked_at,
    answered_at: raw.answered_at,
    clock_lag: raw.clock_lag(),
    signalers: Map(),
  }

  for name, listed in answer.signalers {
    report.signalers[name] = if @tripping_signalers.has(name) {
      report.read_trips(listed)
    } else {
      report.read_passages(listed)
    }
  }

  if answer.meter is some(entries) { report.read_meter_log(entries, @first_launch) }
  report
}
