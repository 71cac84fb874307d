// Polls a station over HTTP, within its request allowance.
import json { Json }
import rate_limit
import tasks
import time
import web
import ./report { Report, slow_clock_fault, slow_clock_lag }

pub const request_timeout = 10s

type RequestCount = Int where 1 <= it <= 1_000_000
type PeriodSeconds = Int where 1 <= it <= 86_400

// A station takes at most `requests` in any period of `per_seconds`.
pub data Allowance is Json { requests: RequestCount, per_seconds: PeriodSeconds }

pub data Station {
  name: Text,
  site: web.Site,
  backup_site: web.Site? = none,  // another link to the same logger
  allowance: Allowance,
  signalers: List<Size>,  // Each is an index into the route's points.
  has_meter: Bool,
  // The names of all of the line's signalers that only trip, since an answer may list any of them.
  tripping_signalers: Set<Text> = Set(),
}

const max_fault_chars = 500

// A fault's reason may quote the station, so it's cut short, with three dots, lest it bury the
// board.
pub type FaultReason = Text where it.char_count() <= max_fault_chars + 3

// Each case holds the reason, for the controller to read.
pub type Trouble = unreachable(Text) | faulty(FaultReason)

pub fn fault_reason(full: Str) -> FaultReason {
  if full.char_count() <= max_fault_chars { full } else { "{full.first_chars(max_fault_chars)}..." }
}

pub type Outcome = answered(Report) | failed(Trouble)

// How a poll ended. `is_on_backup` is true if that was with status 200 from the backup address.
pub data Ending { outcome: Outcome, is_on_backup: Bool = false }

// What came of one request. `asks_for_pause` is true for an error with Retry-After.
data Reply { outcome: Outcome, asks_for_pause: Bool = false }

// A station's two addresses lead to one logger, so they share its turns.
shared port Turns = rate_limit.Limiter

// Returns the time to leave between requests. They're spread evenly, since a burst would leave the
// watch blind for the rest of the period.
fn Allowance.spacing(self) -> Duration {
  // One request more than the allowance takes longer than the period to arrive, even if the first
  // was held up on its way until it timed out.
  claim result.micros() * @requests > @per_seconds * 1_000_000 + request_timeout.micros()

  (1s * @per_seconds + request_timeout) / @requests + 1ms
}

// Waits for a turn, and asks one address for the passages, and for the meter's readings from
// `meter_since` on.
fn Station.ask(self, site: web.Site, meter_since: Moment, first_launch: Moment) -> Reply {
  claim before web.Client.send(_, _, _) { rate_limit.wait_for_turn returned _ }
  claim web.Client.send.calls.size <= 1

  // A request that's lost on a reused connection is sent again at once, without taking a turn.
  network = web.Network { reuse: :never }
  api = web.Client { site, timeout: request_timeout, network }
  path: Url = if @has_meter { "/status?meter_since={meter_since}" } else { "/status" }

  rate_limit.wait_for_turn(Turns)
  asked_at = Clock.now()
  sent = api.send(path, web.Request { headers: [("cache-control", "no-cache")] })
  :response(response) = sent else return Reply { outcome: :failed(:unreachable(sent.describe())) }
  answered_at = Clock.now()
  if response.status != 200 {
    pause = response.retry_after(answered_at)
    if pause is some(delay) { Turns.pause(delay) }
    return Reply {
      outcome: :failed(:unreachable("it answered with status {response.status}")),
      asks_for_pause: pause is not none,
    }
  }

  date = time.parse_http(response.header("date") else "", answered_at)
  clock_lag = slow_clock_lag(date, asked_at)
  report = Report.parse(
    response.body, asked_at, answered_at, clock_lag, first_launch, @tripping_signalers,
  ) catch e {
    clock_fault = if clock_lag is none { "" } else { "; {slow_clock_fault}" }
    reason = fault_reason("its answer can't be read: {e}{clock_fault}")
    return Reply { outcome: :failed(:faulty(reason)) }
  }

  Reply { outcome: :answered(report) }
}

// Asks the usual address, and then the backup if that can't be reached, and hasn't asked for a
// pause.
fn Station.poll(self, meter_since: Moment, first_launch: Moment) -> Ending {
  claim never uses Http except [Station.ask]
  claim Station.ask.calls.size <= 2 and (fails or Station.ask called)

  // The backup is asked the same thing, and only once the usual address has been tried in vain.
  claim before Station.ask(_, site, since, _) {
    since == meter_since
      and if Station.ask called {
        @backup_site == site
          and last Station.ask returned Reply {
            outcome: :failed(:unreachable(_)),
            asks_for_pause: false,
          }
      } else {
        site == @site
      }
  }

  // Whichever address gives status 200, its outcome is passed on as it is.
  claim if succeeds {
    every Station.ask(_, _, _, _) returned reply {
      reply.outcome is :failed(:unreachable(_)) or result.outcome == reply.outcome
    }
  }

  // If none does, the station is unreachable.
  claim if succeeds {
    (result.outcome is :failed(:unreachable(_)))
      == every Station.ask(_, _, _, _) returned reply { reply.outcome is :failed(:unreachable(_)) }
  }

  // It isn't given up while there's a backup to ask.
  claim if succeeds and result.outcome is :failed(:unreachable(_)) and @backup_site is not none {
    Station.ask.calls.size == 2
      or any Station.ask(_, _, _, _) returned reply { reply.asks_for_pause }
  }

  claim if succeeds {
    result.is_on_backup
      == (Station.ask.calls.size == 2 and result.outcome is not :failed(:unreachable(_)))
  }

  usual = @ask(@site, meter_since, first_launch)
  if usual.outcome is :failed(:unreachable(reason))
      and not usual.asks_for_pause
      and @backup_site is some(backup_site) {
    backup = @ask(backup_site, meter_since, first_launch)
    if backup.outcome is :failed(:unreachable(backup_reason)) {
      return Ending { outcome: :failed(:unreachable("{reason}; backup: {backup_reason}")) }
    }

    return Ending { outcome: backup.outcome, is_on_backup: true }
  }

  Ending { outcome: usual.outcome }
}

// Polls until the task is canceled, and passes on each ending. The meter's history is fetched from
// the first launch on.
pub fn Station.keep_polling(self, first_launch: Moment, deliver: fn(take Ending)) {
  spacing = @allowance.spacing()
  with Turns = rate_limit.Limiter.new(rate_limit.WindowLimit { n: 1, per: spacing }, margin: 0s) {
    // An earlier run of the watch may have polled just now.
    Turns.pause(spacing)

    var meter_since = first_launch
    loop {
      ending = @poll(meter_since, first_launch) catch tasks.CancelReason(_) { return }

      // An answer may have nothing but misdated readings, so the next poll never asks from earlier.
      if ending.outcome is :answered(report) and report.logged_until is some(until) {
        meter_since = max(meter_since, until)
      }

      deliver(ending)
    }
  }
}
