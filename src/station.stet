// Polls a station over HTTP, within its request allowance.
import json { Json }
import rate_limit
import tasks
import web
import ./outcome { Ending, Outcome }
import ./report { RawAnswer, Reader }

pub const request_timeout = 10s

type RequestCount = Int where 1 <= it <= 1_000_000
type PeriodSeconds = Int where 1 <= it <= 86_400

// A station takes at most `requests` in any period of `per_seconds`.
pub data Allowance is Json { requests: RequestCount, per_seconds: PeriodSeconds }

pub data Station {
  name: Text,
  site: web.Site,
  backup_site: web.Site? = none,  // another link to the same logger
  allowance: Allowance,
  signalers: List<Size>,  // Each is an index into the route's points.
  has_meter: Bool,
}

// What came of a request. Only status 200 is an answer, and an error with Retry-After asks for a
// pause.
type Reply = answered(RawAnswer) | unreachable(reason: Text, asks_for_pause: Bool)

// A poll's last reply, before it's been read.
data Polled { reply: Reply, is_on_backup: Bool = false }

// A station's two addresses lead to one logger, so they share its turns.
shared port Turns = rate_limit.Limiter

// Returns the time to leave between requests. They're spread evenly, since a burst would leave the
// watch blind for the rest of the period.
fn Allowance.spacing(self) -> Duration {
  // One request more than the allowance takes longer than the period to arrive, even if the first
  // was held up on its way until it timed out.
  claim result.micros() * @requests > @per_seconds * 1_000_000 + request_timeout.micros()

  (1s * @per_seconds + request_timeout) / @requests + 1ms
}

// Waits for a turn, and asks one address for the passages, and for the meter's readings from
// `meter_since` on.
fn Station.ask(self, site: web.Site, meter_since: Moment) -> Reply {
  claim before web.Client.send(_, _, _) { rate_limit.wait_for_turn returned _ }
  claim web.Client.send.calls.size <= 1

  // A request that's lost on a reused connection is sent again at once, without taking a turn.
  network = web.Network { reuse: :never }
  api = web.Client { site, timeout: request_timeout, network }
  path: Url = if @has_meter { "/status?meter_since={meter_since}" } else { "/status" }

  rate_limit.wait_for_turn(Turns)
  asked_at = Clock.now()
  sent = api.send(path, web.Request { headers: [("cache-control", "no-cache")] })
  :response(response) = sent else return :unreachable(sent.describe(), false)
  answered_at = Clock.now()
  if response.status != 200 {
    pause = response.retry_after(answered_at)
    if pause is some(delay) { Turns.pause(delay) }
    return :unreachable("it answered with status {response.status}", pause is not none)
  }

  date: Text = response.header("date") else ""
  :answered(RawAnswer { asked_at, answered_at, date, body: response.body })
}

// Asks the usual address, and then the backup if that can't be reached, and hasn't asked for a
// pause.
fn Station.poll(self, meter_since: Moment) -> Polled {
  claim never uses Http except [Station.ask]
  claim Station.ask.calls.size <= 2 and (fails or Station.ask called)

  // The backup is asked the same thing, and only once the usual address has been tried in vain.
  claim before Station.ask(_, site, since) {
    since == meter_since
      and if Station.ask called {
        @backup_site == site and last Station.ask returned :unreachable(_, false)
      } else {
        site == @site
      }
  }

  // Whichever address gives status 200, its answer is passed on as it is.
  claim if succeeds {
    every Station.ask(_, _, _) returned reply {
      reply is :unreachable(_, _) or result.reply == reply
    }
  }

  // If none does, the station is unreachable.
  claim if succeeds {
    (result.reply is :unreachable(_, _))
      == every Station.ask(_, _, _) returned reply { reply is :unreachable(_, _) }
  }

  // It isn't given up while there's a backup to ask.
  claim if succeeds and result.reply is :unreachable(_, _) and @backup_site is not none {
    Station.ask.calls.size == 2
      or any Station.ask(_, _, _) returned reply { reply is :unreachable(_, true) }
  }

  claim if succeeds {
    result.is_on_backup == (Station.ask.calls.size == 2 and result.reply is :answered(_))
  }

  usual = @ask(@site, meter_since)
  if usual is :unreachable(reason, asks_for_pause)
      and not asks_for_pause
      and @backup_site is some(backup_site) {
    backup = @ask(backup_site, meter_since)
    if backup is :unreachable(backup_reason, backup_asks_for_pause) {
      return Polled {
        reply: :unreachable("{reason}; backup: {backup_reason}", backup_asks_for_pause),
      }
    }

    return Polled { reply: backup, is_on_backup: true }
  }

  Polled { reply: usual }
}

// Reads the answer, if there was one. This takes the poll, so that a large body is freed at once.
fn Polled.ending(take self, reader: Reader) -> Ending {
  claim result.is_on_backup == @is_on_backup
  claim (result.outcome is :failed(:unreachable(_))) == (@reply is :unreachable(_, _))
  claim if @reply is :answered(answer) {
    identical(result.outcome, Outcome.of_answer(answer, reader))
  }

  outcome: Outcome = match @reply {
    :answered(answer) => Outcome.of_answer(answer, reader)
    :unreachable(reason, _) => :failed(:unreachable(reason))
  }

  Ending { outcome, is_on_backup: @is_on_backup }
}

// Polls until the task is canceled, and passes on each ending. The meter's history is fetched from
// the first launch on.
pub fn Station.keep_polling(self, reader: Reader, deliver: fn(take Ending)) {
  spacing = @allowance.spacing()
  with Turns = rate_limit.Limiter.new(rate_limit.WindowLimit { n: 1, per: spacing }, margin: 0s) {
    // An earlier run of the watch may have polled just now.
    Turns.pause(spacing)

    var meter_since = reader.first_launch
    loop {
      polled = @poll(meter_since) catch tasks.CancelReason(_) { return }
      ending = polled.ending(reader)

      // An answer may have nothing but misdated readings, so the next poll never asks from earlier.
      if ending.outcome is :answered(report) and report.logged_until is some(until) {
        meter_since = max(meter_since, until)
      }

      deliver(ending)
    }
  }
}
