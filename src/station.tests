// These tests poll a scripted station, on a simulated network and clock.
import client
import fake_net
import test_peers { Step, response_steps, with_peers }
import time
import ./pig { Launch }
import ./samples { north, sample_launch, sample_watch }

with fake_net, Http = client.new_pool(quiet: true)

const quiet_answer = `{"signalers":{"A":[]}}`

const usual_port = 80
const backup_port = 81

// What the station received at either address, and what the poller made of its answers.
data Exchange {
  ports: List<Int> = [],
  arrivals_ms: List<Int> = [],
  requests: List<Text> = [],
  outcomes: List<Outcome> = [],
  is_on_backup: List<Bool> = [],
}

// Polls for a while. `answer` is given the number of the request, counting from 0.
fn exchange(
  length: Duration,
  answer: fn(Int) -> List<Step>,
  allowance: Allowance = Allowance { requests: 5, per_seconds: 50 },
  dials: List<fake_net.ConnectOutcome> = [],
  has_backup: Bool = false,
) -> Exchange {
  station = Station {
    name: "North",
    site: web.site("http://north:80"),
    backup_site: if has_backup { web.site("http://north:81") } else { none },
    allowance,
    signalers: [1],
    has_meter: true,
  }

  var seen = Exchange {}
  run = with_peers(
    length + 1m,
    [test_peers.Server { port: usual_port, dials }, test_peers.Server { port: backup_port }],
    [],
    (event, received) => {
      request = test_peers.read_http_message(edit received) else return []
      seen.ports.push(event.port)
      seen.arrivals_ms.push(event.at_ms)
      seen.requests.push(request)
      answer(seen.requests.size - 1)
    },
    () => {
      var endings = List<Ending>()
      tasks.limit_waits(length, () => {
        station.keep_polling(
          Reader { first_launch: Moment.epoch() },
          ending => endings.push(ending),
        )
      })

      endings
    },
  )
  made = run.result else panic("polling stops when it's canceled")
  seen.outcomes = made.map(ending => ending.outcome)
  seen.is_on_backup = made.map(ending => ending.is_on_backup)
  seen
}

fn answer_quietly(_request: Int) -> List<Step> { response_steps(30, 200, quiet_answer) }

test "polls are spread evenly, and the first waits too, in case of a restart" {
  seen = exchange(65s, answer_quietly)
  expect seen.arrivals_ms.map(ms => ms / 1_000) == [12, 24, 36, 48, 60]
  expect seen.outcomes.size == 5 and seen.outcomes.all(outcome => outcome is :answered(_))
}

test "each poll asks for the readings since the latest one" {
  totals = [7, 5].map(second => "\{\"at\":\"{Moment.from_seconds(second)}\",\"total_m3\":1\}")
  body = "\{\"meter\":[{totals.join(",")}]\}"
  seen = exchange(30s, _ => response_steps(30, 200, body))
  expect seen.requests.map(request => request.lines()[0].percent_decode()) == [
    "GET /status?meter_since=1970-01-01T00:00:00.000Z HTTP/1.1",
    "GET /status?meter_since=1970-01-01T00:00:07.000Z HTTP/1.1",
  ]
}

test "an answer with only a misdated reading doesn't send the next poll back" {
  seen = exchange(40s, request => {
    at = Moment.from_seconds(if request == 0 { 7 } else { 3 })
    response_steps(30, 200, "\{\"meter\":[\{\"at\":\"{at}\",\"total_m3\":1\}]\}")
  })

  expect seen.requests[2] == seen.requests[1]
}

// In each, TIME stands for the entry's own time.
table LogEntry | json: Str {
  good         | `{"at":"TIME","total_m3":1}`
  negative     | `{"at":"TIME","total_m3":-1}`
  null_total   | `{"at":"TIME","total_m3":null}`
  text_total   | `{"at":"TIME","total_m3":"offline"}`
  no_total     | `{"at":"TIME"}`
  bad_time     | `{"at":"never","total_m3":1}`
  future       | `{"at":"9999-01-01T00:00:00Z","total_m3":1}`
  null_entry   | `null`
}

type MeterLog = List<LogEntry> where it.size <= 12

test "whatever is in the meter's log, the rest of the answer counts, and the next poll moves on" (
  log: MeterLog,
) {
  var entries = List<Text>(), good = List<Moment>(), reached = Moment.epoch()
  for i, entry in log {
    at = Moment.from_seconds(i + 1)
    entries.push(entry.json.replace("TIME", "{at}"))
    if entry is :good { good.push(at) }
    if entry.json.contains("TIME") { reached = at }
  }

  body = "\{\"signalers\":\{\"A\":[]\},\"meter\":[{entries.join(",")}]\}"
  seen = exchange(30s, _ => response_steps(30, 200, body))
  expect seen.outcomes is [:answered(report), _]
    and report.signalers.has("A")
    and report.readings.map(reading => reading.at) == good
    and report.is_meter_sound == (0 < good.size == log.size)
  expect seen.requests[1].lines()[0].percent_decode()
    == "GET /status?meter_since={reached} HTTP/1.1"
}

fn dated_steps(after_ms: Int, date: Str, body: Str) -> List<Step> {
  head = "HTTP/1.1 200 OK\r\ndate: {date}\r\ncontent-length: {body.size}"
  [test_peers.send(after_ms, "{head}\r\n\r\n{body}")]
}

type LagMs = Int where 60_001 <= it <= 2_000_000_000_000  // up to 63 years
type DelayMs = Int where 0 <= it <= 7_000
type AgeSeconds = Int where 0 <= it <= 10_000_000

test "a clock that's steadily slow, and shows it, gives the passages that a right one would" (
  shown_lag_ms: LagMs,
  delay_ms: DelayMs,
  age_seconds: AgeSeconds,
  has_passed: Bool,
) {
  // The Date is written at the end of the delay, which hides that much of the lag.
  delay = 1ms * delay_ms
  lag = 1ms * shown_lag_ms + delay
  passed_at = Clock.now() + 12s - 1s * age_seconds
  launch = Launch { ..sample_launch(), at: passed_at - 1m }
  earlier_run = launch.at - 2s
  times: List<Moment> = if has_passed { [earlier_run, passed_at] } else { [earlier_run] }
  entries = times.map(at => "\{\"pig\":\"P1\",\"at\":\"{at - lag}\"\}")
  body = "\{\"signalers\":\{\"A\":[{entries.join(",")}]\}\}"
  seen = exchange(20s, _ => {
    dated_steps(delay_ms, time.format_http(Clock.now() + delay - lag), body)
  })

  var watch = sample_watch([launch])
  watch.hear(north, Ending { outcome: seen.outcomes[0] })
  sighting = watch.pigs[0].sightings[1]
  if has_passed {
    expect seen.outcomes is [:answered(report)]
      and sighting is :passed(at, :timed)
      and report.asked_at - report.answered_at <= at - passed_at < 1s
  } else {
    expect sighting is :not_yet(_)
  }

  expect watch.links[north].health is :troubled(:faulty(reason))
    and reason.contains("its clock is slow")
}

test "a Date that's missing, unreadable or ahead shows no slow clock" {
  steps = each(
    answer_quietly(0),
    dated_steps(30, "last Tuesday", quiet_answer),
    dated_steps(30, time.format_http(Clock.now() + 5h), quiet_answer),
  )
  expect exchange(20s, _ => steps).outcomes is [:answered(report)] and report.clock_lag is none
}

test "a slow clock is named even if the rest of its answer is garbled" {
  seen = exchange(20s, _ => dated_steps(30, time.format_http(Clock.now() - 5h), "<html>"))
  expect seen.outcomes is [:failed(:faulty(reason))]
    and reason.starts_with("its answer can't be read")
    and reason.ends_with("; its clock is slow")
}

test "a slow answer vouches only for the time until it was asked" {
  seen = exchange(21s, _ => response_steps(8_000, 200, quiet_answer))
  expect seen.outcomes is [:answered(report)] and 8s <= report.answered_at - report.asked_at < 9s
}

test "a station that goes silent is unreachable, until it answers again" {
  seen = exchange(40s, request => if request == 1 { [] } else { answer_quietly(request) })
  expect seen.outcomes is [:answered(_), :failed(:unreachable(_)), :answered(_)]
}

test "a station that takes the whole timeout to connect is unreachable, and is still polled" {
  seen = exchange(4m, answer_quietly, Allowance { requests: 7, per_seconds: 1 }, [:delay(9_999)])
  expect seen.outcomes.size == 24
  expect seen.outcomes.all(outcome => outcome is :failed(:unreachable(_)))
}

test "an error status is unreachable, and a garbled answer is faulty" {
  expect exchange(20s, _ => response_steps(30, 503, "")).outcomes
    == [:failed(:unreachable("it answered with status 503"))]
  expect exchange(20s, _ => response_steps(30, 200, "<html>")).outcomes is [:failed(:faulty(_))]
}

test "the reason is short even if an answer that can't be read has a long name in it" {
  body = "\{\"signalers\":\{\"{"x".repeat(9_999)}\":1\}\}"
  expect exchange(20s, _ => response_steps(30, 200, body)).outcomes is [:failed(:faulty(reason))]
    and reason.size <= 503
}

test "a station that asks for a wait gets it" {
  busy = "HTTP/1.1 429 Too Many Requests\r\nretry-after: 100\r\ncontent-length: 0\r\n\r\n"
  seen = exchange(130s, request => {
    if request == 0 { [test_peers.send(30, busy)] } else { answer_quietly(request) }
  })

  expect seen.arrivals_ms.map(ms => ms / 1_000) == [12, 112, 124]
}

type Behavior =
  | quick
  | slow
  | silent
  | hangs_up
  | keeps_connection
  | overloaded
  | invites_retry
  | redirects

type FewRequests = Int where 1 <= it <= 8
type ShortPeriod = Int where 1 <= it <= 60
type DialDelay = Int where 0 <= it <= 9_999

fn Behavior.steps(self) -> List<Step> {
  match self {
    :quick => response_steps(0, 200, quiet_answer)
    :slow => response_steps(9_000, 200, quiet_answer)
    :silent => []
    :hangs_up => [Step { action: :close }]
    :keeps_connection => [test_peers.send(0, "HTTP/1.1 200 OK\r\ncontent-length: 2\r\n\r\n\{\}")]
    :overloaded => response_steps(0, 503, "")
    :invites_retry => {
      [test_peers.send(0, "HTTP/1.1 503 Busy\r\nretry-after: 0\r\ncontent-length: 0\r\n\r\n")]
    }
    :redirects => {
      [test_peers.send(0, "HTTP/1.1 302 Found\r\nlocation: /status\r\ncontent-length: 0\r\n\r\n")]
    }
  }
}

test "however it answers and however polls are delayed, a station gets only its allowance" (
  requests: FewRequests,
  per_seconds: ShortPeriod,
  behaviors: List<Behavior>,
  delays: List<DialDelay>,
) {
  seen = exchange(
    4m,
    request => (behaviors.get(request) else Behavior.quick).steps(),
    Allowance { requests, per_seconds },
    delays.map(ms => fake_net.ConnectOutcome.delay(ms)),
  )
  expect seen.outcomes.size > requests
  for i in requests..seen.arrivals_ms.size {
    expect seen.arrivals_ms[i] - seen.arrivals_ms[i - requests] > per_seconds * 1_000
  }
}

// ## A backup address

// Polls a station with a backup, which answers its requests in these ways, and then quietly.
fn backup_exchange(length: Duration, script: [List<Step>]) -> Exchange {
  exchange(length, request => script.get(request) else answer_quietly(request), has_backup: true)
}

fn error_steps(status: Int, retry_after: Str) -> List<Step> {
  head = "HTTP/1.1 {status} Busy\r\nretry-after: {retry_after}\r\ncontent-length: 0"
  [test_peers.send(30, "{head}\r\n\r\n")]
}

test "the backup is asked the same thing at the next turn, and the next poll begins at url again" {
  failure = each(
    Behavior.silent.steps(),
    Behavior.hangs_up.steps(),
    Behavior.overloaded.steps(),
    Behavior.redirects.steps(),
    error_steps(503, "soon"),
    [
      test_peers.send(0, "HTTP/1.1 200 OK\r\ncontent-length: 99\r\n\r\n\{"),
      Step { action: :close },
    ],
  )
  log = "\{\"meter\":[\{\"at\":\"{Moment.from_seconds(7)}\",\"total_m3\":1\}]\}"
  seen = backup_exchange(40s, [failure, response_steps(30, 200, log)])
  expect seen.ports == [usual_port, backup_port, usual_port]
  expect seen.arrivals_ms.map(ms => ms / 1_000) == [12, 24, 36]
  expect seen.requests[1] == seen.requests[0].replace("north", "north:81")
  expect seen.requests[2].percent_decode()?.contains("meter_since=1970-01-01T00:00:07") == true
  expect seen.outcomes is [:answered(_), :answered(_)] and seen.is_on_backup == [true, false]
}

test "a poll isn't made until its backup has been asked, and then has both reasons if that fails" {
  script = [response_steps(30, 503, ""), response_steps(30, 502, "")]
  expect backup_exchange(23s, script).outcomes.is_empty()
  expect backup_exchange(25s, script).outcomes
    == [:failed(:unreachable("it answered with status 503; backup: it answered with status 502"))]
}

test "a garbled answer from either address ends the poll, and is faulty in the same words" {
  garbled = response_steps(30, 200, "<html>")
  from_usual = backup_exchange(25s, [garbled])
  expect from_usual.ports == [usual_port, usual_port]
  expect from_usual.outcomes is [:failed(:faulty(_)), :answered(_)]
  expect backup_exchange(25s, [Behavior.overloaded.steps(), garbled]).outcomes
    == from_usual.outcomes[..1]
}

test "a station is on its backup after status 200 from there, even if that's garbled" {
  (steps, expected) = each(
    (answer_quietly(1), true),
    (response_steps(30, 200, "<html>"), true),
    (response_steps(30, 502, quiet_answer), false),
    (Behavior.hangs_up.steps(), false),
  )
  expect backup_exchange(25s, [Behavior.overloaded.steps(), steps]).is_on_backup == [expected]
}

test "an error with Retry-After ends the poll, and the backup isn't asked" {
  (retry_after, next_poll) = each(("100", 112), ("0", 24))
  seen = backup_exchange(1s * (next_poll + 1), [error_steps(429, retry_after)])
  expect seen.ports == [usual_port, usual_port] and seen.arrivals_ms[1] / 1_000 == next_poll
  expect seen.outcomes[0] == :failed(:unreachable("it answered with status 429"))
}

test "a pause that the backup asks for covers url too" {
  seen = backup_exchange(125s, [Behavior.overloaded.steps(), error_steps(429, "100")])
  expect seen.ports == [usual_port, backup_port, usual_port]
  expect seen.arrivals_ms.map(ms => ms / 1_000) == [12, 24, 124]
  expect seen.outcomes[0]
    == :failed(:unreachable("it answered with status 503; backup: it answered with status 429"))
}

test "the backup's answer is timed from its own request, however long it waited for its turn" {
  started = Clock.now()
  seen = exchange(
    21m,
    request => {
      if request == 0 { return Behavior.overloaded.steps() }
      dated_steps(0, time.format_http(Clock.now() - 5m), quiet_answer)
    },
    Allowance { requests: 1, per_seconds: 590 },
    has_backup: true,
  )
  expect seen.outcomes is [:answered(report)]
    and (report.asked_at - started).seconds() == 1_200
    and report.clock_lag?.seconds() == 300
}

test "however its two addresses answer, a station gets one allowance, and every poll an outcome" (
  requests: FewRequests,
  per_seconds: ShortPeriod,
  behaviors: List<Behavior>,
  delays: List<DialDelay>,
) {
  seen = exchange(
    4m,
    request => (behaviors.get(request) else Behavior.overloaded).steps(),
    Allowance { requests, per_seconds },
    delays.map(ms => fake_net.ConnectOutcome.delay(ms)),
    has_backup: true,
  )
  expect not seen.outcomes.is_empty()
    and seen.outcomes.size >= seen.ports.count(port => port == usual_port) - 1
  for i in requests..seen.arrivals_ms.size {
    expect seen.arrivals_ms[i] - seen.arrivals_ms[i - requests] > per_seconds * 1_000
  }
}
