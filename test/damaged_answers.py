#!/usr/bin/env -S python3 -B
"""Runs the built watch against 16 MiB of unknown signalers, and 16 MiB of a misdated log."""
import time

from harness import CUBIC_METERS_PER_METER, PROGRAM, Pipeline, most_entries, positions, timestamp

SIGNALER_COUNT = most_entries(entry_bytes=16)
READING_COUNT = most_entries(entry_bytes=60)

LAUNCH = int(time.time()) - READING_COUNT
YEAR_2000 = 946_684_800


def date(second):
    """Of each ten readings, one is dated in 2000, and one at the end of the log."""
    return {3: YEAR_2000 + second, 7: LAUNCH + READING_COUNT}.get(second % 10, LAUNCH + second)


LOG = [
    {"at": timestamp(date(second)), "total_m3": round(second * CUBIC_METERS_PER_METER, 3)}
    for second in reversed(range(READING_COUNT))
]
UNKNOWN_SIGNALERS = {f"{n:x}": [1] for n in range(SIGNALER_COUNT)}


class DamagedPipeline(Pipeline):
    def status(self, station, query):
        if station == 0:
            return {"signalers": {"S0": []}, "meter": LOG}
        return {"signalers": {"S1": [], **UNKNOWN_SIGNALERS}}


pipeline = DamagedPipeline([1_000_000, 2_000_000], {"P1": LAUNCH}, speed=1, allowance=(4, 2))
boards, _ = pipeline.watch(PROGRAM, seconds=60, until=lambda board: board.count("FAULTY") == 2)

*_, meter_alarm, signalers_alarm = boards[-1].strip().splitlines()
assert meter_alarm == "ALARM FAULTY: Station 0: its meter's readings are missing or impossible"
reason = signalers_alarm.removeprefix("ALARM FAULTY: Station 1: ")
assert len(reason) == 503 and reason.endswith("..."), reason[:1_000]

assert abs(positions(boards[-1:], "P1")[0] - READING_COUNT) < 5, boards[-1]
