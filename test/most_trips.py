#!/usr/bin/env python3
"""Runs the built watch against a signaler that fills its 16 MiB with trips, for 20 pigs."""
import os
import sys
import time
from pathlib import Path

sys.dont_write_bytecode = True
sys.path.insert(0, str(Path(__file__).resolve().parent.parent / "demo"))
from pipeline import Pipeline, timestamp

# Each is written in 37 bytes, and the meter's log takes less than 100,000.
TRIP_COUNT = (16 * 2**20 - 100_000) // 37
FIRST_LAUNCH = int(time.time()) - 2 * TRIP_COUNT

# S0 trips each second, from the first launch until after the last pig has passed it.
LAUNCHES = {f"P{n}": FIRST_LAUNCH + 20_000 * n for n in range(20)}
TRIPS = [{"at": timestamp(FIRST_LAUNCH + second)} for second in reversed(range(TRIP_COUNT))]


class ChatteringPipeline(Pipeline):
    def status(self, station, query):
        answer = super().status(station, query)
        if station == 0:
            answer["signalers"]["S0"] = TRIPS
        return answer

    def line_file(self, port):
        line = super().line_file(port)
        line["stations"][0]["signalers"][0]["names_pigs"] = False
        return line


# The pigs lodge before S1, so the watch goes on, and hears all the trips again.
pipeline = ChatteringPipeline(
    [1_001, 2_000], LAUNCHES, 1, (4, 2), log_interval=1_000, lodges_at=1_500
)
boards, _ = pipeline.watch(
    os.environ["PROGRAM"],
    seconds=90,
    until=lambda board: board.count("STUCK") == 20 and len(pipeline.arrivals[0]) >= 3,
)


def shown(seconds):
    return timestamp(seconds)[:19].replace("T", " ")


# Each pig takes the first trip that it's due for, at 80% of its way.
for pig, launch in LAUNCHES.items():
    assert f"{pig}: at 2,000 m, left S0 at {shown(launch + 801)}" in boards[-1], boards[-1]
assert boards[-1].count("STUCK") == 20 and "not yet matched" not in boards[-1], boards[-1]
assert f"ALARM STRAY TRIP: S0 at {shown(FIRST_LAUNCH + TRIP_COUNT - 1)}" in boards[-1], boards[-1]
