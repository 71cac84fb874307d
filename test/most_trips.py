#!/usr/bin/env -S python3 -B
"""Runs the built watch against a signaler that fills its 16 MiB with trips, for 20 pigs."""
import time

from harness import MOST_TRIPS, PROGRAM, TrippingPipeline, timestamp

FIRST_LAUNCH = int(time.time()) - 2 * MOST_TRIPS

# S0 trips each second, from the first launch until after the last pig has passed it.
LAUNCHES = {f"P{n}": FIRST_LAUNCH + 20_000 * n for n in range(20)}
TRIPS = [{"at": timestamp(FIRST_LAUNCH + second)} for second in reversed(range(MOST_TRIPS))]


class ChatteringPipeline(TrippingPipeline):
    def trips(self):
        return TRIPS


# The pigs lodge before S1, so the watch goes on, and hears all the trips again.
pipeline = ChatteringPipeline(
    [1_001, 2_000], LAUNCHES, 1, (4, 2), log_interval=1_000, lodges_at=1_500
)
boards, _ = pipeline.watch(
    PROGRAM,
    seconds=90,
    until=lambda board: board.count("STUCK") == 20 and len(pipeline.arrivals[0]) >= 3,
)


def shown(seconds):
    return timestamp(seconds)[:19].replace("T", " ")


# Each pig takes the first trip that it's due for, at 80% of its way.
for pig, launch in LAUNCHES.items():
    assert f"{pig}: at 2,000 m, left S0 at {shown(launch + 801)}" in boards[-1], boards[-1]
assert boards[-1].count("STUCK") == 20 and "not yet matched" not in boards[-1], boards[-1]
assert f"ALARM STRAY TRIP: S0 at {shown(FIRST_LAUNCH + MOST_TRIPS - 1)}" in boards[-1], boards[-1]
