#!/usr/bin/env -S python3 -B
"""Runs the built watch against a station that fills its 16 MiB with unreadable passages."""
import time

from harness import PROGRAM, Pipeline, most_entries

UNREADABLE_ENTRIES = most_entries(entry_bytes=len("1, "))


class GarbledPipeline(Pipeline):
    def status(self, station, query):
        answer = super().status(station, query)
        answer["signalers"]["S0"][:0] = [1] * UNREADABLE_ENTRIES
        return answer


pipeline = GarbledPipeline([30], {"P1": time.time() - 60}, speed=1, allowance=(4, 2))
boards, exit_code = pipeline.watch(PROGRAM, seconds=60)
assert exit_code == 0 and "P1: at 30 m, received by S0" in boards[-1], boards
assert "flow 706." in boards[-1], boards
assert "ALARM FAULTY: Station 0: a passage at S0 can't be read" in boards[-1], boards
