#!/usr/bin/env python3
"""Runs the built watch against a station that fills its 16 MiB with unreadable passages."""
import os
import sys
import time
from pathlib import Path

sys.dont_write_bytecode = True
sys.path.insert(0, str(Path(__file__).resolve().parent.parent / "demo"))
from pipeline import Pipeline

# Each is written as "1, ", and the rest of the answer takes less than 10,000 bytes.
UNREADABLE_ENTRIES = (16 * 2**20 - 10_000) // 3


class GarbledPipeline(Pipeline):
    def status(self, station, query):
        answer = super().status(station, query)
        answer["signalers"]["S0"][:0] = [1] * UNREADABLE_ENTRIES
        return answer


pipeline = GarbledPipeline([30], {"P1": time.time() - 60}, speed=1, allowance=(4, 2))
boards, exit_code = pipeline.watch(os.environ["PROGRAM"], seconds=60)
assert exit_code == 0 and "P1: at 30 m, received by S0" in boards[-1], boards
assert "flow 706." in boards[-1], boards
assert "ALARM FAULTY: Station 0: a passage at S0 can't be read" in boards[-1], boards
