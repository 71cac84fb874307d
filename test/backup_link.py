#!/usr/bin/env -S python3 -B
"""Runs the built watch against 200 stations whose `url` refuses connections.

The first station's backup fills its 16 MiB with trips in the future, and then withdraws them.
"""
import socket
import time

from harness import MOST_TRIPS, PROGRAM, TrippingPipeline, timestamp

STATION_COUNT = 200
TOMORROW = int(time.time()) + 86_400
TRIPS = [{"at": timestamp(TOMORROW + second)} for second in range(MOST_TRIPS)]


class BackupPipeline(TrippingPipeline):
    def trips(self):
        return TRIPS if len(self.arrivals[0]) <= 2 else []

    def line_file(self, port):
        line = super().line_file(port)
        for n, station in enumerate(line["stations"]):
            station["backup_url"] = station["url"]
            station["url"] = f"http://127.0.0.1:{dead_link.getsockname()[1]}/{n}"
        return line


# The pig lodges before S0, which can only deny it once the trips have been forgotten.
chainages = [100 * (n + 1) for n in range(STATION_COUNT)]
pipeline = BackupPipeline(chainages, {"P1": time.time() - 300}, 1, (8, 2), lodges_at=50)
with socket.socket() as dead_link:
    dead_link.bind(("127.0.0.1", 0))  # It never listens.
    boards, _ = pipeline.watch(
        PROGRAM,
        seconds=90,
        until=lambda board: "STUCK" in board and board.count("backup link") == STATION_COUNT,
    )

assert any("FAULTY: Station 0: S0 gives a trip in the future" in board for board in boards)
assert not any("UNREACHABLE" in board for board in boards)

notices = [f"Station {n} is on its backup link" for n in range(STATION_COUNT)]
notices.append("ALARM STUCK: P1 is between the launcher (0 m) and S0 (100 m)")
assert boards[-1].strip().splitlines()[-len(notices) :] == notices, boards[-1]
assert "not yet matched" not in boards[-1], boards[-1]
