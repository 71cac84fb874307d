#!/usr/bin/env -S python3 -B
"""Runs the built watch over real sockets and in real time, on a short line and on a large one."""
import time
from concurrent.futures import ThreadPoolExecutor

from harness import PROGRAM, Pipeline, positions, short_line


def check_rules(pipeline, boards):
    for pig in pipeline.launches:
        shown = positions(boards, pig)
        assert shown and shown == sorted(shown), shown
    requests, per_seconds = pipeline.allowance
    for times in pipeline.arrivals:
        assert all(last - first > per_seconds for first, last in zip(times, times[requests:])), times


def pig_arrives():
    pipeline = short_line(lodges=False)
    boards, exit_code = pipeline.watch(PROGRAM, seconds=60)
    assert exit_code == 0 and "CP-7: at 90 m, received by S2" in boards[-1], boards
    assert not any("STUCK" in board for board in boards), boards
    assert len(pipeline.arrivals[2]) > pipeline.allowance[0]
    check_rules(pipeline, boards)


def pig_lodges():
    pipeline = short_line(lodges=True)
    boards, _ = pipeline.watch(PROGRAM, seconds=60, until=lambda board: "STUCK" in board)
    assert "ALARM STUCK: CP-7 is between S0 (30 m) and S1 (60 m)" in boards[-1], boards
    check_rules(pipeline, boards)


def large_line():
    """The watch joins 20 pigs on 10,000 km with 200 stations, with a month of readings to fetch."""
    started = time.time()
    launches = {f"P{n}": started - (30 - n) * 86_400 for n in range(20)}
    pipeline = Pipeline([50_000 * n for n in range(1, 201)], launches, 3, (8, 2), log_interval=10)

    def has_caught_up(board):
        expected = {pig: 3 * (time.time() - at) for pig, at in launches.items()}
        return all(abs(positions([board], pig)[0] - at) < 100 for pig, at in expected.items())

    boards, _ = pipeline.watch(PROGRAM, seconds=90, until=has_caught_up)
    assert has_caught_up(boards[-1]) and "ALARM" not in boards[-1], boards[-1]
    assert not any("STUCK" in board for board in boards)
    check_rules(pipeline, boards)


with ThreadPoolExecutor() as pool:
    for run in [pool.submit(case) for case in (pig_arrives, pig_lodges, large_line)]:
        run.result()
