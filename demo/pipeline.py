"""Runs the watch against a simulated pipeline, whose stations listen on the loopback address.

    python3 demo/pipeline.py PROGRAM [--lodge]
"""
import json
import math
import subprocess
import sys
import tempfile
import threading
import time
from datetime import datetime, timezone
from http.server import BaseHTTPRequestHandler, ThreadingHTTPServer
from urllib.parse import parse_qs, urlsplit

BORE_MM = 500
CUBIC_METERS_PER_METER = math.pi * (BORE_MM / 2000) ** 2
READINGS_PER_ANSWER = 50_000


def timestamp(seconds):
    return datetime.fromtimestamp(seconds, timezone.utc).isoformat()


class Pipeline:
    """Station n has the signaler Sn at chainages[n], and station 0 also has the meter."""

    def __init__(self, chainages, launches, speed, allowance, log_interval=1, lodges_at=math.inf):
        self.chainages = chainages
        self.launches = launches  # each pig's id and launch time
        self.speed = speed
        self.allowance = allowance  # requests, and the period in seconds
        self.log_interval = log_interval
        self.lodges_at = lodges_at
        self.arrivals = [[] for _ in chainages]  # when each station got each request

    def status(self, station, query):
        now, chainage = time.time(), self.chainages[station]
        self.arrivals[station].append(time.monotonic())
        due = [(pig, at + chainage / self.speed) for pig, at in self.launches.items()]
        passages = [
            {"pig": pig, "at": timestamp(at)}
            for pig, at in due
            if at <= now and chainage <= self.lodges_at
        ]
        answer = {"signalers": {f"S{station}": passages}}
        if station == 0:
            since = datetime.fromisoformat(query["meter_since"][0].replace("Z", "+00:00"))
            first = int(min(since.timestamp(), now)) // self.log_interval * self.log_interval
            flow = self.speed * CUBIC_METERS_PER_METER
            answer["meter"] = [
                {"at": timestamp(second), "total_m3": second * flow}
                for second in range(first, int(now) + 1, self.log_interval)[:READINGS_PER_ANSWER]
            ]
        return answer

    def line_file(self, port):
        requests, per_seconds = self.allowance
        stations = [
            {
                "name": f"Station {n}",
                "url": f"http://127.0.0.1:{port}/{n}",
                "allowance": {"requests": requests, "per_seconds": per_seconds},
                "has_meter": n == 0,
                "signalers": [{"name": f"S{n}", "chainage_m": chainage}],
            }
            for n, chainage in enumerate(self.chainages)
        ]
        pigs = [
            {"id": pig, "launched_at": timestamp(at), "planned_speed_m_s": self.speed}
            for pig, at in self.launches.items()
        ]
        return {"bore_mm": BORE_MM, "stations": stations, "pigs": pigs}

    def watch(self, program, seconds, until=lambda board: False, show=lambda board: None):
        """Runs the watch until it ends, `until` accepts a board, or the time is up.

        Returns its boards and its exit code, which is negative if it had to be stopped.
        """
        pipeline = self

        class Handler(BaseHTTPRequestHandler):
            def do_GET(self):
                url = urlsplit(self.path)
                answer = pipeline.status(int(url.path.split("/")[1]), parse_qs(url.query))
                body = json.dumps(answer).encode()
                self.send_response(200)
                self.send_header("content-length", len(body))
                self.end_headers()
                self.wfile.write(body)

            def log_message(self, *_):
                pass

        class Server(ThreadingHTTPServer):
            request_queue_size = 1024

            # Closing the server waits for these. Python aborts if it exits while one is printing.
            daemon_threads = False

            def handle_error(self, request, client_address):
                # A watch that's stopped hangs up on the requests that it has open.
                if not isinstance(sys.exc_info()[1], ConnectionError):
                    super().handle_error(request, client_address)

        with Server(("127.0.0.1", 0), Handler) as server, tempfile.NamedTemporaryFile("w") as file:
            threading.Thread(target=server.serve_forever, daemon=True).start()
            json.dump(self.line_file(server.server_port), file)
            file.flush()
            command = [program, file.name, "--refresh", "3s"]
            with subprocess.Popen(command, stdout=subprocess.PIPE, text=True) as process:
                deadline = threading.Timer(seconds, process.terminate)
                deadline.daemon = True
                deadline.start()
                boards, board = [], ""
                for line in process.stdout:
                    board += line
                    if line == "\n":
                        boards.append(board)
                        show(board)
                        if until(board):
                            process.terminate()
                        board = ""
                deadline.cancel()
            server.shutdown()
        return boards, process.returncode


def short_line(lodges):
    """A pig runs 90 m at 5 m/s, unless it lodges at 40 m."""
    return Pipeline([30, 60, 90], {"CP-7": time.time()}, 5, (20, 5), 1, 40 if lodges else math.inf)


if __name__ == "__main__":
    short_line("--lodge" in sys.argv).watch(
        sys.argv[1],
        seconds=60,
        until=lambda board: "STUCK" in board,
        show=lambda board: print(board, end="", flush=True),
    )
