"""What the scripts here share: the built watch, the demo's pipeline, and the size of an answer."""
import os
import re
import sys
from pathlib import Path

sys.path.insert(0, str(Path(__file__).resolve().parent.parent / "demo"))
from pipeline import CUBIC_METERS_PER_METER, Pipeline, short_line, timestamp

PROGRAM = os.environ["PROGRAM"]
MAX_ANSWER_BYTES = 16 * 2**20


def most_entries(entry_bytes, other_bytes=10_000):
    """Returns how many entries fit in an answer, beside the rest of it."""
    return (MAX_ANSWER_BYTES - other_bytes) // entry_bytes


# Each is written in 37 bytes, and the meter's log takes less than 100,000.
MOST_TRIPS = most_entries(37, other_bytes=100_000)


class TrippingPipeline(Pipeline):
    """S0 only trips, and lists whatever a subclass's `trips()` returns."""

    def status(self, station, query):
        answer = super().status(station, query)
        if station == 0:
            answer["signalers"]["S0"] = self.trips()
        return answer

    def line_file(self, port):
        line = super().line_file(port)
        line["stations"][0]["signalers"][0]["names_pigs"] = False
        return line


def positions(boards, pig):
    """Returns each position that was shown, in meters."""
    found = re.findall(rf"^{pig}: at ([\d,.]+) m", "".join(boards), re.MULTILINE)
    return [float(text.replace(",", "")) for text in found]
