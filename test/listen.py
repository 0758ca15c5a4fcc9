#!/usr/bin/env python3
"""Records the built page's sound in Chromium, and checks that the dance sounds like the crash.

A page test can't see past the Speaker port, so this is what covers Web Audio itself.
"""
import array
import cmath
import http.server
import os
import pathlib
import queue
import shutil
import signal
import subprocess
import tempfile
import threading

SAMPLES_PER_MS = 48
SITE = pathlib.Path(os.environ["SITE"])
RECORDER = pathlib.Path(__file__).parent / "listen" / "recorder.js"
reports = queue.Queue()


class SiteWithRecorder(http.server.SimpleHTTPRequestHandler):
    def __init__(self, *args):
        super().__init__(*args, directory=SITE)

    def do_GET(self):
        if self.path == "/":
            page = (SITE / "index.html").read_bytes()
            tag = b'<script src="/recorder.js"></script>'
            self.reply("text/html", page.replace(b"<head>", b"<head>" + tag))
        elif self.path == "/recorder.js":
            self.reply("text/javascript", RECORDER.read_bytes())
        else:
            super().do_GET()

    def do_POST(self):
        body = self.rfile.read(int(self.headers["Content-Length"]))
        self.reply("text/plain", b"")
        reports.put((self.path, body))

    def reply(self, content_type, body):
        self.send_response(200)
        self.send_header("Content-Type", content_type)
        self.end_headers()
        self.wfile.write(body)

    def log_message(self, *_):
        pass


def find_chromium():
    names = [os.getenv("CHROME"), os.getenv("CHROME_PATH"), "chromium", "google-chrome"]
    found = [name for name in names if name and shutil.which(name)]
    assert found, "Chromium isn't on PATH, and CHROME_PATH doesn't name it"
    return found[0]


def record(trick):
    """Records the page from when the button that starts with this word is pressed."""
    server = http.server.ThreadingHTTPServer(("127.0.0.1", 0), SiteWithRecorder)
    threading.Thread(target=server.serve_forever, daemon=True).start()
    with tempfile.TemporaryDirectory(ignore_cleanup_errors=True) as profile:
        # Chromium's sandbox can't start in a container, and it only loads our own page.
        flags = ["--headless", "--no-sandbox", "--disable-gpu", "--disable-background-networking"]
        flags += ["--window-size=500,700", f"--user-data-dir={profile}"]
        browser = subprocess.Popen(
            [find_chromium(), *flags, f"http://127.0.0.1:{server.server_port}/#{trick}"],
            stdout=subprocess.DEVNULL,
            stderr=subprocess.DEVNULL,
            start_new_session=True,
        )
        try:
            path, body = reports.get(timeout=240)
        finally:
            os.killpg(browser.pid, signal.SIGKILL)
            browser.wait()
    assert path == "/samples", body.decode()
    samples = array.array("f", body)
    peak = max(map(abs, samples))
    assert 0.1 < peak < 1.0, f"{trick} is too faint, or it clips: its peak is {peak:.2f}"
    return samples


def phrases(samples):
    """Splits a recording wherever it's silent for 100 ms."""
    loud = [i for i, sample in enumerate(samples) if abs(sample) > 1e-5]
    gaps = [(a, b) for a, b in zip(loud, loud[1:]) if b - a > 100 * SAMPLES_PER_MS]
    starts = loud[:1] + [b for _, b in gaps]
    ends = [a for a, _ in gaps] + loud[-1:]
    return [samples[start:end] for start, end in zip(starts, ends)]


def clicks(phrase):
    """Where each tap begins, to the tick, going by the sudden treble of its click."""
    tick = 5 * SAMPLES_PER_MS
    treble = [(a - 2 * b + c) ** 2 for a, b, c in zip(phrase, phrase[1:], phrase[2:])]
    faintest = max(treble) / 200
    first = next(i for i, level in enumerate(treble) if level > faintest)
    starts = range(first, len(treble), tick)
    levels = [sum(treble[start : start + tick // 2]) for start in starts]
    rises = zip(starts, [0.0] + levels, levels)
    return [start for start, before, level in rises if level > 10 * before + max(levels) / 200]


def pitch_at(phrase, start):
    """The strongest pitch of the next 40 ms, in hertz, between a tap's thud and its click."""
    window = phrase[start : start + 40 * SAMPLES_PER_MS]

    def strength(hertz):
        turn = -2j * cmath.pi * hertz / (1000 * SAMPLES_PER_MS)
        return abs(sum(sample * cmath.exp(turn * i) for i, sample in enumerate(window)))

    return max(range(200, 1000, 5), key=strength)


def taps(phrase):
    """Each tap's milliseconds since the first, and its note."""
    starts = clicks(phrase)
    return [((start - starts[0]) // SAMPLES_PER_MS, pitch_at(phrase, start)) for start in starts]


# No landing is louder than a flat drop's, which has all ten pairs at once and at full force.
record("Drop")

# The drum rings for longer and the stairs knock harder, and neither may clip.
record("Drop,Drum")
record("Drop,Stairs")

*_pulling, crash, _idea, dance, _applause = phrases(record("Whip"))

# A whip lands her from head to tail, so its ten notes go up the scale.
landed = taps(crash)
assert len(landed) == 10, landed
assert all(higher > 1.06 * lower for (_, lower), (_, higher) in zip(landed, landed[1:])), landed

# The dance is the crash again, tick for tick and note for note, and then the red shoe's beat.
*danced, (extra_beat, _) = taps(dance)
assert danced == landed, (danced, landed)
assert all(extra_beat - time >= 120 for time, _ in danced), (extra_beat, danced)

# After a reload, the sound joins in at the fifth tap. That's due in 120 ms and held back by 70, and
# the limiter adds 6. The four that she danced in silence are never played.
samples = record("Reload")
(rest,) = phrases(samples)
*joined, _extra_beat = taps(rest)
assert [time for time, _ in joined] == [0, 120, 240, 360, 480, 600], joined
assert [note for _, note in joined] == [note for _, note in landed[4:]], (joined, landed)
assert clicks(samples)[0] // SAMPLES_PER_MS <= 120 + 70 + 6, clicks(samples)
