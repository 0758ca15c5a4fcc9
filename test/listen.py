#!/usr/bin/env python3
"""Records the built page's sound in Chromium, and checks that the dance sounds like the crash.

A page test can't see past the Speaker port, so this is what covers Web Audio itself.
"""
import array
import base64
import cmath
import json
import pathlib
import sys

sys.dont_write_bytecode = True
from devtools.chromium import launch

SAMPLES_PER_MS = 48
RECORDER = pathlib.Path(__file__).parent / "listen" / "recorder.js"


def record(trick, prop=None):
    """Records a first visit, from when the button that starts with this word is pressed."""
    with launch() as browser:
        script = f"const [trick, prop] = {json.dumps([trick, prop])};\n{RECORDER.read_text()}"
        tab = browser.open_window(500, 557, script)
        tab.wait_for("window.report", seconds=240)
        report = tab.run("report")
    assert "samples" in report, report
    samples = array.array("f", base64.b64decode(report["samples"]))
    peak = max(map(abs, samples))
    assert 0.1 < peak < 1.0, f"{trick} with {prop or 'no prop'} is too faint, or it clips: its peak is {peak:.2f}"
    return samples


def phrases(samples):
    """Splits a recording wherever it's silent for 100 ms."""
    loud = [i for i, sample in enumerate(samples) if abs(sample) > 1e-5]
    gaps = [(a, b) for a, b in zip(loud, loud[1:]) if b - a > 100 * SAMPLES_PER_MS]
    starts = loud[:1] + [b for _, b in gaps]
    ends = [a for a, _ in gaps] + loud[-1:]
    return [samples[start:end] for start, end in zip(starts, ends)]


def clicks(phrase):
    """Where each tap begins, to the tick, going by the sudden treble of its click."""
    tick = 5 * SAMPLES_PER_MS
    treble = [(a - 2 * b + c) ** 2 for a, b, c in zip(phrase, phrase[1:], phrase[2:])]
    faintest = max(treble) / 200
    first = next(i for i, level in enumerate(treble) if level > faintest)
    starts = range(first, len(treble), tick)
    levels = [sum(treble[start : start + tick // 2]) for start in starts]
    rises = zip(starts, [0.0] + levels, levels)
    return [start for start, before, level in rises if level > 10 * before + max(levels) / 200]


def pitch_at(phrase, start):
    """The strongest pitch of the next 40 ms, in hertz, between a tap's thud and its click."""
    window = phrase[start : start + 40 * SAMPLES_PER_MS]

    def strength(hertz):
        turn = -2j * cmath.pi * hertz / (1000 * SAMPLES_PER_MS)
        return abs(sum(sample * cmath.exp(turn * i) for i, sample in enumerate(window)))

    return max(range(200, 1000, 5), key=strength)


def taps(phrase):
    """Each tap's milliseconds since the first, and its note."""
    starts = clicks(phrase)
    return [((start - starts[0]) // SAMPLES_PER_MS, pitch_at(phrase, start)) for start in starts]


# No landing is louder than a flat drop's, which has all ten pairs at once and at full force.
record("Drop")

# The drum rings for longer and the stairs knock harder, and neither may clip.
record("Drop", "Drum")
record("Drop", "Stairs")

*_pulling, crash, _idea, dance, _applause = phrases(record("Whip"))

# A whip lands her from head to tail, so its ten notes go up the scale.
landed = taps(crash)
assert len(landed) == 10, landed
assert all(higher > 1.06 * lower for (_, lower), (_, higher) in zip(landed, landed[1:])), landed

# The dance is the crash again, tick for tick and note for note, and then the red shoe's beat.
*danced, (extra_beat, _) = taps(dance)
assert danced == landed, (danced, landed)
assert all(extra_beat - time >= 120 for time, _ in danced), (extra_beat, danced)

# After a reload, the sound joins in at the fifth tap. That's due in 120 ms and held back by 70, and
# the limiter adds 6. The four that she danced in silence are never played.
samples = record("Reload")
(rest,) = phrases(samples)
*joined, _extra_beat = taps(rest)
assert [time for time, _ in joined] == [0, 120, 240, 360, 480, 600], joined
assert [note for _, note in joined] == [note for _, note in landed[4:]], (joined, landed)
assert clicks(samples)[0] // SAMPLES_PER_MS <= 120 + 70 + 6, clicks(samples)
