#!/usr/bin/env python3
"""Measures the page in many windows and sizes of text, with every caption and title."""
import json
import pathlib
import random
import re
import sys

sys.dont_write_bytecode = True
from devtools.chromium import launch

HERE = pathlib.Path(__file__).parent
RULES = HERE.parent / "site" / "src" / "rules"
CAPTIONS = re.findall(r'"([A-Z][^"]*[.…])"', (RULES / "program.stet").read_text())
TITLES = re.findall(r'\| "(.*)"', (RULES / "routine.stet").read_text())
assert len(CAPTIONS) >= 9 and len(TITLES) >= 9, (CAPTIONS, TITLES)


def screens():
    """Each side of every limit in the style sheet, since a layout is tightest there, and then any."""
    queries = " ".join(re.findall(r"@media (.*)", (HERE.parent / "site" / "style.css").read_text()))
    for text in [16, 20, 24]:

        def edges(side):
            limits = re.findall(side + r"\W+([\d.]+)(px|rem)", queries)
            pixels = [int(float(size) * (text if unit == "rem" else 1)) for size, unit in limits]
            near = {edge + by for edge in pixels for by in [-1, 0, 1] if edge + by >= 320}
            return sorted(near | {320, 568, 1400})

        yield from ((width, height, text) for width in edges("width") for height in edges("height"))

    rng = random.Random(26)
    for _ in range(200):
        yield int(320 * 6 ** rng.random()), int(320 * 4 ** rng.random()), rng.randint(16, 24)


with launch() as browser:
    faults = []
    for is_phone in [False, True]:
        tab = browser.open_window()
        tab.send("Emulation.setTouchEmulationEnabled", enabled=is_phone)
        tab.keep_gallops()
        if not is_phone:
            tab.click(".forget")

        # With no more frames the scenery isn't painted at each size, and the words can be swapped.
        tab.run("new Promise(done => { window.requestAnimationFrame = () => done() })")
        tab.run((HERE / "layout" / "measure.js").read_text())
        for width, height, text in screens():
            tab.resize(width, height, text, is_phone)
            may_scroll = text > 16 or max(width, height) < 568
            found = tab.run(f"findFaults(...{json.dumps([width, text, may_scroll, CAPTIONS, TITLES])})")
            if found:
                faults.append(f"{width} by {height}, {text}px, phone: {is_phone}: {found[:3]}")

    assert not faults, f"{len(faults)} screens have faults:\n" + "\n".join(faults[:: len(faults) // 20 + 1])
