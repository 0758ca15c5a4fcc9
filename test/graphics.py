#!/usr/bin/env python3
"""Restarts Chromium's graphics, which wipes every canvas, and checks that the stage comes back."""
import functools
import pathlib
import sys

sys.dont_write_bytecode = True
from devtools.chromium import launch

WATCHER = pathlib.Path(__file__).parent / "graphics" / "watcher.js"


def restart_graphics(meanwhile=lambda: None):
    """Returns a few frames after the stage's canvases are restored."""
    tab.run("restored.clear()")
    browser.send("Browser.crashGpuProcess")
    meanwhile()
    tab.wait_for("restored.has('scenery') && restored.has('show')")
    tab.wait_for_frames(20)


def wipe(index):
    """Does to one of the canvases in use what a restart does to them all."""
    tab.run(f"[...pens].at({index}).reset()")
    tab.wait_for_frames(20)


def resize_and_back():
    for width in [900, 1280]:
        tab.resize(width, 800)
        tab.wait_for_frames(20)


def is_solid(x, height):
    """A condition for the page, that something is drawn at this place on the stage."""
    return "isSolid({}, {})".format(*tab.pixel_of(x, height))


def check_the_dance():
    tab.teach("Drop her flat")
    tab.click(".prop")
    tab.wait_for("document.querySelector('[aria-current=true]')")
    scenery = tab.run("fingerprint('scenery')")

    restart_graphics()
    assert tab.run("fingerprint('scenery')") == scenery, "the scenery isn't as it was"
    for what, x, height in [("a dent", 184, -12), ("the drum", 65, 2)]:
        assert tab.run(is_solid(x, height)), f"{what} is missing"

    # She's drawn, and can be grabbed and thrown.
    tab.wait_for(is_solid(0, 130))
    tab.mouse("mousePressed", 0, 130)
    tab.mouse("mouseMoved", 0, 450)
    tab.wait_for(is_solid(-184, 450))
    tab.mouse("mouseReleased", 0, 450)
    tab.wait_for("document.querySelectorAll('.star').length == 2")

    resize_and_back()
    assert tab.run("fingerprint('scenery')") == scenery, "a resize has lost the grain"


def check_every_pixel():
    """Whatever is wiped and whenever, the whole picture comes back just as it was."""
    tab.run("isStopped = true")
    tab.wait_for_frames()
    look = "Promise.all(['scenery', 'show'].map(fingerprint))"
    picture = tab.run(look)
    mishaps = {
        "a restart": restart_graphics,
        "a resize while the graphics are away": lambda: restart_graphics(meanwhile=resize_and_back),
        **{f"wiping canvas {i}": functools.partial(wipe, i) for i in range(-tab.run("pens.size"), 0)},
    }
    faults = []
    for name, mishap in mishaps.items():
        mishap()
        if tab.run(look) != picture:
            faults.append(name)
    assert not faults, f"the picture isn't as it was after {faults}"


with launch("--disable-gpu-process-crash-limit") as browser:
    tab = browser.open_window(script=WATCHER.read_text())
    for check in [check_every_pixel, check_the_dance]:
        tab.visit()
        check()
