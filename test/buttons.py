#!/usr/bin/env python3
"""Tries to lift her with each of a mouse's buttons. A page test can hold down only the left."""
import sys
import time

sys.dont_write_bytecode = True
from devtools.chromium import launch


def lift_and_drop(button):
    """Returns whether she was held, after the press, the move and the pause."""

    def is_held():
        tab.wait_for_frames()
        return tab.run("document.querySelector('.held') != null")

    tab.mouse("mousePressed", 0, 80, button)
    held = [is_held()]
    tab.mouse("mouseMoved", 0, 450, button)
    held.append(is_held())
    time.sleep(1)
    held.append(is_held())
    tab.mouse("mouseReleased", 0, 450, button)
    tab.wait_for_frames()
    return held


with launch() as browser:
    tab = browser.open_window()
    for button in ["right", "middle"]:
        assert not any(lift_and_drop(button)), f"the {button} button held her"

        # A crash would have changed the caption at once, and have had a card within a second.
        assert tab.run("document.querySelector('.caption').innerText").startswith("Grab her")
        time.sleep(1)
        assert not tab.run("document.querySelector('.lesson') != null"), f"the {button} button taught her"

    # The same moves with the left button show that they'd have reached her.
    assert all(lift_and_drop("left")), "the left button didn't hold her"
    tab.wait_for("document.querySelector('.lesson')")
