#!/usr/bin/env python3
"""Tries to lift her with each of a mouse's buttons. A page test can hold down only the left."""
import sys
import time

sys.dont_write_bytecode = True
from devtools.chromium import launch


def mouse(event, button, height):
    """The pointer is at center stage, this far above the floor."""
    x, y = tab.run(f"""{{
      const {{ clientWidth, clientHeight }} = document.getElementById("show");
      [clientWidth / 2, clientHeight - (104 + {height}) * clientHeight / 660]
    }}""")
    tab.send("Input.dispatchMouseEvent", type=event, x=x, y=y, button=button, clickCount=1)
    tab.wait_for_frames()


def lift_and_drop(button):
    """Returns whether she was held, after the press, the move and the pause."""
    is_held = "document.querySelector('.held') != null"
    mouse("mousePressed", button, 80)
    held = [tab.run(is_held)]
    mouse("mouseMoved", button, 450)
    held.append(tab.run(is_held))
    time.sleep(1)
    held.append(tab.run(is_held))
    mouse("mouseReleased", button, 450)
    return held


with launch() as browser:
    tab = browser.open_window()
    for button in ["right", "middle"]:
        assert not any(lift_and_drop(button)), f"the {button} button held her"

        # A crash would have changed the caption at once, and have had a card within a second.
        assert tab.run("document.querySelector('.caption').innerText").startswith("Grab her")
        time.sleep(1)
        assert not tab.run("document.querySelector('.lesson') != null"), f"the {button} button taught her"

    # The same moves with the left button show that they'd have reached her.
    assert all(lift_and_drop("left")), "the left button didn't hold her"
    tab.wait_for("document.querySelector('.lesson')")
