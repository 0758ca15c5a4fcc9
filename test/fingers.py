#!/usr/bin/env python3
"""Taps the cards with a finger 20 pixels wide, which Chromium steers to any button that it touches."""
import sys
import time

sys.dont_write_bytecode = True
from devtools.chromium import launch

SMALL = [(412, 380), (360, 320), (320, 320), (480, 320), (540, 530), (568, 320), (320, 568)]
SCREENS = [(*size, 16) for size in SMALL]
SCREENS += [(*size, text) for size in [(390, 800), (1024, 768)] for text in [20, 24]]


def tap(tab, selector, along=0.5):
    """Taps an element this far along it, or along its text if it has any."""
    scrolled = tab.run("scrollY")
    x, y = tab.run(f"""{{
      const element = document.querySelector("{selector}"), text = new Range();
      element.scrollIntoView({{ block: "center", behavior: "instant" }});
      text.selectNodeContents(element);
      const box = (element.innerText ? text : element).getBoundingClientRect();
      [box.x + box.width * {along}, box.y + box.height / 2]
    }}""")

    # Stet ignores the second half of a double tap, if another button has come under the finger.
    if tab.run("scrollY") != scrolled:
        time.sleep(0.5)
    clicks = tab.run("clicks")
    finger = {"x": x, "y": y, "radiusX": 10, "radiusY": 10}
    tab.send("Input.dispatchTouchEvent", type="touchStart", touchPoints=[finger])
    tab.send("Input.dispatchTouchEvent", type="touchEnd", touchPoints=[])
    tab.wait_for(f"clicks > {clicks}")


with launch() as browser:
    tab = browser.open_window()
    tab.send("Emulation.setTouchEmulationEnabled", enabled=True)
    for turn, screen in enumerate(SCREENS):
        tab.resize(*screen, is_phone=True)
        tab.keep_gallops()
        tab.run("window.clicks = 0; addEventListener('click', () => clicks++, true)")

        def expect(playbill, after):
            assert tab.playbill() == playbill, f"{tab.playbill()}, after {after}, at {screen}"

        for place, letter in enumerate("ABCD", 1):
            card = f".lesson:nth-child({place})"
            for along in [0, 0.5, 1]:
                tap(tab, f"{card} h2", along)
                expect("A B C D", f"a tap {along} of the way along title {letter}")
            for mark in ["*", ""]:
                tap(tab, f"{card} .star")
                expect("A B C D".replace(letter, letter + mark), f"a tap on star {letter}")

        tap(tab, f".lesson:nth-child({turn % 4 + 1}) .forget")
        expect(" ".join("ABCD".replace("ABCD"[turn % 4], "")), "a tap on an ×")
        for is_on in ["false", "true"]:
            tap(tab, ".sound")
            assert tab.run("document.querySelector('.sound').ariaPressed") == is_on, screen
