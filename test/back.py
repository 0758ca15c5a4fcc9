#!/usr/bin/env python3
"""Goes Back and Forward to pages that Chromium has frozen, which hear nothing while they're away."""
import sys

sys.dont_write_bytecode = True
from devtools.chromium import launch


def go(tab, steps, visit):
    history = tab.send("Page.getNavigationHistory")
    tab.send("Page.navigateToHistoryEntry", entryId=history["entries"][history["currentIndex"] + steps]["id"])

    # A page that had been loaded afresh would have lost this name.
    tab.wait_for(f"window.visit == '{visit}'")
    tab.wait_for_frames()


with launch() as browser:
    tab = browser.open_window()
    tab.run("window.visit = 'first'")
    tab.teach("Drop her flat")
    tab.send("Page.navigate", url=browser.address + "licenses.txt")
    tab.wait_for("!window.visit && document.readyState == 'complete'")
    tab.visit()
    tab.run("window.visit = 'second'")
    tab.teach("Whip her tail")
    tab.click(".lesson:nth-child(2) .star")

    go(tab, -2, "first")
    assert tab.playbill() == "A B*", tab.playbill()
    tab.teach("Twang her")
    go(tab, 2, "second")
    assert tab.playbill() == "A B* C", tab.playbill()
    tab.visit()
    assert tab.playbill() == "A B* C", tab.playbill()

    # A press can come before the frame that would show another page's change. Here that stars A,
    # which a press on A's hollow star mustn't undo, and then C, which A's × mustn't lose.
    for place, button, expected in [(0, ".star", "A* B* C"), (2, ".forget", "B* C*")]:
        tab.run(f"""{{
          const routine = JSON.parse(localStorage.routine);
          routine.lessons[{place}].is_starred = true;
          localStorage.routine = JSON.stringify(routine);
          document.querySelector("{button}").click();
        }}""")
        tab.visit()
        assert tab.playbill() == expected, tab.playbill()
