#!/usr/bin/env python3
"""Kills a real Chromium, which a page test can't do, and sees what the page opens with.

PAUSE is the seconds between her marks, and GRACE those between her last step and the kill.
"""
import os, time
from chromium import Browser, run_checks

PAUSE = float(os.environ.get("PAUSE", 0.1))
GRACE = float(os.environ.get("GRACE", 3))


def check_crashes(profile, url):
    with Browser(profile, url) as browser:
        browser.type("ArrowLeft", "Enter")  # Its points can't be looked up until a wall is saved.
        browser.press("Undo")
        browser.finish_wall(lean=150, pause=PAUSE)
        before = browser.saved()
        time.sleep(GRACE)

    with Browser(profile, url, early_keys="ps") as browser:
        browser.expect(".stamp, .result b, .logbook li b", "Not yet", "15.0 cm", "Wall 1")
        assert browser.saved() == before
        browser.press("Retry this wall")
        browser.finish_wall(lean=0, pause=PAUSE)
        time.sleep(GRACE)

    with Browser(profile, url, early_keys="ps") as browser:
        browser.expect(".level b, .stamp, .result b", "Brush washer", "Retry", "0.0 cm")
        for button in ["Undo", "Patch D", "Step Back"]:
            browser.press(button)
        browser.reload()
        browser.press("Undo")
        before = browser.saved()
        time.sleep(GRACE)

    with Browser(profile, url, early_keys="ps") as browser:
        browser.expect(".stamp, .true-line, .patch .mark", "10", "11", "12")
        assert browser.saved() == before and len(before["marks"]) == 18
        browser.press("Step Back")
        browser.press("Patch B")
        browser.press("Touch up patch B")
        browser.type("ArrowLeft", "Enter", "ArrowUp", "Enter", "m", "ArrowDown", "Enter")
        before = browser.saved()
        time.sleep(GRACE)

    with Browser(profile, url, early_keys="pst") as browser:
        browser.expect(".patch .mark, .target.next", "6", "4", "5")
        assert browser.saved() == before
        browser.type("ArrowRight", "Enter", "s")
        before = browser.saved()
        time.sleep(GRACE)

    with Browser(profile, url, early_keys="pst") as browser:
        browser.expect(".level b, .stamp", "Brush washer", "Touched up")
        assert browser.saved() == before
        browser.press("Start over")
        browser.press("Erase")
        before = browser.saved()
        time.sleep(GRACE)

    with Browser(profile, url, early_keys="ps") as browser:
        browser.expect(".logbook li")
        assert browser.saved() == before


if __name__ == "__main__":
    run_checks(check_crashes)
