#!/usr/bin/env python3
"""Clicks the patch with each of a mouse's buttons. A page test has no middle one."""
import time
from chromium import Browser, run_checks


def check_only_left_marks(profile, url):
    with Browser(profile, url) as browser:
        left, top = browser.run("document.querySelector('.patch').getAttribute('viewBox')").split()[:2]
        for button, marks in [("right", []), ("middle", []), ("left", ["1"])]:
            browser.click_patch(int(left) + 800, int(top) + 800, button)
            time.sleep(1)  # So the next click isn't the second half of a double click.
            browser.expect(".patch .mark", *marks)


if __name__ == "__main__":
    run_checks(check_only_left_marks)
