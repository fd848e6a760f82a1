#!/usr/bin/env python3
"""Has a real Chromium refuse to open the backup, which a page test can't do."""
import json, time
from chromium import HOLD_DATABASES, REFUSE_DATABASES, Browser, run_checks


def check_no_backup(profile, url):
    """She can still practice, and is told that the backup can be neither read nor written."""
    with Browser(profile, url, setup=REFUSE_DATABASES) as browser:
        assert "backup couldn’t be opened" in "".join(browser.texts(".alert"))
        browser.type("ArrowLeft", "Enter")
        time.sleep(1)
        browser.expect(".patch .mark", "1")
        assert "couldn’t back up your practice" in "".join(browser.texts(".toast"))


def check_damaged_save(profile, url):
    """A backup that wouldn't open is still good for her next reload, if she touches nothing."""
    notices = ".alert [role=alert]"
    with Browser(profile, url) as browser:
        browser.type("ArrowLeft", "Enter")
        at_top = browser.saved() | {"level": 7, "wall_level": 7}
        browser.run(f"localStorage.practice = {json.dumps(json.dumps(at_top))}")
        browser.reload()  # This backs it up.
        time.sleep(2)

        browser.run("localStorage.practice = '{'")
        browser.reload(setup=REFUSE_DATABASES)
        browser.expect(".level", "Level 1 of 7: Brush washer")
        browser.expect(
            notices,
            "Your saved practice couldn’t be read, so this is a fresh start.",
            "Your backup couldn’t be opened. If your latest steps are missing, reload before you go on.")

        browser.reload(setup=HOLD_DATABASES)
        browser.expect(".level", "Level 7 of 7: Muralist")
        browser.expect(".progress", "1 of 18 points marked. Drag a mark to move it.")
        browser.expect(notices, "Your saved practice couldn’t be read, so its backup was used.")


if __name__ == "__main__":
    run_checks(check_no_backup, check_damaged_save)
