#!/usr/bin/env python3
"""Checks that notices can be read, and cover no button. A page test can't see their colors."""
import json, time
from chromium import REFUSE_DATABASES, Browser, run_checks

FILL_STORAGE = """
Storage.prototype.setItem = () => { throw new DOMException("full", "QuotaExceededError") }
"""

# Each text in a notice whose contrast with what's behind it is under WCAG's 4.5.
FAINT_TEXTS = """(() => {
  const pen = new OffscreenCanvas(1, 1).getContext("2d");
  const luminance = colors => {
    for (const color of ["white", ...colors]) { pen.fillStyle = color; pen.fillRect(0, 0, 1, 1) }
    const [r, g, b] = [...pen.getImageData(0, 0, 1, 1).data].map(it => it / 255)
      .map(it => it <= 0.04045 ? it / 12.92 : ((it + 0.055) / 1.055) ** 2.4);
    return 0.2126 * r + 0.7152 * g + 0.0722 * b + 0.05;
  };
  const behind = it => it ? [...behind(it.parentElement), getComputedStyle(it).backgroundColor] : [];
  const notices = ":is(#notices, .toast, .alert, [role=alert])";
  return [...document.querySelectorAll(`${notices}, ${notices} *`)]
    .filter(it => [...it.childNodes].some(node => node.nodeValue?.trim()))
    .filter(it => {
      const ratio = luminance([...behind(it), getComputedStyle(it).color]) / luminance(behind(it));
      return Math.max(ratio, 1 / ratio) < 4.5;
    })
    .map(it => it.textContent);
})()"""

# Each button under the figures that a notice lies over.
COVERED_BUTTONS = """(() => {
  const boxes = [...document.querySelectorAll(".toast, .alert, [role=alert]")]
    .map(it => it.getBoundingClientRect());
  return [...document.querySelectorAll(".controls button")].filter(button => {
    const a = button.getBoundingClientRect();
    return boxes.some(b => a.left < b.right && b.left < a.right && a.top < b.bottom && b.top < a.bottom);
  }).map(it => it.textContent);
})()"""


def faults_with(browser, words):
    """Sees that a notice says `words`, and lists what's wrong with all that show."""
    time.sleep(0.5)
    assert words in "".join(browser.texts(".toast, [role=alert]")), words
    return ([f"{text!r} is too faint" for text in browser.run(FAINT_TEXTS)]
            + [f"{label} is covered" for label in browser.run(COVERED_BUTTONS)])


def check_full_storage(profile, url):
    with Browser(profile, url) as browser:
        browser.run(FILL_STORAGE)
        browser.type(*["ArrowLeft", "Enter"] * 3)
        browser.expect(".patch .mark", "1", "2", "3")
        faults = []
        for window in [(1280, 800), (390, 800)]:
            browser.resize(*window)
            faults += [(window, fault) for fault in faults_with(browser, "couldn't be saved")]
        assert not faults, faults


def faults_anywhere(browser, words):
    """The same for a notice that stays until it's dismissed, in any window, scrolled anywhere."""
    faults = set()
    for width, height in [(1280, 800), (820, 1180), (390, 800), (320, 568), (667, 375)]:
        browser.resize(width, height)
        faults.update(faults_with(browser, words))
        for top in range(0, browser.run("document.documentElement.scrollHeight"), 40):
            browser.run(f"scrollTo({{ top: {top}, behavior: 'instant' }})")
            faults.update(f"{label} is covered" for label in browser.run(COVERED_BUTTONS))
    return [(words, fault) for fault in sorted(faults)]


def faint_texts_with(browser, words):
    return [(words, fault) for fault in faults_with(browser, words) if "faint" in fault]


def check_notices_of_saves(profile, url):
    damage_save = "localStorage.setItem('practice', '{')"
    with Browser(profile, url) as browser:
        browser.run(damage_save)
        browser.reload()
        faults = faults_anywhere(browser, "a fresh start")

        browser.resize(1280, 950)
        browser.press("Dismiss")
        browser.finish_wall(lean=0)
        browser.press("Next wall")
        browser.run(damage_save)
        browser.reload()
        faults += faults_anywhere(browser, "its backup was used")

        browser.press("Dismiss")
        browser.run(FILL_STORAGE)
        browser.type("ArrowLeft", "Enter")
        faults += faults_anywhere(browser, "couldn't be saved")
        browser.press("Manual")
        faults += faint_texts_with(browser, "couldn't be saved")

    assert not faults, faults


def check_other_notices(profile, url):
    with Browser(profile, url, setup=REFUSE_DATABASES) as browser:
        faults = faults_anywhere(browser, "backup couldn’t be opened")
        browser.type("ArrowLeft", "Enter")
        faults += faint_texts_with(browser, "couldn’t back up")

        unmarked = browser.saved() | {"marks": [], "moves": []}
        browser.run(f"localStorage.setItem('practice', JSON.stringify({json.dumps(unmarked)}))")
        browser.type("s")
        faults += faint_texts_with(browser, "out of date")

        finished = unmarked | {"marks": unmarked["wall"]["points"]}
        browser.run(f"localStorage.setItem('practice', JSON.stringify({json.dumps(finished)}))")
        browser.reload()
        browser.run(FILL_STORAGE)
        browser.type("s")
        faults += faint_texts_with(browser, "no room to save your result")

    assert not faults, faults


if __name__ == "__main__":
    run_checks(check_full_storage, check_notices_of_saves, check_other_notices)
