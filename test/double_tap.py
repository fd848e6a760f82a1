#!/usr/bin/env python3
"""Double taps and clicks every button in a real Chromium, and sees that nothing else gets pressed.

Each event carries the time at which she made it, so a busy machine only makes it come late.
SEED picks the windows, the places and the pauses, and ROUNDS is how often each button is tried.
"""
import json, math, os, random, time
from chromium import Browser, run_checks

draw = random.Random(os.environ.get("SEED", "1"))
ROUNDS = int(os.environ.get("ROUNDS", 1))

WINDOWS = [(390, 800), (820, 1180), (1180, 820), (768, 1024), (844, 390)]
HOLD = 0.06

BUTTONS = "[...(document.querySelector('dialog') ?? document).querySelectorAll('button:enabled')]"

# All that a press can change.
STATE = """[
  localStorage.practice, document.body.innerText, document.activeElement.cloneNode().outerHTML,
  document.querySelector(".zoomable-picture").style.scale, String(getSelection()),
]"""

# Which of these spots has another control than the one that she pressed, or failing that, any that's off it.
FIND_OTHER = """(spots => {
  const under = spot => document.elementFromPoint(...spot);
  const others = spots.filter(spot => under(spot) && !pressed.contains(under(spot)));
  return others.find(spot => under(spot).closest("button:enabled, .patch")) ?? others[0];
})"""

# Chromium may give a near miss to the same button, which counts again. And it takes the focus away
# for a press on a disabled button, without asking the page.
IS_EXCUSED = "pressed.contains(heard[2]) || heard[2].closest('button:disabled') != null"


def press(browser, spot, released_at, is_touch):
    """Doesn't wait for the page, which may be busy."""
    time.sleep(max(0, released_at - time.time()))
    x, y = spot
    for is_down, timestamp in [(True, released_at - HOLD), (False, released_at)]:
        if is_touch:
            browser.send("Input.dispatchTouchEvent", type="touchStart" if is_down else "touchEnd",
                         touchPoints=[{"x": x, "y": y}] if is_down else [], timestamp=timestamp)
        else:
            browser.send("Input.dispatchMouseEvent", type="mousePressed" if is_down else "mouseReleased",
                         x=x, y=y, button="left", clickCount=1, timestamp=timestamp)


def open_screen(browser, saved, openers):
    """Opens the page at `saved`, and presses each of `openers`."""
    browser.run(f"localStorage.practice = {json.dumps(json.dumps(saved))}")
    browser.reload()
    for label in openers:
        browser.press(label)


def aim_at(browser, button, top, across):
    """Scrolls the button to `top` if it can, and returns a spot on it."""
    return browser.run(f"""(() => {{
      window.pressed = {button};
      for (const kind of ["pointerup", "click"])
        addEventListener(kind, event => {{ (window.heard ??= []).push(event.target) }}, true);
      scrollBy(0, pressed.getBoundingClientRect().top - {top});
      pressed.scrollIntoView({{ block: "nearest" }});
      const box = pressed.getBoundingClientRect();
      return [box.left + box.width * {across}, box.top + box.height / 2];
    }})()""")


def wait_for_events(browser, count):
    """Waits until the page has heard this many releases and clicks, and has drawn what they did."""
    while browser.run("window.heard?.length ?? 0") < count:
        time.sleep(0.05)
    browser.call("Runtime.evaluate", awaitPromise=True, expression="""
      new Promise(resolve => setTimeout(() => requestAnimationFrame(resolve), 200))""")


def labeled(label):
    return f"{BUTTONS}.find(it => it.textContent == {label!r})"


def finished_wall(browser):
    browser.type("ArrowLeft", "Enter")
    saved = browser.saved()
    return saved | {"marks": saved["wall"]["points"]}


def check_every_button(profile, url):
    screens = [
        ([], ["Patch B", "Undo", "Next patch", "Step Back", "Manual"]),
        (["Step Back"], ["Undo", "Retry this wall", "Touch up patch A", "Your tip and next wall",
                         "Next wall", "Start over"]),
        (["Step Back", "Start over"], ["Cancel", "Erase"]),
        (["Manual"], ["Drift", "Close"]),
    ]
    faults = []
    with Browser(profile, url) as browser:
        saved = finished_wall(browser)
        for openers, label in [(it[0], label) for it in screens for label in it[1]] * ROUNDS:
            window, is_touch = draw.choice(WINDOWS), draw.random() < 0.75
            browser.resize(*window)
            open_screen(browser, saved, openers)
            x, y = aim_at(browser, labeled(label), draw.uniform(0, window[1]), draw.uniform(0.05, 0.95))
            released_at = time.time()
            press(browser, (x, y), released_at, is_touch)
            wait_for_events(browser, 2)
            after_one = browser.run(STATE)

            ring = [(x + 23 * math.cos(turn), y + 23 * math.sin(turn)) for turn in range(7)]
            pause = draw.uniform(0.45, 0.499)
            if spot := browser.run(f"{FIND_OTHER}({json.dumps([(x, y)] + ring)})"):
                press(browser, spot, released_at + pause + HOLD, is_touch)
                wait_for_events(browser, 3)
                if browser.run(STATE) != after_one and not browser.run(IS_EXCUSED):
                    faults.append((label, window, "tap" if is_touch else "click"))
    assert not faults, faults


def check_slow_device(profile, url):
    """The page hangs from before the first tap, or as it takes that one, until after the second."""
    hang = "for (const end = performance.now() + 1200; performance.now() < end;);"
    hangs = [f"setTimeout(() => {{ {hang} }})",
             f"addEventListener('click', () => {{ {hang} }}, {{ once: true }})"]
    cases = [
        ((820, 1180), [], "Step Back", 2000, 0.48, ("first_look", 18)),
        ((390, 800), ["Step Back"], "Start over", 433, 0.85, ("first_look", 18)),
        ((390, 800), [], "Undo", 2000, 0.3, ("first_try", 16)),
    ]
    faults = []
    with Browser(profile, url) as browser:
        saved = finished_wall(browser)
        for script, (window, openers, label, top, pause, expected) in [(a, b) for a in hangs for b in cases]:
            browser.resize(*window)
            open_screen(browser, saved, openers)
            spot = aim_at(browser, labeled(label), top, 0.5)
            time.sleep(0.1)
            browser.run(script)
            released_at = time.time()
            for delay in [0, pause + HOLD]:
                press(browser, spot, released_at + delay, is_touch=True)
            wait_for_events(browser, 3)
            time.sleep(1.3)
            if (browser.saved()["stage"], len(browser.saved()["marks"])) != expected:
                faults.append((label, script[:10]))
    assert not faults, faults


if __name__ == "__main__":
    run_checks(check_every_button, check_slow_device)
