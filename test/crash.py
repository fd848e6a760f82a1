#!/usr/bin/env python3
"""Kills a real Chromium, which a page test can't do, and sees what the page opens with.

PAUSE is the seconds between her marks, and GRACE those between her last step and the kill.
"""
import functools, http.server, json, os, signal, subprocess, tempfile, threading, time

PAUSE = float(os.environ.get("PAUSE", 0.1))
GRACE = float(os.environ.get("GRACE", 3))

# Has each database wait to open until `release()` is called, as on a slow disk.
HOLD_DATABASES = """
const released = new Promise(resolve => { window.release = resolve });
const openDatabase = indexedDB.open.bind(indexedDB);
indexedDB.open = (...names) => {
  const request = openDatabase(...names);
  request.addEventListener("success", event => {
    event.stopImmediatePropagation();
    released.then(() => request.dispatchEvent(new Event("success")));
  }, { once: true });
  return request;
};
"""

REFUSE_DATABASES = """
window.release = () => {};
indexedDB.open = () => { throw new DOMException("refused", "SecurityError") };
"""


class Browser:
    """Chromium at the page. `early_keys` are pressed before the page can read its files."""

    def __init__(self, profile, url, early_keys=(), setup=HOLD_DATABASES):
        self.process = subprocess.Popen(
            ["sh", "-c", 'exec "$@" 3<&0 4>&1 >/dev/null 2>&1', "sh",
             os.environ.get("CHROME_PATH", "chromium"), "--headless", "--no-sandbox",
             "--remote-debugging-pipe", "--window-size=1280,950", f"--user-data-dir={profile}"],
            stdin=subprocess.PIPE, stdout=subprocess.PIPE, start_new_session=True)
        self.url, self.early_keys, self.setup = url, early_keys, setup
        self.calls, self.session = 0, {}

    def __enter__(self):
        tab = self.call("Target.createTarget", url="about:blank")
        self.session = self.call("Target.attachToTarget", flatten=True, **tab)
        self.call("Page.enable")
        self.call("Page.addScriptToEvaluateOnNewDocument", source=self.setup)
        self.call("Page.navigate", url=self.url)
        self.wait_for("h1")
        self.type(*self.early_keys)
        self.run("release()")
        self.wait_for("#wall-title")
        return self

    def __exit__(self, *_):
        os.killpg(self.process.pid, signal.SIGKILL)
        self.process.wait()

    def call(self, method, **params):
        self.calls += 1
        request = {"id": self.calls, "method": method, "params": params, **self.session}
        self.process.stdin.write(json.dumps(request).encode() + b"\0")
        self.process.stdin.flush()
        while True:
            reply = json.loads(b"".join(iter(lambda: self.process.stdout.read(1) or b"\0", b"\0")))
            if reply.get("id") == self.calls:
                return reply["result"]

    def run(self, script):
        reply = self.call("Runtime.evaluate", expression=script, returnByValue=True)
        assert "exceptionDetails" not in reply, reply
        return reply["result"].get("value")

    def texts(self, selector):
        found = self.run(f"[...document.querySelectorAll({selector!r})].map(it => it.textContent)")
        return [text.replace("\xa0", " ") for text in found]

    def wait_for(self, selector):
        while not self.texts(selector):
            time.sleep(0.1)

    def reload(self):
        self.run("document.querySelector('h1').remove()")  # This tells the old page from the new.
        self.call("Page.reload")
        self.wait_for("h1")
        self.run("release()")
        self.wait_for("#wall-title")

    def press(self, label):
        self.run("[...document.querySelectorAll('button')]"
                 f".find(it => it.textContent == {label!r}).click()")
        time.sleep(0.2)

    def type(self, *keys):
        self.run("document.querySelector('#patch')?.focus()")
        for key in keys:
            for kind in ["keyDown", "keyUp"]:
                self.call("Input.dispatchKeyEvent", type=kind, key=key)
        time.sleep(0.2)

    def click_patch(self, x, y):
        spot = self.run(f"new DOMPoint({x}, {y})"
                        ".matrixTransform(document.querySelector('.patch').getScreenCTM()).toJSON()")
        for kind in ["mousePressed", "mouseReleased"]:
            self.call("Input.dispatchMouseEvent",
                      type=kind, x=spot["x"], y=spot["y"], button="left", clickCount=1)

    def saved(self):
        return json.loads(self.run("localStorage.getItem('practice')"))

    def finish_wall(self, lean):
        for index, point in enumerate(self.saved()["wall"]["points"]):
            if index > 0 and index % 3 == 0:
                self.press("Next patch")
            self.click_patch(point["x"] + lean, point["y"])
            time.sleep(PAUSE)
        self.press("Step Back")

    def expect(self, selector, *texts):
        assert self.texts(selector) == list(texts), (selector, self.texts(selector))


class QuietHandler(http.server.SimpleHTTPRequestHandler):
    def log_message(self, *_):
        pass


def check_crashes(profile, url):
    with Browser(profile, url) as browser:
        browser.type("ArrowLeft", "Enter")  # Its points can't be looked up until a wall is saved.
        browser.press("Undo")
        browser.finish_wall(lean=150)
        before = browser.saved()
        time.sleep(GRACE)

    with Browser(profile, url, early_keys="ps") as browser:
        browser.expect(".stamp, .result b, .logbook li b", "Not yet", "15.0 cm", "Wall 1")
        assert browser.saved() == before
        browser.press("Retry this wall")
        browser.finish_wall(lean=0)
        time.sleep(GRACE)

    with Browser(profile, url, early_keys="ps") as browser:
        browser.expect(".level b, .stamp, .result b", "Brush washer", "Retry", "0.0 cm")
        for button in ["Undo", "Patch D", "Step Back"]:
            browser.press(button)
        browser.reload()
        browser.press("Undo")
        before = browser.saved()
        time.sleep(GRACE)

    with Browser(profile, url, early_keys="ps") as browser:
        browser.expect(".stamp, .true-line, .patch .mark", "10", "11", "12")
        assert browser.saved() == before and len(before["marks"]) == 18
        browser.press("Step Back")
        browser.press("Patch B")
        browser.press("Touch up patch B")
        browser.type("ArrowLeft", "Enter", "ArrowUp", "Enter", "m", "ArrowDown", "Enter")
        before = browser.saved()
        time.sleep(GRACE)

    with Browser(profile, url, early_keys="pst") as browser:
        browser.expect(".patch .mark, .target.next", "6", "4", "5")
        assert browser.saved() == before
        browser.type("ArrowRight", "Enter", "s")
        before = browser.saved()
        time.sleep(GRACE)

    with Browser(profile, url, early_keys="pst") as browser:
        browser.expect(".level b, .stamp", "Brush washer", "Touched up")
        assert browser.saved() == before
        browser.press("Start over")
        browser.press("Erase")
        before = browser.saved()
        time.sleep(GRACE)

    with Browser(profile, url, early_keys="ps") as browser:
        browser.expect(".logbook li")
        assert browser.saved() == before


def check_no_backup(profile, url):
    """She can still practice, and is told that the backup can be neither read nor written."""
    with Browser(profile, url, setup=REFUSE_DATABASES) as browser:
        assert "backup couldn’t be opened" in "".join(browser.texts(".toast"))
        browser.type("ArrowLeft", "Enter")
        time.sleep(1)
        browser.expect(".patch .mark", "1")
        assert "couldn’t back up your practice" in "".join(browser.texts(".toast"))


if __name__ == "__main__":
    signal.alarm(300)
    handler = functools.partial(QuietHandler, directory=os.environ["SITE"])
    server = http.server.ThreadingHTTPServer(("127.0.0.1", 0), handler)
    threading.Thread(target=server.serve_forever, daemon=True).start()
    for check in [check_crashes, check_no_backup]:
        with tempfile.TemporaryDirectory(ignore_cleanup_errors=True) as profile:
            check(profile, f"http://127.0.0.1:{server.server_port}/")
