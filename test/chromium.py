"""Drives the built page in a real Chromium, for the scripts beside this one."""
import functools, http.server, json, os, signal, subprocess, tempfile, threading, time

# Has each database wait to open until `release()` is called, as on a slow disk.
HOLD_DATABASES = """
const released = new Promise(resolve => { window.release = resolve });
const openDatabase = indexedDB.open.bind(indexedDB);
indexedDB.open = (...names) => {
  const request = openDatabase(...names);
  request.addEventListener("success", event => {
    event.stopImmediatePropagation();
    released.then(() => request.dispatchEvent(new Event("success")));
  }, { once: true });
  return request;
};
"""

REFUSE_DATABASES = """
window.release = () => {};
indexedDB.open = () => { throw new DOMException("refused", "SecurityError") };
"""


class Browser:
    """Chromium at the page. `early_keys` are pressed before the page can read its files."""

    def __init__(self, profile, url, early_keys=(), setup=HOLD_DATABASES):
        self.process = subprocess.Popen(
            ["sh", "-c", 'exec "$@" 3<&0 4>&1 >/dev/null 2>&1', "sh",
             os.environ.get("CHROME_PATH", "chromium"), "--headless", "--no-sandbox",
             "--remote-debugging-pipe", "--window-size=1280,950", f"--user-data-dir={profile}"],
            stdin=subprocess.PIPE, stdout=subprocess.PIPE, start_new_session=True)
        self.url, self.early_keys, self.setup = url, early_keys, setup
        self.calls, self.session = 0, {}

    def __enter__(self):
        tab = self.call("Target.createTarget", url="about:blank")
        self.session = self.call("Target.attachToTarget", flatten=True, **tab)
        self.call("Page.enable")
        self.script = self.call("Page.addScriptToEvaluateOnNewDocument", source=self.setup)
        self.call("Page.navigate", url=self.url)
        self.wait_for("h1")
        self.type(*self.early_keys)
        self.run("release()")
        self.wait_for("#wall-title")
        return self

    def __exit__(self, *_):
        os.killpg(self.process.pid, signal.SIGKILL)
        self.process.wait()

    def send(self, method, **params):
        self.calls += 1
        request = {"id": self.calls, "method": method, "params": params, **self.session}
        self.process.stdin.write(json.dumps(request).encode() + b"\0")
        self.process.stdin.flush()

    def call(self, method, **params):
        self.send(method, **params)
        while True:
            reply = json.loads(b"".join(iter(lambda: self.process.stdout.read(1) or b"\0", b"\0")))
            if reply.get("id") == self.calls:
                return reply["result"]

    def run(self, script):
        reply = self.call("Runtime.evaluate", expression=script, returnByValue=True)
        assert "exceptionDetails" not in reply, reply
        return reply["result"].get("value")

    def texts(self, selector):
        found = self.run(f"[...document.querySelectorAll({selector!r})].map(it => it.textContent)")
        return [text.replace("\xa0", " ") for text in found]

    def wait_for(self, selector):
        while not self.texts(selector):
            time.sleep(0.1)

    def reload(self, setup=None):
        """A new `setup` takes the place of the last, from this page on."""
        if setup:
            self.call("Page.removeScriptToEvaluateOnNewDocument", **self.script)
            self.script = self.call("Page.addScriptToEvaluateOnNewDocument", source=setup)
        self.run("document.querySelector('h1').remove()")  # This tells the old page from the new.
        self.call("Page.reload")
        self.wait_for("h1")
        self.run("release()")
        self.wait_for("#wall-title")

    def resize(self, width, height):
        """Makes the window a touch screen of this size."""
        self.call("Emulation.setTouchEmulationEnabled", enabled=True)
        self.call("Emulation.setDeviceMetricsOverride",
                  width=width, height=height, deviceScaleFactor=1, mobile=True)
        time.sleep(0.2)

    def press(self, label):
        self.run("[...document.querySelectorAll('button')]"
                 f".find(it => it.textContent == {label!r}).click()")
        time.sleep(0.2)

    def type(self, *keys):
        self.run("document.querySelector('#patch')?.focus()")
        for key in keys:
            for kind in ["keyDown", "keyUp"]:
                self.call("Input.dispatchKeyEvent", type=kind, key=key)
        time.sleep(0.2)

    def click_patch(self, x, y, button="left"):
        spot = self.run(f"new DOMPoint({x}, {y})"
                        ".matrixTransform(document.querySelector('.patch').getScreenCTM()).toJSON()")
        for kind in ["mousePressed", "mouseReleased"]:
            self.call("Input.dispatchMouseEvent",
                      type=kind, x=spot["x"], y=spot["y"], button=button, clickCount=1)

    def saved(self):
        return json.loads(self.run("localStorage.getItem('practice')"))

    def finish_wall(self, lean, pause=0.1):
        for index, point in enumerate(self.saved()["wall"]["points"]):
            if index > 0 and index % 3 == 0:
                self.press("Next patch")
            self.click_patch(point["x"] + lean, point["y"])
            time.sleep(pause)
        self.press("Step Back")

    def expect(self, selector, *texts):
        assert self.texts(selector) == list(texts), (selector, self.texts(selector))


class QuietHandler(http.server.SimpleHTTPRequestHandler):
    def log_message(self, *_):
        pass


def run_checks(*checks):
    """Serves the site, and gives each check a new profile and the site's address."""
    signal.alarm(300)
    handler = functools.partial(QuietHandler, directory=os.environ["SITE"])
    server = http.server.ThreadingHTTPServer(("127.0.0.1", 0), handler)
    threading.Thread(target=server.serve_forever, daemon=True).start()
    for check in checks:
        with tempfile.TemporaryDirectory(ignore_cleanup_errors=True) as profile:
            check(profile, f"http://127.0.0.1:{server.server_port}/")
