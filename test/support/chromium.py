"""Serves the built site on the loopback address, and drives tabs of Chromium at it.

A page test's tabs take turns. These run side by side, so one can save while another is busy.
"""
import contextlib
import http.server
import json
import os
import pathlib
import shutil
import subprocess
import sys
import tempfile
import threading
import time

# hold() keeps a tab busy until the server lets it go, as a long search would.
PAGE_HELPERS = """
  function hold() {
    const request = new XMLHttpRequest()
    request.open("GET", "/hold", false)
    request.send()
  }

  const all = selector => [...document.querySelectorAll(selector)]
  const texts = selector => all(selector).map(element => element.textContent.trim())

  // A target is a selector, or the start of a button's label.
  function click(target) {
    const labeled = button => (button.ariaLabel ?? button.textContent).trim().startsWith(target)
    const element = /^[#.]/.test(target) ? all(target)[0] : all("button").findLast(labeled)
    element.dispatchEvent(new MouseEvent("click", { bubbles: true }))
  }
"""

HOLD_AT_FIRST_READ = """
  const getItem = Storage.prototype.getItem
  Storage.prototype.getItem = function (key) {
    const value = getItem.call(this, key)
    if (key == "dunes.bookmark") {
      Storage.prototype.getItem = getItem
      hold()
    }

    return value
  }
"""


def expect(look, wanted):
    """Waits for `look()` to give `wanted`."""
    deadline = time.monotonic() + 30
    while True:
        try:
            seen = look()
        except AssertionError as fault:  # A tab can't answer while it's between pages.
            seen = fault
        if seen == wanted:
            return
        assert time.monotonic() < deadline, f"wanted {wanted}, but saw {seen}"
        time.sleep(0.02)


class Browser:
    def __init__(self, site, preferences):
        self.is_held, self.may_go = is_held, may_go = threading.Event(), threading.Event()

        class Handler(http.server.SimpleHTTPRequestHandler):
            def do_GET(self):
                if self.path == "/hold":
                    is_held.set()
                    may_go.wait(60)
                super().do_GET()

            def log_message(self, *_):
                pass

        server = http.server.ThreadingHTTPServer(
            ("127.0.0.1", 0), lambda *request: Handler(*request, directory=site)
        )
        threading.Thread(target=server.serve_forever, daemon=True).start()
        self.url = f"http://127.0.0.1:{server.server_port}"
        self.folder = tempfile.TemporaryDirectory(ignore_cleanup_errors=True)
        profile = pathlib.Path(self.folder.name, "Default")
        profile.mkdir()
        (profile / "Preferences").write_text(json.dumps(preferences or {}))
        self.sent, self.unread, self.replies = 0, b"", {}

        # Chromium takes its commands on descriptor 3, and answers on 4.
        self.process = subprocess.Popen(
            ["sh", "-c", 'exec "$@" 3<&0 4>&1 >/dev/null 2>&1', "sh"]
            + [os.environ.get("CHROME_PATH") or shutil.which("chromium")]
            + ["--headless", "--no-sandbox", "--remote-debugging-pipe"]
            + [f"--user-data-dir={self.folder.name}"],
            stdin=subprocess.PIPE,
            stdout=subprocess.PIPE,
        )

    def __enter__(self):
        return self

    def __exit__(self, *_):
        self.may_go.set()
        self.send("Browser.close")
        self.process.wait()
        self.folder.cleanup()

    def send(self, method, session=None, **params):
        self.sent += 1
        command = {"id": self.sent, "method": method, "params": params}
        if session:
            command["sessionId"] = session
        self.process.stdin.write(json.dumps(command).encode() + b"\0")
        self.process.stdin.flush()
        return self.sent

    def call(self, method, session=None, **params):
        number = self.send(method, session, **params)
        while number not in self.replies:
            more = self.process.stdout.read1()
            assert more, "Chromium has gone"
            *messages, self.unread = (self.unread + more).split(b"\0")
            self.replies |= {reply.get("id"): reply for reply in map(json.loads, messages)}
        reply = self.replies.pop(number)
        assert "error" not in reply, reply
        return reply["result"]

    @contextlib.contextmanager
    def tabs(self, count):
        """Gives blank tabs that share a fresh storage."""
        context = self.call("Target.createBrowserContext")["browserContextId"]
        yield [Tab(self, context) for _ in range(count)]
        self.call("Target.disposeBrowserContext", browserContextId=context)

    @contextlib.contextmanager
    def holding(self, begin):
        """Runs the block while the tab that `begin` has sent into hold() is busy."""
        self.is_held.clear()
        self.may_go.clear()
        begin()
        assert self.is_held.wait(60), "no tab was held"
        yield
        time.sleep(0.1)  # Two saves within a few milliseconds may clash.
        self.may_go.set()


class Tab:
    def __init__(self, browser, context):
        self.browser = browser
        target = browser.call(
            "Target.createTarget", url="about:blank", browserContextId=context, newWindow=True
        )
        self.session = browser.call("Target.attachToTarget", flatten=True, **target)["sessionId"]
        self.call("Page.enable")
        self.call("Page.addScriptToEvaluateOnNewDocument", source=PAGE_HELPERS)

        # Animations would only keep the processors from the other tests.
        stillness = {"name": "prefers-reduced-motion", "value": "reduce"}
        self.call("Emulation.setEmulatedMedia", features=[stillness])

    def send(self, method, **params):
        self.browser.send(method, self.session, **params)

    def call(self, method, **params):
        return self.browser.call(method, self.session, **params)

    def run(self, script):
        reply = self.call("Runtime.evaluate", expression=script, returnByValue=True, awaitPromise=True)
        assert "exceptionDetails" not in reply, reply
        return reply["result"].get("value")

    def settle(self):
        self.run("new Promise(done => setTimeout(done, 50))")
        expect(lambda: self.run("all('.saving').length"), 0)

    def texts(self, selector):
        return self.run(f"texts({selector!r})")

    def visit(self, address):
        self.call("Page.navigate", url=self.browser.url + address)
        self.wait_for_page()

    def wait_for_page(self):
        expect(lambda: self.run("!!document.querySelector('.slab') && !location.search"), True)
        self.settle()

    def click(self, *targets):
        for target in targets:
            self.run(f"click({target!r})")
        self.settle()

    def busy_visiting(self, address):
        """Runs a block after the page has read the saves, and before it opens the link."""
        script = self.call("Page.addScriptToEvaluateOnNewDocument", source=HOLD_AT_FIRST_READ)

        def begin():
            self.send("Page.navigate", url=self.browser.url + address)
            self.browser.is_held.wait(60)
            self.send("Page.removeScriptToEvaluateOnNewDocument", **script)

        return self.browser.holding(begin)

    def busy_clicking(self, target, then=""):
        """Runs a block while the tab is busy, and has it click as soon as it's free."""
        script = f"hold(); click({target!r}); {then}"
        return self.browser.holding(lambda: self.send("Runtime.evaluate", expression=script))


def run_cases(cases, preferences=None):
    """Each case is a function and its choices. It's given two fresh tabs of the site in SITE."""
    failures = 0
    with Browser(os.environ["SITE"], preferences) as browser:
        for case, *choices in cases:
            with browser.tabs(2) as tabs:
                try:
                    case(*tabs, *choices)
                except AssertionError as fault:
                    browser.may_go.set()
                    print(f"{case.__name__} {choices}: {fault}")
                    failures += 1
    sys.exit(1 if failures else 0)
