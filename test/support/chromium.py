"""Serves the built site, and drives Chromium by the DevTools protocol. It knows nothing of the game."""
import contextlib
import fcntl
import functools
import http.server
import json
import os
import shutil
import signal
import subprocess
import tempfile
import threading
import time


class Browser:
    """Chromium, which can be ended and started again on the same profile. It's reached over a pair of pipes."""

    def __init__(self, profile, address):
        self.profile, self.address, self.process = profile, address, None

    def start(self):
        (its_input, commands), (replies, its_output) = os.pipe(), os.pipe()

        def plug_in():  # Chromium reads from descriptor 3, and writes to 4.
            for number, end in enumerate([fcntl.fcntl(end, fcntl.F_DUPFD, 5) for end in (its_input, its_output)], 3):
                os.dup2(end, number)

        program = os.environ.get("CHROME") or os.environ.get("CHROME_PATH") or shutil.which("chromium") or "google-chrome"
        flags = ["--headless", "--remote-debugging-pipe", "--disable-background-networking"]
        if os.environ.get("STET_NO_BROWSER_SANDBOX"):  # This follows the setting of Stet's page tests.
            flags.append("--no-sandbox")

        command = [program, *flags, f"--user-data-dir={self.profile}"]
        self.process = subprocess.Popen(
            command, preexec_fn=plug_in, close_fds=False, stderr=subprocess.DEVNULL, start_new_session=True
        )
        os.close(its_input)
        os.close(its_output)
        self.commands, self.replies, self.unread, self.sent = os.fdopen(commands, "wb"), replies, b"", 0
        self.call("Browser.setDownloadBehavior", {"behavior": "deny"})

    def quit(self):
        self.send("Browser.close", {})
        self.process.wait()

    def kill(self):
        """Ends all of its processes at once, so that none can finish a write."""
        if self.process and self.process.poll() is None:
            os.killpg(self.process.pid, signal.SIGKILL)
            self.process.wait()

    def wait_for(self, is_wanted):
        while True:
            while b"\0" not in self.unread:
                more = os.read(self.replies, 1 << 20)
                assert more, "Chromium has gone"
                self.unread += more
            text, self.unread = self.unread.split(b"\0", 1)
            if is_wanted(message := json.loads(text)):
                return message

    def send(self, method, params, **session):
        self.sent += 1
        message = {"id": self.sent, "method": method, "params": params, **session}
        self.commands.write(json.dumps(message).encode() + b"\0")
        self.commands.flush()

    def call(self, method, params, **session):
        self.send(method, params, **session)
        reply = self.wait_for(lambda message: message.get("id") == self.sent)
        assert "error" not in reply, reply
        return reply["result"]


class Window:
    """A new, blank window. A browser can have several."""

    def __init__(self, browser):
        self.browser = browser
        target = browser.call("Target.createTarget", {"url": "about:blank", "newWindow": True})
        self.session = browser.call("Target.attachToTarget", {**target, "flatten": True})
        self.call("Page.enable")

    def call(self, method, **params):
        return self.browser.call(method, params, **self.session)

    def go_to(self, address):
        self.call("Page.navigate", url=address)
        self.browser.wait_for(lambda message: message.get("method") == "Page.loadEventFired")

    def clear(self, kind):
        """Clears a kind of the site's data, as the browser's settings would."""
        self.call("Storage.clearDataForOrigin", origin=self.browser.address, storageTypes=kind)

    def run(self, script):
        reply = self.call("Runtime.evaluate", expression=script, awaitPromise=True, returnByValue=True)
        assert "exceptionDetails" not in reply, reply
        return reply["result"].get("value")

    def until(self, script):
        while not (found := self.run(script)):
            time.sleep(0.02)
        return found

    def settle(self):
        self.run("new Promise(done => requestAnimationFrame(() => requestAnimationFrame(done)))")

    def resize(self, width, height):
        self.call("Emulation.setDeviceMetricsOverride", width=width, height=height, deviceScaleFactor=1, mobile=False)


class QuietFiles(http.server.SimpleHTTPRequestHandler):
    def log_message(self, *_):
        pass


def give_up(*_):
    raise TimeoutError("the script took over five minutes")


@contextlib.contextmanager
def open_browser():
    signal.signal(signal.SIGALRM, give_up)
    signal.alarm(300)
    files = functools.partial(QuietFiles, directory=os.environ["SITE"])
    server = http.server.ThreadingHTTPServer(("127.0.0.1", 0), files)
    threading.Thread(target=server.serve_forever, daemon=True).start()
    with tempfile.TemporaryDirectory(ignore_cleanup_errors=True) as profile:
        browser = Browser(profile, f"http://127.0.0.1:{server.server_port}/")
        try:
            browser.start()
            yield browser
        finally:
            browser.kill()
            server.shutdown()


def run_scenarios(*scenarios):
    """Calls each of these with a browser of its own, which has nothing saved."""
    for scenario in scenarios:
        with open_browser() as browser:
            scenario(browser)
