"""Opens the built site in Chromium, for what Stet's page tests can't see."""
import contextlib
import fcntl
import functools
import http.server
import json
import os
import shutil
import signal
import subprocess
import tempfile
import threading
import time

DIRECTIONS = "top top_right right bottom_right bottom bottom_left left top_left".split()
SPOTS = [{"ring": ring, "direction": way} for ring in ("inner", "middle", "outer") for way in DIRECTIONS]


def attempts(trick, crowding, spots, catches, tilt=36):
    """One trial with the right suit at each spot, of which the first few are caught."""
    hand = {"suit": "heart", "decoy": "spade", "place": "second"}
    trial = {"crowding": crowding, "trick": trick, "hand": hand, "tilt": tilt, "is_rehearsal": False}
    return [
        {"trial": {**trial, "spot": spot}, "suit": "heart", "sighting": {"at": spot} if i < catches else "unseen"}
        for i, spot in enumerate(spots)
    ]


def acts(count, tilt=36):
    tricks = ["one_card", "three_cards", "three_cards", "one_card"]
    return [
        it for act in range(count) for it in attempts(tricks[act % 4], "alone", (SPOTS * 2)[act % 24:][:16], 8, tilt)
    ]


def logbook(attempts):
    """The saved text of a logbook that has rehearsed, and has these trials."""
    tilt_step = [36, 26, 19, 14, 10, 7, 5, 3].index(attempts[0]["trial"]["tilt"])
    return json.dumps({"rehearsed": 8, "tilt_step": tilt_step, "attempts": attempts}, separators=(",", ":"))


class Page:
    """A tab, driven by the DevTools protocol over a pair of pipes."""

    def __init__(self, commands, replies, address):
        self.commands, self.replies, self.address = commands, replies, address
        self.unread, self.sent, self.session = b"", 0, {}
        self.open_window()

    def open_window(self):
        """Goes on in a new, blank window. Returns its session, which `self.session` can be set back to."""
        self.session = {}
        target = self.call("Target.createTarget", url="about:blank", newWindow=True)
        self.session = self.call("Target.attachToTarget", **target, flatten=True)
        self.call("Page.enable")
        return self.session

    def wait_for(self, is_wanted):
        while True:
            while b"\0" not in self.unread:
                more = os.read(self.replies, 1 << 20)
                assert more, "Chromium has gone"
                self.unread += more
            text, self.unread = self.unread.split(b"\0", 1)
            if is_wanted(message := json.loads(text)):
                return message

    def send(self, method, **params):
        self.sent += 1
        message = {"id": self.sent, "method": method, "params": params, **self.session}
        self.commands.write(json.dumps(message).encode() + b"\0")
        self.commands.flush()

    def call(self, method, **params):
        self.send(method, **params)
        reply = self.wait_for(lambda message: message.get("id") == self.sent)
        assert "error" not in reply, reply
        return reply["result"]

    def run(self, script):
        reply = self.call("Runtime.evaluate", expression=script, awaitPromise=True, returnByValue=True)
        assert "exceptionDetails" not in reply, reply
        return reply["result"].get("value")

    def until(self, script):
        while not (found := self.run(script)):
            time.sleep(0.02)
        return found

    def visit(self):
        self.call("Page.navigate", url=self.address)
        self.wait_for(lambda message: message.get("method") == "Page.loadEventFired")
        while not self.run("document.querySelector('.stage') !== null"):
            self.settle()

    def open_show(self, attempts):
        self.open_storage({"logbook": logbook(attempts)})

    def open_shelf(self, players):
        """Opens the first of these logbooks, which are given as names and their trials."""
        saved = {}
        for i, (name, attempts) in enumerate(players.items()):
            key = f"logbook/{i:09}-test" if i else "logbook"
            saved |= {key: logbook(attempts), f"{key}.name": name}
        self.open_storage(saved)

    def open_storage(self, saved):
        self.call("Storage.clearDataForOrigin", origin=self.address, storageTypes="indexeddb")
        self.run(f"localStorage.clear(); Object.assign(localStorage, {json.dumps(saved)}); null")
        self.visit()

    def fill_storage(self):
        self.run("""for (let step = 1 << 22; step; step >>= 1) {
          try { localStorage.filler = (localStorage.filler ?? '') + 'x'.repeat(step) } catch {}
        }; null""")

    def compare_with(self, name):
        self.run(f"""{{
          const choice = document.querySelector('.atlas select')
          choice.value = [...choice.options].find(it => it.text === {json.dumps("Against " + name)}).value
          choice.dispatchEvent(new Event('change', {{ bubbles: true }}))
        }}""")
        self.settle()

    def settle(self):
        self.run("new Promise(done => requestAnimationFrame(() => requestAnimationFrame(done)))")

    def resize(self, width, height):
        self.call("Emulation.setDeviceMetricsOverride", width=width, height=height, deviceScaleFactor=1, mobile=False)

    def click(self, label):
        controls = "[...document.querySelectorAll('button, summary, [role=tab]')]"
        self.run(f"{controls}.find(it => [it.textContent.trim(), it.ariaLabel].includes({json.dumps(label)})).click()")
        self.settle()

    def answer(self, suit="Spade"):
        """Answers the trial that's playing. A busy machine may stall one, which is then tried again."""
        buttons = "[...document.querySelectorAll('button')].map(it => it.textContent)"
        while self.until(f"""{buttons}.find(it => ["Try again", "I didn't see it"].includes(it))""") == "Try again":
            self.click("Try again")
        self.click(suit)
        self.click("I didn't see it")

    def play(self, suit="Spade"):
        if self.run("document.querySelector('.cue').textContent") == "See map":
            self.click("See map")
            self.click("On with the show")
        self.click(self.run("document.querySelector('.cue').textContent"))
        self.answer(suit)

    def alerts(self):
        return self.run("[...document.querySelectorAll('[role=alert]')].map(it => it.textContent).filter(Boolean)")

    def list_logbooks(self):
        self.run("document.querySelector('.current').click()")
        self.settle()
        return self.run("[...document.querySelectorAll('.entry')].map(it => it.textContent)")

    def saved_file(self):
        """The text of the open logbook's file. This leaves the logbooks listed."""
        self.run("{ const make = URL.createObjectURL; URL.createObjectURL = file => make(window.sent = file) }")
        self.list_logbooks()
        self.click("Save as a file")
        return self.run("sent.text()")

    def send_to_self(self, new_name):
        self.saved_file()
        self.run("""{
          const chosen = new DataTransfer(), field = document.querySelector('input[type=file]')
          chosen.items.add(new File([sent], 'sent.json'))
          field.files = chosen.files
          field.dispatchEvent(new Event('change', { bubbles: true }))
        }""")
        self.until("document.querySelector('dialog form') !== null")
        self.call("Input.insertText", text=new_name)
        self.click("Add")


class QuietFiles(http.server.SimpleHTTPRequestHandler):
    def log_message(self, *_):
        pass


def give_up(*_):
    raise TimeoutError("the script took over five minutes")


class Browser:
    """Chromium, which can be ended and started again on the same profile."""

    def __init__(self, profile, address):
        self.profile, self.address, self.process = profile, address, None

    def start(self):
        """Returns a tab that has the page open."""
        (its_input, commands), (replies, its_output) = os.pipe(), os.pipe()

        def plug_in():  # Chromium reads from descriptor 3, and writes to 4.
            for number, end in enumerate([fcntl.fcntl(end, fcntl.F_DUPFD, 5) for end in (its_input, its_output)], 3):
                os.dup2(end, number)

        program = os.environ.get("CHROME") or os.environ.get("CHROME_PATH") or shutil.which("chromium") or "google-chrome"
        flags = ["--headless", "--remote-debugging-pipe", "--disable-background-networking"]
        if os.environ.get("STET_NO_BROWSER_SANDBOX"):  # This follows the setting of Stet's page tests.
            flags.append("--no-sandbox")

        command = [program, *flags, f"--user-data-dir={self.profile}"]
        self.process = subprocess.Popen(
            command, preexec_fn=plug_in, close_fds=False, stderr=subprocess.DEVNULL, start_new_session=True
        )
        os.close(its_input)
        os.close(its_output)
        self.page = Page(os.fdopen(commands, "wb"), replies, self.address)
        self.page.call("Browser.setDownloadBehavior", behavior="deny")
        self.page.visit()
        return self.page

    def start_with(self, players):
        """Starts afresh, with these logbooks already on disk."""
        self.start().open_shelf(players)
        self.quit()
        return self.start()

    def quit(self):
        self.page.send("Browser.close")
        self.process.wait()

    def kill(self):
        """Ends all of its processes at once, so that none can finish a write."""
        if self.process and self.process.poll() is None:
            os.killpg(self.process.pid, signal.SIGKILL)
            self.process.wait()


@contextlib.contextmanager
def open_browser():
    signal.signal(signal.SIGALRM, give_up)
    signal.alarm(300)
    files = functools.partial(QuietFiles, directory=os.environ["SITE"])
    server = http.server.ThreadingHTTPServer(("127.0.0.1", 0), files)
    threading.Thread(target=server.serve_forever, daemon=True).start()
    with tempfile.TemporaryDirectory(ignore_cleanup_errors=True) as profile:
        browser = Browser(profile, f"http://127.0.0.1:{server.server_port}/")
        try:
            yield browser
        finally:
            browser.kill()
            server.shutdown()


@contextlib.contextmanager
def open_page():
    with open_browser() as browser:
        yield browser.start()
