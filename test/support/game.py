"""The game's moves in a real Chromium, for what Stet's page tests can't see."""
import contextlib
import json

from support.chromium import Window, open_browser
from support.samples import logbook

# Notes each piece of text that's painted on a canvas that isn't in the page.
SPY_ON_POSTERS = """if (!window.written) {
  const pen = CanvasRenderingContext2D.prototype, fillText = pen.fillText
  pen.fillText = function (text, x, y, room) {
    const size = this.measureText(text)
    const base = y + this.getTransform().f
    const top = base - size.actualBoundingBoxAscent, bottom = base + size.actualBoundingBoxDescent
    const line = { text, font: this.font, x, width: size.width, room, top, bottom, height: this.canvas.height }
    if (!this.canvas.isConnected) written.push(line)
    fillText.apply(this, arguments)
  }
}
window.written = []"""


class Page(Window):
    """A new window, with the show open."""

    def __init__(self, browser):
        super().__init__(browser)
        self.visit()

    def visit(self):
        self.go_to(self.browser.address)
        while not self.run("document.querySelector('.stage') !== null"):
            self.settle()

    def open_show(self, attempts):
        self.open_storage({"logbook": logbook(attempts)})

    def open_shelf(self, players):
        """Opens the first of these logbooks, which are given as names and their trials."""
        saved = {}
        for i, (name, attempts) in enumerate(players.items()):
            key = f"logbook/{i:09}-test" if i else "logbook"
            saved |= {key: logbook(attempts), f"{key}.name": name}
        self.open_storage(saved)

    def open_storage(self, saved):
        self.clear("indexeddb")
        self.run(f"localStorage.clear(); Object.assign(localStorage, {json.dumps(saved)}); null")
        self.visit()

    def fill_storage(self):
        self.run("""for (let step = 1 << 22; step; step >>= 1) {
          try { localStorage.filler = (localStorage.filler ?? '') + 'x'.repeat(step) } catch {}
        }; null""")

    def show_match(self):
        """Goes to Your map, and compares the open logbook with the first of the others."""
        self.click("Your map")
        self.run("""{
          const choice = document.querySelector('.atlas select')
          choice.selectedIndex = 1
          choice.dispatchEvent(new Event('change', { bubbles: true }))
        }""")
        self.settle()

    def open_match(self, players):
        self.open_shelf(players)
        self.show_match()

    def click(self, *labels):
        controls = "[...document.querySelectorAll('button, summary, [role=tab]')]"
        for label in labels:
            self.run(f"{controls}.find(it => [it.textContent.trim(), it.ariaLabel].includes({json.dumps(label)})).click()")
            self.settle()

    def answer(self, suit="Spade"):
        """Answers the trial that's playing. A busy machine may stall one, which is then tried again."""
        buttons = "[...document.querySelectorAll('button')].map(it => it.textContent)"
        while self.until(f"""{buttons}.find(it => ["Try again", "I didn't see it"].includes(it))""") == "Try again":
            self.click("Try again")
        self.click(suit, "I didn't see it")

    def play(self, suit="Spade"):
        if self.run("document.querySelector('.cue').textContent") == "See map":
            self.click("See map", "On with the show")
        self.click(self.run("document.querySelector('.cue').textContent"))
        self.answer(suit)

    def alerts(self):
        return self.run("[...document.querySelectorAll('[role=alert]')].map(it => it.textContent).filter(Boolean)")

    def list_logbooks(self):
        self.run("document.querySelector('.current').click()")
        self.settle()
        return self.run("[...document.querySelectorAll('.entry')].map(it => it.textContent)")

    def type(self, name):
        """Replaces what's in the dialog's field."""
        self.run("document.querySelector('dialog form input').select()")
        self.call("Input.insertText", text=name)

    def saved_file(self):
        """The text of the open logbook's file. This leaves the logbooks listed."""
        self.run("""{
          const make = URL.createObjectURL
          window.downloads = []
          URL.createObjectURL = file => (downloads.push(file), make(file))
        }""")
        self.list_logbooks()
        self.click("Save as a file")

        # A poster that was asked for earlier may be downloaded at any moment.
        texts = self.run("Promise.all(downloads.map(file => file.text()))")
        return [text for text in texts if text[1:4] != "PNG"][-1]

    def saved_poster(self):
        """Saves a poster, and returns each line of text on it, with its font and its place."""
        self.run(SPY_ON_POSTERS)
        while not (lines := self.run("written")):  # The button takes no press while it encodes the last poster.
            self.click("Save a poster")
        return lines

    def send_to_self(self, new_name):
        self.run(f"window.sent = {json.dumps(self.saved_file())}; null")
        self.run("""{
          const chosen = new DataTransfer(), field = document.querySelector('input[type=file]')
          chosen.items.add(new File([sent], 'sent.json'))
          field.files = chosen.files
          field.dispatchEvent(new Event('change', { bubbles: true }))
        }""")
        self.until("document.querySelector('dialog form') !== null")
        self.type(new_name)
        self.click("Add")


def restart_with(browser, players):
    """Starts the browser afresh, with these logbooks already on disk."""
    Page(browser).open_shelf(players)
    browser.quit()
    browser.start()
    return Page(browser)


@contextlib.contextmanager
def open_page():
    with open_browser() as browser:
        yield Page(browser)
