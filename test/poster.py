#!/usr/bin/env python3
"""Each poster says what its page says, in lines that are whole, unsqueezed and apart."""
from support.page import SPOTS, attempts, open_page

# Notes each piece of text that's painted on a canvas that isn't in the page.
LISTEN = """{
  const pen = CanvasRenderingContext2D.prototype, fillText = pen.fillText
  pen.fillText = function (text, x, y, room) {
    const size = this.measureText(text)
    const top = y - size.actualBoundingBoxAscent, bottom = y + size.actualBoundingBoxDescent
    if (!this.canvas.isConnected) written.push({ text, width: size.width, room, top, bottom })
    fillText.apply(this, arguments)
  }
}"""


def check_poster(page, crowding, headline):
    page.click(crowding)
    shown = page.run("[...document.querySelectorAll('.atlas header > *')].map(it => it.textContent)")
    assert shown[0] == headline, shown

    page.run("written = []")
    page.click("Save a poster")
    written = page.run("written")
    for line in written:
        assert line["width"] <= line["room"], f"squeezed: {line}"

    # The maps begin 260 pixels down.
    heading = [line for line in written if line["top"] < 260]
    assert [heading[1]["text"], " ".join(line["text"] for line in heading[2:])] == shown, heading
    for line, next_top in zip(heading, [line["top"] for line in heading[1:]] + [260]):
        assert line["bottom"] < next_top, f"overlapping: {line}"


with open_page() as page:
    six = SPOTS[:6]
    page.open_show(
        attempts("one_card", "alone", six, 6)
        + attempts("one_card", "packed", six, 2)
        + attempts("three_cards", "alone", six, 2)
        + attempts("three_cards", "packed", six, 6)
    )
    page.run(LISTEN)
    page.click("Your map")
    check_poster(page, "Alone", "The hard trick shrinks your reach")
    check_poster(page, "Packed", "You reach further with the hard trick")

    # This has the longest text, with the caution and the advice to play on.
    check_poster(page, "All", "No clear difference in reach so far")
