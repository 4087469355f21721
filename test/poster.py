#!/usr/bin/env python3
"""Each poster says what its page says, in lines that are whole, unsqueezed and apart."""
from support.game import open_page
from support.samples import SPOTS, attempts

# Notes each piece of text that's painted on a canvas that isn't in the page.
LISTEN = """{
  const pen = CanvasRenderingContext2D.prototype, fillText = pen.fillText
  pen.fillText = function (text, x, y, room) {
    const size = this.measureText(text)
    const base = y + this.getTransform().f
    const top = base - size.actualBoundingBoxAscent, bottom = base + size.actualBoundingBoxDescent
    const line = { text, font: this.font, x, width: size.width, room, top, bottom, height: this.canvas.height }
    if (!this.canvas.isConnected) written.push(line)
    fillText.apply(this, arguments)
  }
}"""


def check_poster(page, crowding, headline):
    page.click(crowding)
    shown = page.run("[...document.querySelectorAll('.atlas header > *')].map(it => it.textContent)")
    assert shown[0] == headline, shown

    page.run("written = []")
    while not (written := page.run("written")):  # The button takes no press while it encodes the last poster.
        page.click("Save a poster")
    for line in written:
        assert line["width"] <= line["room"], f"squeezed: {line}"
        assert 20 < line["x"] - line["width"] / 2 and line["x"] + line["width"] / 2 < 1780, f"cut off: {line}"
        assert line["bottom"] < line["height"] - 20, f"cut off: {line}"

    # The maps begin 1000 pixels from the foot.
    maps_top = written[0]["height"] - 1000
    heading = [line for line in written if line["top"] < maps_top]
    assert heading[0]["text"] == "Plates at the Edge · " + page.run("document.querySelector('.current').textContent")
    parts = [[line["text"] for line in heading[1:] if ("bold" in line["font"]) == is_bold] for is_bold in (True, False)]
    assert [" ".join(lines) for lines in parts] == shown, heading
    for line, next_top in zip(heading, [line["top"] for line in heading[1:]] + [maps_top]):
        assert line["bottom"] < next_top, f"overlapping: {line}"

    left, left_count, right, right_count, key = written[len(heading):]
    captions = page.run("[...document.querySelectorAll('figcaption > *')].map(it => it.textContent)")
    assert [line["text"] for line in (left, left_count, right, right_count)] == captions, written
    assert left["x"] + left["width"] / 2 < right["x"] - right["width"] / 2, f"overlapping: {left}"
    return key["text"]


def open_match(page, players):
    page.open_shelf(players)
    page.run(LISTEN)
    page.click("Your map")
    page.compare_with(list(players)[1])


with open_page() as page:
    six = SPOTS[:6]
    page.open_show(
        attempts("one_card", "alone", six, 6)
        + attempts("one_card", "packed", six, 2)
        + attempts("three_cards", "alone", six, 2)
        + attempts("three_cards", "packed", six, 6)
    )
    page.run(LISTEN)
    page.click("Your map")
    check_poster(page, "Alone", "The hard trick shrinks your reach")
    check_poster(page, "Packed", "You reach further with the hard trick")

    # This has the longest text, with the caution and the advice to play on.
    check_poster(page, "All", "No clear difference in reach so far")

    ann = attempts("one_card", "alone", SPOTS, 6, tilt=14)
    ben = attempts("one_card", "alone", six, 2, tilt=14)
    for players in ({"Ann": ann, "Ben": ben}, {"Ben": ben, "Ann": ann}):
        open_match(page, players)
        key = check_poster(page, "All", "Ann reaches further than Ben")
        assert key.endswith("Trick: one card. Wobbles: 14° and 14°. Crowding: all kinds."), key
        check_poster(page, "Packed", "Too early to compare")
        page.click("Three cards")
        check_poster(page, "All", "Too early to compare")

    open_match(page, {"Ann": ann, "Ben": attempts("one_card", "alone", six, 2, tilt=10)})
    for trick in ("One card", "Three cards"):
        page.click(trick)
        for crowding in ("All", "Alone", "Flanked", "Packed"):
            key = check_poster(page, crowding, "Different wobbles can't be compared")
            assert "14° and 10°" in key and "yellow" not in key, key

    # Few characters are wider than the three-em dash.
    for first, second in (("W" * 20, "M" * 20), ("\u2e3b" * 20, "\u2e3b" * 19)):
        open_match(page, {first: ann, second: ben})
        check_poster(page, "All", f"{first} reaches further than {second}")
        open_match(page, {first: ann, second: attempts("one_card", "alone", six, 3, tilt=14)})
        check_poster(page, "All", "No clear difference in reach so far")
