#!/usr/bin/env python3
"""Each poster says what its page says, in lines that are whole, unsqueezed and apart."""
from support.game import open_page
from support.samples import SPOTS, acts, attempts


def check_poster(page, crowding, headline):
    page.click(crowding)
    shown = page.run("[...document.querySelectorAll('.atlas header > *')].map(it => it.textContent)")
    assert shown[0] == headline, shown

    written = page.saved_poster()
    for line in written:
        assert line["width"] <= line["room"], f"squeezed: {line}"
        assert 20 < line["x"] - line["width"] / 2 and line["x"] + line["width"] / 2 < 1780, f"cut off: {line}"
        assert line["bottom"] < line["height"] - 20, f"cut off: {line}"

    # The maps begin 1000 pixels from the foot.
    maps_top = written[0]["height"] - 1000
    heading = [line for line in written if line["top"] < maps_top]
    assert heading[0]["text"] == "Plates at the Edge · " + page.run("document.querySelector('.current').textContent")
    parts = [[line["text"] for line in heading[1:] if ("bold" in line["font"]) == is_bold] for is_bold in (True, False)]
    assert [" ".join(lines) for lines in parts] == shown, heading
    for line, next_top in zip(heading, [line["top"] for line in heading[1:]] + [maps_top]):
        assert line["bottom"] < next_top, f"overlapping: {line}"

    left, left_count, right, right_count, key = written[len(heading):]
    captions = page.run("[...document.querySelectorAll('figcaption > *')].map(it => it.textContent)")
    assert [line["text"] for line in (left, left_count, right, right_count)] == captions, written
    assert left["x"] + left["width"] / 2 < right["x"] - right["width"] / 2, f"overlapping: {left}"
    return key["text"]


with open_page() as page:
    six = SPOTS[:6]
    page.open_show(
        attempts("one_card", "alone", six, 6)
        + attempts("one_card", "packed", six, 2)
        + attempts("three_cards", "alone", six, 2)
        + attempts("three_cards", "packed", six, 6)
    )
    page.click("Your map")
    check_poster(page, "Alone", "The hard trick shrinks your reach")
    check_poster(page, "Packed", "You reach further with the hard trick")

    # This has the longest text, with the caution and the advice to play on.
    check_poster(page, "All", "No clear difference in reach so far")

    ann = attempts("one_card", "alone", SPOTS, 6, tilt=14)
    ben = attempts("one_card", "alone", six, 2, tilt=14)
    for players in ({"Ann": ann, "Ben": ben}, {"Ben": ben, "Ann": ann}):
        page.open_match(players)
        key = check_poster(page, "All", "Ann reaches further than Ben")
        assert key.endswith("Trick: one card. Wobbles: 14° and 14°. Crowding: all kinds."), key
        check_poster(page, "Packed", "Too early to compare")
        page.click("Three cards")
        check_poster(page, "All", "Too early to compare")

    page.open_match({"Ann": ann, "Ben": attempts("one_card", "alone", six, 2, tilt=10)})
    for trick in ("One card", "Three cards"):
        page.click(trick)
        for crowding in ("All", "Alone", "Flanked", "Packed"):
            key = check_poster(page, crowding, "Different wobbles can't be compared")
            assert "14° and 10°" in key and "yellow" not in key, key

    # Ben has just been added, and is tuning his own wobble.
    page.open_shelf({"Ann": acts(6, tilt=14)})
    page.click("Logbook: Ann", "Add a logbook")
    page.type("Ben")
    page.click("Add", "Logbook: Ben", "Open Ann")
    page.show_match()
    key = check_poster(page, "All", "Too early to compare")
    assert key.endswith("Trick: one card. Wobbles: 14° and in rehearsal. Crowding: all kinds."), key

    # Few characters are wider than the three-em dash.
    for first, second in (("W" * 20, "M" * 20), ("\u2e3b" * 20, "\u2e3b" * 19)):
        page.open_match({first: ann, second: ben})
        check_poster(page, "All", f"{first} reaches further than {second}")
        page.open_match({first: ann, second: attempts("one_card", "alone", six, 3, tilt=14)})
        check_poster(page, "All", "No clear difference in reach so far")
