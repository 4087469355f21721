#!/usr/bin/env python3
"""A name reads in its own direction, and moves no word around it. Only the letters' places show that."""
import json

from support.page import SPOTS, attempts, open_page
from support.reading import open_match, read, read_poster, unspaced


def six_acts(rings):
    """Every spot has two one-card trials, which were caught on just the first few rings."""
    easy, hard = attempts("one_card", "alone", SPOTS, 8 * rings, 14) * 2, attempts("three_cards", "alone", SPOTS, 0, 14) * 2
    return easy[:16] + hard[:32] + easy[16:] + hard[32:]


def check_match(page, first, second, a, b):
    """`a` and `b` are the names' letters as they should be drawn."""
    open_match(page, {first: six_acts(2), second: six_acts(1)})
    headline = unspaced(f"{a} reaches further than {b}")
    text = unspaced(
        f"In the 24 regions that both have tested with one card, reach covers 54% of the floor for {a}, and 20% for {b}. "
        f"{a} did better in 8 regions, and {b} in 0."
    )
    for width in (320, 1366):
        page.resize(width, 800)
        assert read(page, ".atlas header > *") == [headline, text], read(page, ".atlas header > *")
        assert unspaced(f"{a}'s reach, for comparison") in read(page, ".legend li"), read(page, ".legend li")

    poster = read_poster(page)
    assert poster.startswith(unspaced(f"Plates at the Edge · {a}") + headline + text + a), poster
    assert json.loads(page.saved_file())["name"] == first


with open_page() as page:
    for first, second in (("דן", "רות"), ("علي", "مريم")):
        check_match(page, first, second, first[::-1], second[::-1])
    for ending in ("\u202e", "\u2069\u202e"):
        check_match(page, "Ann" + ending, "Ben", "Ann", "Ben")
