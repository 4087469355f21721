#!/usr/bin/env python3
"""A name reads in its own direction, and moves no word around it. Only the letters' places show that."""
import json
import random
import re

from support.game import open_page
from support.reading import read, read_alone, read_poster, unspaced
from support.samples import SPOTS, attempts


def six_acts(rings):
    """Every spot has two one-card trials, which were caught on just the first few rings."""
    easy, hard = attempts("one_card", "alone", SPOTS, 8 * rings, 14) * 2, attempts("three_cards", "alone", SPOTS, 0, 14) * 2
    return easy[:16] + hard[:32] + easy[16:] + hard[32:]


def check_match(page, first, second, a, b):
    """`a` and `b` are the names' letters as they should be drawn."""
    page.open_match({first: six_acts(2), second: six_acts(1)})
    headline = unspaced(f"{a} reaches further than {b}")
    text = unspaced(
        f"In the 24 regions that both have tested with one card, reach covers 54% of the floor for {a}, and 20% for {b}. "
        f"{a} did better in 8 regions, and {b} in 0."
    )
    for width in (320, 1366):
        page.resize(width, 800)
        assert read(page, ".atlas header > *") == [headline, text], read(page, ".atlas header > *")
        assert unspaced(f"{a}'s reach, for comparison") in read(page, ".legend li"), read(page, ".legend li")

    poster = read_poster(page)
    assert poster.startswith(unspaced(f"Plates at the Edge · {a}") + headline + text + a), poster
    assert json.loads(page.saved_file())["name"] == first


def read_everything(page, first, second):
    """All that the page says in a match, on its poster, and in each dialog and warning that has a name."""
    page.open_match({first: six_acts(2), second: six_acts(1)})
    page.run("document.head.appendChild(document.createElement('style')).textContent = '* { white-space: nowrap !important }'")
    page.click("Every region, in numbers")
    seen = read(page, ".atlas *") + [read_poster(page)]
    for selector in (".current", ".entry + button", "dialog footer button", ".entry + * + button", "dialog.confirm button", ".actions button"):
        page.run(f"document.querySelector({json.dumps(selector)}).click()")
        page.settle()
        seen += read(page, "dialog *")
    page.click("Cancel", "Close", "Start over")
    seen += read(page, "dialog *")
    page.run("localStorage['logbook/000000001-test'] = '?'; null")
    page.visit()
    return seen + read(page, "[role=alert]")


# Each of Unicode's controls of direction and ends of a paragraph, and a letter, digit or sign of each direction.
CONTROLS = "\u202a\u202b\u202c\u202d\u202e\u2066\u2067\u2068\u2069"
BREAKS = "\n\r\t\x1c\x1d\x1e\x1f\x85\u2028\u2029"
OTHERS = ["a", "Z", "é", "7", "דן", "ר", "علي", "\u0663", "\u06f4", "\u07ca", "\ufb21", "\U00010900", "\U0001e900", "\u200e", "\u200f", "\u061c", " ", "!", "(", "%"]


def draw_names(lots):
    """Names that have each of the controls and breaks between them."""
    for odd in lots.sample(CONTROLS + BREAKS + " ", 20):
        name = "".join([lots.choice(OTHERS[:13]), *lots.choices(OTHERS, k=2), odd, *lots.choices(OTHERS + [*CONTROLS], k=4)])
        yield name.strip()


def check_drawn_names(page):
    page.resize(1366, 800)
    usual = read_everything(page, "FIRST", "SECOND")
    names = list(draw_names(random.Random(1)))
    for first, second in zip(names[::2], names[1::2]):
        seen = read_everything(page, first, second)
        plain = (re.sub(f"[{BREAKS}]", " ", re.sub(f"[{CONTROLS}]", "", name)) for name in (first, second))
        a, b = (read_alone(page, name, "auto") for name in plain)
        wanted = [text.replace("FIRST", a).replace("SECOND", b) for text in usual]
        assert seen == wanted, ascii((first, second, [pair for pair in zip(seen, wanted) if pair[0] != pair[1]]))


def check_poster_lines(page):
    """Wherever a line of the poster ends, it isn't inside a name."""
    for words in range(2, 11, 2):
        first, second = " ".join("אבגדהוזחטי"[:words]) + "!", " ".join("כלמנסעפצקר") + "!"
        page.open_match({first: six_acts(2), second: six_acts(1)})
        poster = read_poster(page)
        assert [poster.count(unspaced(name)[::-1]) for name in (first, second)] == [5, 4], poster


with open_page() as page:
    check_poster_lines(page)
    check_drawn_names(page)
    for first, second in (("דן", "רות"), ("علي", "مريم")):
        check_match(page, first, second, first[::-1], second[::-1])
    for ending in ("\u202e", "\u2069\u202e"):
        check_match(page, "Ann" + ending, "Ben", "Ann", "Ben")
