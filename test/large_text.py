#!/usr/bin/env python3
"""The page fits a narrow window when the browser's default font is larger, and its text grows."""
import random

from support.fit import WIDE, WIDE_PLAYERS, WIDER, expect_no_faults, expect_scrollbar, sideways_faults
from support.game import open_page

# The size of each piece of text, leaving out what's on the stage, which goes by the ring's size.
TEXT_SIZES = """[...document.querySelectorAll('.tent *:not(.stage *)')]
  .filter(it => [...it.childNodes].some(node => node.nodeType === Node.TEXT_NODE && node.data.trim()))
  .map(it => [it.textContent, parseFloat(getComputedStyle(it).fontSize)])"""


def set_font(page, size):
    page.call("Page.setFontSizes", fontSizes={"standard": size})


def windows(font, lots):
    """The narrowest, those just past each change of layout, and a few others, both tall and wide."""
    widths = [320, 20 * font, 30 * font + 1, 56 * font + 1, *(lots.randrange(321, 36 * font) for _ in range(3))]
    return [(width, height) for width in widths for height in (300, 1400)]


def faults_of(page, screen, lots):
    was = None
    for font in range(16, 25):
        set_font(page, font)
        for width, height in reversed(windows(font, lots)):
            page.resize(width, height)
            yield from (f"{screen}, with a font of {font}, in {width} by {height}: {it}" for it in sideways_faults(page))

        sizes = page.run(TEXT_SIZES)
        yield from (f"{screen}: {text} doesn't grow at {font}" for (text, now), (_, before) in zip(sizes, was or []) if now <= before)
        was = sizes


def faults_of_dialogs(page, labels):
    page.resize(320, 664)
    for label in labels:
        page.click(label)
        yield from (f"After {label}: {fault}" for fault in sideways_faults(page))


with open_page() as page:
    lots = random.Random(1)
    faults = list(faults_of(page, "The rehearsal", lots))
    faults += faults_of_dialogs(page, ["Wobble", "14°", "How it works", "Close"])
    page.open_shelf(WIDE_PLAYERS)
    faults += faults_of(page, "The show", lots)
    faults += faults_of_dialogs(page, ["Wobble"])
    page.visit()
    page.show_match()
    page.click("Every region, in numbers")
    faults += faults_of(page, "A match", lots)
    faults += faults_of_dialogs(page, ["Start over", "Cancel", f"Logbook: {WIDER}", "Add a logbook", "Cancel", f"Delete {WIDE}"])
    expect_no_faults(faults)

    for font in (20, 24):
        for width in (320, 390):
            set_font(page, font)
            page.resize(width, 664)
            page.open_shelf(WIDE_PLAYERS)
            expect_scrollbar(page)
            faults = sideways_faults(page)
            page.play()
            assert page.run("document.querySelector('h3[data-outcome]') !== null")
            faults += sideways_faults(page)
            page.show_match()
            page.click("Every region, in numbers")
            faults += sideways_faults(page)
            assert not faults, (font, width, faults)
