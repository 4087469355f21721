#!/usr/bin/env python3
"""The page fits a narrow window when the browser's default font is larger, and its text grows."""
from support.page import SPOTS, attempts, open_page

FAULTS = """(() => {
  const root = document.documentElement, faults = []
  for (const part of [root, ...document.querySelectorAll('[role=tablist], dialog')]) {
    const extra = part.scrollWidth - part.clientWidth
    if (extra > 0) faults.push(`${part.role ?? part.localName} scrolls sideways by ${extra}`)
  }

  for (const part of document.querySelectorAll('button, select, .stage, .floating-panel:popover-open')) {
    const { left, right } = part.getBoundingClientRect()
    if (left < 0 || right > root.clientWidth) faults.push(`${part.ariaLabel ?? part.textContent} is from ${left} to ${right}`)
  }

  return faults
})()"""

WIDE, WIDER = "M" * 20, "W" * 20
PLAYERS = {WIDER: attempts("one_card", "alone", SPOTS, 6), WIDE: attempts("one_card", "alone", SPOTS[:6], 2)}


def set_font(page, size):
    page.call("Page.setFontSizes", fontSizes={"standard": size})


def open_match(page):
    page.click("Your map")
    page.compare_with(WIDE)
    page.click("Every region, in numbers")


with open_page() as page:
    for font in (20, 24):
        for width in (320, 390):
            set_font(page, font)
            page.resize(width, 664)
            page.open_shelf(PLAYERS)
            assert page.run("document.documentElement.clientWidth") < width, "these scrollbars take up no room"
            faults = page.run(FAULTS)
            page.play()
            assert page.run("document.querySelector('h3[data-outcome]') !== null")
            faults += page.run(FAULTS)
            open_match(page)
            faults += page.run(FAULTS)
            assert not faults, (font, width, faults)
