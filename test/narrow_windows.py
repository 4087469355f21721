#!/usr/bin/env python3
"""The page fits beside a scrollbar that takes up room. Stet's page tests hide their scrollbars."""
from support.page import SPOTS, attempts, open_page

MEASURE = """(() => {
  const root = document.documentElement, stage = document.querySelector('.stage')?.getBoundingClientRect()
  return { room: root.clientWidth, needed: root.scrollWidth, left: stage?.left, right: stage?.right }
})()"""

with open_page() as page:
    page.open_show(attempts("one_card", "alone", SPOTS, 16) + attempts("three_cards", "alone", SPOTS, 8))
    page.resize(390, 800)
    found = page.run(MEASURE)
    assert found["room"] < 390, "this Chromium's scrollbars take up no room"
    assert 0 <= found["left"] and found["right"] <= found["room"] == found["needed"], found
