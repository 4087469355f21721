#!/usr/bin/env python3
"""The page fits beside a scrollbar that takes up room. Stet's page tests hide their scrollbars."""
from support.fit import WIDE, WIDE_PLAYERS, WIDER, expect_no_faults, expect_scrollbar, sideways_faults
from support.game import open_page
from support.samples import SPOTS, attempts

# Widths from 320 up, with the pixels on both sides of each change of layout.
WIDTHS = sorted({*range(320, 1000, 20), 321, 335, 390, 481, 641, 801, 896, 897, 1024, 1280, 1920})
HEIGHTS = [300, 400, 640, 800, 1300]

STAGE_FAULTS = """(() => {
  const stage = document.querySelector('.stage')?.getBoundingClientRect(), faults = []
  if (!stage) return faults
  if (innerHeight >= 640 && stage.bottom + scrollY > document.documentElement.clientHeight) faults.push('the stage is too tall')
  if (stage.width < 256 || Math.abs(stage.width - stage.height) > 0.1) faults.push('the stage is squashed')
  return faults
})()"""

STAGE_SIZE = "document.querySelector('.stage').clientWidth"


def faults_now(page):
    return sideways_faults(page) + page.run(STAGE_FAULTS)


def faults_of(page, screen):
    for height in HEIGHTS:
        for width in WIDTHS:
            page.resize(width, height)
            for fault in faults_now(page):
                yield f"{screen}, in {width} by {height}: {fault}"


def faults_of_wobble(page, screen):
    page.resize(320, 640)
    page.click("Wobble")
    assert page.run("document.querySelector('.floating-panel:popover-open') !== null")
    faults = [f"{screen}: {fault}" for fault in faults_now(page)]
    page.visit()
    return faults


with open_page() as page:
    page.resize(390, 800)
    expect_scrollbar(page)
    faults = list(faults_of(page, "The rehearsal"))
    faults += faults_of_wobble(page, "The sizes of wobble")

    # The playbill gets shorter as a trial begins, which may take away the need to scroll.
    for height in range(700, 1000, 30):
        page.resize(390, height)
        page.visit()
        size = page.run(STAGE_SIZE)
        page.click("Begin")
        if page.run(STAGE_SIZE) != size:
            faults.append(f"In 390 by {height}, the stage changes size as a trial begins")

    # This stops in an act with three cards, whose title is the longer one.
    page.open_show(attempts("one_card", "alone", SPOTS[:16], 16) + attempts("three_cards", "alone", SPOTS, 8))
    faults += faults_of(page, "The show")

    page.click("Your map", "Every region, in numbers")
    faults += faults_of(page, "The map")

    page.open_shelf(WIDE_PLAYERS)
    faults += faults_of(page, "The show, with a long name")
    faults += faults_of_wobble(page, "Why the wobble is fixed")
    page.show_match()
    page.click("Every region, in numbers")
    assert page.run("document.querySelector('h2').textContent") == f"{WIDER} reaches further than {WIDE}"
    faults += faults_of(page, "A match")

    # Each of these presses opens another dialog.
    for label in (f"Logbook: {WIDER}", "Add a logbook", "Cancel", f"Delete {WIDE}"):
        page.click(label)
        page.resize(320, 640)
        faults += [f"After {label}: {fault}" for fault in faults_now(page)]

    expect_no_faults(faults)
