"""Looks for what doesn't fit the window's width."""
from support.samples import SPOTS, attempts

# The widest names that a player is likely to give. The first of these logbooks wins their match.
WIDE, WIDER = "M" * 20, "W" * 20
WIDE_PLAYERS = {WIDER: attempts("one_card", "alone", SPOTS, 6), WIDE: attempts("one_card", "alone", SPOTS[:6], 2)}

SIDEWAYS_FAULTS = """(() => {
  const root = document.documentElement, faults = []
  for (const part of [root, ...document.querySelectorAll('[role=tablist], dialog')]) {
    const extra = part.scrollWidth - part.clientWidth
    if (extra > 0) faults.push(`${part.role ?? part.localName} scrolls sideways by ${extra}`)
  }

  for (const part of document.querySelectorAll('button, select, .stage, .floating-panel:popover-open')) {
    const { left, right } = part.getBoundingClientRect()
    if (left < 0 || right > root.clientWidth) faults.push(`${part.ariaLabel ?? part.textContent} is from ${left} to ${right}`)
  }

  return faults
})()"""


def sideways_faults(page):
    """Whatever scrolls sideways, and each control, panel or stage that leaves the window."""
    return page.run(SIDEWAYS_FAULTS)


def expect_scrollbar(page):
    assert page.run("document.documentElement.clientWidth < innerWidth"), "these scrollbars take up no room"


def expect_no_faults(faults):
    assert not faults, "\n".join([f"{len(faults)} faults:", *faults])
