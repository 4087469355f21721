#!/usr/bin/env python3
"""The longest logbook that storage holds, against a real quota, which page tests don't have."""
import json
import time

from support.game import open_page
from support.samples import acts, logbook

SAVED = "JSON.stringify(Object.entries(localStorage).sort())"

with open_page() as page:
    page.resize(1280, 800)

    # There's no room for a second copy of this, so it has to open where it is.
    page.open_show(acts(1200))
    page.click("Begin")
    page.answer()
    assert page.run("JSON.parse(localStorage.logbook).attempts.length") == 19_201

    before = page.run(SAVED)
    page.send_to_self("Ann")
    assert page.alerts() == ["This browser's storage has no room for it."], page.alerts()
    assert page.run(SAVED) == before, "the refusal changed what's saved"

    # Two of these just fit.
    page.open_show(acts(600))
    page.send_to_self("Ann")
    page.visit()
    page.show_match()
    assert "Ann did better in 0 regions, and Player 1 in 0." in page.run("document.querySelector('.atlas header').textContent")

    # Reading a long logbook can stall a flash, so another tab's save of it has to wait.
    page.open_shelf({"Ann": acts(1), "Ben": acts(1200)})
    page.run(f"window.longer = {json.dumps(logbook(acts(1201)))}; null")
    page.click("Begin")
    page.run("""{
      const get = Storage.prototype.getItem, key = 'logbook/000000001-test'
      window.reads = []
      Storage.prototype.getItem = function (name) {
        if (name === key) reads.push(document.querySelector('.stage.playing') ? 'playing' : 'still')
        return get.call(this, name)
      }
      document.head.appendChild(document.createElement('iframe')).contentWindow.localStorage[key] = longer
      null
    }""")
    assert page.until("reads[0]") == "still", "Ben's logbook was read while Ann's trial played"
    page.answer()
    page.click("Logbook: Ann")
    listed = page.run("[...document.querySelectorAll('.entry small')].map(it => it.textContent)")
    assert listed == ["17 trials, at 36°", "19,216 trials, at 36°"], listed

    # Local storage has room, and the backups don't. Only a long logbook depends on them.
    page.call("Storage.overrideQuotaForOrigin", origin=page.browser.address, quotaSize=1)
    for count, alerts in (
        (1, []),
        (64, ["The latest changes to Ann couldn't be backed up, so a crash could lose them. Save as a file keeps these trials."]),
    ):
        page.open_shelf({"Ann": acts(count)})
        page.play()
        page.until(f"document.querySelectorAll('.narration [role=alert]').length >= {len(alerts)}")
        time.sleep(1)
        assert page.alerts() == alerts, page.alerts()
