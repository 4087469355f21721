#!/usr/bin/env python3
"""Reading a long logbook can stall a flash, so another tab's save of it waits for the trial's questions."""
import json

from support.game import open_page
from support.samples import acts, logbook

with open_page() as page:
    page.resize(1280, 800)
    page.open_shelf({"Ann": acts(1), "Ben": acts(1200)})
    page.run(f"window.longer = {json.dumps(logbook(acts(1201)))}; null")
    page.click("Begin")

    # The page hears a frame's write as another tab's.
    page.run("""{
      const get = Storage.prototype.getItem, key = 'logbook/000000001-test'
      window.reads = []
      Storage.prototype.getItem = function (name) {
        if (name === key) reads.push(document.querySelector('.stage.playing') ? 'playing' : 'still')
        return get.call(this, name)
      }
      document.head.appendChild(document.createElement('iframe')).contentWindow.localStorage[key] = longer
      null
    }""")
    assert page.until("reads[0]") == "still", "Ben's logbook was read while Ann's trial played"
    page.answer()
    listed = page.list_logbooks()
    assert listed == ["Ann 17 trials, at 36°", "Ben 19,216 trials, at 36°"], listed
