#!/usr/bin/env python3
"""Three minutes of play on 8,000 trials, ended by a kill, and then by a normal quit.

    stet build && SITE=site/tmp/site slow/long_session.py
"""
import json
import pathlib
import sys
import time

sys.path.insert(0, str(pathlib.Path(__file__).parent.parent / "test"))
from support.chromium import open_browser
from support.game import Page, restart_with
from support.samples import acts

SUITS = ["Spade", "Heart", "Club", "Diamond", "Club"]

for ending, least in (("kill", 22), ("quit", 36)):
    with open_browser() as browser:
        before, named = acts(500, tilt=14), [SUITS[i % 5] for i in range(36)]
        page = restart_with(browser, {"Ann": before})
        began = time.monotonic()
        for i, suit in enumerate(named):
            time.sleep(max(0, began + 5 * i - time.monotonic()))
            page.play(suit)

        getattr(browser, ending)()
        browser.start()
        kept = json.loads(Page(browser).saved_file())["attempts"]
        added = [it["suit"].title() for it in kept[8000:]]
        print(f"After a {ending}, {len(added)} of the 36 are kept.")
        assert kept[:8000] == before and len(added) >= least and added == named[:len(added)]
