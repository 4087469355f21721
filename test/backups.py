#!/usr/bin/env python3
"""The backups in a real IndexedDB. killed_browser.py has the crashes that they're for."""
import time

from support.chromium import run_scenarios
from support.game import Page
from support.samples import acts

NOT_BACKED_UP = "The latest changes to Ann couldn't be backed up, so a crash could lose them. Save as a file keeps these trials."


def open_with_no_room_for_backups(browser):
    """Local storage still has room."""
    page = Page(browser)
    page.call("Storage.overrideQuotaForOrigin", origin=browser.address, quotaSize=1)
    return page


def play_and_expect(page, alerts):
    """A backup fails some time after its trial, and so may its warning come."""
    page.play()
    page.until(f"document.querySelectorAll('.narration [role=alert]').length >= {len(alerts)}")
    time.sleep(1)
    assert page.alerts() == alerts, page.alerts()


def only_a_long_logbook_depends_on_its_backup(browser):
    page = open_with_no_room_for_backups(browser)
    for count, alerts in ((1, []), (64, [NOT_BACKED_UP])):
        page.open_shelf({"Ann": acts(count)})
        play_and_expect(page, alerts)


run_scenarios(only_a_long_logbook_depends_on_its_backup)
