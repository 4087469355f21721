#!/usr/bin/env python3
"""The backups in a real IndexedDB. killed_browser.py has the crashes that they're for."""
import time

from support.chromium import run_scenarios
from support.game import Page
from support.samples import acts

NOT_BACKED_UP = "The latest changes to Ann couldn't be backed up, so a crash could lose them. Save as a file keeps these trials."


def open_with_no_room_for_backups(browser):
    """Local storage still has room."""
    page = Page(browser)
    page.call("Storage.overrideQuotaForOrigin", origin=browser.address, quotaSize=1)
    return page


def play_and_expect(page, alerts):
    """A backup fails some time after its trial, and so may its warning come."""
    page.play()
    page.until(f"document.querySelectorAll('.narration [role=alert]').length >= {len(alerts)}")
    time.sleep(1)
    assert page.alerts() == alerts, page.alerts()


def only_a_long_logbook_depends_on_its_backup(browser):
    page = open_with_no_room_for_backups(browser)
    for count, alerts in ((1, []), (64, [NOT_BACKED_UP])):
        page.open_shelf({"Ann": acts(count)})
        play_and_expect(page, alerts)


def the_warning_begins_at_500_trials_in_the_browser(browser):
    page = open_with_no_room_for_backups(browser)
    page.open_shelf({"Ann": acts(1, tilt=14), "Ben": acts(31, tilt=14)[:482]})
    play_and_expect(page, [])
    play_and_expect(page, [NOT_BACKED_UP])


def the_show_goes_on_without_indexeddb(browser):
    page = Page(browser)
    page.call(
        "Page.addScriptToEvaluateOnNewDocument",
        source="Object.defineProperty(window, 'indexedDB', { get() { throw new DOMException('Refused', 'SecurityError') } })",
    )
    page.open_shelf({"Ann": acts(1, tilt=14)})
    play_and_expect(page, [])
    page.visit()
    assert page.list_logbooks() == ["Ann 17 trials, at 14°"]


def leave_and_clear(page, kind):
    page.go_to("about:blank")
    page.clear(kind)
    page.visit()


def logbooks_outlast_local_storage_but_not_all_of_the_sites_data(browser):
    page = Page(browser)
    page.open_shelf({"Ann": acts(1, tilt=14), "Ben": acts(2, tilt=14), "Cy": acts(3, tilt=14)})
    for name in ("Ann", "Ben", "Cy"):
        page.list_logbooks()
        page.click(f"Open {name}")
        page.play()
    page.click("Logbook: Cy", "Delete Ben", "Delete", "Rename Cy")
    page.type("Di")
    page.click("Rename")
    time.sleep(3)  # Nothing on the page shows when the last backup has been written.

    leave_and_clear(page, "local_storage")
    assert page.alerts() == [], page.alerts()
    assert page.list_logbooks() == ["Ann 17 trials, at 14°", "Di 49 trials, at 14°"]
    leave_and_clear(page, "all")
    assert page.list_logbooks() == ["Player 1 0 trials, and 0 of 8 in rehearsal"]


run_scenarios(
    only_a_long_logbook_depends_on_its_backup,
    the_warning_begins_at_500_trials_in_the_browser,
    the_show_goes_on_without_indexeddb,
    logbooks_outlast_local_storage_but_not_all_of_the_sites_data,
)
