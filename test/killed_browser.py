#!/usr/bin/env python3
"""A browser that's killed keeps the trials of a long logbook. slow/long_session.py plays for minutes."""
import time

from support.chromium import run_scenarios
from support.game import Page, restart_with
from support.samples import acts


def let_it_write():
    """Chromium writes local storage to disk five seconds after its first change. If that's a long
    write, it then holds the next one back for many minutes."""
    time.sleep(6)


def play_and_kill(browser, page):
    for _ in range(2):
        page.play()
    time.sleep(3)
    browser.kill()
    browser.start()
    return Page(browser)


def the_longest_logbook_keeps_its_trials(browser):
    """There's no room for a second copy of this in local storage."""
    page = restart_with(browser, {"Ann": acts(1200, tilt=14)})
    page.play()
    let_it_write()
    listed = play_and_kill(browser, page).list_logbooks()
    assert listed == ["Ann 19,203 trials, at 14°"], listed


def a_logbook_added_after_a_long_write_is_kept(browser):
    """Opening a file is a long write too, and it holds back a logbook that's added after it."""
    page = restart_with(browser, {"Ann": acts(500, tilt=14)})
    page.send_to_self("Ben")
    let_it_write()
    page.list_logbooks()
    page.click("Add a logbook")
    page.type("Cy")
    page.click("Add")
    listed = play_and_kill(browser, page).list_logbooks()
    assert listed == ["Ann 8,000 trials, at 14°", "Ben 8,000 trials, at 14°", "Cy 0 trials, and 2 of 8 in rehearsal"], listed


def a_wipe_is_put_back_before_the_trials_that_it_made_room_for(browser):
    """Ann's trials fit only once Ben's have gone, so the crash has to be undone in that order."""
    page = restart_with(browser, {"Ann": acts(1, tilt=14), "Ben": acts(500, tilt=14)})
    page.play()
    page.list_logbooks()
    page.click("Open Ben")
    page.play()
    page.fill_storage()
    let_it_write()
    page.click("Your map", "Start over", "Wipe the maps", "Logbook: Ben", "Open Ann")
    listed = play_and_kill(browser, page).list_logbooks()
    assert listed == ["Ann 19 trials, at 14°", "Ben 0 trials, and 0 of 8 in rehearsal"], listed


run_scenarios(
    the_longest_logbook_keeps_its_trials,
    a_logbook_added_after_a_long_write_is_kept,
    a_wipe_is_put_back_before_the_trials_that_it_made_room_for,
)
