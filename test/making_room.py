#!/usr/bin/env python3
"""Trials that wait for room in a real quota, in one window and in two."""
import time

from support.chromium import run_scenarios
from support.game import Page
from support.samples import acts

DELETE_BEN = ("Logbook: Ann", "Delete Ben", "Delete", "Close")
WIPE_BEN = ("Logbook: Ann", "Open Ben", "Your map", "Start over", "Wipe the maps")


def play_while_full(browser, players):
    page = Page(browser)
    page.open_shelf(players)
    page.fill_storage()
    for _ in range(3):
        page.play()
    [warning] = page.alerts()
    assert "Ann" in warning and "Storage may be full" in warning and "Save as a file keeps these trials" in warning, warning
    return page


def deleting_a_logbook_saves_what_waits(browser):
    page = play_while_full(browser, {"Ann": acts(1, tilt=14), "Ben": acts(4, tilt=14)})
    page.click(*DELETE_BEN)
    assert page.alerts() == [], page.alerts()
    page.visit()
    assert page.list_logbooks() == ["Ann 19 trials, at 14°"]


def another_window_makes_room_during_a_trial(browser):
    first = play_while_full(browser, {"Ann": acts(1, tilt=14), "Ben": acts(4, tilt=14)})
    second = Page(browser)
    first.click("Next")
    second.click(*WIPE_BEN)
    first.answer()
    assert first.alerts() == [], first.alerts()
    first.visit()
    assert first.list_logbooks()[0] == "Ann 20 trials, at 14°"


def an_overtaken_window_keeps_its_trials_for_a_file(browser):
    first = play_while_full(browser, {"Ann": acts(1, tilt=14)})
    second = Page(browser)
    second.run("localStorage.removeItem('filler')")
    second.play()
    for _ in range(2):
        first.play()
    [warning] = first.alerts()
    assert "Another tab has changed Ann" in warning and "Save as a file keeps these trials" in warning, warning
    assert "full" not in warning, warning

    second.visit()
    assert second.list_logbooks() == ["Ann 17 trials, at 14°"]
    first.send_to_self("Ann 2")
    assert first.list_logbooks() == ["Ann 21 trials, at 14°", "Ann 2 21 trials, at 14°"]


def two_windows_get_their_room_at_the_same_moment(browser):
    """Either may be saved, and the other has to say so."""
    first = play_while_full(browser, {"Ann": acts(500, tilt=14), "Ben": acts(4, tilt=14)})
    second = Page(browser)
    second.play("Club")
    second.click(*DELETE_BEN)
    while not any("Another tab" in it for it in first.alerts() + second.alerts()):
        time.sleep(0.02)
    time.sleep(1)
    saved = first.run("JSON.parse(localStorage.logbook).attempts.length")
    assert saved in (8003, 8001), saved
    for page, count in ((first, 8003), (second, 8001)):
        assert ["Another tab has changed Ann" in it for it in page.alerts()] == ([] if count == saved else [True])
        assert page.list_logbooks() == [f"Ann {count:,} trials, at 14°"]


run_scenarios(
    deleting_a_logbook_saves_what_waits,
    another_window_makes_room_during_a_trial,
    an_overtaken_window_keeps_its_trials_for_a_file,
    two_windows_get_their_room_at_the_same_moment,
)
