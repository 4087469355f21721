#!/usr/bin/env python3
"""Trials that wait for room in a real quota, in one window and in two."""
import itertools
import time

from support.page import acts, open_browser

DELETE_BEN = ("Logbook: Ann", "Delete Ben", "Delete", "Close")
WIPE_BEN = ("Logbook: Ann", "Open Ben", "Your map", "Start over", "Wipe the maps")


def play_while_full(browser, players):
    page = browser.start()
    page.open_shelf(players)
    page.fill_storage()
    for _ in range(3):
        page.play()
    [warning] = page.alerts()
    assert "Ann" in warning and "Storage may be full" in warning and "Save as a file keeps these trials" in warning, warning
    return page


def open_second_window(page):
    first = page.session
    second = page.open_window()
    page.visit()
    return first, second


with open_browser() as browser:
    page = play_while_full(browser, {"Ann": acts(1, tilt=14), "Ben": acts(4, tilt=14)})
    for label in DELETE_BEN:
        page.click(label)
    assert page.alerts() == [], page.alerts()
    page.visit()
    assert page.list_logbooks() == ["Ann 19 trials, at 14°"]

with open_browser() as browser:
    page = play_while_full(browser, {"Ann": acts(1, tilt=14), "Ben": acts(4, tilt=14)})
    first, second = open_second_window(page)
    page.session = first
    page.click("Next")
    page.session = second
    for label in WIPE_BEN:
        page.click(label)
    page.session = first
    page.answer()
    assert page.alerts() == [], page.alerts()
    page.visit()
    assert page.list_logbooks()[0] == "Ann 20 trials, at 14°"

with open_browser() as browser:
    page = play_while_full(browser, {"Ann": acts(1, tilt=14)})
    first, second = open_second_window(page)
    page.run("localStorage.removeItem('filler')")
    page.play()
    page.session = first
    for _ in range(2):
        page.play()
    [warning] = page.alerts()
    assert "Another tab has changed Ann" in warning and "Save as a file keeps these trials" in warning, warning
    assert "full" not in warning, warning

    page.session = second
    page.visit()
    assert page.list_logbooks() == ["Ann 17 trials, at 14°"]
    page.session = first
    page.send_to_self("Ann 2")
    assert page.list_logbooks() == ["Ann 21 trials, at 14°", "Ann 2 21 trials, at 14°"]

# Both windows get their room at the same moment. Either may be saved, and the other has to say so.
with open_browser() as browser:
    page = play_while_full(browser, {"Ann": acts(500, tilt=14), "Ben": acts(4, tilt=14)})
    first, second = open_second_window(page)
    page.play("Club")
    for label in DELETE_BEN:
        page.click(label)
    for page.session in itertools.cycle((first, second)):
        if any("Another tab" in it for it in page.alerts()):
            break
    time.sleep(1)
    saved = page.run("JSON.parse(localStorage.logbook).attempts.length")
    assert saved in (8003, 8001), saved
    for page.session, count in ((first, 8003), (second, 8001)):
        assert ["Another tab has changed Ann" in it for it in page.alerts()] == ([] if count == saved else [True])
        assert page.list_logbooks() == [f"Ann {count:,} trials, at 14°"]
