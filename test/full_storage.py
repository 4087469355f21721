#!/usr/bin/env python3
"""Local storage at its limit, against a real quota, which page tests don't have."""
from support.chromium import run_scenarios
from support.game import Page
from support.samples import acts

SAVED = "JSON.stringify(Object.entries(localStorage).sort())"


def open_show(browser, attempts):
    page = Page(browser)
    page.resize(1280, 800)
    page.open_show(attempts)
    return page


def the_longest_logbook_plays_on_and_its_copy_is_refused(browser):
    """There's no room for a second copy of this, so it has to open where it is."""
    page = open_show(browser, acts(1200))
    page.play()
    assert page.run("JSON.parse(localStorage.logbook).attempts.length") == 19_201

    before = page.run(SAVED)
    page.send_to_self("Ann")
    assert page.alerts() == ["This browser's storage has no room for it."], page.alerts()
    assert page.run(SAVED) == before, "the refusal changed what's saved"


def two_of_half_that_length_just_fit(browser):
    page = open_show(browser, acts(600))
    page.send_to_self("Ann")
    page.visit()
    page.show_match()
    assert "Ann did better in 0 regions, and Player 1 in 0." in page.run("document.querySelector('.atlas header').textContent")


def a_rename_is_refused_if_its_logbook_has_gone_or_there_is_no_room(browser):
    page = Page(browser)
    page.open_shelf({"Ann": acts(1, tilt=14), "Ben": acts(2, tilt=14)})
    page.click("Logbook: Ann", "Rename Ben")
    page.type("Cy")
    Page(browser).click("Logbook: Ann", "Delete Ben", "Delete")
    page.until("!Object.values(localStorage).includes('Ben')")
    page.click("Rename")
    assert page.alerts() == ["That logbook was deleted in another tab."], page.alerts()
    page.visit()
    assert page.list_logbooks() == ["Ann 16 trials, at 14°"]

    page.fill_storage()
    page.click("Rename Ann")
    page.type("Annabel")
    page.click("Rename")
    assert page.alerts() == ["This browser's storage has no room for it."], page.alerts()
    page.visit()
    assert page.list_logbooks() == ["Ann 16 trials, at 14°"]


run_scenarios(
    the_longest_logbook_plays_on_and_its_copy_is_refused,
    two_of_half_that_length_just_fit,
    a_rename_is_refused_if_its_logbook_has_gone_or_there_is_no_room,
)
