#!/usr/bin/env python3
"""The longest logbook that storage holds, against a real quota, which page tests don't have."""
import json
import time

from support.page import SPOTS, attempts, logbook, open_page

SAVED = "JSON.stringify(Object.entries(localStorage).sort())"
ALERTS = "[...document.querySelectorAll('[role=alert]')].map(it => it.textContent).filter(Boolean)"


def acts(count):
    tricks = ["one_card", "three_cards", "three_cards", "one_card"]
    return [it for act in range(count) for it in attempts(tricks[act % 4], "alone", (SPOTS * 2)[act % 24:][:16], 8)]


def until(page, script):
    while not (found := page.run(script)):
        time.sleep(0.02)
    return found


def answer(page):
    """Answers the trial that's playing. A busy machine may stall one, which is then tried again."""
    buttons = "[...document.querySelectorAll('button')].map(it => it.textContent)"
    while until(page, f"""{buttons}.find(it => ["Try again", "I didn't see it"].includes(it))""") == "Try again":
        page.click("Try again")
    page.click("Spade")
    page.click("I didn't see it")


def send_to_self(page, name, new_name):
    page.run("{ const make = URL.createObjectURL; URL.createObjectURL = file => make(window.sent = file) }")
    page.click(f"Logbook: {name}")
    page.click("Save as a file")
    page.run("""{
      const chosen = new DataTransfer(), field = document.querySelector('input[type=file]')
      chosen.items.add(new File([sent], 'sent.json'))
      field.files = chosen.files
      field.dispatchEvent(new Event('change', { bubbles: true }))
    }""")
    until(page, "document.querySelector('dialog form') !== null")
    page.call("Input.insertText", text=new_name)
    page.click("Add")


with open_page() as page:
    page.resize(1280, 800)

    # There's no room for a second copy of this, so it has to open where it is.
    page.open_show(acts(1200))
    page.click("Begin")
    answer(page)
    assert page.run("JSON.parse(localStorage.logbook).attempts.length") == 19_201

    before = page.run(SAVED)
    send_to_self(page, "Player 1", "Ann")
    assert page.run(ALERTS) == ["This browser's storage has no room for it."], page.run(ALERTS)
    assert page.run(SAVED) == before, "the refusal changed what's saved"

    # Two of these just fit.
    page.open_show(acts(600))
    send_to_self(page, "Player 1", "Ann")
    page.visit()
    page.click("Your map")
    page.compare_with("Player 1")
    assert "Ann did better in 0 regions, and Player 1 in 0." in page.run("document.querySelector('.atlas header').textContent")

    # Reading a long logbook can stall a flash, so another tab's save of it has to wait.
    page.open_shelf({"Ann": acts(1), "Ben": acts(1200)})
    page.run(f"window.longer = {json.dumps(logbook(acts(1201)))}; null")
    page.click("Begin")
    page.run("""{
      const get = Storage.prototype.getItem, key = 'logbook/000000001-test'
      window.reads = []
      Storage.prototype.getItem = function (name) {
        if (name === key) reads.push(document.querySelector('.stage.playing') ? 'playing' : 'still')
        return get.call(this, name)
      }
      document.head.appendChild(document.createElement('iframe')).contentWindow.localStorage[key] = longer
      null
    }""")
    assert until(page, "reads[0]") == "still", "Ben's logbook was read while Ann's trial played"
    answer(page)
    page.click("Logbook: Ann")
    listed = page.run("[...document.querySelectorAll('.entry small')].map(it => it.textContent)")
    assert listed == ["17 trials, at 36°", "19,216 trials, at 36°"], listed
