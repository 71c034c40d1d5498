#!/usr/bin/env python3
"""Tries the built site in a browser that refuses it storage, IndexedDB or the clipboard."""
import json
import pathlib
import time

from chromium import Chromium, new_profile
from playing import LEAVER, MEMBERS, SAVE_KEY, SITE, TUNING_FORK, link_to, nominate

FOUNDERS = "Lottie Winnie Hugo"
NOTICE_BUTTON = "[role=alert]:not(:empty) button"


def a_link_that_cannot_be_copied_is_shown(profile):
    with Chromium(profile) as browser:
        browser.visit(SITE)
        browser.expect(MEMBERS, FOUNDERS)
        browser.evaluate("navigator.clipboard.writeText = () => Promise.reject(new Error('no'))")
        browser.click("[aria-label=Share]")
        browser.expect(".toast > span", f"This browser wouldn’t copy the link. It is {TUNING_FORK}")


FILL_STORAGE = """
    for (let size = 1 << 24, filler = ""; size >= 1; size >>= 1) {
        try {
            localStorage.filler = filler + "x".repeat(size);
            filler = localStorage.filler;
        } catch {}
    }
    localStorage.filler.length
"""


def a_tab_saves_again_after_storage_was_really_full(profile):
    menagerie = link_to("menagerie", 7)
    with Chromium(profile) as browser:
        first = browser.session
        browser.visit(TUNING_FORK)
        browser.expect(MEMBERS, FOUNDERS)
        browser.evaluate(FILL_STORAGE)
        nominate(browser, "Nico")
        browser.expect(NOTICE_BUTTON, "Dismiss")
        browser.evaluate("localStorage.removeItem('filler')")

        browser.open_tab()
        browser.visit(menagerie)
        browser.expect(MEMBERS, "Percy Lionel Lottie")
        nominate(browser, "Ivor")
        time.sleep(1)

        browser.session = first
        browser.call("Page.bringToFront")
        nominate(browser, "Omar")
        browser.expect(NOTICE_BUTTON, "")

        browser.open_tab()
        browser.visit(SITE)
        browser.expect(MEMBERS, f"{FOUNDERS} Nico Omar")
        browser.visit(menagerie)
        browser.expect(".new .name", "Ivor")


def a_move_replaces_a_damaged_save_that_is_too_large_to_copy(profile):
    with Chromium(profile) as browser:
        browser.visit(SITE)
        nominate(browser, "Nico")
        browser.wait_for(f"!!{SAVE_KEY}")
        browser.evaluate(f"localStorage.setItem({SAVE_KEY}, 'x'.repeat(3e6))")
        browser.visit(SITE)
        browser.expect(MEMBERS, FOUNDERS)
        nominate(browser, "Omar")
        browser.expect(NOTICE_BUTTON, "")

        browser.open_tab()
        browser.visit(SITE)
        browser.expect(MEMBERS, f"{FOUNDERS} Omar")


def a_browser_that_blocks_storage_still_plays(profile):
    settings = pathlib.Path(profile, "Default", "Preferences")
    settings.parent.mkdir()
    settings.write_text(json.dumps({"profile": {"default_content_setting_values": {"cookies": 2}}}))
    with Chromium(profile) as browser:
        browser.visit(SITE)
        nominate(browser, "Nico Omar Tess")
        browser.expect(MEMBERS, f"{FOUNDERS} Omar Tess")
        browser.expect(LEAVER, "Nico")
        browser.wait_for("""document.body.innerText.includes("couldn't be saved")""")


def a_browser_with_no_indexed_db_still_saves(profile):
    with Chromium(profile) as browser:
        browser.call("Page.enable")
        browser.call("Page.addScriptToEvaluateOnNewDocument", source="delete window.indexedDB")
        browser.visit(SITE)
        nominate(browser, "Nico")
        browser.wait_for(f"!!{SAVE_KEY}")
        browser.visit(SITE)
        browser.expect(MEMBERS, f"{FOUNDERS} Nico")


for test in [
    a_link_that_cannot_be_copied_is_shown,
    a_tab_saves_again_after_storage_was_really_full,
    a_move_replaces_a_damaged_save_that_is_too_large_to_copy,
    a_browser_that_blocks_storage_still_plays,
    a_browser_with_no_indexed_db_still_saves,
]:
    with new_profile() as profile:
        test(profile)
