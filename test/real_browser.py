#!/usr/bin/env python3
"""Tries the built site on what a page test can't do to a browser."""
import json
import pathlib
import time

from chromium import Chromium, new_profile, serve_site


def a_killed_browser_keeps_every_move(address, profile):
    with Chromium(profile) as browser:
        browser.call("Page.navigate", url=address)
        browser.expect(".member .name", "Lottie Winnie Hugo")
        browser.click("[data-name=Nico]")

        # Chromium writes localStorage to disk after five seconds, and then not for a minute.
        time.sleep(6)
        browser.click("[data-name=Omar]")
        browser.click("[data-name=Tess]")
        browser.expect(".member .name", "Lottie Winnie Hugo Omar Tess")
        time.sleep(4)

    with Chromium(profile) as browser:
        browser.call("Page.navigate", url=address)
        browser.expect(".member .name", "Lottie Winnie Hugo Omar Tess")


def a_link_that_cannot_be_copied_is_shown(address, profile):
    with Chromium(profile) as browser:
        browser.call("Page.navigate", url=address)
        browser.expect(".member .name", "Lottie Winnie Hugo")
        browser.evaluate("navigator.clipboard.writeText = () => Promise.reject(new Error('no'))")
        browser.click("[aria-label=Share]")
        link = f"{address}?club=tuning_fork&charter=1"
        browser.expect(".toast > span", f"This browser wouldn’t copy the link. It is {link}")


FILL_STORAGE = """
    for (let size = 1 << 24, filler = ""; size >= 1; size >>= 1) {
        try {
            localStorage.filler = filler + "x".repeat(size);
            filler = localStorage.filler;
        } catch {}
    }
    localStorage.filler.length
"""


def a_tab_saves_again_after_storage_was_really_full(address, profile):
    with Chromium(profile) as browser:
        first = browser.session
        browser.call("Page.navigate", url=f"{address}?club=tuning_fork&charter=1")
        browser.expect(".member .name", "Lottie Winnie Hugo")
        browser.evaluate(FILL_STORAGE)
        browser.click("[data-name=Nico]")
        browser.expect("[role=alert]:not(:empty) button", "Dismiss")
        browser.evaluate("localStorage.removeItem('filler')")

        browser.open_tab()
        browser.call("Page.navigate", url=f"{address}?club=menagerie&charter=7")
        browser.expect(".member .name", "Percy Lionel Lottie")
        browser.click("[data-name=Ivor]")
        browser.expect(".new .name", "Ivor")
        time.sleep(1)

        browser.session = first
        browser.call("Page.bringToFront")
        browser.click("[data-name=Omar]")
        browser.expect("[role=alert]:not(:empty) button", "")

        browser.open_tab()
        browser.call("Page.navigate", url=address)
        browser.expect(".member .name", "Lottie Winnie Hugo Nico Omar")
        browser.call("Page.navigate", url=f"{address}?club=menagerie&charter=7")
        browser.expect(".new .name", "Ivor")


HAS_SAVE = "Object.keys(localStorage).some(it => it.endsWith('secret-quotas'))"


def a_move_replaces_a_damaged_save_that_is_too_large_to_copy(address, profile):
    with Chromium(profile) as browser:
        browser.call("Page.navigate", url=address)
        browser.expect(".member .name", "Lottie Winnie Hugo")
        browser.click("[data-name=Nico]")
        browser.wait_for(HAS_SAVE)
        browser.evaluate("""
            const key = Object.keys(localStorage).find(it => it.endsWith("secret-quotas"));
            localStorage.setItem(key, "x".repeat(3e6));
        """)
        browser.call("Page.reload")
        browser.expect(".member .name", "Lottie Winnie Hugo")
        browser.click("[data-name=Omar]")
        browser.expect(".new .name", "Omar")
        browser.expect("[role=alert]:not(:empty) button", "")

        browser.open_tab()
        browser.call("Page.navigate", url=address)
        browser.expect(".member .name", "Lottie Winnie Hugo Omar")


def a_browser_that_blocks_storage_still_plays(address, profile):
    settings = pathlib.Path(profile, "Default", "Preferences")
    settings.parent.mkdir()
    settings.write_text(json.dumps({"profile": {"default_content_setting_values": {"cookies": 2}}}))
    with Chromium(profile) as browser:
        browser.visit(address)
        for name in ["Nico", "Omar", "Tess"]:
            browser.click(f"[data-name={name}]")
        browser.expect(".member .name", "Lottie Winnie Hugo Omar Tess")
        browser.expect(".leaver .name", "Nico")
        browser.wait_for("""document.body.innerText.includes("couldn't be saved")""")


def a_browser_with_no_indexed_db_still_saves(address, profile):
    with Chromium(profile) as browser:
        browser.call("Page.enable")
        browser.call("Page.addScriptToEvaluateOnNewDocument", source="delete window.indexedDB")
        browser.visit(address)
        browser.click("[data-name=Nico]")
        browser.wait_for(HAS_SAVE)
        browser.visit(address)
        browser.expect(".member .name", "Lottie Winnie Hugo Nico")


def nobody_in_a_full_room_is_transparent(address, profile):
    with Chromium(profile) as browser:
        browser.call("Page.navigate", url=f"{address}?club=inner_circle&charter=1")
        browser.expect(".member .name", "Olive Enid Rufus")
        for name in "Edith Winnie Kit Flora Mabel Dev Gwen Edgar Cecil Zelda".split():
            browser.click(f"[data-name={name}]")
        browser.expect(".leaver .name", "Olive")
        seen = browser.evaluate("""
            document.getAnimations().forEach(animation => animation.finish());
            [...document.querySelectorAll(".room .figure, .room .name")]
                .map(it => it.checkVisibility({ opacityProperty: true }))
        """)
        assert seen == [True] * 26, seen


site = serve_site()
for test in [
    a_killed_browser_keeps_every_move,
    a_link_that_cannot_be_copied_is_shown,
    a_tab_saves_again_after_storage_was_really_full,
    a_move_replaces_a_damaged_save_that_is_too_large_to_copy,
    a_browser_that_blocks_storage_still_plays,
    a_browser_with_no_indexed_db_still_saves,
    nobody_in_a_full_room_is_transparent,
]:
    with new_profile() as profile:
        test(site, profile)
