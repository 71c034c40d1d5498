#!/usr/bin/env python3
"""Kills Chromium, and tries the page as it opens again.

The browser then has an older save, until the newest is put back from IndexedDB a moment later.
"""
import contextlib
import shutil
import time

from chromium import Chromium, new_profile, serve_site

SITE = serve_site()
TUNING_FORK = f"{SITE}?club=tuning_fork&charter=1"
MENAGERIE = f"{SITE}?club=menagerie&charter=1"
MEMBERS = ".member .name"
SUM = ".minutes .heading p"


def nominate(browser, names):
    for name in names.split():
        browser.click(f"[data-name={name}]")
        browser.expect(".new .name", name)


@contextlib.contextmanager
def crash(address, after_nico):
    """Gives the profile of a browser that was killed after moves in two puzzles."""
    with new_profile() as profile:
        with Chromium(profile) as browser:
            browser.visit(address)
            nominate(browser, "Nico")

            # Chromium writes localStorage to disk after five seconds, and then not for a minute.
            time.sleep(7)
            nominate(browser, after_nico)
            browser.visit(MENAGERIE)
            nominate(browser, "Theo Yusuf Bertie")
            time.sleep(4)

        yield profile


@contextlib.contextmanager
def restart(crashed):
    """Starts Chromium on a copy of the profile, so that one crash serves many tests."""
    with new_profile() as profile:
        shutil.copytree(crashed, profile, symlinks=True, dirs_exist_ok=True)
        with Chromium(profile) as browser:
            yield browser


def early_clicks_lose_no_move(crashed, slowdown):
    with new_profile() as profile, Chromium(profile) as browser:
        browser.visit(TUNING_FORK)
        cecil = browser.middle_of("[data-name=Cecil]")

    with restart(crashed) as browser:
        browser.call("Emulation.setCPUThrottlingRate", rate=slowdown)
        browser.call("Page.navigate", url=TUNING_FORK)
        for _ in range(30):
            browser.click_at(cecil)
            time.sleep(0.05)

        # This click counts if all of those came too early.
        browser.expect(".member:nth-child(5) .name", "Tess")
        browser.click_at(cecil)
        browser.visit(TUNING_FORK)
        browser.expect(MEMBERS, "Lottie Winnie Hugo Omar Tess Cecil")
        browser.expect(SUM, "4 nominations, par 18")
        browser.visit(MENAGERIE)
        browser.expect(MEMBERS, "Felix Ida Theo Yusuf Bertie")
        browser.expect(SUM, "3 nominations, par 26")


with crash(TUNING_FORK, after_nico="Omar Tess") as crashed:
    for slowdown in [1, 6]:
        early_clicks_lose_no_move(crashed, slowdown)
