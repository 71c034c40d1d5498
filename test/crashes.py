#!/usr/bin/env python3
"""Kills Chromium, and tries the page as it opens again.

The browser then has an older save, until the newest is put back from IndexedDB a moment later.
"""
import collections
import contextlib
import random
import shutil
import time
from concurrent.futures import ThreadPoolExecutor

from chromium import Chromium, new_profile, wait_until
from playing import MEMBERS, SITE, TUNING_FORK, link_to, nominate, saved_games

MENAGERIE = link_to("menagerie", 1)
ADDRESSES = [SITE, TUNING_FORK, MENAGERIE, link_to("hatstand", 5), f"{SITE}?club=zoo"]
TITLE = "hgroup p"
SUM = ".minutes .heading p"

Crash = collections.namedtuple("Crash", "profile games")


@contextlib.contextmanager
def crash(address, after_nico):
    """Kills a browser after moves in two puzzles."""
    with new_profile() as profile:
        with Chromium(profile) as browser:
            browser.visit(address)
            nominate(browser, "Nico")

            # Chromium writes localStorage to disk after five seconds, and then not for a minute.
            time.sleep(7)
            nominate(browser, after_nico)
            browser.visit(MENAGERIE)
            nominate(browser, "Theo Yusuf Bertie")
            time.sleep(4)
            games = saved_games(browser)

        yield Crash(profile, games)


@contextlib.contextmanager
def restart(crashed):
    """Starts Chromium on a copy of the profile, so that one crash serves many tests."""
    with new_profile() as profile:
        shutil.copytree(crashed.profile, profile, symlinks=True, dirs_exist_ok=True)
        with Chromium(profile) as browser:
            yield browser


# A transaction that never ends keeps every other tab waiting for that database.
HOLD_DATABASES = """(async () => {
    const answer = request => new Promise(give => request.onsuccess = () => give(request.result));
    for (const { name } of await indexedDB.databases()) {
        const database = await answer(indexedDB.open(name));
        const stores = database.objectStoreNames;
        const store = database.transaction(stores, "readwrite").objectStore(stores[0]);
        const hold = () => store.count().onsuccess = hold;
        if (await answer(store.count()) > 0) hold();
    }
    window.isHolding = true;
})()"""


@contextlib.contextmanager
def slow_disk(browser, crashed):
    """Opens a new tab. Until the `with` ends, nothing that's in IndexedDB can be read."""
    holder = browser.session
    browser.call("Page.navigate", url=f"{SITE}icon.svg")
    browser.wait_for("location.href.endsWith('icon.svg')")
    browser.evaluate(HOLD_DATABASES)
    browser.wait_for("window.isHolding")
    assert saved_games(browser) != crashed.games, "the crash took nothing, so this tests nothing"
    browser.open_tab()
    yield
    player, browser.session = browser.session, holder
    browser.call("Page.close")
    browser.session = player


def a_killed_browser_keeps_every_move(crashed):
    for address, members in [
        (TUNING_FORK, "Lottie Winnie Hugo Omar Tess"),
        (SITE, "Felix Ida Theo Yusuf Bertie"),
    ]:
        with restart(crashed) as browser:
            browser.visit(address)
            browser.expect(MEMBERS, members)
            assert saved_games(browser) == crashed.games


def early_clicks_lose_no_move(crashed, slowdown):
    with new_profile() as profile, Chromium(profile) as browser:
        browser.visit(TUNING_FORK)
        cecil = browser.middle_of("[data-name=Cecil]")

    with restart(crashed) as browser:
        browser.call("Emulation.setCPUThrottlingRate", rate=slowdown)
        browser.call("Page.navigate", url=TUNING_FORK)
        for _ in range(30):
            browser.click_at(cecil)
            time.sleep(0.05)

        # This click counts if all of those came too early.
        browser.expect(".member:nth-child(5) .name", "Tess")
        browser.click_at(cecil)
        browser.visit(TUNING_FORK)
        browser.expect(MEMBERS, "Lottie Winnie Hugo Omar Tess Cecil")
        browser.expect(SUM, "4 nominations, par 18")
        browser.visit(MENAGERIE)
        browser.expect(MEMBERS, "Felix Ida Theo Yusuf Bertie")
        browser.expect(SUM, "3 nominations, par 26")


# Each part of the page is as likely as the next, however many controls it has.
MARK_A_CONTROL = """(first, second) => {
    const pick = (items, chance) => items[Math.floor(chance * items.length)];
    const controls = (document.querySelector("dialog[open]") ?? document)
        .querySelectorAll("button:enabled, a[href]");
    const parts = Map.groupBy(controls, it => it.closest("section, header, dialog"));
    const control = pick(pick([...parts.values()], first), second);
    document.querySelector("[data-chosen]")?.removeAttribute("data-chosen");
    control.setAttribute("data-chosen", "");
    control.scrollIntoView({ block: "end" });
}"""


def do_anything(browser, rng):
    if rng.random() < 0.1:
        if rng.random() < 0.5:
            browser.open_tab()
        browser.visit(rng.choice(ADDRESSES))
    else:
        browser.evaluate(f"({MARK_A_CONTROL})({rng.random()}, {rng.random()})")
        if point := browser.middle_of("[data-chosen]"):
            browser.click_at(point)


def nothing_done_as_the_page_opens_loses_a_move(crashed, seed):
    rng = random.Random(seed)
    with restart(crashed) as browser:
        with slow_disk(browser, crashed):
            browser.visit(ADDRESSES[seed])
            for _ in range(25):
                do_anything(browser, rng)

        for _ in range(4):
            do_anything(browser, rng)

        def lost_games():
            games = saved_games(browser)
            return [
                puzzle for puzzle, moves in crashed.games.items()
                if games.get(puzzle, [])[: len(moves)] != moves
            ]

        time.sleep(1)
        wait_until(lost_games, [], f"with seed {seed}, the list of games that lost moves")


def early_moves_are_saved_unless_the_crash_hid_others(crashed):
    with restart(crashed) as browser:
        with slow_disk(browser, crashed):
            browser.visit(TUNING_FORK)
            nominate(browser, "Cecil")
            browser.click("[aria-label=Clubs]")
            browser.click("[data-club=hatstand] a")
            browser.expect(TITLE, "The Hatstand · Charter No. 1")
            browser.click(".caption button")
            browser.expect(MEMBERS, "")

        games = {**crashed.games, ("hatstand", 1): ["clear_room"]}
        wait_until(lambda: saved_games(browser), games, "the save")


def the_plain_address_opens_the_last_game_and_stays_there(crashed):
    with restart(crashed) as browser:
        first = browser.session
        browser.visit(SITE)
        browser.expect(TITLE, "The Menagerie · Charter No. 1")
        browser.expect(MEMBERS, "Felix Ida Theo Yusuf Bertie")

        browser.open_tab()
        browser.visit(TUNING_FORK)
        nominate(browser, "Omar")
        time.sleep(1)

        browser.session = first
        browser.call("Page.bringToFront")
        browser.click("[aria-label=Clubs]")
        browser.expect(".current h3", "The Menagerie")
        browser.expect(MEMBERS, "Felix Ida Theo Yusuf Bertie")


ALL_THAT_SHOWS = """
    [...document.querySelectorAll("hgroup, main, .toast")].map(it => it.innerText).join("\\n")
"""


def the_page_comes_to_show_what_it_would_have_with_no_crash(crashed, address):
    with restart(crashed) as browser:
        with slow_disk(browser, crashed):
            browser.visit(address)
            time.sleep(0.3)

        wait_until(lambda: saved_games(browser), crashed.games, "the save")
        early = browser.session
        browser.open_tab()
        browser.visit(address)
        late = browser.session

        def lines_in(tab):
            browser.session = tab
            browser.call("Page.bringToFront")
            time.sleep(0.2)
            return set(browser.evaluate(ALL_THAT_SHOWS).splitlines())

        wait_until(lambda: lines_in(early) ^ lines_in(late), set(), f"what differs at {address}")


def after_a_crash_that_takes_from_two_games():
    with crash(TUNING_FORK, after_nico="Omar Tess") as crashed:
        a_killed_browser_keeps_every_move(crashed)
        for slowdown in [1, 6]:
            early_clicks_lose_no_move(crashed, slowdown)
        for seed in range(len(ADDRESSES)):
            nothing_done_as_the_page_opens_loses_a_move(crashed, seed)
        early_moves_are_saved_unless_the_crash_hid_others(crashed)


def after_a_crash_that_takes_only_the_last_game():
    with crash(SITE, after_nico="") as crashed:
        the_plain_address_opens_the_last_game_and_stays_there(crashed)
        for address in ADDRESSES:
            the_page_comes_to_show_what_it_would_have_with_no_crash(crashed, address)


# Most of their time is spent waiting, so they run side by side.
with ThreadPoolExecutor() as pool:
    runs = [after_a_crash_that_takes_from_two_games, after_a_crash_that_takes_only_the_last_game]
    list(pool.map(lambda run: run(), runs))
