#!/usr/bin/env python3
"""Tries the built site with the browser's font set larger, which a page test can't do."""
import random

from chromium import Chromium, new_profile
from playing import link_to, nominate

STAR_CHAMBER = link_to("star_chamber", 2)

# Lists what's wrong with the page, and with each element that matches the selector.
FAULTS = """selector => {
    document.getAnimations().forEach(animation => animation.finish());
    const faults = [...document.querySelectorAll("html, dialog[open], section")]
        .filter(it => it.scrollWidth > it.clientWidth)
        .map(it => `${it.className || it.localName} runs off its side`);
    const encloses = (outer, inner) => outer.left - 1 <= inner.left && inner.right <= outer.right + 1
        && outer.top - 1 <= inner.top && inner.bottom <= outer.bottom + 1;
    for (const it of document.querySelectorAll(selector)) {
        it.scrollIntoView({ block: "end" });
        const box = it.getBoundingClientRect();
        const [x, y] = [box.x + box.width / 2, box.y + box.height / 2];
        const edges = [[box.left + 2, y], [box.right - 2, y], [x, box.top + 2], [x, box.bottom - 2]];
        if (!edges.every(point => it.contains(document.elementFromPoint(...point)))) {
            faults.push(`${it.innerText} can't be scrolled wholly into view`);
        }

        const parts = [...it.children].filter(part => part.checkVisibility());
        if (!parts.every(part => encloses(box, part.getBoundingClientRect()))) {
            faults.push(`${it.innerText} spills out`);
        }
    }

    return faults;
}"""


def expect_to_fit(browser, selector, font, width, height):
    browser.call("Page.setFontSizes", fontSizes={"standard": font})
    browser.call(
        "Emulation.setDeviceMetricsOverride",
        width=width, height=height, deviceScaleFactor=1, mobile=False,
    )
    browser.wait_for("getComputedStyle(document.documentElement).fontSize", f"{font}px")
    faults = browser.evaluate(f"({FAULTS})('{selector}')")
    assert faults == [], f"with a font of {font} at {width} by {height}: {faults[:3]}"


def give_up(browser):
    browser.click(".offers .ghost")
    browser.wait_for("!!document.querySelector('dialog[open] .danger')")
    browser.click("dialog .danger")
    browser.expect("#candidates", "Gala guests")


def every_card_can_be_seen(browser):
    browser.wait_for("document.querySelectorAll('.candidate').length", 28)
    for font in [20, 24]:
        for width in [390, 700, 1099, 1100, 1120, 1200, 1366]:
            expect_to_fit(browser, ".candidate", font, width, 800)


def everything_fits(browser, rng):
    """Tries the tightest page, and then any fonts and sizes."""
    sizes = [(24, 390, 640)] + [
        (rng.randint(16, 24), rng.randint(390, rng.choice([800, 1920])), rng.randint(500, 1200))
        for _ in range(30)
    ]

    has_dialog = browser.evaluate("!!document.querySelector('dialog[open]')")
    for size in sizes:
        expect_to_fit(browser, "dialog[open] :is(button, a)" if has_dialog else "button, a", *size)


def click_text(browser, selector, text):
    browser.evaluate(f"""
        [...document.querySelectorAll('{selector}')].find(it => it.innerText == "{text}").click()
    """)


def each_screen(browser):
    """Plays a game with long words in every part of the page, and yields at each kind of screen."""
    browser.visit(STAR_CHAMBER)
    yield

    browser.click(".caption button")
    nominate(browser, "Rufus Silas Hugo Imran Hilda Gus Quill Wilf Zelda Daphne")
    traits = ["top hats", "frogs", "musicians", "brass players"]
    for count in range(len(traits) + 1):
        for trait in traits[:count]:
            click_text(browser, ".trait", trait)
        browser.click(".add")
    browser.click(".ask")
    browser.click(".next-step .primary")
    browser.click(".entry")
    browser.click(".quota .quota .quota .quota .quota .wording")
    browser.expect(".when", "Nomination 10: ")
    yield

    for button in ["[aria-label=Clubs]", "[aria-label^=How]", ".offers .ghost"]:
        browser.click(button)
        browser.wait_for("!!document.querySelector('dialog[open]')")
        yield
        browser.click("dialog[open] button")
        browser.wait_for("!document.querySelector('dialog[open]')")

    give_up(browser)
    yield

    # Nominating everybody leaves the largest club.
    for at in range(28):
        browser.click(f".candidate:nth-child({at + 1})")
    browser.click(".next-step .primary")
    browser.expect(".next-step a", "Another charter here")
    yield


with new_profile() as profile, Chromium(profile) as browser:
    browser.visit(STAR_CHAMBER)
    every_card_can_be_seen(browser)
    give_up(browser)
    every_card_can_be_seen(browser)

with new_profile() as profile, Chromium(profile) as browser:
    rng = random.Random(1)
    for _ in each_screen(browser):
        everything_fits(browser, rng)
