#!/usr/bin/env python3
"""Tries the built site with the browser's font set larger, which a page test can't do."""
from chromium import Chromium, new_profile, serve_site

SITE = serve_site()

# Lists what's wrong with the page, and with each element that matches the selector.
FAULTS = """selector => {
    const page = document.documentElement;
    const faults = page.scrollWidth > page.clientWidth ? ["the page scrolls sideways"] : [];
    const encloses = (outer, inner) => outer.left - 1 <= inner.left && inner.right <= outer.right + 1
        && outer.top - 1 <= inner.top && inner.bottom <= outer.bottom + 1;
    for (const it of document.querySelectorAll(selector)) {
        it.scrollIntoView({ block: "end" });
        const box = it.getBoundingClientRect();
        const [x, y] = [box.x + box.width / 2, box.y + box.height / 2];
        const edges = [[box.left + 2, y], [box.right - 2, y], [x, box.top + 2], [x, box.bottom - 2]];
        if (!edges.every(point => it.contains(document.elementFromPoint(...point)))) {
            faults.push(`${it.innerText} can't be scrolled wholly into view`);
        }

        const parts = [...it.children].filter(part => part.checkVisibility());
        if (!parts.every(part => encloses(box, part.getBoundingClientRect()))) {
            faults.push(`${it.innerText} spills out`);
        }
    }

    return faults;
}"""


def expect_to_fit(browser, selector, font, width, height):
    browser.call("Page.setFontSizes", fontSizes={"standard": font})
    browser.call(
        "Emulation.setDeviceMetricsOverride",
        width=width, height=height, deviceScaleFactor=1, mobile=False,
    )
    browser.wait_for("getComputedStyle(document.documentElement).fontSize", f"{font}px")
    faults = browser.evaluate(f"({FAULTS})('{selector}')")
    assert faults == [], f"with a font of {font} at {width} by {height}: {faults[:3]}"


def give_up(browser):
    browser.click(".offers .ghost")
    browser.wait_for("!!document.querySelector('dialog[open] .danger')")
    browser.click("dialog .danger")
    browser.expect("#candidates", "Gala guests")


def every_card_can_be_seen(browser):
    browser.wait_for("document.querySelectorAll('.candidate').length", 28)
    for font in [20, 24]:
        for width in [390, 700, 1099, 1100, 1120, 1200, 1366]:
            expect_to_fit(browser, ".candidate", font, width, 800)


with new_profile() as profile, Chromium(profile) as browser:
    browser.visit(f"{SITE}?club=star_chamber&charter=2")
    every_card_can_be_seen(browser)
    give_up(browser)
    every_card_can_be_seen(browser)
