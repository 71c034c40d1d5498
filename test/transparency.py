#!/usr/bin/env python3
"""Checks that nobody in a full room is transparent, which a page test can't see."""
from chromium import Chromium, new_profile
from playing import LEAVER, MEMBERS, link_to, nominate

with new_profile() as profile, Chromium(profile) as browser:
    browser.visit(link_to("inner_circle", 1))
    browser.expect(MEMBERS, "Olive Enid Rufus")
    nominate(browser, "Edith Winnie Kit Flora Mabel Dev Gwen Edgar Cecil Zelda")
    browser.expect(LEAVER, "Olive")
    seen = browser.evaluate("""
        document.getAnimations().forEach(animation => animation.finish());
        [...document.querySelectorAll(".room .figure, .room .name")]
            .map(it => it.checkVisibility({ opacityProperty: true }))
    """)
    assert seen == [True] * 26, seen
