"""Serves the game, and has the steps and questions about it that the scripts share."""
import json

from chromium import serve_site

SITE = serve_site()


def link_to(club, number):
    return f"{SITE}?club={club}&charter={number}"


TUNING_FORK = link_to("tuning_fork", 1)
MEMBERS = ".member .name"
LEAVER = ".leaver .name"


def nominate(browser, names):
    for name in names.split():
        browser.click(f"[data-name={name}]")
        browser.expect(".new .name", name)


# Stet puts a prefix of its own on the key. This is undefined if nothing has been saved.
SAVE_KEY = "Object.keys(localStorage).find(key => key.endsWith('secret-quotas'))"


def saved_games(browser):
    """The moves in each puzzle, with the one that was played last at the end."""
    text = browser.evaluate(f"localStorage.getItem({SAVE_KEY})")
    records = json.loads(text)["records"] if text else []
    return {(it["ticket"]["level"], it["ticket"]["number"]): it["moves"] for it in records}
