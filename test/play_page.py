#!/usr/bin/env python3
"""Comes to README.md's page in every way. Chromium has to draw the takeout that's in the folder."""
import itertools
import time

from browser import PATIENCE_SECONDS, chromium
from page import FOLDER, HOT_DOG, PEAS, Handler, check_plays, put_in_folder, serve_page, take_over_timer

HOUR = 3600


def check_reloads(tab, url):
    put_in_folder(HOT_DOG, 2, "ff00ff", time.time() - HOUR)
    tab.visit(url)
    check_plays(tab, HOT_DOG, 2, "a first visit")

    put_in_folder(PEAS, 2, "ff00ff", time.time())
    tab.load("Page.reload")
    check_plays(tab, PEAS, 2, "a reload")

    put_in_folder(HOT_DOG, 2, "00ff00", time.time())
    tab.load("Page.reload", ignoreCache=True)
    check_plays(tab, HOT_DOG, 2, "a hard reload")


def check_every_arrival(tab, url):
    """Each takeout differs from the last. A server's dates are in whole seconds, and a copied
    folder may have older ones, so a new takeout needn't look newer."""
    def come_from_elsewhere(arrive):
        tab.visit(f"{url}elsewhere.html")
        arrive()

    arrivals = {
        "a visit": lambda: come_from_elsewhere(lambda: tab.visit(url)),
        "a reload": lambda: tab.load("Page.reload"),
        "a hard reload": lambda: tab.load("Page.reload", ignoreCache=True),
        "going back": lambda: come_from_elsewhere(tab.go_back),
    }
    dinners, scales = itertools.cycle([PEAS, HOT_DOG]), itertools.cycle([1, 1, 3])
    keys = itertools.cycle(["ff00ff", "00ff00", "000000", "1a1a1a", "151516"])
    date = time.time() - 24 * HOUR
    for change, (arrival, arrive) in itertools.product([HOUR, 0, -HOUR], arrivals.items()):
        dinner, scale, date = next(dinners), next(scales), date + change
        put_in_folder(dinner, scale, next(keys), date)
        arrive()
        check_plays(tab, dinner, scale, f"{arrival}, with files {change} s newer")


def check_takeout_while_loading(tab):
    for file in ["/room.ppm", "/side-dish.ppm"]:
        put_in_folder(HOT_DOG, 1, "ff00ff", time.time())
        Handler.interruptions[file] = lambda: put_in_folder(PEAS, 1, "00ff00", time.time())
        tab.load("Page.reload")
        check_plays(tab, PEAS, 1, f"a takeout while {file} was loading")


def check_unfinished_takeout(tab):
    (FOLDER / "atlas.json").unlink()
    tab.load("Page.reload")
    deadline = time.monotonic() + PATIENCE_SECONDS
    while "There's no atlas.json" not in tab.evaluate("document.body.innerText"):
        assert time.monotonic() < deadline, "the page doesn't say that the takeout is unfinished"
        time.sleep(0.05)


with chromium() as tab:
    url = serve_page()
    take_over_timer(tab)
    check_reloads(tab, url)
    check_every_arrival(tab, url)
    check_takeout_while_loading(tab)
    check_unfinished_takeout(tab)
