#!/usr/bin/env python3
"""Serves README.md's page beside a takeout, and compares what Chromium draws with that dinner."""
import functools
import hashlib
import http.server
import itertools
import os
import re
import threading
import time
from pathlib import Path

from browser import PATIENCE_SECONDS, PageGone, chromium
from sheets import WIDTH, stacked, take_out, unpack

FOLDER = Path("served")
HOT_DOG, PEAS = ("hot dog", "--seed", "2"), ("peas and carrots", "--seed", "11")
HOUR = 3600

# Takes over the page's timer, so that its film can be played without waiting for it.
STEPPER = """
  const started = new Promise((resolve) => { window.setInterval = resolve; });
  async function play() {
    const step = await started, canvas = document.querySelector("canvas"), fingerprints = [];
    for (let tick = 0; tick < 300; tick++) {
      step();
      const { data } = canvas.getContext("2d").getImageData(0, 0, canvas.width, canvas.height);
      fingerprints.push(new Uint8Array(await crypto.subtle.digest("SHA-1", data)).toHex());
    }
    return fingerprints;
  }
"""


class Handler(http.server.SimpleHTTPRequestHandler):
    """This is what `python3 -m http.server` runs, but a file can be held up for an interruption."""

    interruptions = {}

    def do_GET(self):
        self.interruptions.pop(self.path, lambda: None)()
        super().do_GET()

    def log_message(self, *_):
        pass


def serve_page():
    readme = (Path(__file__).parent.parent / "README.md").read_text(encoding="utf-8")
    [page] = re.findall(r"```html\n(.*?)```", readme, re.DOTALL)
    FOLDER.mkdir()
    (FOLDER / "elsewhere.html").write_text("Another page.", encoding="utf-8")
    (FOLDER / "index.html").write_text(page, encoding="utf-8")
    handler = functools.partial(Handler, directory=FOLDER)
    server = http.server.ThreadingHTTPServer(("127.0.0.1", 0), handler)
    threading.Thread(target=server.serve_forever, daemon=True).start()
    return f"http://127.0.0.1:{server.server_port}/"


def put_in_folder(dinner, scale, key, date):
    take_out(*dinner, "--scale", str(scale), "--key", key, folder=FOLDER)
    for file in FOLDER.iterdir():
        os.utime(file, (date, date))


def fingerprint(grays, scale):
    """Of the picture as a canvas holds it, enlarged, with four bytes for each pixel."""
    pixels = [bytes([gray, gray, gray, 255]) * scale for gray in range(256)]
    rows = (grays[start : start + WIDTH] for start in range(0, len(grays), WIDTH))
    lines = (b"".join(map(pixels.__getitem__, row)) * scale for row in rows)
    return hashlib.sha1(b"".join(lines)).hexdigest()


@functools.cache
def film_of(dinner, scale):
    """It's worked out from a takeout of its own, on magenta and at actual size."""
    _, atlas = take_out(*dinner, "--scale", "1")
    sheets = unpack(atlas)
    return [fingerprint(stacked(sheets, stack), scale) for stack in atlas["film"]]


def check_plays(tab, dinner, scale, when):
    try:
        film = tab.evaluate("play()")
    except PageGone:  # A page may start over, once.
        film = tab.evaluate("play()")
    wrong = sum(shown != wanted for shown, wanted in zip(film, film_of(dinner, scale), strict=True))
    assert wrong == 0, f"after {when}, {wrong} of the 300 frames are wrong for {dinner[0]}"


def check_reloads(tab, url):
    put_in_folder(HOT_DOG, 2, "ff00ff", time.time() - HOUR)
    tab.visit(url)
    check_plays(tab, HOT_DOG, 2, "a first visit")

    put_in_folder(PEAS, 2, "ff00ff", time.time())
    tab.load("Page.reload")
    check_plays(tab, PEAS, 2, "a reload")

    put_in_folder(HOT_DOG, 2, "00ff00", time.time())
    tab.load("Page.reload", ignoreCache=True)
    check_plays(tab, HOT_DOG, 2, "a hard reload")


def check_every_arrival(tab, url):
    """Each takeout differs from the last. A server's dates are in whole seconds, and a copied
    folder may have older ones, so a new takeout needn't look newer."""
    def come_from_elsewhere(arrive):
        tab.visit(f"{url}elsewhere.html")
        arrive()

    arrivals = {
        "a visit": lambda: come_from_elsewhere(lambda: tab.visit(url)),
        "a reload": lambda: tab.load("Page.reload"),
        "a hard reload": lambda: tab.load("Page.reload", ignoreCache=True),
        "going back": lambda: come_from_elsewhere(tab.go_back),
    }
    dinners, scales = itertools.cycle([PEAS, HOT_DOG]), itertools.cycle([1, 1, 3])
    keys = itertools.cycle(["ff00ff", "00ff00", "000000", "1a1a1a", "151516"])
    date = time.time() - 24 * HOUR
    for change, (arrival, arrive) in itertools.product([HOUR, 0, -HOUR], arrivals.items()):
        dinner, scale, date = next(dinners), next(scales), date + change
        put_in_folder(dinner, scale, next(keys), date)
        arrive()
        check_plays(tab, dinner, scale, f"{arrival}, with files {change} s newer")


def check_takeout_while_loading(tab):
    for file in ["/room.ppm", "/side-dish.ppm"]:
        put_in_folder(HOT_DOG, 1, "ff00ff", time.time())
        Handler.interruptions[file] = lambda: put_in_folder(PEAS, 1, "00ff00", time.time())
        tab.load("Page.reload")
        check_plays(tab, PEAS, 1, f"a takeout while {file} was loading")


def check_unfinished_takeout(tab):
    (FOLDER / "atlas.json").unlink()
    tab.load("Page.reload")
    deadline = time.monotonic() + PATIENCE_SECONDS
    while "There's no atlas.json" not in tab.evaluate("document.body.innerText"):
        assert time.monotonic() < deadline, "the page doesn't say that the takeout is unfinished"
        time.sleep(0.05)


if __name__ == "__main__":
    with chromium() as tab:
        url = serve_page()
        tab.send("Page.addScriptToEvaluateOnNewDocument", source=STEPPER)
        check_reloads(tab, url)
        check_every_arrival(tab, url)
        check_takeout_while_loading(tab)
        check_unfinished_takeout(tab)
