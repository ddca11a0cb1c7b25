"""Serves README.md's page beside a takeout, and checks what it draws. The scripts here share this."""
import functools
import hashlib
import http.server
import os
import re
import threading
from pathlib import Path

from browser import PageGone
from sheets import WIDTH, stacked, take_out, unpack

FOLDER = Path("served")
HOT_DOG, PEAS = ("hot dog", "--seed", "2"), ("peas and carrots", "--seed", "11")

# Takes over the page's timer, so that its film can be played without waiting for it.
STEPPER = """
  const started = new Promise((resolve) => { window.setInterval = resolve; });
  async function play() {
    const step = await started, canvas = document.querySelector("canvas"), fingerprints = [];
    for (let tick = 0; tick < 300; tick++) {
      step();
      const { data } = canvas.getContext("2d").getImageData(0, 0, canvas.width, canvas.height);
      fingerprints.push(new Uint8Array(await crypto.subtle.digest("SHA-1", data)).toHex());
    }
    return fingerprints;
  }
"""


class Handler(http.server.SimpleHTTPRequestHandler):
    """This is what `python3 -m http.server` runs, but a file can be held up for an interruption."""

    interruptions = {}

    def do_GET(self):
        self.interruptions.pop(self.path, lambda: None)()
        super().do_GET()

    def log_message(self, *_):
        pass


def serve_page():
    readme = (Path(__file__).parent.parent / "README.md").read_text(encoding="utf-8")
    [page] = re.findall(r"```html\n(.*?)```", readme, re.DOTALL)
    FOLDER.mkdir()
    (FOLDER / "elsewhere.html").write_text("Another page.", encoding="utf-8")
    (FOLDER / "index.html").write_text(page, encoding="utf-8")
    handler = functools.partial(Handler, directory=FOLDER)
    server = http.server.ThreadingHTTPServer(("127.0.0.1", 0), handler)
    threading.Thread(target=server.serve_forever, daemon=True).start()
    return f"http://127.0.0.1:{server.server_port}/"


def take_over_timer(tab):
    tab.send("Page.addScriptToEvaluateOnNewDocument", source=STEPPER)


def put_in_folder(dinner, scale, key, date):
    take_out(*dinner, "--scale", str(scale), "--key", key, folder=FOLDER)
    for file in FOLDER.iterdir():
        os.utime(file, (date, date))


def fingerprint(grays, scale):
    """Of the picture as a canvas holds it, enlarged, with four bytes for each pixel."""
    pixels = [bytes([gray, gray, gray, 255]) * scale for gray in range(256)]
    rows = (grays[start : start + WIDTH] for start in range(0, len(grays), WIDTH))
    lines = (b"".join(map(pixels.__getitem__, row)) * scale for row in rows)
    return hashlib.sha1(b"".join(lines)).hexdigest()


@functools.cache
def film_of(dinner, scale):
    """It's worked out from a takeout of its own, on magenta and at actual size."""
    _, atlas = take_out(*dinner, "--scale", "1")
    sheets = unpack(atlas)
    return [fingerprint(stacked(sheets, stack), scale) for stack in atlas["film"]]


def check_plays(tab, dinner, scale, when):
    try:
        film = tab.evaluate("play()")
    except PageGone:  # A page may start over, once.
        film = tab.evaluate("play()")
    wrong = sum(shown != wanted for shown, wanted in zip(film, film_of(dinner, scale), strict=True))
    assert wrong == 0, f"after {when}, {wrong} of the 300 frames are wrong for {dinner[0]}"
