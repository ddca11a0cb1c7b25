#!/usr/bin/env python3
"""Times the start of README.md's page, against a yardstick that's run in the same Chromium.

Both are in the page's own processor time, so a slow or busy machine doesn't change the verdict.
"""
import time

from browser import chromium
from page import HOT_DOG, PEAS, check_plays, put_in_folder, serve_page, take_over_timer

# Loads the sheets by way of small arrays for each pixel. At scale 8, that takes about 11 seconds,
# and the page may take a third as long.
YARDSTICK = """(async () => {
  const { sheets } = await (await fetch("atlas.json")).json();
  for (const { file } of Object.values(sheets)) {
    const bytes = await (await fetch(file, { cache: "no-store" })).bytes();
    const [, width, height] = String.fromCharCode(...bytes.subarray(0, 20)).split(/\\s/).map(Number);
    const rgb = bytes.subarray(-3 * width * height), image = new ImageData(width, height);
    for (let i = 0; i < width * height; i++) {
      const [r, g, b] = rgb.subarray(3 * i, 3 * i + 3);
      if (r !== 255 || g !== 0 || b !== 255) image.data.set([r, g, b, 255], 4 * i);
    }
    await createImageBitmap(image);
  }
})()"""


def seconds_until(tab, url, promise):
    tab.visit(url)
    tab.evaluate(promise)
    metrics = tab.send("Performance.getMetrics")["metrics"]  # These start again with each page.
    return next(metric["value"] for metric in metrics if metric["name"] == "TaskDuration")


def check_start(tab, url, allowed, dinner, scale, key):
    put_in_folder(dinner, scale, key, time.time())
    taken = seconds_until(tab, url, "started")
    assert taken <= allowed, f"at scale {scale}, it took {taken:.1f} s to start, not {allowed:.1f} s"
    check_plays(tab, dinner, scale, f"a visit at scale {scale}")


with chromium() as tab:
    url = serve_page()
    take_over_timer(tab)
    tab.send("Performance.enable", timeDomain="threadTicks")
    put_in_folder(HOT_DOG, 8, "ff00ff", time.time())
    allowed = seconds_until(tab, f"{url}elsewhere.html", YARDSTICK) / 3
    check_start(tab, url, allowed, HOT_DOG, 8, "ff00ff")
    check_start(tab, url, allowed, PEAS, 7, "1a1a1a")
    check_start(tab, url, allowed, HOT_DOG, 6, "151516")
    check_start(tab, url, allowed, PEAS, 5, "00ff00")
