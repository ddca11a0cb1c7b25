#!/usr/bin/env python3
"""Shows film.svg in Chromium, in windows of many sizes, and looks at what's drawn."""
from pathlib import Path
from statistics import mean

from browser import chromium
from sheets import HEIGHT, WIDTH, order


def open_film(tab, dish, seed):
    sheets = order(dish, seed)
    tab.visit(Path("dinner/film.svg").resolve().as_uri())
    return sheets


def pause_at(tab, tick):
    tab.evaluate(f"""for (const svg of document.querySelectorAll("svg")) {{
      svg.pauseAnimations();
      svg.setCurrentTime({(tick + 0.5) / 10});
    }}""")


def check_brightness(tab):
    open_film(tab, "peas and carrots", 11)
    pause_at(tab, 90)
    for width in [128, 96, 64]:
        gray = mean(tab.screenshot(width, width * HEIGHT // WIDTH))
        assert abs(gray - 130) <= 6.5, f"at a width of {width}, the mean gray is {gray:.0f}, not 130"


with chromium() as tab:
    check_brightness(tab)
