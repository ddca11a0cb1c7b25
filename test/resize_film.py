#!/usr/bin/env python3
"""Shows film.svg in Chromium, in windows of many sizes, and looks at what's drawn."""
import math
import random
from fractions import Fraction
from pathlib import Path
from statistics import mean

from browser import chromium
from film import running_order
from sheets import HEIGHT, WIDTH, order


def open_film(tab, dish, seed):
    sheets = order(dish, seed)
    tab.visit(Path("dinner/film.svg").resolve().as_uri())
    return sheets


def pause_at(tab, tick):
    tab.evaluate(f"""for (const svg of document.querySelectorAll("svg")) {{
      svg.pauseAnimations();
      svg.setCurrentTime({(tick + 0.5) / 10});
    }}""")


def check_brightness(tab):
    open_film(tab, "peas and carrots", 11)
    pause_at(tab, 90)
    for width in [128, 96, 64]:
        gray = mean(tab.screenshot(width, width * HEIGHT // WIDTH))
        assert abs(gray - 130) <= 6.5, f"at a width of {width}, the mean gray is {gray:.0f}, not 130"


def covered(size, window, scale):
    """For each of a window's rows or columns that's wholly on the picture, the frame's under it."""
    margin = (window - size * scale) / 2
    return {
        at: range(math.floor((at - margin) / scale), math.ceil((at + 1 - margin) / scale))
        for at in range(math.ceil(margin), math.floor(window - margin))
    }


def check_size(tab, sheets, tick, width):
    """No pixel is darker or lighter than all of the frame's that it covers. At actual size and at
    whole multiples, it covers just one, so it has to be that one."""
    name, index = running_order()[tick]
    frame, scale = sheets[name][index], Fraction(width, WIDTH)
    height = math.ceil(HEIGHT * scale)
    pause_at(tab, tick)
    screen, columns = tab.screenshot(width, height), covered(WIDTH, width, scale)
    for y, rows in covered(HEIGHT, height, scale).items():
        for x, cells in columns.items():
            grays = [frame[row * WIDTH + cell] for row in rows for cell in cells]
            shown = screen[y * width + x]
            assert min(grays) <= shown <= max(grays), (
                f"at a width of {width}, {tick / 10} s in, {x}, {y} is {shown} where the frame has {grays}"
            )


def check_every_size(tab, dish, seed):
    sheets, rng = open_film(tab, dish, seed), random.Random(seed)
    for width in [*range(64, WIDTH), *rng.sample(range(WIDTH, 4 * WIDTH), 8)]:
        check_size(tab, sheets, rng.randrange(300), width)
    for multiple in [1] * 12 + [2, 3, 4, 8]:
        check_size(tab, sheets, rng.randrange(300), multiple * WIDTH)


with chromium() as tab:
    check_brightness(tab)
    check_every_size(tab, "peas and carrots", 11)
    check_every_size(tab, "mug of juice", 2**64 - 1)
