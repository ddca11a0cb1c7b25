#!/usr/bin/env python3
"""Plays film.svg by SVG's rules, and compares each moment of it with the saved sheets."""
import os

from film import play, running_order
from sheets import order


def check_film(dish, seed):
    sheets = order(dish, seed)
    shown, wanted = play("dinner/film.svg"), running_order()
    for tick, (screen, (name, frame)) in enumerate(zip(shown, wanted)):
        assert screen == sheets[name][frame], f"{dish}: at {tick / 10} s, expected {name} {frame}"
    assert len(shown) == len(wanted), f"{dish}: the film lasts {len(shown) / 10} s"


check_film("peas and carrots", 7)
check_film("hot dog", 0)
check_film("mug of juice", 2**64 - 1)

check_film("peas and carrots", 11)
assert os.path.getsize("dinner/film.svg") <= 8_615_918, "film.svg is over its limit in NOTES.md"
