#!/usr/bin/env python3
"""Orders the whole menu from the built program, and counts the pixels in the files that it saves."""
import os
import subprocess
from xml.etree import ElementTree

WIDTH, HEIGHT = 128, 96
FOOD_GRAYS = [21, 67, 111, 159, 205, 247]
FRAME_COUNTS = {
    "cards": 12, "walk": 16, "cover": 16, "transformation": 48,
    "mischief": 16, "double-take": 32, "bill": 4,
}
WITHOUT_SCENERY = bytes(gray if gray in FOOD_GRAYS else 0 for gray in range(256))


def waiter(*arguments):
    return subprocess.check_output([os.environ["PROGRAM"], *arguments], encoding="utf-8")


def food_in_frames(name, scale):
    with open(f"dinner/{name}.ppm", "rb") as file:
        magic, size, depth, pixels = file.read().split(b"\n", 3)
    width, height = map(int, size.split())
    assert (magic, depth, len(pixels)) == (b"P6", b"255", 3 * width * height)
    assert pixels[0::3] == pixels[1::3] == pixels[2::3], "a pixel isn't gray"
    across, down = WIDTH * scale, HEIGHT * scale
    assert width % across == 0 and height % down == 0, "the frames don't fill the grid"
    food = pixels[0::3].translate(WITHOUT_SCENERY)
    return [
        b"".join(food[y * width + left : y * width + left + across] for y in range(top, top + down))
        for top in range(0, height, down)
        for left in range(0, width, across)
    ]


def tally(frame):
    return [frame.count(gray) for gray in FOOD_GRAYS]


def check_dinner(dish, seed, scale):
    waiter("order", dish, "--seed", str(seed), "--scale", str(scale))
    sheets = {name: food_in_frames(name, scale) for name in FRAME_COUNTS}
    assert {name: len(frames) for name, frames in sheets.items()} == FRAME_COUNTS, dish
    frames = sheets["transformation"]
    assert sum(tally(frames[0])) > 1500 * scale * scale, dish
    assert all(tally(frame) == tally(frames[0]) for frame in frames), dish
    assert frames[0] == sheets["cover"][-1] == sheets["bill"][0], dish
    assert frames[-1] == sheets["mischief"][0] == sheets["bill"][2], dish
    ElementTree.parse("dinner/film.svg")


dishes = [line.strip() for line in waiter("menu").splitlines() if line.startswith(" ")]
assert len(dishes) == 24
for seed, dish in enumerate(dishes):
    check_dinner(dish, seed, scale=1)

# The largest seed, at the largest scale.
check_dinner("peas and carrots", 2**64 - 1, scale=8)
