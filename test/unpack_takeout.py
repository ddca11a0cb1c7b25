#!/usr/bin/env python3
"""Reads takeouts as a game would, by their atlases, and compares them with film.svg."""
import json
import re

from sheets import HEIGHT, WIDTH, cut_into_frames, read_ppm, waiter
from watch_film import play

FOOD_GRAYS = [21, 67, 111, 159, 205, 247]
FRAME_COUNTS = {
    "room": 16, "table": 2, "titles": 5, "waiter": 16, "cloche": 16, "unveiled": 16, "dish": 48,
    "result": 16, "diner": 32, "side-dish": 16,
}

# Each frame is read as its greens, in which magenta is 0. Red and blue then have to be 255.
MAGENTA = b"\0"
RED_FOR_GREEN = bytes([255, *range(1, 256)])
MOST_SPECKS = 7


def take_out(*arguments):
    """Returns the atlas, and the frames of each sheet."""
    waiter("takeout", *arguments)
    with open("takeout/atlas.json", encoding="utf-8") as file:
        atlas = json.load(file)
    across, down = atlas["frame"]
    sheets = {}
    for name, entry in atlas["sheets"].items():
        width, height, pixels = read_ppm(f"takeout/{entry['file']}")
        greens = pixels[1::3]
        assert pixels[0::3] == pixels[2::3] == greens.translate(RED_FOR_GREEN), name
        count, columns = FRAME_COUNTS[name], entry["columns"]
        assert columns == min(count, 8), name
        assert (width, height) == (columns * across, count // columns * down), name
        sheets[name] = cut_into_frames(greens, width, across, down)
    assert list(sheets) == list(FRAME_COUNTS)
    return atlas, sheets


def measure(frame, across):
    rows = [frame[start : start + across] for start in range(0, len(frame), across)]
    used = [y for y, row in enumerate(rows) if row.strip(MAGENTA)]
    if not used:
        return None
    left = min(across - len(row.lstrip(MAGENTA)) for row in rows)
    right = max(len(row.rstrip(MAGENTA)) for row in rows)
    return [left, used[0], right - left, used[-1] + 1 - used[0]]


def check_atlas(atlas, sheets, scale):
    assert atlas["frame"] == [WIDTH * scale, HEIGHT * scale]
    for name, frames in sheets.items():
        boxes = [measure(frame, WIDTH * scale) for frame in frames]
        assert atlas["sheets"][name]["boxes"] == boxes, name
    assert all(0 <= frame < len(sheets[name]) for stack in atlas["film"] for name, frame in stack)


def check_colors(sheets):
    for index, (name, frames) in enumerate(sheets.items()):
        for frame in frames:
            if index < 3:
                assert MAGENTA not in frame, name
            else:
                assert not frame.translate(None, MAGENTA + bytes(FOOD_GRAYS)), name
    assert len({tuple(frame.count(gray) for gray in FOOD_GRAYS) for frame in sheets["dish"]}) == 1


def stacked(sheets, stack):
    screen = bytearray(WIDTH * HEIGHT)
    for name, frame in stack:
        for run in re.finditer(rb"[^\0]+", sheets[name][frame]):
            screen[run.start() : run.end()] = run.group()
    return bytes(screen)


def corner_percent(x, y):
    across = abs(2 * x + 1 - WIDTH) * 100 // WIDTH
    down = abs(2 * y + 1 - HEIGHT) * 100 // HEIGHT
    return 100 - 9 * (max(across**2 + down**2 - 7500 + (x + y) % 2 * 600, 0) // 2000)


CORNERS = [corner_percent(x, y) for y in range(HEIGHT) for x in range(WIDTH)]


def is_filmed(gray, corner, shown):
    """Food is shown as it is. Anything else is lit at 94 to 102 percent, and may be scratched."""
    if shown % 2 == 1:
        return shown == gray
    return gray * corner * 94 // 10_000 - 1 <= shown <= gray * corner * 102 // 10_000 + 18


def check_film(*arguments):
    atlas, sheets = take_out(*arguments, "--scale", "1")
    waiter("order", *arguments, "--scale", "1")
    film = play("dinner/film.svg")
    assert len(film) == len(atlas["film"]) == 300
    for tick, (screen, stack) in enumerate(zip(film, atlas["film"])):
        picture = stacked(sheets, stack)
        assert MAGENTA not in picture, f"{arguments}: magenta shows at {tick / 10} s"
        specks = WIDTH * HEIGHT - sum(map(is_filmed, picture, CORNERS, screen))
        assert specks <= MOST_SPECKS, f"{arguments}: {specks} pixels differ at {tick / 10} s"


if __name__ == "__main__":
    dishes = [line.strip() for line in waiter("menu").splitlines() if line.startswith(" ")]
    orders = [(dish, seed, 1) for seed, dish in enumerate(dishes)]
    orders += [(dishes[scale], 2**64 - 9 + scale, scale) for scale in range(2, 9)]
    for dish, seed, scale in orders:
        atlas, sheets = take_out(dish, "--seed", str(seed), "--scale", str(scale))
        assert (atlas["ordered"], atlas["seed"]) == (dish, str(seed))
        check_atlas(atlas, sheets, scale)
        check_colors(sheets)

    check_film("peas and carrots", "--seed", "11")
    check_film("--seed", "7", "--dignity", "tipsy")
    check_film("Cake & Rolls", "--seed", str(2**64 - 1), "--dignity", "ruined")
