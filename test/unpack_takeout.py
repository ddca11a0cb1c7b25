#!/usr/bin/env python3
"""Reads takeouts as a game would, by their atlases, and compares them with film.svg."""
from film import play
from sheets import (
    CLEAR, FOOD_GRAYS, HEIGHT, MOST_SPECKS, SOLID_SHEETS, WIDTH, menu, stacked, take_out, unpack, waiter,
)


def measure(frame, across):
    rows = [frame[start : start + across] for start in range(0, len(frame), across)]
    used = [y for y, row in enumerate(rows) if row.strip(CLEAR)]
    if not used:
        return None
    left = min(across - len(row.lstrip(CLEAR)) for row in rows)
    right = max(len(row.rstrip(CLEAR)) for row in rows)
    return [left, used[0], right - left, used[-1] + 1 - used[0]]


def check_atlas(atlas, sheets, scale):
    assert atlas["frame"] == [WIDTH * scale, HEIGHT * scale]
    for name, frames in sheets.items():
        boxes = [measure(frame, WIDTH * scale) for frame in frames]
        assert atlas["sheets"][name]["boxes"] == boxes, name
    assert all(0 <= frame < len(sheets[name]) for stack in atlas["film"] for name, frame in stack)


def check_colors(sheets):
    for name, frames in sheets.items():
        for frame in frames:
            if name in SOLID_SHEETS:
                assert CLEAR not in frame, name
            else:
                assert not frame.translate(None, CLEAR + bytes(FOOD_GRAYS)), name
    assert len({tuple(frame.count(gray) for gray in FOOD_GRAYS) for frame in sheets["dish"]}) == 1


def corner_percent(x, y):
    across = abs(2 * x + 1 - WIDTH) * 100 // WIDTH
    down = abs(2 * y + 1 - HEIGHT) * 100 // HEIGHT
    return 100 - 9 * (max(across**2 + down**2 - 7500 + (x + y) % 2 * 600, 0) // 2000)


CORNERS = [corner_percent(x, y) for y in range(HEIGHT) for x in range(WIDTH)]


def is_filmed(gray, corner, shown):
    """Food is shown as it is. Anything else is lit at 94 to 102 percent, and may be scratched."""
    if shown % 2 == 1:
        return shown == gray
    return gray * corner * 94 // 10_000 - 1 <= shown <= gray * corner * 102 // 10_000 + 18


def check_film(*arguments):
    _, atlas = take_out(*arguments, "--scale", "1")
    sheets = unpack(atlas)
    waiter("order", *arguments, "--scale", "1")
    film = play("dinner/film.svg")
    assert len(film) == len(atlas["film"]) == 300
    for tick, (screen, stack) in enumerate(zip(film, atlas["film"])):
        picture = stacked(sheets, stack)
        assert CLEAR not in picture, f"{arguments}: magenta shows at {tick / 10} s"
        specks = WIDTH * HEIGHT - sum(map(is_filmed, picture, CORNERS, screen))
        assert specks <= MOST_SPECKS, f"{arguments}: {specks} pixels differ at {tick / 10} s"


dishes = menu()
orders = [(dish, seed, 1) for seed, dish in enumerate(dishes)]
orders += [(dishes[scale], 2**64 - 9 + scale, scale) for scale in range(2, 9)]
for dish, seed, scale in orders:
    _, atlas = take_out(dish, "--seed", str(seed), "--scale", str(scale))
    sheets = unpack(atlas)
    assert (atlas["ordered"], atlas["seed"]) == (dish, str(seed))
    check_atlas(atlas, sheets, scale)
    check_colors(sheets)

check_film("peas and carrots", "--seed", "11")
check_film("--seed", "7", "--dignity", "tipsy")
check_film("Cake & Rolls", "--seed", str(2**64 - 1), "--dignity", "ruined")
