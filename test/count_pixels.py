#!/usr/bin/env python3
"""Orders the whole menu from the built program, and counts the pixels in the files that it saves."""
from xml.etree import ElementTree

from sheets import FOOD_GRAYS, MOST_SPECKS, WIDTH, menu, order

WITHOUT_SCENERY = bytes(gray if gray in FOOD_GRAYS else 0 for gray in range(256))

# The lamp can change a gray by 21, and a scratch by 18 more. Only dust changes it further.
MOST_FLICKER = 40


def tally(frame):
    return [frame.count(gray) for gray in FOOD_GRAYS]


def check_food(dish, sheets, scale):
    food = {name: [frame.translate(WITHOUT_SCENERY) for frame in sheets[name]] for name in sheets}
    frames = food["transformation"]
    assert sum(tally(frames[0])) > 1500 * scale * scale, dish
    assert all(tally(frame) == tally(frames[0]) for frame in frames), dish
    assert frames[0] == food["cover"][-1] == food["bill"][0], dish
    assert frames[-1] == food["mischief"][0] == food["bill"][2], dish


def scenery_changes(one, other):
    return sum(abs(a - b) > MOST_FLICKER and a % 2 == b % 2 == 0 for a, b in zip(one, other))


def check_plate_stays(dish, sheets):
    first = sheets["transformation"][0]
    close_ups = {**sheets, "cover": sheets["cover"][-1:], "bill": sheets["bill"][::2]}
    for name in ["cover", "transformation", "mischief", "bill"]:
        for frame in close_ups[name]:
            assert scenery_changes(first, frame) <= 2 * MOST_SPECKS, f"{dish}: {name} has moved"

    # For its last three frames, the cover is clear of the table.
    table = slice(50 * WIDTH, None)
    for frame in sheets["cover"][-3:]:
        assert scenery_changes(first[table], frame[table]) <= 2 * MOST_SPECKS, dish


dishes = menu()
assert len(dishes) == 24
for seed, dish in enumerate(dishes):
    sheets = order(dish, seed)
    check_food(dish, sheets, scale=1)
    check_plate_stays(dish, sheets)
    ElementTree.parse("dinner/film.svg")

# The largest seed, at the largest scale.
check_food("peas and carrots", order("peas and carrots", 2**64 - 1, scale=8), scale=8)
ElementTree.parse("dinner/film.svg")
