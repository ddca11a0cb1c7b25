#!/usr/bin/env python3
"""Takes dinners out on other keys. Each is its magenta takeout, with the cut-outs repainted."""
from sheets import SOLID_SHEETS, menu, read_ppm, take_out

# The scenery has 303030 and 1a1a1a in it, and the last key is one step from a food gray.
KEYS = {
    "00ff00": [0, 255, 0], "#1E90Ff": [30, 144, 255], "000000": [0, 0, 0], "#FFFFFF": [255] * 3,
    "303030": [48] * 3, "1a1a1a": [26] * 3, "151516": [21, 21, 22],
}
DIGNITIES = ["impeccable", "flustered", "tipsy", "ruined"]


def repainted(pixels, key):
    """Only magenta has no green. The rest is gray, as unpack_takeout.py checks."""
    greens, painted = pixels[1::3], bytearray(len(pixels))
    for channel, value in enumerate(key):
        painted[channel::3] = greens.translate(bytes([value, *range(1, 256)]))
    return painted


def check_key(spelling, *arguments):
    key = KEYS[spelling]
    printed, atlas = take_out(*arguments, folder="usual")
    assert atlas["key"] == [255, 0, 255]
    assert take_out(*arguments, "--key", spelling, folder="keyed") == (printed, {**atlas, "key": key})
    for name, entry in atlas["sheets"].items():
        width, height, pixels = read_ppm(f"usual/{entry['file']}")
        wanted = pixels if name in SOLID_SHEETS else repainted(pixels, key)
        assert read_ppm(f"keyed/{entry['file']}") == (width, height, wanted), (spelling, name)


dishes = menu()
orders = [(dish, 1) for dish in dishes] + [(dishes[scale], scale) for scale in range(2, 9)]
for seed, (dish, scale) in enumerate(orders):
    spelling, dignity = list(KEYS)[seed % len(KEYS)], DIGNITIES[seed % len(DIGNITIES)]
    check_key(spelling, dish, "--seed", str(seed), "--dignity", dignity, "--scale", str(scale))
