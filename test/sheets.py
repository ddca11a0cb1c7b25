"""Runs the built program, and reads the sheets that it saves. The scripts here share this.

The layouts and grays are README.md's, and not read from the program, so that they check it.
"""
import json
import os
import re
import subprocess

WIDTH, HEIGHT = 128, 96
FOOD_GRAYS = [21, 67, 111, 159, 205, 247]
MOST_SPECKS = 7  # Of dust, on a frame of the film.

# How many frames each sheet has, and how many of them are in a row.
ORDER_LAYOUTS = {
    "cards": (12, 4), "walk": (16, 8), "cover": (16, 8), "transformation": (48, 8),
    "mischief": (16, 8), "double-take": (32, 8), "bill": (4, 2),
}
TAKEOUT_LAYOUTS = {
    "room": (16, 8), "table": (2, 2), "titles": (5, 5), "waiter": (16, 8), "cloche": (16, 8),
    "unveiled": (16, 8), "dish": (48, 8), "result": (16, 8), "diner": (32, 8), "side-dish": (16, 8),
}
SOLID_SHEETS = ["room", "table", "titles"]

# A frame is read as its greens, a byte for each pixel. Magenta has no green, and nothing else in a
# takeout is black, so this byte is where a cut-out is clear.
CLEAR = b"\0"


def waiter(*arguments):
    return subprocess.check_output([os.environ["PROGRAM"], *arguments], encoding="utf-8")


def menu():
    return [line.strip() for line in waiter("menu").splitlines() if line.startswith(" ")]


def order(dish, seed, scale=1):
    """Returns the frames of each sheet."""
    waiter("order", dish, "--seed", str(seed), "--scale", str(scale))
    return {
        name: read_frames(f"dinner/{name}.ppm", layout, (WIDTH * scale, HEIGHT * scale))
        for name, layout in ORDER_LAYOUTS.items()
    }


def take_out(*arguments, folder=None):
    """Returns what was printed, and the atlas."""
    printed = waiter("takeout", *arguments, *(["--out", folder] if folder else []))
    with open(f"{folder or 'takeout'}/atlas.json", encoding="utf-8") as file:
        return printed, json.load(file)


def unpack(atlas):
    """Returns the frames of each sheet in takeout/, whose key has to be magenta."""
    assert list(atlas["sheets"]) == list(TAKEOUT_LAYOUTS)
    sheets = {}
    for name, entry in atlas["sheets"].items():
        _, columns = layout = TAKEOUT_LAYOUTS[name]
        assert entry["columns"] == columns, name
        sheets[name] = read_frames(f"takeout/{entry['file']}", layout, atlas["frame"], on_magenta=True)
    return sheets


def stacked(sheets, stack):
    """Returns the picture that a takeout's layers make, at scale 1."""
    screen = bytearray(CLEAR * (WIDTH * HEIGHT))
    for name, frame in stack:
        for run in re.finditer(b"[^%b]+" % CLEAR, sheets[name][frame]):
            screen[run.start() : run.end()] = run.group()
    return bytes(screen)


def read_ppm(path):
    with open(path, "rb") as file:
        magic, size, depth, pixels = file.read().split(b"\n", 3)
    width, height = map(int, size.split())
    assert (magic, depth, len(pixels)) == (b"P6", b"255", 3 * width * height)
    return width, height, pixels


def read_frames(path, layout, frame_size, on_magenta=False):
    (count, columns), (across, down) = layout, frame_size
    width, height, pixels = read_ppm(path)
    assert (width, height) == (columns * across, count // columns * down), f"{path} is off its grid"
    greens = pixels[1::3]
    reds = greens.translate(bytes.maketrans(CLEAR, b"\xff")) if on_magenta else greens
    assert pixels[0::3] == pixels[2::3] == reds, f"{path} has a color that it shouldn't"
    return [
        b"".join(greens[y * width + left : y * width + left + across] for y in range(top, top + down))
        for top in range(0, height, down)
        for left in range(0, width, across)
    ]
