"""Runs the built program, and reads the sheets that it saves. The scripts here share this."""
import os
import subprocess

WIDTH, HEIGHT = 128, 96

# How many frames each sheet has, and how many of them are in a row, as README.md gives them.
LAYOUTS = {
    "cards": (12, 4), "walk": (16, 8), "cover": (16, 8), "transformation": (48, 8),
    "mischief": (16, 8), "double-take": (32, 8), "bill": (4, 2),
}


def waiter(*arguments):
    return subprocess.check_output([os.environ["PROGRAM"], *arguments], encoding="utf-8")


def order(dish, seed, scale=1):
    """Returns the frames of each sheet, with a byte for each pixel."""
    waiter("order", dish, "--seed", str(seed), "--scale", str(scale))
    return {name: read_frames(name, scale) for name in LAYOUTS}


def read_ppm(path):
    with open(path, "rb") as file:
        magic, size, depth, pixels = file.read().split(b"\n", 3)
    width, height = map(int, size.split())
    assert (magic, depth, len(pixels)) == (b"P6", b"255", 3 * width * height)
    return width, height, pixels


def read_frames(name, scale):
    width, height, pixels = read_ppm(f"dinner/{name}.ppm")
    grays = pixels[0::3]
    assert grays == pixels[1::3] == pixels[2::3], "a pixel isn't gray"
    across, down = WIDTH * scale, HEIGHT * scale
    frames, columns = LAYOUTS[name]
    assert (width, height) == (columns * across, frames // columns * down), f"{name} is off its grid"
    return cut_into_frames(grays, width, across, down)


def cut_into_frames(grays, width, across, down):
    return [
        b"".join(grays[y * width + left : y * width + left + across] for y in range(top, top + down))
        for top in range(0, len(grays) // width, down)
        for left in range(0, width, across)
    ]
