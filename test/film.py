"""Plays film.svg by SVG's rules, and says what it should show. The scripts here share this.

The running order is written out here, apart from the program's, so that it checks that one.
"""
import re
from xml.etree import ElementTree

from sheets import HEIGHT, WIDTH

SVG = "{http://www.w3.org/2000/svg}"


def running_order():
    """The sheet and the frame that belong on the screen at each tenth of a second."""
    def shot(name, frames, times=1):
        return [(name, frame) for frame in frames] * times

    return (
        shot("cards", range(0, 4), times=5)
        + shot("cards", range(4, 8), times=5)
        + shot("walk", range(16), times=2)
        + shot("cover", range(16))
        + shot("bill", [0], times=10)
        + shot("transformation", range(48))
        + shot("mischief", range(16), times=3)
        + shot("double-take", range(32))
        + shot("cards", range(8, 12), times=6)
        + shot("bill", [0], times=10)
        + shot("bill", [1], times=15)
        + shot("bill", [2], times=10)
        + shot("bill", [3], times=15)
    )


def numbers(pattern, text, base=10):
    match = re.fullmatch(pattern, text)
    assert match, f"can't play {text[:40]}"
    return [int(group, base) for group in match.groups()]


def paint(groups):
    """Returns the rows that the groups paint. A pixel that they miss is None."""
    rows = {}
    for group in groups:
        assert (group.tag, list(group.attrib)) == (SVG + "g", ["transform"])
        [top] = numbers(r"translate\(0 (\d+)\)", group.get("transform"))
        for path in group:
            assert (path.tag, sorted(path.attrib)) == (SVG + "path", ["d", "fill"])
            [gray] = numbers(r"#(\w\w)\1\1", path.get("fill"), base=16)
            assert re.fullmatch(r"(M\d+ \d+h(\d+)v1h-\2)+", path.get("d"))
            for run in re.findall(r"M(\d+) (\d+)h(\d+)", path.get("d")):
                x, y, length = map(int, run)
                if top + y not in rows:
                    rows[top + y] = [None] * WIDTH
                rows[top + y][x : x + length] = [gray] * length
    return rows


def play(path):
    """Returns what's on the screen at each tenth of a second. It refuses markup that it can't play."""
    page = ElementTree.parse(path).getroot()
    assert (page.tag, page.get("viewBox")) == (SVG + "svg", f"0 0 {WIDTH} {HEIGHT}")
    [window] = page
    assert (window.tag, window.attrib) == (SVG + "svg", {"width": f"{WIDTH}", "height": f"{HEIGHT}"})
    [strip] = window
    assert (strip.tag, strip.attrib) == (SVG + "g", {})
    animation, *groups = strip
    jumps = animation.attrib.pop("values").split(";")
    assert animation.tag == SVG + "animateTransform"
    assert animation.attrib == {
        "attributeName": "transform", "type": "translate", "calcMode": "discrete",
        "dur": f"{100 * len(jumps)}ms", "repeatCount": "indefinite",
    }

    rows = paint(groups)
    lifts = [-numbers(r"0 (-?\d+)", jump)[0] for jump in jumps]
    return [bytes(gray for y in range(HEIGHT) for gray in rows[lift + y]) for lift in lifts]
