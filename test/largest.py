#!/usr/bin/env python3
"""Sends the largest designs that the limits allow through the built server.

2,000 pieces of 64 corners take about 2 seconds to check. Pieces that lap each other add a few
seconds, or about 20 if all 2,000 do so by just the tolerance.
"""
import math

from designs import add_glazes, add_shape, add_square, approve, design, numbered_glazes, save, size
from served import call, run

GROUPS = [f"g{i}" for i in range(16)]


def fullest(repeat, placements, side=10000, contrast=()):
    """Returns a design with as many sizes and schemes as it can have."""
    groups = sorted({placement["group"] for placement in placements}, key=GROUPS.index)
    schemes = [{g: f"glaze-{i + n}" for n, g in enumerate(groups)} for i in range(12)]
    return design(repeat, placements, [size(side, side)] * 12, schemes, contrast)


def publish_and_count(name):
    version = f"/patterns/{name}/versions/1"
    assert call("GET", version)["report"]["faults"] == []
    as_draft = [call("GET", version + part) for part in ["/counts", "/drawing"]]
    approve(name)
    assert as_draft == [call("GET", version + part) for part in ["/counts", "/drawing"]]
    assert call("GET", version + "/drawing").startswith(b"<svg")
    counts = call("GET", version + "/counts")["counts"]
    assert len(counts) == 144
    return counts[0]["whole"], counts[0]["border"]


def most_pieces():
    """2,000 interlocking pieces of 64 corners, in 16 groups that all must contrast."""
    teeth = [(i * 1.25, i % 2 * 0.9) for i in range(17)]
    outline = teeth[:-1] + [(20 + d, t) for t, d in teeth[:-1]]
    outline += [(t, 20 + d) for t, d in teeth[:0:-1]] + [(d, t) for t, d in teeth[:0:-1]]
    add_shape("toothed", outline)
    placements = [
        {"shape": "toothed", "group": GROUPS[x % 4 + y % 4 * 4], "at": [x * 20, y * 20]}
        for x in range(50)
        for y in range(40)
    ]
    contrast = [(a, b) for a in GROUPS for b in GROUPS]
    report = save("most", fullest((1000, 800), placements, contrast=contrast))["report"]
    assert report["faults"] == [] and report["pieces_per_repeat"] == 2000, report

    # Teeth stick out of the top and the right, and in from the left and the bottom.
    assert publish_and_count("most") == (499 * 499, 999 + 1000)

    # Laid 0.2 mm closer, they all lap their neighbors, by less than the tolerance.
    for placement in placements:
        placement["at"] = [round(at * 0.99, 1) for at in placement["at"]]
    assert save("lapped", fullest((990, 792), placements))["report"]["faults"] == []

    # All in one heap, they overlap.
    for index, placement in enumerate(placements):
        placement["at"], placement["turn"] = [index % 50, index // 50], index % 360
    faults = save("heap", fullest((1000, 800), placements))["report"]["faults"]
    assert sum(fault["kind"] == "overlap" for fault in faults) == 20


def most_tiles():
    """A million tiles in each size, with slivers along two of its edges."""
    add_square(10)
    save("dots", fullest((10, 10), [{"shape": "square-10", "group": "g0"}], side=9990.2))
    assert publish_and_count("dots") == (999 * 999, 0)


def most_rays():
    """2,000 needles that meet at one point, where only those that lie side by side touch."""
    angle = math.tau / 2000
    outline = [[0, 0], [900, 0], [round(900 * math.cos(angle), 3), round(900 * math.sin(angle), 3)]]
    add_shape("ray", outline)
    placements = [
        {"shape": "ray", "group": GROUPS[i % 2], "turn": round(i * 0.18, 2)} for i in range(2000)
    ]
    contrast = [("g0", "g0"), ("g1", "g1")]
    faults = save("rays", fullest((2000, 2000), placements, contrast=contrast))["report"]["faults"]
    assert {fault["kind"] for fault in faults} == {"gap"}, faults


def most_counts():
    """Forty versions of 2,000 shapes each, whose counts come to more than one change may save."""
    names = [f"{i:064}" for i in range(2000)]
    for name in names:
        add_square(10, name)
    placements = [
        {"shape": name, "group": "g0", "at": [i % 50 * 10, i // 50 * 10]}
        for i, name in enumerate(names)
    ]
    for number in range(1, 41):
        save("freeform", fullest((500, 400), placements, side=500))
        approve("freeform", number)


def correct_colors():
    """Among the 2,000 pieces, the first glaze touches the second, and not the third."""
    for like, status in [(1, 409), (2, 200), (0, 200)]:
        call("PUT", "/glazes/glaze-0/color", {"color": f"#{like * 16_000:06x}"}, status)


def main():
    add_glazes(numbered_glazes(1000, step=16_000))
    most_pieces()
    most_tiles()
    most_rays()
    most_counts()
    correct_colors()

    withdrawn = call("PUT", "/tolerance", {"mm": 0.01})["withdrawn"]
    assert withdrawn == [], withdrawn
    withdrawn = call("POST", "/glazes/glaze-12/retire")["withdrawn"]
    assert [each["pattern"] for each in withdrawn] == ["most"]
    offer = call("GET", withdrawn[0]["substitutions"])
    assert [len(scheme["proposals"]) for scheme in offer["schemes"]] == [3] * 12
    assert all(scheme["complete"] for scheme in offer["schemes"])

    for name, kinds in [("most", set()), ("heap", {"gap", "overlap"}), ("rays", {"gap"})]:
        report = call("GET", f"/patterns/{name}/versions/1")["report"]
        assert report["tolerance"] == 0.01
        assert {fault["kind"] for fault in report["faults"]} == kinds, name


run(main)
