#!/usr/bin/env python3
"""Sends sunbursts of many rays through the built server, which are too slow for a scene.

2,000 rays take a few seconds to check in a rectangle, as here, and about 30 in a slanted outline.
"""
from designs import add_glazes, add_shape, approve, design, save, size
from served import call, run

STRIPED = [["a", "a"], ["a", "b"], ["b", "b"]]


def rays(name, count, trim=0):
    """Adds the shapes of 8 * `count` rays, and places them in the groups a and b by turns."""
    placements = []
    for k in range(count):
        corners = [(trim, k), (400, k), (400, k + 1), (trim, k + 1)][: 4 if trim else 3]
        outline = [[x, round(x * rise / count, 3)] for x, rise in corners]
        add_shape(f"{name}-{k}", outline)
        for flip in [False, True]:
            placement = {"shape": f"{name}-{k}", "group": "ab"[(k + flip) % 2], "flip": flip}
            placements.append({**placement, "copies": [{"by": "turn", "count": 4}]})
    return placements


def faults(name, mm, placements, contrast, **glazes):
    """Returns the design's kinds of fault, and publishes it if it has none."""
    call("PUT", "/tolerance", {"mm": mm})
    scheme = {"a": "white", "b": "cobalt", **glazes}
    sun = design((800, 800), placements, [size(800, 800)], [scheme], contrast)
    found = save(name, sun)["report"]["faults"]
    if not found:
        approve(name)
    return {fault["kind"] for fault in found}


def main():
    add_glazes()

    assert faults("many", 0.05, rays("many", 64), STRIPED) == set()
    assert faults("most", 0.01, rays("most", 250), STRIPED) == set()

    # Each of 1,992 rays has 0.016 mm of the center's outline, unless it goes on under the center.
    add_shape("center", [[-4, -4], [4, -4], [4, 4], [-4, 4]])
    center = [{"shape": "center", "group": "center"}]
    contrast = STRIPED + [["center", "a"], ["center", "b"]]
    trimmed, whole = rays("trimmed", 249, trim=4) + center, rays("whole", 249) + center
    assert faults("sound", 0.5, trimmed, contrast, center="honey") == set()
    assert faults("white", 0.5, trimmed, contrast, center="white") == {"clash"}
    assert faults("piled", 0.5, whole, [], center="honey") == {"overlap"}


run(main)
