#!/usr/bin/env python3
"""Sends sunbursts of many rays through the built server, which are too slow for a scene."""
from served import call, run

GLAZES = {"white": "#f4efe1", "cobalt": "#1f4e9c", "green": "#1d6b4f", "honey": "#d99a2b"}
STRIPED = [["a", "a"], ["a", "b"], ["b", "b"]]


def rays(name, count, trim=0):
    """Adds the shapes of 8 * `count` rays, and places them in the groups a and b by turns."""
    placements = []
    for k in range(count):
        corners = [(trim, k), (400, k), (400, k + 1), (trim, k + 1)][: 4 if trim else 3]
        outline = [[x, round(x * rise / count, 3)] for x, rise in corners]
        call("POST", "/shapes", {"name": f"{name}-{k}", "outline": outline}, 201)
        for flip in [False, True]:
            placement = {"shape": f"{name}-{k}", "group": "ab"[(k + flip) % 2], "flip": flip}
            placements.append({**placement, "copies": [{"by": "turn", "count": 4}]})
    return placements


def faults(name, mm, placements, contrast, **glazes):
    """Returns the design's kinds of fault, and publishes it if it has none."""
    call("PUT", "/tolerance", {"mm": mm})
    design = {
        "title": name,
        "repeat": {"width": 800, "height": 800},
        "placements": placements,
        "contrast": contrast,
        "sizes": [{"name": "table", "width": 800, "height": 800}],
        "schemes": [{"name": "plain", "glazes": {"a": "white", "b": "cobalt", **glazes}}],
    }
    found = call("POST", f"/patterns/{name}/versions", design, 201)["report"]["faults"]
    if not found:
        call("POST", f"/patterns/{name}/versions/1/approve")
    return {fault["kind"] for fault in found}


def main():
    for name, color in GLAZES.items():
        call("POST", "/glazes", {"name": name, "color": color}, 201)

    assert faults("many", 0.05, rays("many", 64), STRIPED) == set()
    assert faults("most", 0.01, rays("most", 250), STRIPED) == set()

    # Each of 1,992 rays has 0.016 mm of the center's outline, unless it goes on under the center.
    call("POST", "/shapes", {"name": "center", "outline": [[-4, -4], [4, -4], [4, 4], [-4, 4]]}, 201)
    center = [{"shape": "center", "group": "center"}]
    contrast = STRIPED + [["center", "a"], ["center", "b"]]
    trimmed, whole = rays("trimmed", 249, trim=4) + center, rays("whole", 249) + center
    assert faults("sound", 0.5, trimmed, contrast, center="honey") == set()
    assert faults("white", 0.5, trimmed, contrast, center="white") == {"clash"}
    assert faults("piled", 0.5, whole, [], center="honey") == {"overlap"}


run(main)
