#!/usr/bin/env python3
"""Asks for proposals that take the search to its limit: 16 groups, and 1,000 similar glazes."""
import itertools
import random
import time

from served import call, run

GROUPS = [f"g{i}" for i in range(16)]


def are_close(first, second):
    return sum(w * (a - b) ** 2 for w, a, b in zip([2, 4, 3], first, second)) < 3600


def main():
    rng = random.Random(1)
    colors = {f"glaze-{i}": rgb for i, rgb in enumerate(itertools.product(range(0, 60, 6), repeat=3))}
    for name, rgb in colors.items():
        call("POST", "/glazes", {"name": name, "color": "#%02x%02x%02x" % rgb}, 201)
    call("POST", "/shapes", {"name": "dot", "outline": [[0, 0], [10, 0], [10, 10], [0, 10]]}, 201)

    # Each marked pair has a row of its own, so they all touch.
    marked = [pair for pair in itertools.combinations(GROUPS, 2) if rng.random() < 0.85]
    retired = list(colors)[7::62][:16]
    design = {
        "title": "Pairs",
        "repeat": {"width": 20, "height": 10 * len(marked)},
        "placements": [
            {"shape": "dot", "group": group, "at": [10 * x, 10 * y]}
            for y, pair in enumerate(marked)
            for x, group in enumerate(pair)
        ],
        "contrast": marked,
        "sizes": [{"name": "small", "width": 100, "height": 100}],
        "schemes": [
            {"name": f"c{i}", "glazes": dict(zip(GROUPS, retired[i:] + retired[:i]))}
            for i in range(12)
        ],
    }
    assert call("POST", "/patterns/pairs/versions", design, 201)["report"]["faults"] == []
    for name in retired:
        call("POST", f"/glazes/{name}/retire")

    started = time.monotonic()
    entries = call("GET", "/patterns/pairs/versions/1/substitutions")["schemes"]
    assert time.monotonic() - started < 30
    assert len(entries) == 12
    assert any(entry["proposals"] and not entry["complete"] for entry in entries)
    for entry in entries:
        for proposal in entry["proposals"]:
            given = {group: colors[glaze] for group, glaze in proposal["glazes"].items()}
            assert not any(are_close(given[a], given[b]) for a, b in marked), proposal


run(main)
