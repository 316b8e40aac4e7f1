#!/usr/bin/env python3
"""Asks for proposals that take the search to its limit: 16 groups, and 1,000 similar glazes."""
import itertools
import random
import time

from designs import add_glazes, add_square, design, save, size
from served import call, run

GROUPS = [f"g{i}" for i in range(16)]


def are_close(first, second):
    return sum(w * (a - b) ** 2 for w, a, b in zip([2, 4, 3], first, second)) < 3600


def main():
    rng = random.Random(1)
    colors = {f"glaze-{i}": rgb for i, rgb in enumerate(itertools.product(range(0, 60, 6), repeat=3))}
    add_glazes({name: "#%02x%02x%02x" % rgb for name, rgb in colors.items()})
    add_square(10)

    # Each marked pair has a row of its own, so they all touch.
    marked = [pair for pair in itertools.combinations(GROUPS, 2) if rng.random() < 0.85]
    retired = list(colors)[7::62][:16]
    placements = [
        {"shape": "square-10", "group": group, "at": [10 * x, 10 * y]}
        for y, pair in enumerate(marked)
        for x, group in enumerate(pair)
    ]
    schemes = [dict(zip(GROUPS, retired[i:] + retired[:i])) for i in range(12)]
    pairs = design((20, 10 * len(marked)), placements, [size(100, 100)], schemes, marked)
    assert save("pairs", pairs)["report"]["faults"] == []
    for name in retired:
        call("POST", f"/glazes/{name}/retire")

    started = time.monotonic()
    entries = call("GET", "/patterns/pairs/versions/1/substitutions")["schemes"]
    assert time.monotonic() - started < 30
    assert len(entries) == 12
    assert any(entry["proposals"] and not entry["complete"] for entry in entries)
    for entry in entries:
        for proposal in entry["proposals"]:
            given = {group: colors[glaze] for group, glaze in proposal["glazes"].items()}
            assert not any(are_close(given[a], given[b]) for a, b in marked), proposal


run(main)
