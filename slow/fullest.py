#!/usr/bin/env python3
"""Publishes as many versions as the workshop holds, and then uses the routes that span them all.

It takes some minutes and about 5 GB. After `stet build`, run it in an empty folder, with the
program's path in PROGRAM, a free port in PORT, and that port's http address in URL.

A correction lays out only the published versions where it would give one color to a marked pair of
groups. That takes about 10 seconds for all of these.
"""
import os
import sys
from concurrent.futures import ThreadPoolExecutor
from urllib.parse import quote

sys.path.append(os.path.join(os.path.dirname(__file__), "..", "test"))
from designs import add_glazes, add_square, design, numbered_glazes, publish, size
from served import call, run

VERSIONS = 10_000

# 128 kinds of square, each drawn in several repeats, so it's large to store and quick to inspect.
DESIGN = design(
    repeat=(160, 80),
    placements=[
        {"shape": f"shape-{i // 16 % 8}", "group": f"g{i % 16}", "at": [i % 16 * 10, i // 16 * 10]}
        for i in range(1000)
    ],
    sizes=[size(160 + i, 80) for i in range(12)],
    schemes=[{f"g{n}": f"glaze-{(i + n) % 16}" for n in range(16)} for i in range(12)],
    contrast=[["g0", "g1"], ["g0", "g2"]],
)


def listed(path):
    count, cursor = 0, ""
    while cursor is not None:
        page = call("GET", f"{path}?limit=200&from={quote(cursor)}")
        count, cursor = count + len(page["items"]), page["next"]
    return count


def main():
    add_glazes(numbered_glazes(17))
    for i in range(17):
        add_square(10, f"shape-{i}")
    with ThreadPoolExecutor(4) as pool:
        list(pool.map(lambda index: publish(f"{index:064}", DESIGN), range(VERSIONS)))

    # A color of its own, a neighbor's, and then one for which every version has to be laid out.
    for color, status in [("#ffffff", 200), ("#000001", 409), ("#000002", 200)]:
        call("PUT", "/glazes/glaze-0/color", {"color": color}, status)
    assert call("GET", "/catalog")["items"][0]["colors"]["glaze-0"] == "#000002"

    assert call("POST", "/glazes/glaze-16/retire")["withdrawn"] == []
    assert call("POST", "/shapes/shape-16/retire")["withdrawn"] == []
    for mm in [0.4, 0.6]:
        assert call("PUT", "/tolerance", {"mm": mm})["withdrawn"] == []
    assert listed("/catalog") == listed("/patterns") == VERSIONS

    retirement = call("POST", "/shapes/shape-7/retire", key="once")
    assert len(retirement["withdrawn"]) == VERSIONS
    assert call("POST", "/shapes/shape-7/retire", key="once") == retirement
    assert listed("/catalog") == 0


run(main)
