#!/usr/bin/env python3
"""Makes a correction that has to lay out 1,000 large versions, while more are being approved.

The largest designs take about 60 ms each, so this is well past the 10 s of CPU time that a request
usually gets. Run it as fullest.py says.
"""
import os
import sys
from concurrent.futures import ThreadPoolExecutor

sys.path.append(os.path.join(os.path.dirname(__file__), "..", "test"))
from designs import add_glazes, add_square, design, numbered_glazes, publish, size
from served import call, run

VERSIONS = 1_000
COPIES = [
    {"by": "step", "offset": [40, 0], "count": 10},
    {"by": "step", "offset": [0, 10], "count": 50},
]

# 2,000 squares in stripes, where the two that are marked never touch.
DESIGN = design(
    repeat=(400, 500),
    placements=[
        {"shape": "square-10", "group": f"g{i}", "at": [i * 10, 0], "copies": COPIES}
        for i in range(4)
    ],
    sizes=[size(10, 10)],
    schemes=[{f"g{i}": f"glaze-{i}" for i in range(4)}],
    contrast=[["g0", "g2"]],
)


def main():
    add_glazes(numbered_glazes(4))
    add_square(10)
    with ThreadPoolExecutor(4) as pool:
        list(pool.map(lambda index: publish(f"p{index}", DESIGN), range(VERSIONS)))
        correction = pool.submit(call, "PUT", "/glazes/glaze-0/color", {"color": "#000002"})
        for index in range(20):
            publish(f"p{VERSIONS + index}", DESIGN)
        assert correction.result()["color"] == "#000002"


run(main)
