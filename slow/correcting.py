#!/usr/bin/env python3
"""Makes a correction that has to lay out 1,000 large versions, while more are being approved.

That's well past the 10 s of CPU time that a request usually gets. Run it as fullest.py says.
"""
import os
import sys
from concurrent.futures import ThreadPoolExecutor

sys.path.append(os.path.join(os.path.dirname(__file__), "..", "test"))
from served import call, run

VERSIONS = 1_000
COPIES = [
    {"by": "step", "offset": [40, 0], "count": 10},
    {"by": "step", "offset": [0, 10], "count": 50},
]

# 2,000 squares in stripes, where the two that are marked never touch.
DESIGN = {
    "title": "Stripes",
    "repeat": {"width": 400, "height": 500},
    "placements": [
        {"shape": "square", "group": f"g{i}", "at": [i * 10, 0], "copies": COPIES} for i in range(4)
    ],
    "contrast": [["g0", "g2"]],
    "sizes": [{"name": "small", "width": 10, "height": 10}],
    "schemes": [{"name": "plain", "glazes": {f"g{i}": f"glaze-{i}" for i in range(4)}}],
}


def publish(index):
    call("POST", f"/patterns/p{index}/versions", DESIGN, 201)
    call("POST", f"/patterns/p{index}/versions/1/approve")


def main():
    for i in range(4):
        call("POST", "/glazes", {"name": f"glaze-{i}", "color": f"#00000{i}"}, 201)
    call("POST", "/shapes", {"name": "square", "outline": [[0, 0], [10, 0], [10, 10], [0, 10]]}, 201)
    with ThreadPoolExecutor(4) as pool:
        list(pool.map(publish, range(VERSIONS)))
        correction = pool.submit(call, "PUT", "/glazes/glaze-0/color", {"color": "#000002"})
        for index in range(20):
            publish(VERSIONS + index)
        assert correction.result()["color"] == "#000002"


run(main)
