#!/usr/bin/env python3
"""Fills the workshop with drafts, and makes room for one more by deleting one."""
from concurrent.futures import ThreadPoolExecutor

from served import call, run

VERSIONS = "/patterns/squares/versions"
DESIGN = {
    "title": "Squares",
    "repeat": {"width": 10, "height": 10},
    "placements": [{"shape": "square", "group": "a"}],
    "sizes": [{"name": "small", "width": 10, "height": 10}],
    "schemes": [{"name": "plain", "glazes": {"a": "white"}}],
}


def main():
    square = [[0, 0], [10, 0], [10, 10], [0, 10]]
    call("POST", "/glazes", {"name": "white", "color": "#f4efe1"}, 201)
    call("POST", "/shapes", {"name": "square", "outline": square}, 201)
    with ThreadPoolExecutor(16) as pool:
        saved = pool.map(lambda _: call("POST", VERSIONS, DESIGN, 201), range(10_000))
    assert sorted(version["number"] for version in saved) == list(range(1, 10_001))

    call("POST", VERSIONS, DESIGN, 409)
    call("DELETE", VERSIONS + "/5000", status=204)
    assert call("POST", VERSIONS, DESIGN, 201)["number"] == 10_001
    call("POST", VERSIONS, DESIGN, 409)


run(main)
