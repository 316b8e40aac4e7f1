#!/usr/bin/env python3
"""Fills the workshop with drafts, and makes room for one more by deleting one."""
from concurrent.futures import ThreadPoolExecutor

from designs import add_glazes, add_square, save, size, squares
from served import call, run

DESIGN = squares(10, [size(10, 10)])


def main():
    add_glazes()
    add_square(10)
    with ThreadPoolExecutor(16) as pool:
        saved = pool.map(lambda _: save("squares", DESIGN), range(10_000))
    assert sorted(version["number"] for version in saved) == list(range(1, 10_001))

    save("squares", DESIGN, 409)
    call("DELETE", "/patterns/squares/versions/5000", status=204)
    assert save("squares", DESIGN)["number"] == 10_001
    save("squares", DESIGN, 409)


run(main)
