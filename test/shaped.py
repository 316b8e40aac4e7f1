#!/usr/bin/env python3
"""Sends the largest shaped sizes that the limits allow through the built server.

A million tiles among nine figures of 256 corners take about a second, or 7 seconds if nearly all
are cut.
"""
import math
import time

from designs import add_glazes, add_square, size, squares
from served import call, run

TABLE = {"kind": "circle", "center": [5000, 5000], "diameter": 10000}


def polygon(corners):
    return {"kind": "polygon", "corners": [[round(x, 3), round(y, 3)] for x, y in corners]}


def many_sided(x, y, radius):
    angles = [math.tau * i / 256 for i in range(256)]
    return polygon((x + radius * math.cos(a), y + radius * math.sin(a)) for a in angles)


def comb(left):
    """127 teeth, each 10 m tall and 10 mm wide."""
    teeth = [(left + 4.9 * i, 9990 if i % 2 else 30) for i in range(254)]
    return polygon(teeth + [(left + 1241, 10), (left, 10)])


def chevron(level):
    """A zigzag band. The bounds of its edges meet those of the next one's, so none is skipped."""
    lower = [(5 * i, 100 + 9000 * (i % 2) + 50 * level) for i in range(128)]
    upright = lower + [(x, y + 25) for x, y in reversed(lower)]
    return polygon((x + 0.9 * y, y) for x, y in upright)


def in_time(*request):
    started = time.monotonic()
    reply = call(*request)
    assert time.monotonic() - started < 10, request[:2]
    return reply


def dots(figures, sizes=1, side=10):
    return squares(side, [size(10000, 10000, **figures)] * sizes)


def publish(name, design, send=in_time):
    """Returns the first size's counts."""
    version = f"/patterns/{name}/versions/1"
    assert send("POST", f"/patterns/{name}/versions", design, 201)["report"]["faults"] == []
    page = send("GET", version + "/borders?limit=200")
    send("POST", version + "/approve")
    assert send("GET", version + "/borders?limit=200") == page and len(page["items"]) == 200
    assert b"clip-path" in send("GET", version + "/drawing")
    return send("GET", version + "/counts")["counts"][0]


def by_hand():
    """Counts the squares of the round table, from each one's nearest and farthest points."""
    reaches = [(x * x, (x + 10) ** 2) for x in range(0, 5000, 10)]
    laid = [a[1] + b[1] for a in reaches for b in reaches if a[0] + b[0] < 4999.75**2]
    whole = sum(far <= 5000.25**2 for far in laid)
    return 4 * whole, 4 * (len(laid) - whole)


def main():
    add_glazes()
    for side in [10, 100]:
        add_square(side)

    counts = publish("round", dots({"outline": TABLE}))
    assert (counts["whole"], counts["border"]) == by_hand(), counts

    ring = [(math.cos(math.tau * i / 8), math.sin(math.tau * i / 8)) for i in range(8)]
    figures = {
        "outline": many_sided(5000, 5000, 5000),
        "openings": [many_sided(5000 + 3400 * x, 5000 + 3400 * y, 1200) for x, y in ring],
    }
    publish("pierced", dots(figures))

    # Nearly every tile that's laid is cut.
    combs = [comb(10 + 1245 * i) for i in range(8)]
    counts = publish("combs", dots({"openings": combs}), send=call)
    assert counts["border"] > 850_000, counts

    # Twelve sizes have the most corners that a design can, and the catalog shows them all.
    most = dots(figures, sizes=12, side=100)
    publish("twelve", most)
    schemes = {"schemes": most["schemes"]}
    recolored = call("POST", "/patterns/twelve/versions/1/recolor", schemes, 201)
    assert recolored["report"]["faults"] == []
    assert len(call("GET", "/catalog")["items"][-1]["sizes"][11]["openings"]) == 8

    # Only the last of these openings is out of place.
    tangled = dots({"openings": [chevron(level) for level in range(8)]}, sizes=12)
    tangled["sizes"][11]["openings"] = [chevron(level) for level in [0, 1, 2, 3, 4, 5, 6, 6.5]]
    refusal = in_time("POST", "/patterns/tangled/versions", tangled, 400)
    assert refusal["field"] == "sizes[11].openings[7]", refusal

    assert call("PUT", "/tolerance", {"mm": 0.01})["withdrawn"] == []


run(main)
