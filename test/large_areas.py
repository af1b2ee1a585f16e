#!/usr/bin/env python3
"""Runs the built program on detailed polygons whose areas are very near --min-area."""
import json
import os
import random
import subprocess

from coasts import coastline, shake


def is_kept(ring, min_area):
    region = json.dumps({"type": "Polygon", "coordinates": [ring]})
    command = [os.environ["PROGRAM"], "--min-area", str(min_area)]
    result = subprocess.run(command, input=region, capture_output=True, encoding="utf-8", timeout=120)
    if result.returncode == 0:
        assert result.stdout.endswith("  Left out: none\n"), result
        return True
    assert result.returncode == 1 and "every polygon is smaller" in result.stderr, result
    return False


# It has 4,116,278.76 square kilometers, so nearly all of it has to be followed to leave it out.
coast = list(coastline(1_000_000))
assert not is_kept(coast, 4_116_279)

# The loops that shaking makes may be ground, and add up to over 2,000.
rng = random.Random(1)
shaken = shake(coast, rng)
assert is_kept(shaken, 4_118_000)

# This box has 1,230,165 square kilometers, and a knot with too many crossings to follow. So it's
# kept while the knot's own 124 could make up the difference.
knot = [[rng.uniform(0, 0.1), rng.uniform(0, 0.1)] for _ in range(200_000)]
knotted = [[0, 0], [10, 0], [10, 10], [0, 10], [0, 0]] + knot
assert is_kept(knotted, 1_230_166)
assert not is_kept(knotted, 1_230_300)
