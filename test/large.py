#!/usr/bin/env python3
"""Runs the built program on regions as detailed as a national coastline file."""
import json
import os
import random
import subprocess

from coasts import coastline, shake


def run(geometry, *options):
    with open("region.geojson", "w") as file:
        file.write(json.dumps(geometry))
    command = [os.environ["PROGRAM"], *options, "region.geojson"]
    return subprocess.run(command, capture_output=True, encoding="utf-8", timeout=120)


def polygon(ring):
    return {"type": "Polygon", "coordinates": [ring]}


def wrap(longitude):
    return (longitude + 180) % 360 - 180


def island(column, row):
    west, south = 170 + column * 0.05, -2.5 + row * 0.05
    east, north = west + 0.02, south + 0.02
    return [[[wrap(west), south], [wrap(east), south], [wrap(east), north], [wrap(west), north]]]


coast = [[wrap(x), y] for x, y in coastline(1_000_000)]
result = run(polygon(coast))
assert result.returncode == 0, result
assert result.stderr.startswith("choose-projection: note: "), result
assert result.stderr.count("\n") == 1, result
assert result.stdout.startswith("Recommended: conic"), result
assert "N 180°\nStandard parallels: 41.6333°N and 48.3667°N\n" in result.stdout, result

result = run(polygon(coast), "--keep", "shape", "--compare")
assert result.returncode == 0, result
assert result.stdout.startswith("Recommended: conic (Lambert conformal conic)"), result
assert result.stdout.endswith("  Least distortion: conic\n"), result

# The loops that shaking makes are still under 1% of the area.
rng = random.Random(1)
shaken = shake(coast, rng)
result = run(polygon(shaken))
assert result.returncode == 0 and result.stdout.startswith("Recommended: conic"), result

# A loop that's 1.5° wide, from the north coast to 89°N, is 6% of the area.
north = 240_000
x, y = coast[north]
loop = [[x, y], [x - 1.5, y], [x - 1.5, 89], [x, 89]]
result = run(polygon(coast[:north] + loop + coast[north:]))
assert result.returncode == 1 and "crosses itself" in result.stderr, result

# These cross themselves billions of times.
scribble = [[rng.uniform(0, 1), rng.uniform(0, 1)] for _ in range(200_000)]
result = run(polygon(scribble))
assert result.returncode == 1 and "crosses itself" in result.stderr, result
result = run(polygon(scribble + scribble[::-1]))
assert result.returncode == 1 and "encloses no area" in result.stderr, result

islands = [island(column, row) for column in range(1000) for row in range(100)]
result = run({"type": "MultiPolygon", "coordinates": islands})
assert result.returncode == 0, result
assert result.stdout.startswith("Recommended: cylindrical"), result
assert "Longitudes: 170°E eastward to 140.03°W\n" in result.stdout, result

# The islands reach 2.5° from the equator, where a Mercator's scale is 1.00095 times its least.
result = run({"type": "MultiPolygon", "coordinates": islands}, "--keep", "shape", "--compare")
assert "  cylindrical: scale 0.9995 to 1.0005\n" in result.stdout, result

# Each island has under 5 square kilometers, so only the coastline is left.
options = ["--keep", "shape", "--compare"]
both = {"type": "MultiPolygon", "coordinates": islands[:50_000] + [[coast]] + islands[50_000:]}
result = run(both, "--min-area", "5", *options)
line = "  Left out: 100000 of 100001 polygons, 10.72% of the area\n"
assert result.returncode == 0 and line in result.stdout, result
assert result.stdout.replace(line, "") == run(polygon(coast), *options).stdout, result

result = run({"type": "MultiPolygon", "coordinates": islands + [[[[0, 0], [1, 1], [0, 0]]]]})
assert (result.returncode, result.stdout) == (1, ""), result
assert "polygon 100001 of the input has a ring with fewer than three" in result.stderr, result
