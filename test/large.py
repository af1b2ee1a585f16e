#!/usr/bin/env python3
"""Runs the built program on regions as detailed as a national coastline file."""
import json
import math
import os
import subprocess


def run(geometry):
    with open("region.geojson", "w") as file:
        json.dump(geometry, file)
    command = [os.environ["PROGRAM"], "region.geojson"]
    return subprocess.run(command, capture_output=True, encoding="utf-8", timeout=120)


def wrap(longitude):
    return (longitude + 180) % 360 - 180


def coastline(count):
    """A ragged oval on the antimeridian, stretched east to west."""
    for index in range(count):
        angle = math.tau * index / count
        radius = 1 + 0.01 * math.cos(2000 * angle)
        yield [wrap(180 + 30 * radius * math.cos(angle)), 45 + 5 * radius * math.sin(angle)]


def island(column, row):
    west, south = 170 + column * 0.05, -2.5 + row * 0.05
    east, north = west + 0.02, south + 0.02
    return [[[wrap(west), south], [wrap(east), south], [wrap(east), north], [wrap(west), north]]]


result = run({"type": "Polygon", "coordinates": [list(coastline(1_000_000))]})
assert result.returncode == 0, result
assert result.stdout.startswith("Recommended: conic"), result
assert "N 180°\nStandard parallels: 41.6333°N and 48.3667°N\n" in result.stdout, result

islands = [island(column, row) for column in range(1000) for row in range(100)]
result = run({"type": "MultiPolygon", "coordinates": islands})
assert result.returncode == 0, result
assert result.stdout.startswith("Recommended: cylindrical"), result
assert "Longitudes: 170°E eastward to 140.03°W\n" in result.stdout, result

result = run({"type": "MultiPolygon", "coordinates": islands + [[[[0, 0], [1, 1], [0, 0]]]]})
assert (result.returncode, result.stdout) == (1, ""), result
assert "polygon 100001 of the input has a ring with fewer than three" in result.stderr, result
