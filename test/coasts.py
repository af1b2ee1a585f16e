"""The detailed coastlines that the scripts share."""
import math


def coastline(count):
    """A ragged oval that's stretched east to west. Its longitudes run on past 180."""
    for index in range(count):
        angle = math.tau * index / count
        radius = 1 + 0.01 * math.cos(2000 * angle)
        yield [180 + 30 * radius * math.cos(angle), 45 + 5 * radius * math.sin(angle)]


def shake(coast, rng):
    """Moves each point a little, which makes millions of tiny loops in a million points."""
    return [[x + rng.uniform(-0.005, 0.005), y + rng.uniform(-0.005, 0.005)] for x, y in coast]
