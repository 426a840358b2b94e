"""A tower much larger than a resident would draw, and a ragged, slanted lot for it."""
import json
import math
import os
import subprocess
import time
from decimal import Decimal
from pathlib import Path

RULES = Path(__file__).resolve().parent.parent / "examples" / "rules.json"
FLOORS, ROOMS, LOT_CORNERS, ZONE_CORNERS = 101, 40, 200, 2000


def ring(count, x, y, radius, ripple):
    """A rough circle, in meters with three places."""
    points = []
    for i in range(count):
        angle = 2 * math.pi * i / count
        reach = radius + ripple * (i % 3)
        points.append([round(x + reach * math.cos(angle), 3), round(y + reach * math.sin(angle), 3)])
    return points


def tower(floors):
    """Each floor is a little smaller than the last, so that no two rooms are alike."""
    return {"floors": [
        {"height": 4, "spaces": [
            {"use": "balcony" if room % 5 == 0 else "home",
             "x": room % 8 * 10 - 40, "y": room // 8 * 10 - 25,
             "width": round(10 - level * 0.013, 3), "depth": round(10 - level * 0.007, 3)}
            for room in range(ROOMS)]}
        for level in range(floors)]}


def ragged_site():
    outline = ring(LOT_CORNERS, 0, 0, 60, 0.7)
    return {
        "outline": outline,
        "streets": [{"name": "Ring", "width": 20, "line": outline[:50]}],
        "zones": [{"name": "商二", "outline": ring(ZONE_CORNERS, 300, 20, 300, 0.3)}, {"name": "住三"}],
        "overlays": [{"name": "airport", "outline": [[-99, -90], [99, 70], [-99, 99]]}],
        "older": {"protected": ["floor_area", "coverage", "height", "side_setback", "use"],
                  "building": tower(FLOORS - 1)},
    }


def exact(number):
    return Decimal(str(number))


def check(rules):
    started = time.monotonic()
    run = subprocess.run(
        [os.environ["PROGRAM"], "--json", rules, "site.json", "proposal.json"], capture_output=True)
    print(f"{FLOORS * ROOMS} spaces took {time.monotonic() - started:.1f} s")
    assert run.returncode == 4, run.stderr
    return json.loads(run.stdout, parse_float=Decimal)
