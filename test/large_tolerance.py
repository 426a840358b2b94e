#!/usr/bin/env python3
"""Runs the built program on the large tower, moved partly off its lot, with and without a tolerance."""
import json
import sys
from decimal import Decimal
from pathlib import Path

sys.dont_write_bytecode = True
from towers import FLOORS, RULES, check, ragged_site, tower

site, proposal = ragged_site(), tower(FLOORS)
for building in proposal, site["older"]["building"]:
    for floor in building["floors"]:
        for space in floor["spaces"]:
            space["x"] += 45
Path("proposal.json").write_text(json.dumps(proposal))


def outside(report):
    """Takes the finding for floor outside the lot out of a report, and returns its measure."""
    [finding] = [each for each in report["findings"] if each["kind"] == "lot_line"]
    report["findings"].remove(finding)
    return finding["measured"]


Path("site.json").write_text(json.dumps(site))
strict = check(RULES)
Path("site.json").write_text(json.dumps({**site, "tolerance": 0.1}))
loose = check(RULES)

# The finding and the warning divide the floor that's outside, and each rounds its part up.
tolerated = Decimal(loose["warnings"].pop().split()[0])
gained = outside(loose) + tolerated - outside(strict)
assert tolerated > 0 and 0 <= gained <= Decimal("0.000001"), (tolerated, gained)



def in_zones(report):
    """Takes the measures out of the zones' own findings for floor area, and adds them up."""
    own = [each for each in report["findings"] if "district" in each]
    assert [each["kind"] for each in own] == ["floor_area"] * 2, own
    for each in own:
        assert each.pop("excess") == max(each["measured"] - each["limit"], 0), each
    return sum(each.pop("measured") for each in own)


# The zones count that floor too, except that the balconies' cap exempts 40% of each balcony.
added = in_zones(loose) - in_zones(strict)
assert tolerated * Decimal("0.6") < added <= tolerated + Decimal("0.000002"), (added, tolerated)

loose["findings"] = [each for each in loose["findings"] if "off_lot" not in each]
assert loose == strict
