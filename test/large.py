#!/usr/bin/env python3
"""Runs the built program on a tower much larger than a resident would draw, on a ragged, slanted
lot, and checks its totals against sums that are worked out here. Then it does so with allowances."""
import json
import sys
from decimal import ROUND_DOWN, Decimal
from pathlib import Path

sys.dont_write_bytecode = True
from towers import FLOORS, RULES, check, exact, ragged_site, tower

site, proposal = ragged_site(), tower(FLOORS)
outline = site["outline"]
Path("site.json").write_text(json.dumps(site))
Path("proposal.json").write_text(json.dumps(proposal))

report = check(RULES)

drawn = sum(exact(space["width"]) * exact(space["depth"])
            for floor in proposal["floors"] for space in floor["spaces"])
assert report["floor_area"]["counted"] + report["floor_area"]["exempt"] == drawn

# The two zones divide the floor between them, and each rounds its part up.
in_zones = [finding["measured"] for finding in report["findings"]
            if finding["kind"] == "floor_area" and "district" in finding]
gained = sum(in_zones) - report["floor_area"]["counted"]
assert len(in_zones) == 2 and 0 <= gained <= Decimal("0.000001"), (in_zones, gained)

# Each piece of land is rounded down to a square millimeter.
shoelace = sum(exact(a[0]) * exact(b[1]) - exact(b[0]) * exact(a[1])
               for a, b in zip(outline, outline[1:] + outline[:1])) / 2
lost = shoelace - sum(land["area"] for land in report["land"])
assert 0 <= lost < len(report["land"]) * Decimal("0.000001"), lost

heights = {(finding["scope"], finding["status"], finding["measured"])
           for finding in report["findings"] if finding["kind"] == "height"}
assert heights == {("kept", "protected", 400), ("new", "prohibited", 404)}, heights

# Half of a balcony on 1F becomes an arcade, two are walled in on 2F, and the top floor becomes stairs.
rules = json.loads(RULES.read_text())
rules["uses"].append("arcade")
rows = [row["id"] for district in rules["zones"] + rules["overlays"] for row in district["limits"]
        if row["kind"] != "floor_area"]
terms = {"cite": "§", "limits": rows, "depth": 1.5, "height": 4}
rules["allowances"] = [
    {"id": "overhang", "uses": ["balcony", "stairs"], "cap": {"percent": 10}, **terms},
    {"id": "walkway", "uses": ["arcade"], "arcade_height": 4, **terms},
    {"id": "rooftop", "uses": ["stairs"], **terms}]
proposal["floors"][0]["spaces"][0].update(use="arcade", width=5)
for room in 5, 10:
    proposal["floors"][1]["spaces"][room]["use"] = "home"
for space in proposal["floors"][-1]["spaces"]:
    space["use"] = "stairs"
Path("rules.json").write_text(json.dumps(rules))
Path("proposal.json").write_text(json.dumps(proposal))
findings = check("rules.json")["findings"]

heights = {(finding["scope"], finding["measured"], finding.get("drawn"))
           for finding in findings if finding["kind"] == "height"}
assert heights == {("kept", 400, None), ("new", 400, 404)}, heights

# Beside the arcade, 2F covers the ground that 1F doesn't. The overhang's cap runs out, and is a tenth
# of the 32 rooms, the arcade and the two balconies that are walled in.
ground_floor, next_up = Decimal(100), Decimal("9.987") * Decimal("9.993")
arcade, beside = Decimal(50), Decimal("4.987") * Decimal("9.993")
covered = 39 * ground_floor + arcade + beside
cap = ((32 * ground_floor + arcade + 2 * next_up) / 10).quantize(Decimal("0.000001"), ROUND_DOWN)
[coverage] = [finding for finding in findings if finding["kind"] == "coverage"]
assert (coverage["drawn"], coverage["measured"]) == (covered, covered - cap - arcade), coverage
