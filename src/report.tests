import ./building { Plan }
import ./fixtures {
  all_r, assess, c_then_r, edited, floors, lenient, narrow_site, space, town, with_balcony,
}
import ./sites { town_site, with_older }
import ./worlds { World }

// The lines under the heading "Excesses".
fn excess_lines(page: Str) -> Text {
  (_, rest) = page.cut_text("\nExcesses\n")
  (rest else "").cut_text("\n\n").0
}

test "each excess has its size, its ceiling, its floors and every rule behind it" {
  older = Plan { floors: floors(6, [space("home", 1, 3, 18, 17)]) }
  proposal = Plan {
    floors: floors(7, [space("home", 1, 3, 18, 17)]),
    basements: floors(1, [space("parking", -1, 0, 2, 2)]),
  }

  plot = with_older(town_site(c_then_r), [:height], older)
  expect excess_lines(text(assess(plot, proposal))).lines() == [
    "  Counted floor area: prohibited",
    "    342 m² over: measured 2142 m², maximum 1800 m²",
    "    With special permission: 1840 m²",
    "    The older building is 36 m² over, which gives no right to this",
    "    Rule: C 2 (C-area)",
    "    Rule: R 2 (R-area)",
    "  Counted floor area in R: prohibited",
    "    460 m² over: measured 1260 m², maximum 800 m²",
    "    With special permission: 840 m²",
    "    The older building is 280 m² over, which gives no right to this",
    "    Rule: R 2 (R-area)",
    "  Height (older floor): protected",
    "    3 m over: measured 18 m, maximum 15 m",
    "    With special permission: 18 m",
    "    Floors: 6F",
    "    Rule: R 4 (R-height)",
    "  Height (new floor): prohibited",
    "    6 m over: measured 21 m, maximum 15 m",
    "    With special permission: 18 m",
    "    The older building is 3 m over, which gives no right to this",
    "    Floors: 7F",
    "    Rule: R 4 (R-height)",
    "  Floor outside the lot: prohibited",
    "    2 m² over: measured 2 m², maximum 0 m²",
    "    Floors: B1",
    "    Rule: a building has to stay on its own lot",
  ]
}

test "a setback from a street's line names the street" {
  plot = town_site(all_r, [(0, 0), (5, 0), (5, 0.2), (20, 0.2), (20, 30), (0, 30)])
  house = Plan { floors: floors(1, [space("home", 9, 1.7, 8, 10)]) }
  expect excess_lines(text(assess(plot, house))).lines() == [
    "  Front setback from the line of Main: prohibited",
    "    1.3 m short: measured 1.7 m, minimum 3 m",
    "    Floors: 1F",
    "    Rule: R 6 (R-front)",
  ]
}

test "no excess is left out of the report" (seed: u64) {
  world = World(seed)
  assessment = world.assess() catch _ { return }
  lines = excess_lines(text(assessment)).lines()
  sizes = lines.filter(line => line.contains(": measured ")).map(line => line.trim().cut(' ').0)
  excesses =
    assessment.findings.map(finding => finding.measurement).filter(found => found.excess() > 0)
  expect sizes.join(" ")
    == excesses.map(found => found.subject.kind.unit.number(found.excess())).join(" ")
}

test "an exemption is cited from the table that the building was checked against" {
  amended = edited(edited(town, `"id": "garage"`, `"id": "cellar"`), "E 1", "E 9")
  (tables, citation) = each((town, "E 1 (garage)"), (amended[..], "E 9 (cellar)"))
  garage = Plan { floors: [], basements: floors(1, [space("parking", 5, 5, 5, 5)]) }
  page = text(assess(town_site(c_then_r), garage, tables))
  expect page.lines().filter(line => line.contains("parking"))
    == ["  B1     parking        0      25  {citation}"]
}

test "what was drawn and the allowance are given for an excess, and for a limit that's met" {
  plan = with_balcony(space("home", 2, 3, 6, 14.5), 2, 1, 6, 2)
  page = text(assess(narrow_site, plan, lenient))
  expect excess_lines(page).lines() == [
    "  Front setback from boundary 1: prohibited",
    "    0.5 m short: measured 2.5 m, minimum 3 m",
    "    As drawn: 1 m",
    "    Allowance: Sample §70 (overhang)",
    "    Floors: 2F",
    "    Rule: Sample §14 (R3-front)",
  ]
  expect page.lines()
      .filter(line => line.contains(", allowance "))
      .map(line => line.words().list().join(" "))
    == [
      "Ground covered 88.125 m² maximum 90 m² Sample §10 (R3-coverage) drawn 99 m², allowance Sample §70 (overhang)",
    ]
}
