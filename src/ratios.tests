import ./building { Plan, PublicSpace }
import ./fixtures {
  all_r, assess, c_then_r, edited, excesses, floors, sample, space, town, town_with, with_item,
}
import ./lot { Site }
import ./rules { Rules }
import ./sites { box, region, sample_site, town_site, with_overlay }
import ./units { Coordinate, Unit }

fn floor_area_of(plot: Site, tables: Str = town) -> Text {
  found = entitlement(Lot(Rules.read(tables), plot), [], :floor_area)
  most = if found.leeway is :up_to(area) { " to {Unit.area.number(area)}" } else { "" }
  "{Unit.area.number(found.limit)}{most} by {found.rules.map(rule => rule.cite).join(", ")}"
}

test "each zone of a split lot earns floor area at its own ratio" {
  expect floor_area_of(town_site(all_r)) == "1200 to 1260 by R 2"
  expect floor_area_of(town_site(c_then_r)) == "1800 to 1840 by C 2, R 2"
}

test "an overlay lowers the ratio on just its own land" {
  slope = with_overlay(town_site(c_then_r), "slope", box(0, 20, 20, 30))
  expect floor_area_of(slope) == "1600 to 1620 by C 2, R 2, S 1"
}

test "the lowest of a zone's ratios for the widest street holds" {
  tables = town_with(
    "R-area",
    `
      {"id": "loose", "kind": "floor_area", "value": 300, "cite": "R 9"},
      {"id": "lane", "kind": "floor_area", "value": 50, "street_under": 8, "cite": "R 10"},
      {"id": "road", "kind": "floor_area", "value": 150, "street_from": 8, "cite": "R 11"}
      `,
  )
  expect floor_area_of(town_site(all_r), tables) == "900 by R 11"
}

test "a limit and its ceiling are rounded down" {
  // C has half a square millimeter, which earns 1.5 mm² more than R would, or 1.45 with permission.
  speck = town_site([region("R"), region("C", [(0, 0), (0.001, 0), (0, 0.001)])])
  expect floor_area_of(speck) == "1200.000001 to 1260.000001 by C 2, R 2"
}

test "a slanted overlay that has no ratio takes nothing from the limit" {
  air = with_overlay(town_site(c_then_r), "air", [(-1, -1), (70, 22), (-1, 50)])
  expect floor_area_of(air) == "1800 to 1840 by C 2, R 2"
}

test "floor area and coverage may be met exactly, and exempt floor still covers ground" {
  home = space("home", 1, 3, 15, 20)
  expect excesses(town_site(all_r), Plan { floors: floors(4, [home]) }) == ""
  expect excesses(town_site(all_r), Plan {
    floors: floors(4, [home, space("balcony", 1, 23, 2, 1)]),
  }) == "prohibited coverage R-cover by 2"

  expect excesses(town_site(all_r), Plan {
    floors: floors(4, [home]) + floors(1, [space("home", 1, 3, 6, 10)]),
  }) == "needs_special_permission floor_area R-area by 60"

  expect excesses(town_site(all_r), Plan { floors: floors(5, [home]) })
    == "prohibited floor_area R-area by 300"
}

test "land with no ratio is refused" {
  rules = Rules.read(edited(town, `"value": 500,`, `"value": 500, "street_from": 12,`))
  expect entitlement(Lot(rules, town_site(c_then_r)), [], :floor_area) fails Invalid {
    message: "the rule table has no floor_area limit for C on this lot's street",
  }
}

const with_court = with_item(
  sample,
  "bonuses",
  `{"id": "court", "relaxes": "C2-coverage", "rate": 1, "cap": {"amount": 30}, "cite": "§"}`,
)

// The verdict, the coverage and the warnings, for a house behind a court. 商二 is left of `x`.
fn behind_court(x: Coordinate, tables: Str = with_court) -> Text {
  zones = [region("住三"), region("商二", box(-20, 0, x, 20))]
  plan = Plan {
    floors: floors(1, [space("home", 1.5, 3, 7, 14.5)]),
    public_spaces: [PublicSpace { bonus: "court", x: 0, y: 0, width: 10, depth: 3 }],
  }

  assessment = assess(sample_site(zones, box(0, 0, 10, 20)), plan, tables)
  found = assessment.findings
      .map(finding => finding.measurement)
      .first_where(each => each.subject.kind is :coverage)
    else panic("coverage is always measured")
  covered = "{Unit.area.number(found.measured)} of {Unit.area.number(found.limit)}"
  "{assessment.verdict.text}, {covered}. {assessment.warnings.join(" ")}"
}

test "a bonus raises a zone's coverage no further than all of its land" {
  expect behind_court(0.001)
    == "prohibited, 101.5 of 90.011. Bonuses earned 30 m² and raised the coverage limit by 0.007 m²."
  expect behind_court(1.5)
    == "allowed, 101.5 of 106.5. Bonuses earned 30 m² and raised the coverage limit by 10.5 m²."
}

test "a table's own coverage of over 100% stays, and a bonus adds nothing to it" {
  expect behind_court(1.5, edited(with_court, `"value": 65`, `"value": 120`))
    == "allowed, 101.5 of 112.5. Bonuses earned 30 m² and raised the coverage limit by 0 m²."
}
