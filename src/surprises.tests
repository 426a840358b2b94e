// Answers that follow the rules, but could surprise a user. README.md lists them as its limits.
import ./building { Floor, Plan, PublicSpace }
import ./fixtures {
  areas, assess, edited, excesses, floors, measures, ratio_overlay, sample, shop_rules, shop_site,
  space, with_balcony, with_item,
}
import ./input { Invalid }
import ./lot { Corner, Site }
import ./sites { box, region, road_at, sample_site, street, with_older, with_overlay }
import ./units { Length }

// The shophouse's table, with one more allowance after the others.
fn with_last_allowance(allowance: Str) -> Text {
  edited(shop_rules, `"at_least": 25}}`, `"at_least": 25}}, ` + allowance)
}

test "an overlay can pass ground to a more generous allowance" {
  terrace = `{"id": "terrace", "cite": "§", "uses": ["balcony"], "limits": ["C2-coverage", "core"]}`
  tables = with_item(with_last_allowance(terrace), "overlays", ratio_overlay("core", :coverage, 90))
  plot = Site { ..shop_site, outline: box(0, 0, 5, 25) }
  plan = with_balcony(space("home", 0, 4, 5, 16), 0, 20, 5, 2.5)
  expect excesses(plot, plan, tables) == "prohibited coverage C2-coverage by 1.25"
  expect areas(:coverage, plot, plan, tables) == "82.5 of 81.25"

  in_core = with_overlay(plot, "core")
  expect excesses(in_core, plan, tables) == ""
  expect measures(:coverage, in_core, plan, tables) == "80 (drawn 92.5, terrace)"
}

test "a bonus can take an overlay's own coverage limit past its land" {
  court = `{"id": "court", "relaxes": "park", "rate": 1, "cap": {"amount": 30}, "cite": "§"}`
  tables =
    with_item(with_item(sample, "overlays", ratio_overlay("park", :coverage, 90)), "bonuses", court)
  plot = with_overlay(shop_site, "park", box(-9, 16, 9, 29))
  plan = Plan { floors: floors(1, [space("home", 0, 8, 5, 12)]) }
  expect excesses(plot, plan, tables) == "prohibited coverage park in park by 2"
  expect areas(:coverage, plot, plan, tables) == "60 of 65, 20 of 18"

  with_court = Plan {
    ..plan,
    public_spaces: [PublicSpace { bonus: "court", x: 0, y: 0, width: 5, depth: 3 }],
  }

  expect excesses(plot, with_court, tables) == ""
  expect areas(:coverage, plot, with_court, tables) == "60 of 65, 20 of 33"
  expect assess(plot, with_court, tables).warnings
    == ["Bonuses earned 15 m² and raised the coverage limit by 0 m²."]
}

fn on_street(width: Length) -> Site {
  Site { ..shop_site, streets: [street("路", width, [(-50, 0), (50, 0)])] }
}

test "a row for all streets hides a gap between the others" {
  with_gap = edited(
    sample,
    `"value": 6, "per_street_width": 1.5,`,
    `"value": 9, "street_under": 6, "cite": "§"}, `
      + `{"id": "wide", "kind": "height", "value": 15, "street_from": 8,`,
  )
  plan = Plan { floors: [Floor { height: 20, spaces: [space("home", 0, 4, 5, 10)] }] }
  expect assess(on_street(7), plan, with_gap) fails Invalid {
    message: "the rule table has no height limit for 商二 on a street 7 m wide, "
      + "though it has them for narrower and wider streets",
  }

  for_all = `{"id": "all", "kind": "height", "value": 50, "cite": "§"}, `
  hidden = edited(with_gap, `{"id": "wide"`, for_all + `{"id": "wide"`)
  assessment = assess(on_street(7), plan, hidden)
  expect assessment.verdict == :allowed and assessment.warnings == []
  expect excesses(on_street(8), plan, hidden) == "prohibited height wide by 5 1F"
}

test "at an inner corner, the outline's direction can decide for floor within the tolerance" {
  outline: List<Corner> = [(0, 0), (10, 0), (10, 10), (5, 10), (5, 20), (0, 20)]
  zones = [region("商二", box(0, 0, 10, 10)), region("住三")]
  plot = Site { ..sample_site(zones, outline), tolerance: 0.02 }
  plan = Plan { floors: floors(1, [space("home", 5, 4, 5, 6.01)]) }
  assessment = assess(plot, plan, sample)
  expect assessment.verdict == :allowed
  expect assessment.warnings
    == ["0.05 m² of floor is outside the lot, but within the tolerance of 0.02 m."]
  expect excesses(Site { ..plot, outline: outline.reversed() }, plan, sample)
    == "prohibited side_setback R3-side #2 off the lot by 1.5 1F; "
      + "prohibited rear_setback R3-rear #3 off the lot by 2.5 1F"
}

test "an arcade's depth doesn't limit the ground that it takes" {
  plan = Plan {
    floors: [Floor { height: 3.6, spaces: [space("arcade", 0, 0, 5, 16)] }]
      + floors(3, [space("home", 0, 0, 5, 16)]),
  }

  expect excesses(shop_site, plan, shop_rules) == ""
  expect measures(:coverage, shop_site, plan, shop_rules) == "0 (drawn 80, walkway)"
}

test "two things on a roof can cancel each other's allowances" {
  for_tank = `{"id": "tank", "cite": "§", "uses": ["tank"], "limits": ["C2-height"], "height": 6, `
    + `"cap": {"percent": 12.5, "at_least": 25}}`
  tables = edited(with_last_allowance(for_tank), `"uses": ["home", `, `"uses": ["tank", "home", `)
  house = List.filled(5, Floor { height: 3.6, spaces: [space("home", 0, 4, 5, 12)] })
  (stairs, tank) = (space("stairs", 0, 4, 3, 4), space("tank", 3, 10, 2, 2))
  for (alone, allowance) in [(stairs, "rooftop"), (tank, "tank")] {
    plan = Plan { floors: house + floors(1, [alone]) }
    expect excesses(shop_site, plan, tables) == ""
    expect measures(:height, shop_site, plan, tables) == "18 (drawn 21, {allowance})"
  }

  both = Plan { floors: house + floors(1, [stairs, tank]) }
  expect excesses(shop_site, both, tables) == "prohibited height C2-height by 3 6F"
  expect assess(shop_site, both, tables).warnings == []
}

const split_site =
  sample_site([region("商二", box(0, 0, 10, 15)), region("住三")], box(0, 0, 10, 30))

test "just pulling floor down can end a protection" {
  balcony = space("balcony", 1.5, 26, 7, 1.5)
  older = Plan { floors: floors(5, [space("home", 1.5, 4, 7, 22), balcony]) }
  plot = with_older(split_site, [:floor_area], older)
  expect excesses(plot, older, sample) == "protected floor_area R3-area in 住三 by 47.5"
  expect areas(:floor_area, plot, older).contains(", 385 of 337.5, ")

  cut_back = Plan {
    floors: older.floors[..4] + floors(1, [space("home", 1.5, 15, 7, 11), balcony]),
  }

  expect excesses(plot, cut_back, sample) == "prohibited floor_area R3-area in 住三 by 50.3"
}

test "a district's own limit can't always be met exactly" {
  tables = with_item(sample, "overlays", ratio_overlay("full", :coverage, 100))
  plot = with_overlay(shop_site, "full", [(-1, 8), (8, 9), (8, 12), (-1, 12)])
  plan = Plan { floors: floors(1, [space("home", 0, 4, 5, 12)]) }
  expect excesses(plot, plan, tables) == "prohibited coverage full in full by 0.000001"
  expect areas(:coverage, plot, plan, tables) == "60 of 65, 18.055556 of 18.055555"
}

test "zones share their coverage, even with one that allows none" {
  plan = Plan { floors: floors(1, [space("home", 0, 16, 9, 10)]) }
  expect areas(:coverage, split_site, plan, edited(sample, `"value": 45`, `"value": 0`))
    == "90 of 97.5"
}

test "floor that crosses a street's line measures 0 from it, however far it crosses" {
  plot = Site { ..shop_site, streets: [road_at(0.1)], tolerance: 0.1 }
  plan = Plan { floors: [Floor { height: 3.6, spaces: [space("arcade", 0, -0.1, 5, 3.84)] }] }
  expect excesses(plot, plan, shop_rules) == ""
}

test "the tolerance doesn't reach a zone's line" {
  zones = [region("商二", box(0.001, 0, 5, 20)), region("住三")]
  plan = Plan { floors: floors(1, [space("home", 0, 4, 5, 12)]) }
  expect excesses(Site { ..shop_site, zones, tolerance: 0.1 }, plan, sample)
    == "prohibited side_setback R3-side #4 by 1.5 1F"
}

test "of two streets as wide, the first listed chooses the rear" {
  (south, east) = (road_at(0), street("街", 8, [(10, -50), (10, 50)]))
  plot = sample_site([region("住三")], box(0, 0, 10, 20))
  plan = Plan { floors: floors(1, [space("home", 1.5, 3, 5.5, 14)]) }
  expect excesses(Site { ..plot, streets: [south, east] }, plan, sample) == ""
  expect excesses(Site { ..plot, streets: [east, south] }, plan, sample)
    == "prohibited rear_setback R3-rear #4 by 1 1F"
}
