// What overlays do to an older building's protection.
import ./building { Plan, PublicSpace }
import ./findings { Finding }
import ./fixtures {
  all_c2, edited, excesses, floors, ratio_overlay, sample, shop_rules, space, with_balcony,
  with_item,
}
import ./lot { Region, Site }
import ./model
import ./rules { Kind }
import ./sites { box, region, sample_site, with_older }
import ./units { Length, Meters }
import ./worlds { World }

// Overlays that cover the whole lot.
fn under(names: [Text]) -> List<Region> { names.map(name => region(name)) }

// The balconies' allowance names green's row, but not core's.
const with_core_and_green = with_item(
  edited(shop_rules, `["C2-rear", "C2-coverage"]`, `["C2-rear", "C2-coverage", "green"]`),
  "overlays",
  "{ratio_overlay("core", :coverage, 90)}, {ratio_overlay("green", :coverage, 55)}",
)

fn older_house(depth: Length) -> Plan {
  with_balcony(space("home", 0, 4, 5, depth), 0, 4 + depth, 5, 1)
}

fn walled_in(depth: Length) -> Plan {
  Plan { floors: floors(4, [space("home", 0, 4, 5, depth + 1)]) }
}

fn on_deep_lot(overlays: List<Region>, older: Plan, proposal: Plan) -> Text {
  plot = Site { ..sample_site(all_c2, box(0, 0, 5, 25)), overlays }
  excesses(with_older(plot, [:coverage], older), proposal, with_core_and_green)
}

test "a lax overlay doesn't protect a balcony that's walled in" {
  expect on_deep_lot(each(under([]), under(["core"])), older_house(16), walled_in(16))
    == "prohibited coverage C2-coverage by 3.75"
}

test "a building may stay as it is under an overlay that counts its balcony" {
  expect on_deep_lot(under(["core"]), older_house(16), older_house(16))
    == "protected coverage C2-coverage by 3.75"
}

test "a lax overlay doesn't protect a walled-in balcony from a strict one" {
  expect on_deep_lot(under([]), older_house(13), walled_in(13)) == ""
  expect on_deep_lot(
    each(under(["green"]), under(["green", "core"])),
    older_house(13),
    walled_in(13),
  ) == "prohibited coverage green by 1.25"
}

test "a walled-in balcony ends an overlay's own protection just if it's in that overlay" {
  (back, status) = each((Meters.units(17_000), "protected"), (Meters.units(25_000), "prohibited"))
  overlays = [region("green", box(0, 4, 5, back)), region("core")]
  expect on_deep_lot(overlays, older_house(13), walled_in(13))
    .starts_with("{status} coverage green in green by")
}

const with_low = with_item(sample, "overlays", ratio_overlay("low", :floor_area, 300))

const block = Plan { floors: floors(6, [space("home", 0, 5, 10, 13)]) }

const with_plaza = Plan {
  ..block,
  public_spaces: [PublicSpace { bonus: "plaza", x: 0, y: 0, width: 10, depth: 5 }],
}

fn behind_plaza(overlays: List<Region>, proposal: Plan, tables: Str = with_low) -> Text {
  plot = Site { ..sample_site(all_c2, box(0, 0, 10, 20)), overlays }
  excesses(with_older(plot, [:floor_area], with_plaza), proposal, tables)
}

test "a strict overlay doesn't protect a building that gives up its plaza" {
  expect behind_plaza(under([]), block) == "prohibited floor_area C2-area by 60"
  expect behind_plaza(under(["low"]), with_plaza) == "protected floor_area low by 180"
  expect behind_plaza(under(["low"]), block) == "prohibited floor_area low by 180"
}

test "a limit that only an overlay gives may be protected, and the other is still looked at" {
  no_area = edited(with_low, `"value": 360,`, `"value": 360, "street_from": 12,`)
  expect behind_plaza(under(["low"]), block, no_area) == "protected floor_area low by 180"
  no_coverage = with_item(
    edited(with_low, `"value": 65,`, `"value": 65, "street_from": 12,`),
    "overlays",
    ratio_overlay("core", :coverage, 90),
  )
  expect behind_plaza(under(["low", "core"]), block, no_coverage)
    == "prohibited floor_area low by 180"
}

test "an excess that's forfeit may still get a permission" {
  in_overlay = edited(with_low, `"value": 300,`, `"value": 300, "with_permission": 390,`)
  tables = edited(in_overlay, `"value": 360,`, `"value": 360, "with_permission": 400,`)
  expect behind_plaza(under(["low"]), block, tables)
    == "needs_special_permission floor_area low by 180"
}

// The findings for the whole lot's floor area and coverage, or none if the check is refused.
fn totals(world: World) -> List<Finding>? {
  assessment = world.assess() catch _ { return none }
  assessment.findings.filter(finding => finding.measurement.subject.is_total())
}

test "an excess that's unprotected without overlays is never protected with them" {
  set_time_limit(120s)
  var checked = Set<Kind>()
  for seed in 0..1500 {
    world = World.converted(seed)
    bare = totals(world.without_overlays()) else continue
    for at, finding in totals(world) else [] {
      if bare[at].status is :within | :protected { continue }
      kind = finding.measurement.subject.kind
      expect (seed, kind, finding.status is :protected) == (seed, kind, false)
      checked.add(kind)
    }
  }

  expect checked == Set.of<Kind>([:floor_area, :coverage])
}

test "no overlay protects ground that would count for the first time without it" {
  set_time_limit(120s)
  var checked = 0
  for seed in 0..1500 {
    world = World.converted(seed)
    coverage = totals(world)?.last() else continue
    if coverage.status is not :protected { continue }
    expect (seed, model.is_worse_anywhere(world.without_overlays(), coverage.measurement))
      == (seed, false)
    checked += 1
  }

  expect checked > 100
}
