import ./building { Floor, Plan, Space }
import ./fixtures {
  all_c, all_r, all_r3, assess, c_then_r, edited, excesses, floors, lenient, measures, narrow_site,
  overhang, rooftop, sample, sample_with, shop_site, shophouse, space, town, town_with,
  with_balcony, with_item, with_stair_head,
}
import ./input { Invalid }
import ./lot { Corner, Region, Site }
import ./sites {
  region, road_at, sample_site, street, town_site, with_older, with_overlay, with_street,
}
import ./units { Meters, Unit }

fn over(zones: List<Region>, take stack: List<Floor>) -> Text {
  excesses(town_site(zones), Plan { floors: stack })
}

test "a building may stand exactly on its setbacks, and not a millimeter nearer" {
  expect over(all_r, floors(5, [space("home", 1, 3, 5, 23)])) == ""
  expect over(all_r, floors(1, [space("home", 0.999, 2.999, 5, 23.002)]))
    == "prohibited front_setback R-front #1 by 0.001 1F; prohibited side_setback R-side #4 by 0.001 1F; "
      + "prohibited rear_setback R-rear #3 by 0.001 1F"
}

const corner = with_street(town_site(all_r), street("Lane", 4, [(20, 0), (20, 30)]))

test "each front follows the width of its own street" {
  expect excesses(corner, Plan { floors: floors(1, [space("home", 6, 3, 10, 10)]) })
    == "prohibited front_setback R-lane #2 by 1 1F"
}

test "a district with no rear setback holds the rear to its side setback" {
  expect over(all_c, floors(1, [space("shop", 5, 20, 5, 10)]))
    == "prohibited side_setback C-side #3 by 0.5 1F"
}

test "every row that fits the street holds, and not only the first" {
  tables = town_with(
    "R-area",
    `
      {"id": "tall", "kind": "height", "value": 99, "cite": "R 9"},
      {"id": "near", "kind": "side_setback", "value": 0.1, "cite": "R 9"}
      `,
  )
  expect excesses(
    town_site(all_r),
    Plan { floors: floors(6, [space("home", 0.5, 5, 5, 5)]) },
    tables,
  )
    == "needs_special_permission height R-height by 3 6F; "
      + "prohibited side_setback R-side #4 by 0.5 1F 2F 3F 4F 5F 6F"
}

test "heights and side and rear setbacks follow the widest street" {
  tables = town_with(
    "R-area",
    `
      {"id": "h", "kind": "height", "value": 2, "street_from": 8, "cite": "R 9"},
      {"id": "s", "kind": "side_setback", "value": 0, "per_street_width": 0.5, "street_from": 8, "cite": "R 9"},
      {"id": "r", "kind": "rear_setback", "value": 1, "per_street_width": 1, "street_from": 8, "cite": "R 9"},
      {"id": "lane", "kind": "side_setback", "value": 9, "street_under": 8, "cite": "R 9"}
      `,
  )
  expect excesses(corner, Plan { floors: floors(1, [space("home", 3, 3, 5, 20)]) }, tables)
    == "prohibited height h by 1 1F; prohibited side_setback s #4 by 1 1F; "
      + "prohibited rear_setback r #3 by 2 1F"
}

test "a setback can be permitted down to the table's ceiling, and no further" {
  tables = edited(town, `"cite": "R 8"`, `"cite": "R 8", "with_permission": 2.5`)
  expect excesses(
    town_site(all_r),
    Plan { floors: floors(1, [space("home", 5, 22.5, 5, 5)]) },
    tables,
  ) == "needs_special_permission rear_setback R-rear #3 by 1.5 1F"
  expect excesses(
    town_site(all_r),
    Plan { floors: floors(1, [space("home", 5, 22.501, 5, 5)]) },
    tables,
  ) == "prohibited rear_setback R-rear #3 by 1.501 1F"
}

test "an overlay that has only a rule for uses still holds" {
  tables = with_item(
    town,
    "overlays",
    `{"name": "school", "uses": {"cite": "O 1", "prohibited": ["shop"]}}`,
  )
  near_school = with_overlay(town_site(all_c), "school")
  expect excesses(near_school, Plan { floors: floors(1, [space("shop", 5, 5, 5, 5)]) }, tables)
    == "prohibited use school shop by 25 1F"
}

test "half a square millimeter outside the lot, or in the wrong zone, is an excess" {
  clipped = town_site(all_r, [(0, 0), (20, 0), (20, 29.999), (19.999, 30), (0, 30)])
  expect excesses(clipped, Plan { floors: [], basements: floors(1, [space("home", 15, 25, 5, 5)]) })
    == "prohibited lot_line by 0.000001 B1"
  tip = [region("C"), region("R", [(9.999, 10), (10, 9.999), (15, 15)])]
  expect over(tip, floors(1, [space("shop", 5, 5, 5, 5)]))
    == "needs_special_permission use R shop by 0.000001 1F"
}

test "height may need permission, and an overlay can only lower it" {
  tower = floors(6, [space("home", 5, 5, 5, 5)])
  expect over(all_r, tower) == "needs_special_permission height R-height by 3 6F"
  expect over(all_r, tower + tower[..1]) == "prohibited height R-height by 6 6F 7F"
  expect excesses(with_overlay(town_site(all_r), "air"), Plan { floors: tower })
    == "needs_special_permission height R-height by 3 6F; prohibited height air-height by 2 6F"
}

test "on a split lot, each zone rules just the floor that stands in it" {
  // C has no front setback, and allows shops and 12 m + 1.5 * 8 m.
  expect over(c_then_r, floors(8, [space("shop", 5, 0, 5, 10)])) == ""
  expect over(c_then_r, floors(1, [space("home", 5, 0, 5, 20)])) == ""
  expect over(c_then_r, floors(1, [space("shop", 5, 0, 5, 12)]))
    == "needs_special_permission use R shop by 10 1F"
  expect over(c_then_r, floors(7, [space("home", 5, 0, 5, 10.001)]))
    == "prohibited height R-height by 6 6F 7F"
}

test "a slanted boundary is measured square to itself" {
  slanted = town_site(all_r, [(0, 0), (42.5, 0), (20, 30), (0, 30)])
  expect excesses(slanted, Plan { floors: floors(1, [space("home", 20, 5, 10, 10)]) }) == ""
  expect excesses(slanted, Plan { floors: floors(1, [space("home", 20, 5, 10.5, 10)]) })
    == "prohibited side_setback R-side #2 by 0.4 1F"
}

test "a basement has no setbacks, but keeps to the lot and its uses" {
  expect excesses(town_site(all_r), Plan {
    floors: [],
    basements: floors(1, [space("parking", 0, 0, 20, 30)]),
  }) == ""

  expect excesses(town_site(all_r), Plan {
    floors: [],
    basements: floors(1, [space("factory", 0, -1, 20, 2)]),
  }) == "prohibited use R factory by 20 B1; prohibited lot_line by 20 B1"
}

test "a building that's wholly off the lot is prohibited" {
  expect over(all_r, floors(1, [space("home", 50, 50, 2, 2)])) == "prohibited lot_line by 4 1F"
}

test "an unknown use is refused" {
  expect over(all_r, floors(1, [space("factroy", 5, 5, 2, 2)])) fails Invalid { .. }
}

type Inset = Int where 0 <= it <= 12_000
type Span = Int where 1 <= it <= 15_000

test "cutting a floor into more rectangles changes no finding, even across slanted lines" (
  x: Inset,
  y: Inset,
  first: Span,
  second: Span,
  depth: Span,
) {
  zones = [region("R"), region("C", [(-9, -9), (37, -2), (-9, 23)])]
  plot = town_site(zones, [(0, 0), (20, 0), (23.3, 27.1), (11, 19.7), (1.9, 31)])
  slanted = with_overlay(plot, "air", [(3, -9), (99, 0), (14, 99)])
  whole = space(
    "shop",
    Meters.units(x),
    Meters.units(y),
    Meters.units(first + second),
    Meters.units(depth),
  )
  left = Space { ..whole, width: Meters.units(first) }
  right = Space { ..whole, x: Meters.units(x + first), width: Meters.units(second) }
  expect assess(slanted, Plan { floors: floors(6, [whole]) }).findings
    == assess(slanted, Plan { floors: floors(6, [right, left]) }).findings
}

// Only the first 5 m of the frontage are on the street's line, and the rest is 20 cm behind it.
const stepped = sample_site(all_r3, [(0, 0), (5, 0), (5, 0.2), (20, 0.2), (20, 20), (0, 20)])

fn house_at(y: Meters, storeys: Size = 1) -> Plan {
  Plan { floors: floors(storeys, [space("home", 9, y, 8, 10)]) }
}

test "a front setback holds from the street's line where the boundary leaves it" {
  plot = stepped
  expect excesses(plot, house_at(1.7), sample) == "prohibited front_setback R3-front 路 by 1.3 1F"
  expect excesses(plot, house_at(3), sample) == ""
}

test "an older house may stay near the street's line, but can't get another floor there" {
  plot = with_older(stepped, [:front_setback], house_at(1.7))
  kept = "protected front_setback R3-front 路 by 1.3 1F"
  expect excesses(plot, house_at(1.7), sample) == kept
  expect excesses(plot, house_at(1.7, storeys: 2), sample)
    == "{kept}; prohibited front_setback R3-front 路 by 1.3 2F"
}

// What each front setback is from, and what it measures.
fn fronts(plot: Site, plan: Plan) -> Text {
  assess(plot, plan, sample).findings
    .map(finding => finding.measurement)
    .filter(found => found.subject.kind is :front_setback)
    .map(found => "{found.subject.street else "boundary"} {Unit.length.number(found.measured)}")
    .join(", ")
}

test "a line that's within 10 cm of the frontage gets no finding" {
  plot = Site { ..sample_site(all_r3), streets: [road_at(0.05)] }
  house = Plan { floors: floors(1, [space("home", 2, 3, 10, 10)]) }
  expect excesses(plot, house, sample) == ""
  expect fronts(plot, house) == "boundary 3"
}

test "a street's line gets a finding once it's over 10 cm nearer than the frontage" {
  // The frontage ends at (5, 0).
  beside = Plan { floors: floors(1, [space("home", 5.9, 4, 8, 10)]) }
  expect fronts(stepped, beside) == "boundary 4.1"
  further = Plan { floors: floors(1, [space("home", 5.905, 4, 8, 10)]) }
  expect fronts(stepped, further) == "boundary 4.101, 路 4"
}

test "a street whose only boundary fronts a wider one still has its setback" {
  plot = with_street(sample_site(all_r3), street("巷", 1, [(0, 0), (20, 0)]))
  expect excesses(plot, house_at(3), sample) == "prohibited front_setback R3-lane 巷 by 0.5 1F"
}

test "a wing near the street's line stays protected when the wing on the frontage is pulled down" {
  older = Plan { floors: floors(1, [space("home", 2, 1.7, 15, 10)]) }
  plot = with_older(stepped, [:front_setback], older)
  expect fronts(plot, older) == "boundary 1.7"
  expect excesses(plot, house_at(1.7), sample) == "protected front_setback R3-front 路 by 1.3 1F"
}

test "a bent line is measured where it's nearest to each floor, whichever way it's drawn" {
  line: List<Corner> = [(-50, 0), (5, 0), (12, 0), (20, -9), (22, 20), (900, 20)]
  plot = Site { ..stepped, streets: [street("路", 8, each(line, line.reversed()))] }
  plan = Plan {
    floors: floors(1, [space("home", 9, 1.7, 2, 2)])
      + floors(1, [space("home", 9, 9, 2, 2)])
      + floors(1, [space("home", 16, 4, 2.5, 2)]),
  }

  expect excesses(plot, plan, sample) == "prohibited front_setback R3-front 路 by 1.3 1F 3F"
}

const body = space("home", 2, 3, 6, 14.5)

test "a balcony is measured further back, by no more than the depth, and only for its rows" {
  expect measures(:front_setback, narrow_site, with_balcony(body, 2, 1.5, 6, 1.5))
    == "3 (drawn 1.5, overhang)"
  deep = with_balcony(body, 2, 1, 6, 2)
  expect measures(:front_setback, narrow_site, deep) == "2.5 (drawn 1, overhang)"
  expect excesses(narrow_site, deep, lenient)
    .ends_with("prohibited front_setback R3-front #1 by 0.5 2F")
  at_side = with_balcony(body, 1, 5, 1, 3)
  expect measures(:side_setback, narrow_site, at_side) == "2, 1"
  expect excesses(narrow_site, at_side, lenient) == "prohibited side_setback R3-side #4 by 0.5 2F"
}

test "a room over a balcony isn't excused with it" {
  var plan = with_balcony(body, 2, 1.5, 6, 1.5)
  plan.floors += floors(1, [body, space("home", 2, 1.5, 6, 1.5)])
  expect measures(:front_setback, narrow_site, plan) == "1.5"
  expect excesses(narrow_site, plan, lenient)
    == "prohibited coverage R3-coverage by 6; prohibited front_setback R3-front #1 by 1.5 3F"
}

test "an arcade excuses the floor over it, if it's high enough, and not the floor behind it" {
  expect measures(:front_setback, shop_site, shophouse()) == "3.64 (drawn 0, walkway)"
  expect measures(:front_setback, shop_site, shophouse(height: 3.3)) == "0"
  expect measures(:front_setback, shop_site, shophouse(depth: 3)) == "3 (drawn 0, walkway)"
}

test "floor takes the best of two depths, in either order, and they don't add up" {
  ledge = edited(edited(overhang, "overhang", "ledge"), "1.5", "0.5")
  tables = each(sample_with([overhang, ledge]), sample_with([ledge, overhang]))
  expect measures(:front_setback, narrow_site, with_balcony(body, 2, 1, 6, 2), tables)
    == "2.5 (drawn 1, overhang)"
}

const set_back = space("home", 9, 3, 8, 10)
const with_sides = edited(overhang, `"R3-rear"`, `"R3-rear", "R3-side"`)

test "a balcony is measured further from the street's line too" {
  (plot, tables) = (stepped, sample_with([with_sides]))
  shallow = with_balcony(set_back, 9, 1.5, 8, 1.5)
  expect measures(:front_setback, plot, shallow, tables)
    == "5 (drawn 4.272, overhang), 3 (drawn 1.5, overhang)"
  expect excesses(plot, shallow, tables) == ""
  expect excesses(plot, with_balcony(set_back, 9, 1, 8, 2), tables)
    == "prohibited front_setback R3-front 路 by 0.5 2F"
}

test "each row's own measures decide whether the line gets a finding" {
  twin = `{"id": "twin", "kind": "front_setback", "value": 3, "cite": "§"}, {"id": "R3-side"`
  tables = edited(sample_with([with_sides]), `{"id": "R3-side"`, twin)

  // The balcony is the nearest floor as it's drawn, and it's on the frontage.
  plan = with_balcony(space("home", 9, 2, 8, 10), 2, 1.5, 2, 1)
  expect excesses(stepped, plan, tables)
    == "prohibited front_setback twin #1 by 1.5 2F; prohibited front_setback R3-front 路 by 1 1F 2F"
}

const wide_lot = sample_site(all_r3)

test "a stair head is measured at the roof, unless it's a millimeter too large or too high" {
  expect measures(:height, wide_lot, with_stair_head(5, 6)) == "15 (drawn 21, rooftop)"
  expect excesses(wide_lot, with_stair_head(5, 6), lenient) == ""
  expect excesses(wide_lot, with_stair_head(5, 6, depth: 5.001), lenient)
    == "needs_special_permission height R3-height by 6 6F"
  expect excesses(wide_lot, with_stair_head(5, 6.001), lenient)
    == "prohibited height R3-height by 6.001 6F"
  expect measures(:height, shop_site, shophouse()) == "12.6 (drawn 18.6, rooftop)"
}

test "a stair head counts in full for a row that its allowance doesn't name" {
  plot = with_overlay(wide_lot, "airport")
  tables = edited(lenient, `"value": 24`, `"value": 18`)
  expect measures(:height, plot, with_stair_head(5, 6), tables) == "15 (drawn 21, rooftop), 21"
  expect excesses(plot, with_stair_head(5, 6), tables) == "prohibited height airport-height by 3 6F"
}

test "stair heads share one height and one cap, however they're stacked or spread" {
  var plan = with_stair_head(5, 3)
  plan.floors += floors(1, [space("stairs", 2, 4, 5, 5)])
  expect measures(:height, wide_lot, plan) == "15 (drawn 21, rooftop)"
  plan.floors[6].spaces[0].x = 2.001
  expect measures(:height, wide_lot, plan) == "21"
  plan.floors[6] = Floor { height: 3.001, spaces: [space("stairs", 2, 4, 1, 1)] }
  expect excesses(wide_lot, plan, lenient) == "prohibited height R3-height by 6.001 6F 7F"
}

test "stairs with no roof above ground count in full" {
  plan = Plan {
    floors: floors(1, [space("stairs", 2, 4, 5, 5)]),
    basements: floors(1, [space("home", 2, 4, 16, 12)]),
  }

  expect measures(:height, wide_lot, plan) == "3"
}

test "floor takes the lowest of two roofs, in either order" {
  var plan = with_stair_head(5, 3)
  plan.floors[4].spaces = [space("balcony", 2, 4, 5, 5)]
  terrace = edited(edited(rooftop, "rooftop", "terrace"), `"stairs"`, `"stairs", "balcony"`)
  tables = each(sample_with([rooftop, terrace]), sample_with([terrace, rooftop]))
  expect measures(:height, wide_lot, plan, tables) == "12 (drawn 18, terrace)"
}
