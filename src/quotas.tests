import ./building { Floor, Plan, PublicSpace, Space }
import ./fixtures { all_r3, areas, by_river, edited, excesses, floors, sample, space, with_river }
import ./lot { Site }
import ./sites { box, region, sample_site, with_older, with_overlay }
import ./units { Meters, Unit }

// 商二 has the front of the lot, as far as this y.
fn split_at(y: Meters) -> Site {
  sample_site([region("商二", box(0, 0, 20, y)), region("住三")])
}

const block = Plan { floors: floors(5, [space("home", 2, 15, 16, 12)]) }

test "one zone's floor area can't be spent in another, though they share coverage" {
  expect excesses(split_at(15), block, sample) == "prohibited floor_area R3-area in 住三 by 285"
  expect areas(:floor_area, split_at(15), block) == "960 of 1755, 960 of 675, 0 of 1080"
  expect areas(:coverage, split_at(15), block) == "192 of 330"
}

fn extended(take addition: Space) -> Plan {
  var plan = copy block
  plan.floors[0].spaces.push(addition)
  plan
}

test "an excess in one zone stays protected when floor is added in another, but not in that one" {
  plot = with_older(split_at(15), [:floor_area], block)
  kept = "protected floor_area R3-area in 住三 by 285"
  expect excesses(plot, block, sample) == kept
  expect excesses(plot, extended(space("home", 2, 10, 10, 5)), sample) == kept
  expect excesses(plot, extended(space("home", 2, 27, 2, 0.5)), sample)
    == "prohibited floor_area R3-area in 住三 by 286"
}

test "a bonus that a sliver of one zone earns can't be spent in another" {
  tables = edited(sample, `{"percent": 20}`, `{"amount": 300}`)
  plan = Plan {
    floors: List.filled(6, Floor { height: 2.5, spaces: [space("home", 2, 9, 16, 16)] }),
    public_spaces: [PublicSpace { bonus: "plaza", x: 0, y: 0, width: 20, depth: 9 }],
  }

  expect excesses(split_at(0.001), plan, tables)
    == "prohibited floor_area R3-area in 住三 by 186.045"
  expect areas(:floor_area, split_at(0.001), plan, tables)
    == "1536 of 1620.027, 1536 of 1349.955, 0 of 270.072"
}

test "a cap that runs out is shared by the zones in proportion, however the spaces are listed" {
  spaces = [
    space("home", 2, 10, 10, 10),
    space("balcony", 12, 10, 2, 5),
    space("balcony", 12, 15, 6, 5),
  ]
  order = each([0, 1, 2], [0, 2, 1], [1, 0, 2], [1, 2, 0], [2, 0, 1], [2, 1, 0])
  plan = Plan { floors: floors(1, order.map(at => spaces[at])) }
  expect areas(:floor_area, split_at(15), plan) == "130 of 1755, 72.5 of 675, 57.5 of 1080"
  expect excesses(split_at(15), plan, sample) == ""
}

const riverside = by_river(sample_site(all_r3), 15)

fn house_at(y: Meters) -> Plan { Plan { floors: floors(1, [space("home", 5, y, 10, 10)]) } }

test "a house can't stand in an overlay whose coverage is 0%" {
  expect excesses(riverside, house_at(16), with_river(sample))
    == "prohibited coverage bank in river by 100"
  expect areas(:coverage, riverside, house_at(16), with_river(sample)) == "100 of 135, 100 of 0"
  expect excesses(riverside, house_at(5), with_river(sample)) == ""
}

test "a building over an overlay's coverage may grow up or out of the overlay, but not within it" {
  plot = with_older(riverside, [:coverage], house_at(16))
  kept = "protected coverage bank in river by 100"
  taller = Plan { floors: floors(2, [space("home", 5, 16, 10, 10)]) }
  expect excesses(plot, taller, with_river(sample)) == kept
  annex = Plan { floors: floors(1, [space("home", 5, 16, 10, 10), space("home", 5, 12, 10, 3)]) }
  expect excesses(plot, annex, with_river(sample)) == kept
  moved = Plan { floors: floors(1, [space("home", 5, 15.999, 5, 5)]) }
  expect excesses(plot, moved, with_river(sample)) == "prohibited coverage bank in river by 25"
}

test "a permission reaches the row's own ceiling, and a bonus doesn't add to it" {
  tables = edited(sample, `"value": 360,`, `"value": 100, "with_permission": 120,`)
  plaza = PublicSpace { bonus: "plaza", x: 0, y: 0, width: 20, depth: 2 }
  (depth, status) =
    each((Meters.units(10_000), "needs_special_permission"), (Meters.units(10_001), "prohibited"))
  shops = Plan { floors: floors(3, [space("shop", 2, 4, 12, depth)]), public_spaces: [plaza] }
  over = Unit.area.number(36 * 1000 * depth.units - 330_000_000)
  expect excesses(split_at(15), shops, edited(tables, `"rate": 1.5`, `"rate": 0.75`))
    == "{status} floor_area C2-area in 商二 by {over}"
}

test "new floor in another zone can't take the exemption that kept an excess from growing" {
  stairs = space("stairs", 2, 27, 10, 0.5)
  older = extended(stairs)
  plot = with_older(split_at(15), [:floor_area], older)
  expect excesses(plot, older, sample) == "protected floor_area R3-area in 住三 by 285"

  // The cap is 175.5 m², so half of each stairwell counts.
  var plan = copy older
  plan.basements =
    floors(1, [space("stairs", 0, 0, 20, 15)]) + floors(1, [space("stairs", 0, 0, 10, 4.6)])
  expect excesses(plot, plan, sample) == "prohibited floor_area R3-area in 住三 by 287.5"
}

test "a district's floor is rounded up, and its limit down" {
  // 商二 has half a square millimeter, which earns 1.8 mm².
  speck = sample_site([region("住三"), region("商二", [(5, 16), (5.001, 16), (5, 16.001)])])
  expect areas(:floor_area, speck, house_at(16))
    == "100 of 1350, 100 of 1349.999998, 0.000001 of 0.000001"
}
