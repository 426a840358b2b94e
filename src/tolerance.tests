// What a site's tolerance does to the whole check.
import ./building { Floor, Plan, PublicSpace, Space }
import ./fixtures {
  all_c2, areas, assess, by_river, c_then_r, edited, excesses, floors, measures, narrow_site,
  overhang, sample, sample_with, shop_rules, shop_site, space, town, with_river,
}
import ./lot { Corner, Grid, Site }
import ./report
import ./report_json
import ./sites { box, region, road_at, sample_site, street, town_site, with_older, with_overlay }
import ./units { Coordinate, Length, Meters }

// The shophouse's lot, or another in 商二, with a tolerance.
fn row_site(tolerance: Meters = 0.02, take outline: List<Corner> = box(0, 0, 5, 20)) -> Site {
  Site { ..sample_site(all_c2, outline), tolerance }
}

fn homes(count: Size, x: Coordinate, y: Coordinate, width: Length, depth: Length) -> List<Floor> {
  floors(count, [space("home", x, y, width, depth)])
}

// The excesses and then the warnings, under the sample table.
fn outcome(plot: Site, take stack: List<Floor>, take basements: List<Floor> = []) -> Text {
  plan = Plan { floors: stack, basements }
  ([excesses(plot, plan, sample)] + assess(plot, plan, sample).warnings)
    .filter(line => not line.is_empty())
    .join("; ")
}

fn warning(area: Str, tolerance: Str = "0.02") -> Text {
  "{area} m² of floor is outside the lot, but within the tolerance of {tolerance} m."
}

const row_house = homes(3, -0.02, 4, 5.04, 12)

test "a house may pass both side lines by just the tolerance, and all of its floor counts" {
  expect outcome(row_site(), row_house) == warning("1.44")
  plan = Plan { floors: row_house }
  expect measures(:lot_line, row_site(), plan, sample) == "0"
  assessment = assess(row_site(), plan, sample)
  expect assessment.verdict == :allowed
  expect assessment.findings[..2].map(each => (each.measurement.measured, each.measurement.limit))
    == [(181_440_000, 360_000_000), (60_480_000, 65_000_000)]
}

test "with no tolerance, or one of 0, all floor outside the lot is prohibited" {
  expect outcome(each(shop_site, row_site(0)), row_house) == "prohibited lot_line by 1.44 1F 2F 3F"
}

test "only the floor that's beyond the tolerance is measured and listed" {
  stack = row_house[..1] + homes(1, -0.021, 4, 5.041, 12) + row_house[2..]
  expect outcome(row_site(), stack) == "prohibited lot_line by 0.012 2F; " + warning("1.44")
  expect measures(:lot_line, row_site(), Plan { floors: stack }, sample) == "0.012"
}

test "floor may pass a corner both ways" {
  expect outcome(row_site(), homes(1, 0, 8, 5.02, 12.02)) == warning("0.3404")
}

test "floor moves along both axes to reach a slanted boundary" {
  tapered = row_site(0.05, [(0, 0), (5, 0), (4.9, 20), (0, 20)])
  expect outcome(tapered, homes(1, 0, 4, 5, 12))
    == "prohibited lot_line by 0.088507 1F; " + warning("0.511494", "0.05")
}

// A lot on a national map, with its grid and its street along its first boundary.
fn on_map(corners: List<Corner>, tolerance: Meters) -> Site {
  Site {
    ..row_site(tolerance, corners),
    streets: [street("路", 8, corners[..2])],
    grid: Grid { origin: corners[0], toward: corners[1] },
  }
}

test "a tolerance covers what a map's rounding leaves outside" {
  corners: List<Corner> = [
    (302000, 2770000),
    (302003.897, 2770002.25),
    (301992.897, 2770021.303),
    (301989, 2770019.053),
  ]
  house = homes(3, 0, 4, 4.5, 13)
  expect outcome(on_map(corners, 0), house) == "prohibited lot_line by 0.018614 1F 2F 3F"
  expect outcome(on_map(corners, 0.005), house) == warning("0.018614", "0.005")
}

fn rounded(meters: F64) -> Meters {
  Meters.units((1000.0 * meters).round().to_int() else panic("it is finite"))
}

test "a row house is allowed on its lot, however that's turned on the map" {
  angle = (3.6 * F64(each(0..100)) + 0.7).to_radians()
  corners: List<Corner> = [(0.0, 0.0), (4.5, 0.0), (4.5, 22.0), (0.0, 22.0)].map(((x, y)) => {
    east = rounded(302_000.0 + x * angle.cos() - y * angle.sin())
    (east, rounded(2_770_000.0 + x * angle.sin() + y * angle.cos()))
  })

  plan = Plan { floors: homes(3, 0, 4, 4.5, 13) }
  expect assess(on_map(corners, 0.005), plan, sample).verdict == :allowed
}

test "a basement has the tolerance too, but setbacks and coverage don't" {
  plot = Site { ..narrow_site, tolerance: 0.02 }
  garage = floors(1, [space("parking", -0.02, 0, 10.04, 20)])
  expect outcome(plot, homes(1, 2, 4, 6, 12), garage) == warning("0.8")
  expect outcome(plot, homes(1, 1.49, 4, 6, 12)) == "prohibited side_setback R3-side #4 by 0.01 1F"
  expect outcome(plot, homes(1, 2, 3, 6.5, 13.85)) == "prohibited coverage R3-coverage by 0.025"
}

test "older floor that's beyond the tolerance isn't protected" {
  house = homes(1, -0.03, 4, 5.03, 12)
  plot = with_older(row_site(), [:side_setback, :coverage], Plan { floors: house })
  expect outcome(plot, house) == "prohibited lot_line by 0.12 1F; " + warning("0.24")
}

test "older floor that's pulled down gets no warning" {
  plot = with_older(row_site(), [:coverage], Plan { floors: row_house })
  expect outcome(plot, homes(3, 0, 4, 5, 12)) == ""
}

test "the largest tolerance is 0.1 m" {
  expect outcome(row_site(0.1), homes(1, -0.02, 4, 5.04, 12)) == warning("0.48", "0.1")
}

test "a space that's beyond the tolerance can't lean on one that's within it" {
  strips = [space("home", -0.04, 4, 0.02, 12), space("home", -0.02, 4, 0.02, 12)]
  expect outcome(row_site(), floors(1, strips))
    == "prohibited lot_line by 0.24 1F; " + warning("0.24")
}

test "public space that's within the tolerance earns nothing" {
  plaza = PublicSpace { bonus: "plaza", x: -0.1, y: -0.1, width: 5.2, depth: 8.099 }
  assessment = assess(row_site(0.1), Plan { floors: [], public_spaces: [plaza] }, sample)
  expect assessment.offers[0].area == 39_995_000
  expect assessment.findings[0].measurement.limit == 360_000_000
}

// A wall that's wholly within the tolerance of the row house's left side.
fn wall(use: Str, y: Coordinate) -> Space { space(use, -0.02, y, 0.02, 1) }

fn with_wall(stack: [Floor], use: Str, y: Coordinate) -> List<Floor> {
  stack.map(floor => Floor { ..floor, spaces: floor.spaces + [wall(use, y)] })
}

fn over(plot: Site, take stack: List<Floor>) -> Text {
  excesses(plot, Plan { floors: stack }, sample)
}

test "floor that's within the tolerance keeps to setbacks, heights and uses" {
  house = homes(1, 0, 4, 5, 12)
  expect over(row_site(), with_wall(house, "home", 3.64)) == ""
  expect over(row_site(), with_wall(house, "home", 1))
    == "prohibited front_setback C2-front #1 off the lot by 2.64 1F"
  expect over(row_site(), homes(1, 0, -0.02, 5, 0.02))
    == "prohibited front_setback C2-front #1 off the lot by 3.64 1F"
  expect over(row_site(), house + floors(6, [wall("home", 4)]))
    == "prohibited height C2-height off the lot by 3 7F"
  expect over(row_site(), with_wall(house, "factory", 4))
    == "prohibited use 商二 factory off the lot by 0.02 1F"
}

test "one space can't reach into the front setback along a slanted side" {
  plot = row_site(0.02, [(0.02, 0), (5, 0), (5, 20), (-0.06, 20)])
  expect over(plot, homes(1, 0, 0, 0.001, 9))
    == "prohibited front_setback C2-front #1 off the lot by 3.621 1F"
}

test "the edge of a house gets no second finding for what the house breaks" {
  expect over(row_site(), floors(1, [space("factory", -0.02, -0.02, 5.04, 12.02)]))
    == "prohibited front_setback C2-front #1 by 3.64 1F; prohibited use 商二 factory by 60 1F"
}

test "a shop that ends at a zone's line takes nothing from the next zone, beside or behind it" {
  // R would give it a side and a rear setback, and ask for a permission.
  tilt = Meters.units(each(0, 1, -1))
  loose = edited(town, `"value": 0.5`, `"value": 0`)
  split = Site { ..town_site(c_then_r, [(0, 0), (20, 0), (20, 30), (tilt, 30)]), tolerance: 0.05 }
  expect excesses(split, Plan { floors: floors(1, [space("shop", -0.02, 1, 9, 9)]) }, loose) == ""
  zones = [region("C", box(-9, -9, 10, 99)), region("R")]
  beside = Site { ..split, zones, outline: [(0, 0), (20, 0), (20, 29.999), (0, 30.001)] }
  expect excesses(beside, Plan { floors: floors(1, [space("shop", 1, 21, 9, 9.02)]) }, loose) == ""
}

test "an older wall within the tolerance may stay, but shelters no new one" {
  older = with_wall(homes(1, 0, 0.5, 5, 12), "home", 1)
  plot = with_older(row_site(), [:front_setback], Plan { floors: older })
  expect over(plot, older) == "protected front_setback C2-front #1 by 3.14 1F"
  rebuilt = with_wall(homes(1, 0, 4, 5, 8), "home", 1)
  expect over(plot, rebuilt) == "protected front_setback C2-front #1 off the lot by 2.64 1F"
  expect over(plot, with_wall(homes(1, 0, 0.5, 5, 12), "home", 2))
    == "protected front_setback C2-front #1 by 3.14 1F; "
      + "prohibited front_setback C2-front #1 off the lot by 1.64 1F"
}

test "an allowance excuses floor that's within the tolerance as it does any other" {
  tables = sample_with([edited(overhang, "R3-front", "C2-front")])
  house = homes(1, 0, 4, 5, 12)
  expect excesses(row_site(), Plan { floors: with_wall(house, "balcony", 2.14) }, tables) == ""
  expect excesses(row_site(), Plan { floors: with_wall(house, "balcony", 2.139) }, tables)
    == "prohibited front_setback C2-front #1 off the lot by 0.001 1F"
}

test "both reports say that a finding is for floor that's outside the lot" {
  assessment =
    assess(row_site(), Plan { floors: with_wall(homes(1, 0, 4, 5, 12), "home", 1) }, sample)
  expect report.text(assessment)
    .contains("\n  Front setback from boundary 1, outside the lot: prohibited\n")
  compact = report_json.text(assessment).words().list().join("")
  expect compact.contains(`{"kind":"front_setback","boundary":1,"off_lot":true,"scope":"whole",`)
  expect compact.count("off_lot") == 1
}

test "floor that's within the tolerance counts toward the floor area of the zone beside it" {
  zones = [region("商二", box(0, 0, 5, 15)), region("住三")]
  plot = Site { ..row_site(0.1, box(0, 0, 5, 40)), zones }
  plan = Plan { floors: homes(5, -0.1, 4, 5.2, 10.8) }
  expect excesses(plot, plan, sample) == "prohibited floor_area C2-area in 商二 by 10.8"
  expect areas(:floor_area, plot, plan) == "280.8 of 551.25, 0 of 281.25, 280.8 of 270"
}

const riverside = by_river(row_site(0.1), 16)

fn with_strip(y: Coordinate, depth: Length) -> Plan {
  Plan { floors: floors(1, [space("home", 0, 4, 5, 8), space("home", -0.1, y, 0.1, depth)]) }
}

test "floor that's within the tolerance counts toward the coverage of the overlay beside it" {
  expect excesses(riverside, with_strip(16, 4), with_river(sample))
    == "prohibited coverage bank in river by 0.4"
}

test "floor that's within the tolerance is kept or new in the district beside it" {
  plot = with_older(riverside, [:coverage], with_strip(16, 2))
  expect excesses(plot, with_strip(15, 3), with_river(sample))
    == "protected coverage bank in river by 0.2"
  expect excesses(plot, with_strip(18, 1), with_river(sample))
    == "prohibited coverage bank in river by 0.1"
}

test "an allowance takes the ground that's within the tolerance, and none beyond it" {
  shop = Floor { height: 3.6, spaces: [space("shop", -0.01, 0, 5.01, 15)] }
  home = space("home", -0.01, 0, 5.01, 15)
  older = Plan { floors: [shop] + floors(1, [home]) }
  plot = with_older(row_site(), [:coverage, :front_setback], older)
  front = "protected front_setback C2-front #1 by 3.64 1F 2F"

  near = Plan { floors: [shop] + floors(1, [home, space("balcony", -0.01, 15, 5.01, 1.2)]) }
  expect excesses(plot, near, shop_rules) == "protected coverage C2-coverage by 10.15; {front}"
  expect assess(plot, near, shop_rules).warnings == [warning("0.312")]

  far = Plan { floors: [shop] + floors(1, [home, space("balcony", -0.021, 15, 5.021, 1.2)]) }
  expect excesses(plot, far, shop_rules)
    == "prohibited coverage C2-coverage by 10.1512; {front}; prohibited lot_line by 0.0012 2F"
}

// A lot that widens away from its street, whose line is along this y.
fn widening(line: Coordinate, tolerance: Meters = 0.02) -> Site {
  Site { ..row_site(tolerance, [(0, 0), (10, 0), (10, 20), (-5, 20)]), streets: [road_at(line)] }
}

test "a front corner that's just over the side line gets no finding for the street's line" {
  expect outcome(widening(0.02), homes(1, -0.92, 3.64, 8, 10)) == warning("0.0002")
  expect over(widening(0), homes(1, -0.885, 3.5, 8, 10))
    == "prohibited front_setback C2-front #1 by 0.14 1F"
}

test "a wall that runs to the street outside the lot is still prohibited" {
  expect over(row_site(), floors(1, [space("home", 0, 4, 5, 12), space("home", -0.02, 0, 0.02, 4)]))
    == "prohibited front_setback C2-front #1 off the lot by 3.64 1F"
}

type Offset = Meters where -0.15 <= it <= 0.15
type Setback = Meters where -0.15 <= it <= 4
type Thickness = Meters where 0.001 <= it <= 0.1

test "a post by the side line is allowed just if it's within the tolerance and out of the setback" (
  x: Offset,
  y: Setback,
  width: Thickness,
  tolerance: Thickness,
) {
  post = Plan { floors: homes(1, x, y, width, width) }
  verdict = assess(row_site(tolerance), post, sample).verdict
  if x < -tolerance or y < 3.54 {
    expect verdict == :prohibited
  } else if y >= 3.64 {
    expect verdict == :allowed
  }
}

type Miss = Meters where -0.1 <= it <= 0.1
type Front = Meters where 3.4 <= it <= 3.9

test "sliding a house over the side line, within the tolerance, changes no excess" (
  line: Miss,
  y: Front,
  slide: Thickness,
) {
  // The side line is at x = -y / 4, and the older house is either the same or none of it.
  on_line = Meters.units(-(y.units / 4))
  is_kept = each(false, true)
  [on_lot, slid] = [on_line, on_line - slide].map(x => {
    house = homes(1, x, y, 8, 10)
    older = Plan { floors: if is_kept { house } else { [] } }
    over(with_older(widening(line, 0.1), [:front_setback], older), house)
  }) else panic("there are two")

  expect slid == on_lot
}
