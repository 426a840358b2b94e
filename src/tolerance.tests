// What a survey tolerance does to the whole check.
import ./building { Floor, Plan, PublicSpace }
import ./fixtures {
  assess, excesses, floors, measures, narrow_site, older_with, row_site, sample, sample_site,
  shop_site, space, within,
}
import ./units { Coordinate, Length, Meters }

fn homes(count: Size, x: Coordinate, y: Coordinate, width: Length, depth: Length) -> List<Floor> {
  floors(count, [space("home", x, y, width, depth)])
}

// The excesses and then the warnings, under the sample table.
fn outcome(site: Str, take stack: List<Floor>, take basements: List<Floor> = []) -> Text {
  plan = Plan { floors: stack, basements }
  ([excesses(site, plan, sample)] + assess(site, plan, sample).warnings)
    .filter(line => not line.is_empty())
    .join("; ")
}

fn warning(area: Str, tolerance: Str = "0.02") -> Text {
  "{area} m² of floor is outside the lot, but within the tolerance of {tolerance} m."
}

const row_house = homes(3, -0.02, 4, 5.04, 12)

test "a house may pass both side lines by just the tolerance, and all of its floor counts" {
  expect outcome(row_site(), row_house) == warning("1.44")
  plan = Plan { floors: row_house }
  expect measures(:lot_line, row_site(), plan, sample) == "0"
  assessment = assess(row_site(), plan, sample)
  expect assessment.verdict == :allowed
  expect assessment.findings[..2].map(each => (each.measurement.measured, each.measurement.limit))
    == [(181_440_000, 360_000_000), (60_480_000, 65_000_000)]
}

test "with no tolerance, or one of 0, all floor outside the lot is prohibited" {
  expect outcome(each(shop_site, row_site("0")), row_house)
    == "prohibited lot_line by 1.44 1F 2F 3F"
}

test "only the floor that's beyond the tolerance is measured and listed" {
  stack = row_house[..1] + homes(1, -0.021, 4, 5.041, 12) + row_house[2..]
  expect outcome(row_site(), stack) == "prohibited lot_line by 0.012 2F; " + warning("1.44")
  expect measures(:lot_line, row_site(), Plan { floors: stack }, sample) == "0.012"
}

test "floor may pass a corner both ways" {
  expect outcome(row_site(), homes(1, 0, 8, 5.02, 12.02)) == warning("0.3404")
}

test "floor moves along both axes to reach a slanted boundary" {
  tapered = row_site("0.05", "[0, 0], [5, 0], [4.9, 20], [0, 20]")
  expect outcome(tapered, homes(1, 0, 4, 5, 12))
    == "prohibited lot_line by 0.088507 1F; " + warning("0.511494", "0.05")
}

// A lot on a national map, with its grid and its street along its first boundary.
fn on_map(corners: [Text], tolerance: Str) -> Text {
  "\{\"outline\": [{corners.join(", ")}], \"zones\": [\{\"name\": \"商二\"}], "
    + "\"grid\": \{\"origin\": {corners[0]}, \"toward\": {corners[1]}}, "
    + "\"streets\": [\{\"name\": \"路\", \"width\": 8, \"line\": [{corners[0]}, {corners[1]}]}]"
    + "{tolerance}}"
}

test "a tolerance covers what a map's rounding leaves outside" {
  corners: List<Text> = [
    "[302000, 2770000]",
    "[302003.897, 2770002.25]",
    "[301992.897, 2770021.303]",
    "[301989, 2770019.053]",
  ]
  house = homes(3, 0, 4, 4.5, 13)
  expect outcome(on_map(corners, ""), house) == "prohibited lot_line by 0.018614 1F 2F 3F"
  expect outcome(on_map(corners, within("0.005")), house) == warning("0.018614", "0.005")
}

fn rounded(meters: F64) -> Meters {
  Meters.units((1000.0 * meters).round().to_int() else panic("it is finite"))
}

test "a row house is allowed on its lot, however that's turned on the map" {
  angle = (3.6 * F64(each(0..100)) + 0.7).to_radians()
  corners: List<Text> = [(0.0, 0.0), (4.5, 0.0), (4.5, 22.0), (0.0, 22.0)].map(((x, y)) => {
    east = rounded(302_000.0 + x * angle.cos() - y * angle.sin())
    "[{east}, {rounded(2_770_000.0 + x * angle.sin() + y * angle.cos())}]"
  })

  plan = Plan { floors: homes(3, 0, 4, 4.5, 13) }
  expect assess(on_map(corners, within("0.005")), plan, sample).verdict == :allowed
}

test "a basement has the tolerance too, but setbacks and coverage don't" {
  plot = narrow_site(within("0.02"))
  garage = floors(1, [space("parking", -0.02, 0, 10.04, 20)])
  expect outcome(plot, homes(1, 2, 4, 6, 12), garage) == warning("0.8")
  expect outcome(plot, homes(1, 1.49, 4, 6, 12)) == "prohibited side_setback R3-side #4 by 0.01 1F"
  expect outcome(plot, homes(1, 2, 3, 6.5, 13.85)) == "prohibited coverage R3-coverage by 0.025"
}

test "older floor that's beyond the tolerance isn't protected" {
  house = homes(1, -0.03, 4, 5.03, 12)
  older = older_with(`side_setback", "coverage`, Plan { floors: house })
  plot = row_site().replace(`, "tolerance"`, older + `, "tolerance"`)
  expect outcome(plot, house) == "prohibited lot_line by 0.12 1F; " + warning("0.24")
}

test "older floor that's pulled down gets no warning" {
  older = older_with("coverage", Plan { floors: row_house })
  expect outcome(
    row_site().replace(`, "tolerance"`, older + `, "tolerance"`),
    homes(3, 0, 4, 5, 12),
  ) == ""
}

test "the largest tolerance is 0.1 m" {
  expect outcome(row_site("0.1"), homes(1, -0.02, 4, 5.04, 12)) == warning("0.48", "0.1")
}

test "a space that's beyond the tolerance can't lean on one that's within it" {
  strips = [space("home", -0.04, 4, 0.02, 12), space("home", -0.02, 4, 0.02, 12)]
  expect outcome(row_site(), floors(1, strips))
    == "prohibited lot_line by 0.24 1F; " + warning("0.24")
}

test "public space that's within the tolerance earns nothing" {
  plaza = PublicSpace { bonus: "plaza", x: -0.1, y: -0.1, width: 5.2, depth: 8.099 }
  assessment = assess(row_site("0.1"), Plan { floors: [], public_spaces: [plaza] }, sample)
  expect assessment.offers[0].area == 39_995_000
  expect assessment.findings[0].measurement.limit == 360_000_000
}
