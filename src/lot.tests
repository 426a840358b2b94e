import ./fixtures { edited }
import ./worlds { World }

const tables = `
  {"uses": [],
   "zones": [{"name": "R", "uses": {"cite": "1"}}, {"name": "C", "uses": {"cite": "2"}}],
   "overlays": [{"name": "air"}]}
  `

// The land of a lot that's 10 m wide and 20 m deep.
fn lands(regions: Str) -> Text {
  site = `{"outline": [[0, 0], [10, 0], [10, 20], [0, 20]], `
    + `"streets": [{"name": "Main", "width": 8, "line": [[0, 0], [10, 0]]}], `
    + regions
    + `}`
  lot = Lot.read(Rules.read(tables), site) catch e { return e.message }
  lot.lands
    .map(land => "{land.districts.join("+")} {Unit.area.number(land.area.floor())}")
    .join(", ")
}

const front_strip = `"outline": [[-99, -99], [99, -99], [99, 5], [-99, 5]]`
const diagonal = `"outline": [[0, 0], [10, 20], [0, 20]]`

test "a zone with no outline takes the rest of the lot" {
  expect lands(`"zones": [{"name": "R"}]`) == "R 200"
  expect lands(`"zones": [{"name": "R"}, {"name": "C", ` + front_strip + `}]`) == "C 50, R 150"
}

test "an overlay may cover all of the lot or cut across its zones" {
  zones = `"zones": [{"name": "R"}, {"name": "C", ` + front_strip + `}], `
  expect lands(zones + `"overlays": [{"name": "air"}]`) == "C+air 50, R+air 150"
  expect lands(zones + `"overlays": [{"name": "air", ` + diagonal + `}]`)
    == "C 43.75, C+air 6.25, R 56.25, R+air 93.75"
}

test "land under two zones is in both, and is counted once" {
  drawn = `{"name": "C", ` + front_strip + `}, {"name": "R", ` + diagonal + `}`
  expect lands(`"zones": [{"name": "R"}, ` + drawn + `]`) == "C 43.75, C+R 6.25, R 150"
}

test "a zone that only touches the lot has none of it" {
  beside = `{"name": "C", "outline": [[10, 0], [20, 0], [20, 20], [10, 20]]}`
  expect lands(`"zones": [{"name": "R"}, ` + beside + `]`) == "R 200"
}

test "unzoned land and unknown names are refused" {
  expect lands(`"zones": [{"name": "C", ` + front_strip + `}]`)
    == "150 m² of the lot is in no zone. A zone that has no outline takes whatever is left"
  expect lands(`"zones": []`).starts_with("200 m² of the lot is in no zone")
  expect lands(`"zones": [{"name": "air"}]`) == `the zone "air" isn't in the rule table`
  expect lands(`"zones": [{"name": "R"}, {"name": "C"}]`)
    == "only one zone may leave out its outline"
}

test "a grid turns a lot on a national map to face the building" {
  site = `
    {"outline": [[302000, 2770000], [302008, 2770006], [301996, 2770022], [301988, 2770016]],
     "grid": {"origin": [302000, 2770000], "toward": [302008, 2770006]},
     "streets": [{"name": "Main", "width": 8, "line": [[301920, 2769940], [302080, 2770060]]}],
     "zones": [{"name": "R"}]}
    `
  lot = Lot.read(Rules.read(tables), site)
  expect lot.boundaries.map(side => "{side.role.label()} {side.segment.to.x} {side.segment.to.y}")
    == ["front 10000 0", "side 10000 20000", "rear 0 20000", "side 0 0"]
}

test "half a square millimeter of unzoned land is refused" {
  nearly_all = `"outline": [[0.001, 0], [10, 0], [10, 20], [0, 20], [0, 0.001]]`
  expect lands(`"zones": [{"name": "R", ` + nearly_all + `}]`)
    .starts_with("0.000001 m² of the lot is in no zone")
}

test "a mistake in the older building says whose it is" {
  older = `"older": {"protected": [], "building": {"floors": [], "public_spaces": [`
    + `{"bonus": "plaza", "x": 0, "y": 0, "width": 1, "depth": 1}]}}`
  expect lands(`"zones": [{"name": "R"}], ` + older)
    == `older: the bonus "plaza" isn't in the rule table`
}

const two_streets = `
  {"outline": [[0, 0], [10, 0], [10, 20], [0, 20]], "zones": [{"name": "R"}],
   "streets": [{"name": "Lane", "width": 4, "line": [[0, 20], [10, 20]]},
               {"name": "Main", "width": 8, "line": [[0, 0], [10, 0]]}]}
  `

test "two streets can't share a name" {
  expect Lot.read(Rules.read(tables), two_streets).widest_street == 8000
  expect Lot.read(Rules.read(tables), edited(two_streets, "Lane", "Main")) fails Invalid {
    message: `the street "Main" is listed twice`,
  }
}

test "a grid rounds to the nearest millimeter, and refuses a point that's out of its reach" {
  diagonal_grid = Grid { origin: (0, 0), toward: (1, 1) }
  expect diagonal_grid.place(Point { x: 1, y: 0 }) == Point { x: 1, y: -1 }
  expect diagonal_grid.place(Point { x: 2, y: 0 }) == Point { x: 1, y: -1 }
  far_grid = Grid { origin: (-10_000_000, -10_000_000), toward: (0, 0) }
  expect far_grid.place(Point { x: 10_000_000_000, y: 10_000_000_000 }) fails Invalid {
    message: "a point is over 20,000 km from the grid's origin",
  }
}

// The districts of each piece of a lot whose street is slanted, with a grid along that street.
fn districts_on_grid(zones: Str) -> Text {
  site = `{"outline": [[0, 0], [20, 7], [20, 30], [0, 30]], `
    + `"grid": {"origin": [0, 0], "toward": [20, 7]}, `
    + `"streets": [{"name": "Main", "width": 8, "line": [[0, 0], [20, 7]]}], "zones": [`
    + zones
    + `]}`
  lot = Lot.read(Rules.read(tables), site) catch e { return e.message }
  lot.lands.map(land => land.districts.join("+")).join(", ")
}

test "a grid gives none of the lot to a zone that only touches it" {
  behind = `{"name": "C", "outline": [[-50, 30], [50, 30], [50, 60], [-50, 60]]}`
  expect districts_on_grid(`{"name": "R"}, ` + behind) == "R"
}

test "a grid leaves no land unzoned, where two zones divide the lot exactly" {
  front = `{"name": "C", "outline": [[0, 0], [20, 7], [20, 15], [0, 15]]}`
  back = `{"name": "R", "outline": [[0, 15], [20, 15], [20, 30], [0, 30]]}`
  expect districts_on_grid("{front}, {back}") == "C, R"
}

type MapMillimeters = Int where 1 <= it <= 30_000

test "a grid, however it's turned, puts the land in the same districts as the map does" (
  seed: u64,
  run: MapMillimeters,
  rise: MapMillimeters,
) {
  // The second grid is slanted even if the numbers that were drawn are round.
  toward = each((run, rise), (-run - 7001, rise + 3001))
  grid = Grid { origin: (0, 0), toward: (Coordinate.units(toward.0), Coordinate.units(toward.1)) }
  world = World(seed)
  rules = Rules(world.tables)
  expect Lot(rules, Site { ..world.site, grid }).lands.map(land => land.districts)
    == Lot(rules, world.site).lands.map(land => land.districts)
}
