import ./building { Plan, PublicSpace }
import ./fixtures {
  all_c, all_r, assess, c_then_r, edited, excesses, floors, space, town, town_with,
}
import ./input { Invalid }
import ./lot { Site }
import ./rules { Kind, Rules }
import ./sites { town_site, with_overlay }
import ./units { Coordinate, Length }

const in_r = town_site(all_r)

fn strip(bonus: Str, y: Coordinate, depth: Length) -> PublicSpace {
  PublicSpace { bonus, x: 0, y, width: 20, depth }
}

fn house(take public_spaces: List<PublicSpace>) -> Plan {
  Plan { floors: floors(1, [space("home", 5, 10, 10, 10)]), public_spaces }
}

fn limit(plot: Site, kind: Kind, public_spaces: List<PublicSpace>, tables: Str = town) -> Text {
  found = assess(plot, house(public_spaces), tables).findings.map(finding => finding.measurement)
  found
    .filter(each => each.subject.kind == kind)
    .map(each => kind.unit.number(each.limit))
    .join(" ")
}

test "public space earns at its rate, from its minimum up to its cap" {
  expect limit(in_r, :floor_area, [strip("plaza", 0, 0.999)]) == "1200"
  expect limit(in_r, :floor_area, [strip("plaza", 0, 1)]) == "1240"
  expect limit(in_r, :floor_area, [strip("plaza", 0, 9)]) == "1320"
  expect limit(in_r, :height, [strip("garden", 0, 1)]) == "17"
  expect limit(in_r, :height, [strip("garden", 0, 9)]) == "21"
  expect limit(in_r, :rear_setback, [strip("path", 0, 9)]) == "2"
}

test "two plazas share one cap, and can't share ground" {
  expect limit(in_r, :floor_area, [strip("plaza", 0, 5), strip("plaza", 25, 5)]) == "1320"
  expect Building(house([strip("plaza", 0, 5), strip("garden", 4, 5)])) fails Invalid {
    message: "public spaces 1 and 2 overlap",
  }
}

test "two bonuses on one limit add up, each to its own cap" {
  tables = town_with(
    "plaza",
    `
      {"id": "arcade", "relaxes": "R-area", "rate": 2, "cap": {"amount": 7}, "cite": "B 4"},
      {"id": "pond", "relaxes": "R-height", "rate": 1, "cap": {"percent": 10}, "cite": "B 5"},
      {"id": "lawn", "relaxes": "R-rear", "rate": 1, "cap": {"amount": 0.25}, "cite": "B 6"}
      `,
  )
  expect limit(in_r, :floor_area, [strip("plaza", 0, 9), strip("arcade", 21, 9)], tables) == "1327"
  expect limit(in_r, :height, [strip("garden", 0, 9), strip("pond", 21, 9)], tables) == "22.5"
  expect limit(in_r, :rear_setback, [strip("path", 0, 9), strip("lawn", 21, 9)], tables) == "1.75"
}

test "a bonus on coverage relaxes coverage, and leaves floor area alone" {
  tables = town_with(
    "plaza",
    `{"id": "arcade", "relaxes": "R-cover", "rate": 0.5, "cap": {"percent": 10}, "cite": "B 4"}`,
  )
  expect limit(in_r, :coverage, [strip("arcade", 0, 1)], tables) == "310"
  expect limit(in_r, :coverage, [strip("arcade", 0, 9)], tables) == "330"
  expect limit(in_r, :floor_area, [strip("arcade", 0, 9)], tables) == "1200"
}

test "a part of a square millimeter doesn't bring public space up to its minimum" {
  // The slanted corner takes half a square millimeter from a strip of just 20 m².
  clipped = town_site(all_r, [(0, 0), (20, 0), (20, 29.999), (19.999, 30), (0, 30)])
  assessment = assess(clipped, house([strip("plaza", 29, 1)]))
  expect assessment.offers.map(offer => offer.area) == [19_999_999]
  expect assessment.findings[0].measurement.grants.map(grant => grant.amount) == [0]
}

test "space that's under the building or off the lot earns nothing" {
  expect limit(in_r, :floor_area, [strip("plaza", 10, 2)]) == "1240"
  expect limit(in_r, :floor_area, [strip("plaza", -9, 10)]) == "1240"
}

test "a bonus changes no limit that it doesn't name" {
  plot = each(in_r, town_site(all_c), with_overlay(town_site(c_then_r), "air"))
  (bonus, named) =
    each(("plaza", Kind.floor_area), ("garden", Kind.height), ("path", Kind.rear_setback))
  for kind in Kind.all {
    if kind != named or plot.zones == all_c {
      expect limit(plot, kind, [strip(bonus, 0, 9)]) == limit(plot, kind, [])
    }
  }
}

test "a zone's bonus doesn't lift an overlay or another zone" {
  expect limit(with_overlay(in_r, "air"), :height, [strip("garden", 0, 9)]) == "21 16"
  expect limit(with_overlay(in_r, "slope"), :floor_area, [strip("plaza", 0, 9)]) == "600"
  expect limit(town_site(c_then_r), :floor_area, [strip("plaza", 0, 9)]) == "1880 880 1000"
}

test "a bonus raises neither a permission's ceiling nor an exemption's cap" {
  tower = Plan {
    floors: floors(7, [space("stairs", 5, 10, 5, 5)]),
    public_spaces: [strip("garden", 0, 2), strip("plaza", 3, 6)],
  }

  expect excesses(in_r, tower) == "prohibited height R-height by 2 7F"
  expect assess(in_r, tower).ledger.sum(line => line.exempt) == 60_000_000
}

test "a bonus or a limit that isn't in the table is refused" {
  expect limit(in_r, :height, [strip("park", 0, 1)]) fails Invalid {
    message: `the bonus "park" isn't in the rule table`,
  }

  expect Rules.read(edited(town, `"relaxes": "R-area"`, `"relaxes": "R"`)) fails Invalid {
    message: `the bonus "plaza" relaxes "R", which is no limit's id`,
  }
}
