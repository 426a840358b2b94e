// Rule tables, lots and buildings that several tests use, and ways to read an assessment.
import json
import ./building { Building, Floor, Plan, Space, level_name }
import ./findings { Finding }
import ./lot { Lot, Region, Site }
import ./rules { Kind, Rules }
import ./sites { box, region, sample_site, with_overlay }
import ./units { Coordinate, Length }
import ./zoning { Assessment }

// Use this in place of `replace`, which would quietly test the old text if it found nothing.
pub fn edited(text: Str, from: Str, to: Str) -> Text {
  if not text.contains(from) { panic("the text to replace isn't there") }
  text.replace(from, to)
}

// A table with one more item at the front of one of its lists, such as "overlays".
pub fn with_item(tables: Str, list: Str, item: Str) -> Text {
  start = "\"{list}\": ["
  if tables.contains(start) { return edited(tables, start, "{start}{item}, ") }
  edited(tables, `"zones":`, "{start}{item}], \"zones\":")
}

// An overlay that has one ratio, whose id is the overlay's name.
pub fn ratio_overlay(name: Str, kind: Kind, percent: Int) -> Text {
  row = "\"id\": \"{name}\", \"kind\": \"{kind.name}\", \"value\": {percent}, \"cite\": \"§\""
  "\{\"name\": \"{name}\", \"limits\": [\{{row}}]}"
}

// The table of a small town.
pub const town = `
  {"uses": ["home", "shop", "factory", "parking", "balcony", "stairs"],
   "zones": [
     {"name": "R",
      "uses": {"cite": "R 1", "with_permission": ["shop"], "prohibited": ["factory"]},
      "limits": [
        {"id": "R-area", "kind": "floor_area", "value": 200, "with_permission": 210, "cite": "R 2"},
        {"id": "R-cover", "kind": "coverage", "value": 50, "cite": "R 3"},
        {"id": "R-height", "kind": "height", "value": 15, "with_permission": 18, "cite": "R 4"},
        {"id": "R-lane", "kind": "front_setback", "value": 5, "street_under": 8, "cite": "R 5"},
        {"id": "R-front", "kind": "front_setback", "value": 3, "street_from": 8, "cite": "R 6"},
        {"id": "R-side", "kind": "side_setback", "value": 1, "cite": "R 7"},
        {"id": "R-rear", "kind": "rear_setback", "value": 4, "cite": "R 8"}]},
     {"name": "C",
      "uses": {"cite": "C 1", "prohibited": ["factory"]},
      "limits": [
        {"id": "C-area", "kind": "floor_area", "value": 500, "cite": "C 2"},
        {"id": "C-cover", "kind": "coverage", "value": 80, "cite": "C 3"},
        {"id": "C-height", "kind": "height", "value": 12, "per_street_width": 1.5, "cite": "C 4"},
        {"id": "C-side", "kind": "side_setback", "value": 0.5, "cite": "C 5"}]}],
   "overlays": [
     {"name": "air", "limits": [{"id": "air-height", "kind": "height", "value": 16, "cite": "A 1"}]},
     {"name": "slope", "limits": [{"id": "slope-area", "kind": "floor_area", "value": 100, "cite": "S 1"}]}],
   "exemptions": [
     {"id": "garage", "uses": ["parking"], "levels": "below_ground", "cite": "E 1"},
     {"id": "balcony", "uses": ["balcony"], "cap": {"percent_of_floor": 10}, "cite": "E 2"},
     {"id": "services", "uses": ["stairs", "parking"], "cap": {"percent_of_base": 5}, "cite": "E 3"}],
   "bonuses": [
     {"id": "plaza", "relaxes": "R-area", "rate": 2, "cap": {"percent": 10}, "min_area": 20, "cite": "B 1"},
     {"id": "garden", "relaxes": "R-height", "rate": 0.1, "cap": {"amount": 6}, "cite": "B 2"},
     {"id": "path", "relaxes": "R-rear", "rate": 0.1, "cap": {"percent": 50}, "cite": "B 3"}]}
  `

pub const all_r: List<Region> = [region("R")]
pub const all_c: List<Region> = [region("C")]

// C has the 10 m nearest the street, and R has the rest.
pub const c_then_r: List<Region> = [region("C", box(-9, -9, 99, 10)), region("R")]

// The table in examples/, and one of its zones.
pub const sample: Str = embed "../examples/rules.json"
pub const all_r3: List<Region> = [region("住三")]

// The other table there, which has 商二 alone, with a rear setback and allowances.
pub const shop_rules: Str = embed "../examples/shophouse-rules.json"
pub const all_c2: List<Region> = [region("商二")]

pub const overhang = `{"id": "overhang", "cite": "Sample §70", "uses": ["balcony"], `
  + `"limits": ["R3-front", "R3-rear", "R3-coverage"], "depth": 1.5, `
  + `"cap": {"percent": 12.5, "at_least": 8}}`

pub const walkway = `{"id": "walkway", "cite": "Sample §71", "uses": ["arcade"], `
  + `"limits": ["C2-front", "C2-coverage"], "arcade_height": 3.33, "depth": 3.64}`

pub const rooftop = `{"id": "rooftop", "cite": "Sample §72", "uses": ["stairs"], `
  + `"limits": ["R3-height", "C2-height"], "height": 6, "cap": {"percent": 12.5, "at_least": 25}}`

// The sample table, with the use "arcade" and some allowances.
pub fn sample_with(allowances: [Text]) -> Text {
  with_arcade = edited(sample, `"uses": ["home", `, `"uses": ["arcade", "home", `)
  with_item(with_arcade, "allowances", allowances.join(", "))
}

pub const lenient = sample_with([overhang, walkway, rooftop])

// A table with the overlay "river", where no ground may be covered.
pub fn with_river(tables: Str) -> Text {
  bank = `{"id": "bank", "kind": "coverage", "value": 0, "cite": "W 1"}`
  with_item(tables, "overlays", `{"name": "river", "limits": [` + bank + "]}")
}

// A lot that has that overlay on all of its land behind this y.
pub fn by_river(plot: Site, bank: Coordinate) -> Site {
  with_overlay(plot, "river", box(-9, bank, 99, 99))
}

pub fn space(use: Str, x: Coordinate, y: Coordinate, width: Length, depth: Length) -> Space {
  Space { use, x, y, width, depth }
}

// A stack of 3 m floors that are all alike.
pub fn floors(count: Size, spaces: [Space]) -> List<Floor> {
  List.filled(count, Floor { height: 3, spaces: copy spaces })
}

// The town's table, with more limits or bonuses in front of the one that has this id.
pub fn town_with(id: Str, items: Str) -> Text {
  start = `{"id": "` + id + `"`
  edited(town, start, "{items}, {start}")
}

pub fn assess(plot: Site, plan: Plan, tables: Str = town) -> Assessment {
  rules = Rules.read(tables)
  zoning.check(rules, Lot.read(rules, json.encode(plot)), Building(plan))
}

fn brief(finding: Finding) -> Text {
  found = finding.measurement
  var words: List<Text> = [finding.status.name, found.subject.kind.name]
  words.extend(found.rules.map(rule => rule.limit else rule.district))
  if found.subject.boundary is some(number) { words.push("#{number}") }
  if found.subject.street is some(street) { words.push(street) }
  if found.subject.district is some(district) { words.push("in {district}") }
  if found.subject.use is some(use) { words.push(use) }
  if found.subject.is_on_fringe { words.push("off the lot") }
  words.push("by {found.subject.kind.unit.number(found.excess())}")
  words.extend(found.levels.map(level => level_name(level)))
  words.join(" ")
}

// A line for each excess.
pub fn excesses(plot: Site, plan: Plan, tables: Str = town) -> Text {
  assess(plot, plan, tables).findings
    .filter(finding => finding.status is not :within)
    .map(finding => brief(finding))
    .join("; ")
}

// What each finding of one kind measures, with what was drawn and the allowances that changed it.
pub fn measures(kind: Kind, plot: Site, plan: Plan, tables: Str = lenient) -> Text {
  assessment = assess(plot, plan, tables)
  assessment.findings
    .map(finding => finding.measurement)
    .filter(found => found.subject.kind == kind)
    .map(found => {
      measured = kind.unit.number(found.measured)
      excuse = found.excuse else return measured
      ids = excuse.allowances.map(at => assessment.lot.rules.tables.allowances[at].id)
      "{measured} (drawn {kind.unit.number(excuse.drawn)}, {ids.join(" and ")})"
    })
    .join(", ")
}

// The measure and the limit of each finding for floor area or coverage. The whole lot's come first,
// and then the districts' in the table's order.
pub fn areas(kind: Kind, plot: Site, plan: Plan, tables: Str = sample) -> Text {
  assess(plot, plan, tables).findings
    .map(finding => finding.measurement)
    .filter(found => found.subject.kind == kind)
    .map(found => "{kind.unit.number(found.measured)} of {kind.unit.number(found.limit)}")
    .join(", ")
}

// A lot that's 10 m by 20 m in 住三, and a house for it that has a balcony on 2F.
pub const narrow_site = sample_site(all_r3, box(0, 0, 10, 20))

pub fn with_balcony(
  body: Space,
  x: Coordinate,
  y: Coordinate,
  width: Length,
  depth: Length,
) -> Plan {
  Plan { floors: floors(1, [body]) + floors(1, [body, space("balcony", x, y, width, depth)]) }
}

// Some storeys of homes for the sample's lot, and a top floor that has only stairs.
pub fn with_stair_head(storeys: Size, height: Length, depth: Length = 5) -> Plan {
  Plan {
    floors: floors(storeys, [space("home", 2, 4, 16, 12)])
      + [Floor { height, spaces: [space("stairs", 2, 4, 5, depth)] }],
  }
}

// A lot that's 5 m by 20 m in 商二, and a shophouse that's built out to the street over its arcade.
pub const shop_site = sample_site(all_c2, box(0, 0, 5, 20))

pub fn shophouse(height: Length = 3.6, depth: Length = 3.64) -> Plan {
  street_floor = [space("arcade", 0, 0, 5, depth), space("shop", 0, depth, 5, 15.64 - depth)]
  Plan {
    floors: [Floor { height, spaces: street_floor }]
      + floors(3, [space("home", 0, 0, 5, 15.64)])
      + [Floor { height: 6, spaces: [space("stairs", 0, 10, 3, 4)] }],
  }
}
