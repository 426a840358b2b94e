import ./fixtures { edited }

const sample = `
  {"uses": ["home", "shop", "factory"],
   "zones": [{"name": "R",
     "uses": {"cite": "Art. 1", "allowed": ["home"], "with_permission": ["shop"]},
     "limits": [
       {"id": "height", "kind": "height", "value": 6, "per_street_width": 1.5, "cite": "Art. 2"},
       {"id": "widening", "kind": "front_setback", "value": 4, "per_street_width": -0.5,
        "street_from": 2, "street_under": 8, "cite": "Art. 3"},
       {"id": "far", "kind": "floor_area", "value": 225, "with_permission": 250, "cite": "Art. 4"}]}],
   "overlays": [{"name": "school", "uses": {"cite": "Art. 5", "prohibited": ["factory"]}}]}
  `

test "a length follows the street's width, and is rounded to the strict side" {
  [height, widening, _] = Rules.read(sample).limits() else panic("there are three")
  expect height.length(height.value, 8001) == 18_001
  expect widening.length(widening.value, 6001) == 1000
  expect widening.length(widening.value, 9000) == 0
  expect [1999, 2000, 7999, 8000].map(width => widening.fits_street(width))
    == [false, true, true, false]
}

test "a use that isn't listed is prohibited only where there's a list of allowed ones" {
  [zone, overlay] =
    Rules.read(sample).districts().filter_map(district => district.uses) else panic("there are two")
  names = ["home", "shop", "factory"]
  expect names.map(name => zone.verdict(name)) == [:allowed, :needs_special_permission, :prohibited]
  expect names.map(name => overlay.verdict(name)) == [:allowed, :allowed, :prohibited]
}

fn refusal(from: Str, to: Str) -> Text {
  _ = Rules.read(edited(sample, from, to)) catch e { return e.message }
  "accepted"
}

test "mistakes in a table are refused" {
  expect refusal(`["factory"]`, `["factroy"]`)
    == `the use "factroy" isn't among the rule table's uses`
  expect refusal(`["shop"]`, `["home"]`) == `the use "home" is listed twice`
  expect refusal(`"school"`, `"R"`) == `the zone or overlay "R" is listed twice`
  expect refusal(`"far"`, `"height"`) == `the limit "height" is listed twice`
  expect refusal("250", "200") == `the limit "far" is stricter with permission than without`
  expect refusal(`"street_from": 2`, `"street_from": 8`) == `the limit "widening" fits no street`
  expect refusal(`"floor_area"`, `"use"`) == `the limit "far" is of a kind that has no number`
  expect refusal(`"front_setback"`, `"coverage"`)
    == `the limit "widening" is a ratio, so it can't add street widths`
  expect refusal(`"zones": [`, `"zones": [{"name": "C"}, `)
    == `the zone "C" needs a rule for its uses`
}

test "so are a repeated use, a limit on the lot line and a setback that permission tightens" {
  expect refusal(`"shop", "factory"]`, `"shop", "factory", "shop"]`)
    == `the use "shop" is listed twice`
  expect refusal(`"floor_area"`, `"lot_line"`) == `the limit "far" is of a kind that has no number`
  expect refusal(`"value": 4,`, `"value": 4, "with_permission": 4,`) == "accepted"
  expect refusal(`"value": 4,`, `"value": 4, "with_permission": 4.001,`)
    == `the limit "widening" is stricter with permission than without`
}

fn refusal_of(field: Str, items: [Str]) -> Text {
  refusal(`"zones":`, "\"{field}\": [{items.join(", ")}], \"zones\":")
}

test "a bonus that's listed twice is refused, or it could earn its cap twice" {
  plaza = `{"id": "plaza", "relaxes": "far", "rate": 1, "cap": {"percent": 10}, "cite": "Art. 6"}`
  expect refusal_of("bonuses", [plaza]) == "accepted"
  expect refusal_of("bonuses", [plaza, plaza]) == `the bonus "plaza" is listed twice`
}

test "mistakes in an exemption are refused" {
  stall = `{"id": "stall", "uses": ["shop"], "cite": "Art. 7"}`
  expect refusal_of("exemptions", [stall]) == "accepted"
  expect refusal_of("exemptions", [stall, stall]) == `the exemption "stall" is listed twice`
  expect refusal_of("exemptions", [edited(stall, "shop", "shpo")])
    == `the use "shpo" isn't among the rule table's uses`
}

test "mistakes in an allowance are refused" {
  porch = `{"id": "porch", "cite": "Art. 8", "uses": ["shop"], "limits": ["widening", "height"], `
    + `"depth": 1, "height": 2, "cap": {"percent": 10}}`
  expect refusal_of("allowances", [porch]) == "accepted"
  expect refusal_of("allowances", [porch, porch]) == `the allowance "porch" is listed twice`
  (from, to, message) = each(
    ("shop", "shpo", `the use "shpo" isn't among the rule table's uses`),
    ("widening", "wide", `the allowance "porch" names "wide", which is no limit's id`),
    ("widening", "far", `the allowance "porch" names "far", but can't excuse floor area`),
    (`"depth": 1, `, "", `the allowance "porch" names the setback "widening", so it needs a depth`),
    (
      `"height": 2, `,
      "",
      `the allowance "porch" names the height limit "height", so it needs a height`,
    ),
  )
  expect refusal_of("allowances", [edited(porch, from, to)]) == message
}
