import json
import ./building { Plan, PublicSpace }
import ./fixtures {
  all_c2, all_r3, assess, edited, floors, lenient, rooftop, sample, sample_with, shop_site,
  shophouse, space, with_stair_head,
}
import ./model { Unmet }
import ./report
import ./report_json
import ./rules { Kind }
import ./sites { box, sample_site, with_overlay }
import ./units { Unit }
import ./worlds { World }
import ./zoning { Assessment }

const house = Plan { floors: floors(1, [space("home", 2, 4, 10, 10)]) }
const far_off = box(0, 100, 20, 200)

// The sentences in the JSON report, or none if it has no such list.
fn listed(assessment: Assessment) -> List<Text>? {
  json.decode<Page>(report_json.text(assessment)).warnings
}

data Page { warnings: List<Text>? }

Page is json.Json

test "an overlay that misses the lot is warned of, just after the verdict" {
  assessment = assess(with_overlay(sample_site(all_r3), "airport", far_off), house, sample)
  warning = `The overlay "airport" is drawn outside the lot, so its rules weren't applied.`
  expect report.text(assessment)
    .starts_with("Verdict: allowed\n\nWarnings\n  {warning}\n\nLimits that are met\n")
  expect listed(assessment) == [warning]
}

test "a bonus that an overlay cuts short is warned of, with both amounts" {
  tables = edited(sample, `"kind": "height", "value": 24`, `"kind": "floor_area", "value": 365`)
  plot = with_overlay(sample_site(all_c2), "airport")
  plaza = PublicSpace { bonus: "plaza", x: 0, y: 0, width: 20, depth: 3 }
  assessment = assess(plot, Plan { ..house, public_spaces: [plaza] }, tables)
  expect assessment.verdict == :allowed
    and assessment.findings[0].measurement.limit == 2_190_000_000
  expect listed(assessment) == ["Bonuses earned 90 m² and raised the floor area limit by 30 m²."]
}

test "a district that's drawn in two places gets one warning if both miss the lot, and else none" {
  plot = with_overlay(sample_site(all_r3), "airport", far_off)
  expect assess(with_overlay(plot, "airport", far_off), house, sample).warnings.size == 1
  expect assess(with_overlay(plot, "airport", box(0, 29, 20, 200)), house, sample).warnings == []
}

test "with nothing to warn of, the text has no such section, and the JSON has an empty list" {
  assessment = assess(sample_site(all_r3), house, sample)
  expect not report.text(assessment).contains("Warnings")
  expect listed(assessment) == []
}

test "an arcade that's too low is warned of, if its allowance has a row on the lot" {
  expect assess(shop_site, shophouse(), lenient).warnings == []
  expect listed(assess(shop_site, shophouse(height: 3.3), lenient)) == [
    `The allowance "walkway" wasn't applied, since 1F is 3.3 m high, and its arcade needs 3.33 m.`,
  ]
  expect assess(sample_site(all_r3), shophouse(height: 3.3), lenient).warnings == []
  expect assess(shop_site, house, lenient).warnings == []
}

test "a stair head that's too large, too high or both gets one warning, if a height row is named" {
  (plan, reason) = each(
    (with_stair_head(5, 6, depth: 5.001), "covers 25.005 m², where 25 m² is allowed"),
    (with_stair_head(5, 6.001), "rises 6.001 m, where 6 m is allowed"),
    (
      with_stair_head(5, 7, depth: 6),
      "rises 7 m, where 6 m is allowed, and covers 30 m², where 25 m² is allowed",
    ),
  )
  expect listed(assess(sample_site(all_r3), plan, lenient)) == [
    "The allowance \"rooftop\" wasn't applied to height, since the floor above the roof {reason}.",
  ]
  elsewhere = sample_with([edited(rooftop, "R3-height", "R3-coverage")])
  expect assess(sample_site(all_r3), plan, elsewhere).warnings == []
}

fn reason_for(unmet: Unmet) -> Text {
  match unmet {
    :low(height, least) => ", since 1F is {Unit.length.show(height)} high, and its arcade needs {Unit.length.show(least)}"
    :rooftop(rise, area) => {
      reasons = [
        rise.map(((own, most)) => "rises {Unit.length.show(own)}, where {Unit.length.show(most)}"),
        area.map(((own, most)) => "covers {Unit.area.show(own)}, where {Unit.area.show(most)}"),
      ].filter_map(reason => "{try reason} is allowed")
      " to height, since the floor above the roof {reasons.join(", and ")}"
    }
  }
}

// Returns the warnings, on which both reports and the model agree.
fn compare_with_model(seed: i128) -> List<Text> {
  world = World(seed)
  assessment = world.assess() catch _ { return [] }
  var expected = model.missed(world).map(name => {
    kind = if name == "A" or name == "B" { "zone" } else { "overlay" }
    "The {kind} \"{name}\" is drawn outside the lot, so its rules weren't applied."
  })

  for (kind, limit) in [(Kind.floor_area, "floor area"), (Kind.coverage, "coverage")] {
    (earned, raised) = model.bonus_effect(world, kind) else panic("all land has a ratio")
    if raised == earned { continue }
    expected.push(
      "Bonuses earned {Unit.area.show(earned)} and raised the {limit} limit by {Unit.area.show(raised)}."
    )
  }

  for (id, unmet) in model.unmet_allowances(world) {
    expected.push("The allowance \"{id}\" wasn't applied{reason_for(unmet)}.")
  }

  area = model.fringe_area(world)
  if area > 0 {
    expected.push(
      "{Unit.area.show(area)} of floor is outside the lot, but within the tolerance of 0.1 m."
    )
  }

  expect (seed, listed(assessment)) == (seed, some(expected))
  page = report.text(assessment)
  expect expected.all(warning => page.contains("\n  {warning}\n"))
  expected
}

test "there's one warning for each missed district, lost bonus, unmet allowance and tolerance used" {
  set_time_limit(120s)
  all = List.filled_by(400, seed => compare_with_model(seed)).flatten()
  for words in [
    "The zone", "The overlay", "floor area limit", "coverage limit", "arcade", "roof rises",
    "roof covers", "and covers", "tolerance",
  ] {
    expect all.any(warning => warning.contains(words))
  }
}
