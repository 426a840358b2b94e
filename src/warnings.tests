import json
import ./building { Plan, PublicSpace }
import ./fixtures { all_r3, assess, floors, sample, sample_site, space }
import ./model
import ./report
import ./report_json
import ./rules { Kind }
import ./units { Unit }
import ./worlds { World }
import ./zoning { Assessment }

const house = Plan { floors: floors(1, [space("home", 2, 4, 10, 10)]) }
const far_off = `"outline": [[0, 100], [20, 100], [20, 200], [0, 200]]`

// The sentences in the JSON report, or none if it has no such list.
fn listed(assessment: Assessment) -> List<Text>? {
  json.decode<Page>(report_json.text(assessment)).warnings
}

data Page { warnings: List<Text>? }

Page is json.Json

test "an overlay that misses the lot is warned of, just after the verdict" {
  assessment = assess(
    sample_site(all_r3 + `, "overlays": [{"name": "airport", ` + far_off + "}]"),
    house,
    sample,
  )
  warning = `The overlay "airport" is drawn outside the lot, so its rules weren't applied.`
  expect report.text(assessment)
    .starts_with("Verdict: allowed\n\nWarnings\n  {warning}\n\nLimits that are met\n")
  expect listed(assessment) == [warning]
}

test "a bonus that an overlay cuts short is warned of, with both amounts" {
  tables = sample.replace(`"kind": "height", "value": 24`, `"kind": "floor_area", "value": 365`)
  plot = sample_site(`"zones": [{"name": "商二"}], "overlays": [{"name": "airport"}]`)
  plaza = PublicSpace { bonus: "plaza", x: 0, y: 0, width: 20, depth: 3 }
  assessment = assess(plot, Plan { ..house, public_spaces: [plaza] }, tables)
  expect assessment.verdict == :allowed
    and assessment.findings[0].measurement.limit == 2_190_000_000
  expect listed(assessment) == ["Bonuses earned 90 m² and raised the floor area limit by 30 m²."]
}

test "a district that's drawn in two places gets one warning if both miss the lot, and else none" {
  airport = `{"name": "airport", ` + far_off + "}"
  twice = all_r3 + `, "overlays": [` + "{airport}, {airport}]"
  expect assess(sample_site(twice), house, sample).warnings.size == 1
  once = all_r3 + `, "overlays": [` + "{airport}, {airport.replace("100", "29")}]"
  expect assess(sample_site(once), house, sample).warnings == []
}

test "with nothing to warn of, the text has no such section, and the JSON has an empty list" {
  assessment = assess(sample_site(all_r3), house, sample)
  expect not report.text(assessment).contains("Warnings")
  expect listed(assessment) == []
}

// Returns the warnings, on which both reports and the model agree.
fn compare_with_model(seed: i128) -> List<Text> {
  world = World(seed)
  assessment = world.assess() catch _ { return [] }
  var expected = model.missed(world).map(name => {
    kind = if name == "A" or name == "B" { "zone" } else { "overlay" }
    "The {kind} \"{name}\" is drawn outside the lot, so its rules weren't applied."
  })

  for (kind, limit) in [(Kind.floor_area, "floor area"), (Kind.coverage, "coverage")] {
    (earned, raised) = model.bonus_effect(world, kind) else panic("all land has a ratio")
    if raised == earned { continue }
    expected.push(
      "Bonuses earned {Unit.area.show(earned)} and raised the {limit} limit by {Unit.area.show(raised)}."
    )
  }

  expect (seed, listed(assessment)) == (seed, some(expected))
  page = report.text(assessment)
  expect expected.all(warning => page.contains("\n  {warning}\n"))
  expected
}

test "there's one warning for each district that misses the lot, and each bonus that's cut short" {
  set_time_limit(120s)
  all = List.filled_by(400, seed => compare_with_model(seed)).flatten()
  for words in ["The zone", "The overlay", "floor area limit", "coverage limit"] {
    expect all.any(warning => warning.contains(words))
  }
}
