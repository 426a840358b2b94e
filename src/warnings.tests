import json
import ./building { Plan, PublicSpace }
import ./fixtures { all_r3, assess, floors, sample, sample_site, space }
import ./report
import ./report_json
import ./zoning { Assessment }

const house = Plan { floors: floors(1, [space("home", 2, 4, 10, 10)]) }
const far_off = `"outline": [[0, 100], [20, 100], [20, 200], [0, 200]]`

// The sentences in the JSON report, or none if it has no such list.
fn listed(assessment: Assessment) -> List<Text>? {
  json.decode<Page>(report_json.text(assessment)).warnings
}

data Page { warnings: List<Text>? }

Page is json.Json

test "an overlay that misses the lot is warned of, just after the verdict" {
  assessment = assess(
    sample_site(all_r3 + `, "overlays": [{"name": "airport", ` + far_off + "}]"),
    house,
    sample,
  )
  warning = `The overlay "airport" is drawn outside the lot, so its rules weren't applied.`
  expect report.text(assessment)
    .starts_with("Verdict: allowed\n\nWarnings\n  {warning}\n\nLimits that are met\n")
  expect listed(assessment) == [warning]
}

test "a bonus that an overlay cuts short is warned of, with both amounts" {
  tables = sample.replace(`"kind": "height", "value": 24`, `"kind": "floor_area", "value": 365`)
  plot = sample_site(`"zones": [{"name": "商二"}], "overlays": [{"name": "airport"}]`)
  plaza = PublicSpace { bonus: "plaza", x: 0, y: 0, width: 20, depth: 3 }
  assessment = assess(plot, Plan { ..house, public_spaces: [plaza] }, tables)
  expect assessment.verdict == :allowed
    and assessment.findings[0].measurement.limit == 2_190_000_000
  expect listed(assessment) == ["Bonuses earned 90 m² and raised the floor area limit by 30 m²."]
}

test "with nothing to warn of, the text has no such section, and the JSON has an empty list" {
  assessment = assess(sample_site(all_r3), house, sample)
  expect not report.text(assessment).contains("Warnings")
  expect listed(assessment) == []
}
