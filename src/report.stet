// An assessment as a page for a resident to read.
import printf
import unicode
import ./bonuses { Offer }
import ./boundaries { Boundary }
import ./building { level_name }
import ./findings { Citation, Finding, Measurement }
import ./geometry { Point }
import ./ledger
import ./rules { Rules }
import ./units { Unit }
import ./zoning { Assessment }

fn title(measurement: Measurement) -> Text {
  subject = measurement.subject
  var words: Text = subject.kind.title
  if subject.boundary is some(number) { words += " from boundary {number}" }
  if subject.street is some(street) { words += " from the line of {street}" }
  if subject.district is some(district) { words += " in {district}" }
  if subject.use is some(use) { words += " as {use}" }
  if subject.is_on_fringe { words += ", outside the lot" }
  match measurement.scope {
    :whole => words
    :kept => "{words} (older floor)"
    :new => "{words} (new floor)"
  }
}

fn cited(rule: Citation) -> Text {
  if rule.limit is some(id) { "{rule.cite} ({id})" } else { "{rule.cite} ({rule.district})" }
}

fn cited_allowance(rules: Rules, at: Size) -> Text {
  allowance = rules.tables.allowances[at]
  "{allowance.cite} ({allowance.id})"
}

fn limit_of(measurement: Measurement) -> Text {
  kind = measurement.subject.kind
  "{if kind.is_minimum { "minimum" } else { "maximum" }} {kind.unit.show(measurement.limit)}"
}

// Such as "B1, 2F to 7F". The levels are in rising order.
fn level_runs(levels: [Int]) -> Text {
  var runs = List<(Int, Int)>()
  for level in levels {
    if edit runs.last() is some(run) and run.1 + 1 == level {
      run.1 = level
    } else {
      runs.push((level, level))
    }
  }

  runs
    .map(((low, high)) => if low == high {
      level_name(low)
    } else {
      "{level_name(low)} to {level_name(high)}"
    })
    .join(", ")
}

fn explained(rules: Rules, finding: Finding) -> List<Text> {
  found = finding.measurement
  kind = found.subject.kind
  side = if kind.is_minimum { "short" } else { "over" }
  var lines: List<Text> = [
    "{title(found)}: {finding.status.text}",
    "  {kind.unit.show(found.excess())} {side}: measured {kind.unit.show(found.measured)}, {limit_of(found)}",
  ]
  if found.excuse is some(excuse) {
    lines.push("  As drawn: {kind.unit.show(excuse.drawn)}")
    for at in excuse.allowances { lines.push("  Allowance: {cited_allowance(rules, at)}") }
  }

  if found.leeway is :up_to(most) {
    lines.push("  With special permission: {kind.unit.show(most)}")
  }

  if finding.before is some(earlier) and earlier.excess() > 0 and finding.status is not :protected {
    lines.push(
      "  The older building is {kind.unit.show(earlier.excess())} {side}, which gives no right to this"
    )
  }

  if not found.levels.is_empty() { lines.push("  Floors: {level_runs(found.levels)}") }
  for rule in found.rules { lines.push("  Rule: {cited(rule)}") }
  if kind is :lot_line { lines.push("  Rule: a building has to stay on its own lot") }
  lines
}

fn section(heading: Str, lines: [Text]) -> Text {
  if lines.is_empty() { return "" }
  "\n{heading}\n" + lines.map(line => "  {printf.replace_control_chars(line)}\n").join("")
}

fn aligned(rows: [List<Text>], alignments: [unicode.Align] = []) -> List<Text> {
  unicode.format_table(rows, alignments).lines().map(line => "{line.trim_end()}")
}

// Such as "drawn 1.5 m, allowance §70 (overhang)", or nothing if the measure is as drawn.
fn as_drawn(rules: Rules, found: Measurement) -> Text {
  excuse = found.excuse else return ""
  allowances = excuse.allowances.map(at => ", allowance {cited_allowance(rules, at)}")
  "drawn {found.subject.kind.unit.show(excuse.drawn)}{allowances.join("")}"
}

fn met_limits(rules: Rules, all: [Finding]) -> List<Text> {
  met = all.filter(
    finding => finding.status is :within and finding.measurement.subject.kind is not :lot_line
  )
  aligned(met.map(finding => {
    found = finding.measurement
    [
      title(found),
      found.subject.kind.unit.show(found.measured),
      limit_of(found),
      found.rules.map(rule => cited(rule)).join("; "),
      as_drawn(rules, found),
    ]
  }))
}

fn floor_area(rules: Rules, lines: [ledger.Line]) -> List<Text> {
  var rows: List<List<Text>> = [["Floor", "Use", "Counted", "Exempt"]]
  for line in lines {
    exemption = line.exemption.map(at => rules.tables.exemptions[at])
    rows.push([
      level_name(line.part.level),
      line.part.use,
      Unit.area.number(line.counted),
      Unit.area.number(line.exempt),
      exemption.map(rule => "{rule.cite} ({rule.id})") else "",
    ])
  }

  rows.push([
    "Total",
    "",
    Unit.area.number(ledger.counted(lines)),
    Unit.area.number(ledger.exempt(lines)),
  ])
  aligned(rows, [:left, :left, :right, :right])
}

fn public_space(offer: Offer, all: [Finding]) -> Text {
  bonus = offer.bonus
  earnings = Set.of(all.flat_map(finding => {
    found = finding.measurement
    found.grants
      .filter(grant => grant.bonus.id == bonus.id)
      .map(grant => found.subject.kind.unit.show(grant.amount))
  })).keys()

  outcome = if earnings.is_empty() {
    "{bonus.relaxes} doesn't apply to this building"
  } else {
    "it relaxes {bonus.relaxes} by {earnings.join(" or ")}"
  }

  "{bonus.id}: {Unit.area.show(offer.area)} is open, and {outcome}. {bonus.cite}"
}

fn place(point: Point) -> Text {
  "({Unit.length.number(point.x)}, {Unit.length.number(point.y)})"
}

fn boundary_row(boundary: Boundary) -> List<Text> {
  [
    "{boundary.number}",
    boundary.role.label(),
    "{place(boundary.segment.from)} to {place(boundary.segment.to)}",
    if boundary.role is :front(street) {
      "{street.name}, {Unit.length.show(street.width)} wide"
    } else {
      ""
    },
  ]
}

pub fn text(assessment: Assessment) -> Text {
  lot = assessment.lot
  excesses = assessment.findings.filter(finding => finding.status is not :within)
  lands: List<List<Text>> =
    lot.lands.map(land => [land.districts.join(" + "), Unit.area.show(land.area.floor())])
  "Verdict: {assessment.verdict.text}\n"
    + section("Warnings", assessment.warnings)
    + section("Excesses", excesses.flat_map(finding => explained(lot.rules, finding)))
    + section("Limits that are met", met_limits(lot.rules, assessment.findings))
    + section(
      "Public space",
      assessment.offers.map(offer => public_space(offer, assessment.findings)),
    )
    + section("Floor area in m²", floor_area(lot.rules, assessment.ledger))
    + section("Land, {Unit.area.show(lot.area().floor())} in all", aligned(lands))
    + section("Boundaries", aligned(lot.boundaries.map(boundary => boundary_row(boundary))))
}

expect level_runs([-2, -1, 1, 2, 3, 5]) == "B2 to B1, 1F to 3F, 5F"
