// Sentences about rules that did less than a reader would think. They change no verdict.
import ./bonuses
import ./building { Part }
import ./findings { Finding, Measurement }
import ./fitting
import ./fraction
import ./input { Invalid }
import ./lot { Lot }
import ./ratios
import ./rules { Allowance }
import ./units { Unit }

fn missed(lot: Lot, name: Str) -> Text {
  kind = if lot.rules.tables.zones.any(zone => zone.name == name) { "zone" } else { "overlay" }
  "The {kind} \"{name}\" is drawn outside the lot, so its rules weren't applied."
}

// In the whole lot's limit, a bonus is lost wherever another row is stricter than the one it names,
// or it would take coverage past 100%.
fn lost_bonus(lot: Lot, found: Measurement) -> Text? fails Invalid {
  kind = found.subject.kind
  if not found.subject.is_total() { return none }
  earned = bonuses.total(found.grants)
  raised = found.limit - ratios.entitlement(lot, [], kind).limit
  if raised == earned { return none }
  limit = if kind is :floor_area { "floor area" } else { "coverage" }
  "Bonuses earned {Unit.area.show(earned)} and raised the {limit} limit by {Unit.area.show(raised)}."
}

fn low_arcade(allowance: Allowance, pieces: [Part]) -> Text? {
  least = (try allowance.arcade_height).units
  height = try fitting.arcade(allowance, pieces).map(piece => piece.top - piece.base).first()
  if height >= least { return none }
  "The allowance \"{allowance.id}\" wasn't applied, since 1F is {Unit.length.show(height)} high, "
    + "and its arcade needs {Unit.length.show(least)}."
}

fn oversized_rooftop(allowance: Allowance, at: Size, pieces: [Part]) -> Text? {
  found = try fitting.rooftop(allowance, at, pieces)
  var reasons = List<Text>()
  if found.is_too_high() {
    reasons.push(
      "rises {Unit.length.show(found.rise)}, where {Unit.length.show(found.most_rise)} is allowed"
    )
  }

  if found.is_too_large() and found.cap is some(most) {
    reasons.push("covers {Unit.area.show(found.area)}, where {Unit.area.show(most)} is allowed")
  }

  if reasons.is_empty() { return none }
  "The allowance \"{allowance.id}\" wasn't applied to height, since the floor above the roof {reasons.join(", and ")}."
}

fn unmet_allowances(lot: Lot, pieces: [Part]) -> List<Text> {
  var all = List<Text>()
  for at, allowance in lot.rules.tables.allowances {
    rows = lot.rows_in_force().filter(row => allowance.names(row))
    if not rows.is_empty() and low_arcade(allowance, pieces) is some(warning) { all.push(warning) }
    if rows.any(row => row.kind is :height)
        and oversized_rooftop(allowance, at, pieces) is some(warning) {
      all.push(warning)
    }
  }

  all
}

fn floor_on_fringe(lot: Lot, pieces: [Part]) -> List<Text> {
  area = fraction.total(pieces.map(piece => lot.fringe_area_under(piece.rectangle))).ceil()
  if area == 0 { return [] }
  tolerance = Unit.length.show(lot.tolerance)
  ["{Unit.area.show(area)} of floor is outside the lot, but within the tolerance of {tolerance}."]
}

// `pieces` is the proposal's floor, from `fitting.pieces`.
pub fn about(lot: Lot, pieces: [Part], findings: [Finding]) -> List<Text> fails Invalid {
  lot.missed.map(name => missed(lot, name))
    + findings.filter_map(finding => lost_bonus(lot, finding.measurement))
    + unmet_allowances(lot, pieces)
    + floor_on_fringe(lot, pieces)
}
