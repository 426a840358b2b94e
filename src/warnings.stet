// Sentences about rules that did less than a reader would think. They change no verdict.
import ./bonuses
import ./findings { Finding, Measurement }
import ./input { Invalid }
import ./lot { Lot }
import ./ratios
import ./units { Unit }

fn missed(lot: Lot, name: Str) -> Text {
  kind = if lot.rules.tables.zones.any(zone => zone.name == name) { "zone" } else { "overlay" }
  "The {kind} \"{name}\" is drawn outside the lot, so its rules weren't applied."
}

// In the whole lot's limit, a bonus is lost wherever another row is stricter than the one it names.
fn lost_bonus(lot: Lot, found: Measurement) -> Text? fails Invalid {
  kind = found.subject.kind
  if kind is not :floor_area | :coverage or found.subject.district is not none { return none }
  earned = bonuses.total(found.grants)
  raised = found.limit - ratios.entitlement(lot, [], kind).limit
  if raised == earned { return none }
  limit = if kind is :floor_area { "floor area" } else { "coverage" }
  "Bonuses earned {Unit.area.show(earned)} and raised the {limit} limit by {Unit.area.show(raised)}."
}

pub fn about(lot: Lot, findings: [Finding]) -> List<Text> fails Invalid {
  lot.missed.map(name => missed(lot, name))
    + findings.filter_map(finding => lost_bonus(lot, finding.measurement))
}
