// The brief's rules, as `zoning.check` claims them of its findings. None of this is built.
import ./bonuses { Offer }
import ./building { Part }
import ./findings { Measurement }
import ./ledger { Line }
import ./lot { Lot }
import ./ordinance
import ./pooling

// Each part has a line, and each exemption takes off its floor up to its cap. No bonus raises a
// cap.
pub spec fn is_ledger_of(lines: [Line], lot: Lot, parts: [Part]) -> Bool {
  exemptions = lot.rules.tables.exemptions
  lines.map(line => line.part) == parts
    and every line in lines { ledger.is_balanced(exemptions, line) }
    and ledger.keeps_caps(exemptions, parts, pooling.pooled(lot, :floor_area, false), lines)
}

// Whether the limit and the ceiling for a permission are the table's, with the offers' bonuses.
pub spec fn has_its_limit(found: Measurement, lot: Lot, offers: [Offer]) -> Bool {
  kind = found.subject.kind
  if kind is not :floor_area | :coverage { return ordinance.is_by_table(found, lot, offers) }
  pooling.sets(lot, offers, kind, found.limit, found.leeway)
    and found.grants.sum(grant => grant.amount) == pooling.earned(lot, offers, kind)
}

// Floor area is the ledger's counted total, and coverage is the footprint.
pub spec fn has_its_total(found: Measurement, lines: [Line], covered: Int) -> Bool {
  match found.subject.kind {
    :floor_area => found.measured == lines.sum(line => line.counted)
    :coverage => found.measured == covered
    else => true
  }
}

pub spec fn has_totals(all: [Measurement]) -> Bool {
  all.any(found => found.subject.kind is :floor_area)
    and all.any(found => found.subject.kind is :coverage)
    and all.any(found => found.subject.kind is :lot_line)
}
