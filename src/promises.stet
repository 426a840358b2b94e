// The brief's rules, as `zoning.check` claims them of its findings. None of this is built.
import ./bonuses { Offer, caps }
import ./boundaries { Boundary }
import ./building { Building, Part }
import ./findings { Measurement }
import ./ledger { Line }
import ./lot { Lot, has_whole_grains }
import ./ordinance
import ./pooling
import ./rules { District, Kind, Limit }

part proofs/promises

// Each part has a line, and each exemption takes off its floor up to its cap. No bonus raises a
// cap.
pub spec fn is_ledger_of(lines: [Line], lot: Lot, parts: [Part]) -> Bool {
  exemptions = lot.rules.tables.exemptions
  lines.map(line => line.part) == parts
    and every line in lines { ledger.is_balanced(exemptions, line) }
    and ledger.keeps_caps(exemptions, parts, pooling.pooled(lot, :floor_area, false), lines)
}

// Whether the limit and the ceiling for a permission are the table's, with the offers' bonuses.
pub spec fn has_its_limit(found: Measurement, lot: Lot, offers: [Offer]) -> Bool {
  kind = found.subject.kind
  if kind is not :floor_area | :coverage { return ordinance.is_by_table(found, lot, offers) }
  pooling.sets(lot, offers, kind, found.limit, found.leeway)
    and found.grants.sum(grant => grant.amount) == pooling.earned(lot, offers, kind)
}

spec fn area_caps(lot: Lot, district: District, kind: Kind) -> Int {
  pooling.rows_for(lot, district, kind)
    .sum(row => caps(lot.rules.tables.bonuses, row, pooling.base_of(lot, district, row)))
}

spec fn is_near_row(found: Measurement, lot: Lot, row: Limit, boundary: Boundary?) -> Bool {
  base = row.millimeters(row.value, ordinance.street_for(lot, boundary))
  most = caps(lot.rules.tables.bonuses, row, base)
  found.subject.source == row.id
    and found.subject.boundary == boundary?.number
    and base - most <= found.limit <= base + most
}

// Whatever public space is offered, a limit is no further from the table's than the caps of the
// bonuses that name it.
pub spec fn keeps_bonus_caps(found: Measurement, lot: Lot) -> Bool {
  kind = found.subject.kind
  match kind {
    :floor_area | :coverage => found.limit
      <= pooling.pooled(lot, kind, false)
        + lot.districts.sum(district => area_caps(lot, district, kind))
    :use | :lot_line => found.limit == 0
    else => any district in lot.districts {
      any row in district.limits {
        is_near_row(found, lot, row, none)
          or any boundary in lot.boundaries { is_near_row(found, lot, row, boundary) }
      }
    }
  }
}

// Floor area is the ledger's counted total, and coverage is the footprint.
pub spec fn has_its_total(found: Measurement, lines: [Line], covered: Int) -> Bool {
  match found.subject.kind {
    :floor_area => found.measured == lines.sum(line => line.counted)
    :coverage => found.measured == covered
    else => true
  }
}

pub spec fn has_totals(all: [Measurement]) -> Bool {
  all.any(found => found.subject.kind is :floor_area)
    and all.any(found => found.subject.kind is :coverage)
    and all.any(found => found.subject.kind is :lot_line)
}
