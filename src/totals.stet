// A building's floor area and its coverage, each on the whole lot and against the lot's limit.
import ./allowance_claims { are_takings, keeps_caps }
import ./bonuses { Offer }
import ./building { Building, Part, footprint }
import ./coverage { Taking }
import ./findings { Measurement, Subject }
import ./fraction { Fraction }
import ./input { Invalid }
import ./ledger { Line }
import ./lot { Lot }
import ./ratio_claims
import ./ratios
import ./rules { Kind }
import ./units { Amount }
import ./zoning_claims { has_its_limit, is_ledger_of }

spec fn is_total_of(found: Measurement, kind: Kind, lot: Lot, offers: [Offer]) -> Bool {
  found.subject == Subject { kind } and found.scope is :whole and has_its_limit(found, lot, offers)
}

// `base` is the floor area limit before any bonus.
pub data FloorArea { base: Amount, ledger: List<Line>, total: Measurement }

pub fn FloorArea.new(lot: Lot, offers: [Offer], building: Building) -> FloorArea fails Invalid {
  claim if succeeds { result.base == ratio_claims.pooled(lot, :floor_area, false) }
  claim if succeeds { is_ledger_of(result.ledger, lot, building.parts) }
  claim if succeeds {
    is_total_of(result.total, :floor_area, lot, offers)
      and result.total.measured == result.ledger.sum(line => line.counted)
      and result.total.excuse is none
  }

  // No offers are passed, or a floor area bonus would raise the exemptions' caps too.
  base = ratios.entitlement(lot, [], :floor_area).limit
  lines = ledger.tally(lot.rules.tables.exemptions, building.parts, base)
  total = ratios.entitlement(lot, offers, :floor_area).against(ledger.counted(lines))
  FloorArea { base, ledger: lines, total }
}

pub data Coverage { takings: List<Taking>, total: Measurement }

// `pieces` is the building's floor, from `fitting.pieces`.
pub fn Coverage.new(lot: Lot, offers: [Offer], building: Building, pieces: [Part]) -> Coverage
    fails Invalid {
  claim if succeeds { are_takings(result.takings, lot, pieces) }
  claim if succeeds {
    is_total_of(result.total, :coverage, lot, offers)
      and result.total.drawn() == footprint(building.parts)
      and keeps_caps(result.total, result.takings)
  }

  takings = coverage.takings(lot, pieces)
  covered = footprint(building.parts)
  drawn = ratios.entitlement(lot, offers, :coverage).against(covered)
  Coverage { total: coverage.excuse(drawn, Fraction(covered), takings), takings }
}
