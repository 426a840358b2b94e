// A building's floor area and its coverage, each on the whole lot and against the lot's limit.
import ./allowance_claims { are_takings }
import ./bonuses { Offer }
import ./building { Building, Part, footprint }
import ./coverage { Taking }
import ./findings { Measurement }
import ./fraction { Fraction }
import ./input { Invalid }
import ./ledger { Line }
import ./lot { Lot }
import ./ratio_claims
import ./ratios
import ./units { Amount }
import ./zoning_claims { is_ledger_of }

// `base` is the floor area limit before any bonus.
pub data FloorArea { base: Amount, ledger: List<Line>, total: Measurement }

pub fn FloorArea.new(lot: Lot, offers: [Offer], building: Building) -> FloorArea fails Invalid {
  claim if succeeds { result.base == ratio_claims.pooled(lot, :floor_area, false) }
  claim if succeeds { is_ledger_of(result.ledger, lot, building.parts) }

  // No offers are passed, or a floor area bonus would raise the exemptions' caps too.
  base = ratios.entitlement(lot, [], :floor_area).limit
  prove ratio_claims.earned(lot, [], :floor_area) == 0
  prove base == ratio_claims.pooled(lot, :floor_area, false)
  lines = ledger.tally(lot.rules.tables.exemptions, building.parts, base)
  total = ratios.entitlement(lot, offers, :floor_area).against(ledger.counted(lines))
  FloorArea { base, ledger: lines, total }
}

pub data Coverage { takings: List<Taking>, total: Measurement }

// `pieces` is the building's floor, from `fitting.pieces`.
pub fn Coverage.new(lot: Lot, offers: [Offer], building: Building, pieces: [Part]) -> Coverage
    fails Invalid {
  claim if succeeds { are_takings(result.takings, lot, pieces) }

  takings = coverage.takings(lot, pieces)
  covered = footprint(building.parts)
  drawn = ratios.entitlement(lot, offers, :coverage).against(covered)
  Coverage { total: coverage.excuse(drawn, Fraction(covered), takings), takings }
}
