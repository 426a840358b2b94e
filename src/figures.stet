// Measures a whole building on a lot, with no regard to what stood there before.
import ./allowance_claims { are_pieces_of, are_takings, keeps_allowances }
import ./bonuses { Offer }
import ./building { Building, Part, footprint }
import ./coverage { Taking }
import ./findings { Measurement }
import ./fitting
import ./input { Invalid }
import ./ledger { Line }
import ./lot { Lot }
import ./placement { Readings }
import ./quotas
import ./ratio_claims { has_quotas }
import ./rules { Kind }
import ./totals { Coverage, FloorArea }
import ./units { Amount }
import ./zoning_claims { has_its_limit, has_its_total, has_totals, is_ledger_of, is_of }

pub data Figures {
  building: read Building,
  pieces: List<Part>,  // Its floor, marked with the allowances that it fits.
  offers: List<Offer>,
  base: Amount,  // The floor area limit before any bonus.
  ledger: List<Line>,
  takings: List<Taking>,
  all: List<Measurement>,
  to_judge: List<Measurement>,  // Those of `all` that don't just repeat another.
}

// `covered` is the building's footprint.
pub spec fn Figures.are_sound(self, measured: [Measurement], lot: Lot, covered: Int) -> Bool {
  every found in measured {
    has_its_limit(found, lot, @offers)
      and has_its_total(found, @ledger, covered)
      and keeps_allowances(found, lot, @takings)
  }
}

// Whether it measures all of its pieces, with none marked as kept.
pub spec fn Figures.is_whole(self, lot: Lot) -> Bool {
  @base == ratio_claims.pooled(lot, :floor_area, false)
    and are_takings(@takings, lot, @pieces)
    and @to_judge.all(found => found.scope is :whole)
    and every kind: Kind {
      kind is :floor_area | :coverage
        or is_of(
          @to_judge.filter(found => found.subject.kind == kind),
          :whole,
          lot,
          @offers,
          kind,
          @pieces,
        )
    }
}

pub fn Figures.new(lot: Lot, building: Building) -> Figures fails Invalid {
  claim if succeeds { result.building == building and result.is_whole(lot) }
  claim if succeeds {
    are_pieces_of(result.pieces, lot.rules.tables.allowances, building.parts)
  }

  claim if succeeds {
    bonuses.are_offers(result.offers, lot.rules.tables.bonuses, building)
  }

  // The floor's placement is in `all` in full, and in `to_judge` without its repeats.
  claim if succeeds {
    any areas: List<Measurement> {
      readings = placement.measure(lot, result.offers, result.pieces)
      result.to_judge == areas + readings.to_judge
        and result.all == areas + readings.on_lot + readings.on_fringe
    }
  }

  claim if succeeds { is_ledger_of(result.ledger, lot, building.parts) }
  claim if succeeds {
    has_totals(result.to_judge) and has_quotas(result.to_judge, lot)
  }

  claim if succeeds {
    result.are_sound(result.to_judge, lot, footprint(building.parts))
  }

  offers = bonuses.offers(lot.rules.tables.bonuses, lot, building)
  pieces = fitting.pieces(lot.rules.tables.allowances, building.parts)
  FloorArea { base, ledger: lines, total: counted } = FloorArea(lot, offers, building)
  Coverage { takings, total: covered } = Coverage(lot, offers, building, pieces)
  areas = [counted, covered] + quotas.measure(lot, offers, lines, takings)
  Readings { on_lot, on_fringe, to_judge } = placement.measure(lot, offers, pieces)
  Figures {
    building,
    pieces,
    offers,
    base,
    ledger: lines,
    takings,
    all: areas + on_lot + on_fringe,
    to_judge: areas + to_judge,
  }
}
