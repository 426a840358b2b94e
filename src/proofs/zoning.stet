// How the harms that `check` rules out follow from what its steps claim.
part of zoning

proof fn harms_are_ruled_out(found: [Finding], verdict: Verdict, lot: Lot, proposed: Figures) {
  spec measured = found.map(finding => finding.measurement)
  spec offers = proposed.offers
  spec pieces = proposed.pieces

  require bonuses.are_offers(offers, lot.rules.tables.bonuses, proposed.building)
  require allowance_claims.are_takings(proposed.takings, lot, pieces)
  require marks_only_older_floor(measured, lot, offers, pieces)
  require every finding in found {
    has_its_limit(finding.measurement, lot, offers)
      and allowance_claims.keeps_allowances(finding.measurement, lot, proposed.takings)
  }

  require verdict is not :allowed or every finding in found {
    not finding.measurement.is_over() or finding.status is :protected
  }

  claim every finding in found { keeps_bonus_caps(finding.measurement, lot) } by {
    zoning_claims.limit_keeps_caps(finding.measurement, lot, offers, proposed.building)
  }

  claim skips_no_rule(measured, lot, offers, pieces) by {
    zoning_claims.no_rule_is_skipped(measured, lot, offers, pieces)
  }

  claim every finding in found {
    if lot.rules.tables.allowances.is_empty() { finding.measurement.excuse is none }
  } by {
    zoning_claims.nothing_is_excused(finding.measurement, lot, proposed.takings, pieces)
  }

  claim if verdict is :allowed { keeps_off_streets(lot, offers, pieces) } by {
    zoning_claims.streets_are_kept_clear(measured, lot, offers, pieces)
  }

  claim every kind: Kind {
    if verdict is :allowed and kind is not :floor_area | :coverage {
      keeps_rules_on_fringe(lot, offers, kind, pieces)
    }
  } by {
    zoning_claims.rules_are_kept_on_fringe(measured, lot, offers, kind, pieces)
  }

  claim if any piece in pieces { passes_tolerance(lot, piece) } {
    any finding in found { finding.status is :prohibited }
  } by {
    zoning_claims.trespass_is_found(measured, lot, offers, pieces)
    prove every finding in found {
      if finding.measurement.subject.kind is :lot_line
          and finding.measurement.scope is :whole
          and finding.measurement.is_over() {
        finding.status is :prohibited
      }
    }
  }
}
