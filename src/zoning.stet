// The library's front door. Read a `Rules`, a `Lot` and a `Building`, and then call `check`.
import ./allowance_claims
import ./bonuses { Offer }
import ./building { Building, Part, footprint, total_area }
import ./coverage { Taking }
import ./figures { Figures }
import ./findings { Finding, Measurement }
import ./input { Invalid }
import ./ledger { Line }
import ./lot { Lot }
import ./overlays { heeds_overlays }
import ./placement_claims { passes_tolerance }
import ./ratio_claims
import ./rules { Kind, Rules, Verdict }
import ./warnings
import ./weighing { has_its_before }
import ./zoning_claims {
  has_its_limit, has_its_total, has_totals, is_ledger_of, keeps_bonus_caps, keeps_off_streets,
  keeps_rules_on_fringe, marks_only_older_floor, skips_no_rule,
}

part proofs/zoning

// There's a finding for every limit that was measured, whether or not it's met.
pub type Assessment {
  pub readonly lot: Lot,  // The one that was checked, which has the rule table too.
  pub readonly verdict: Verdict,
  pub readonly warnings: List<Text>,
  pub readonly findings: List<Finding>,
  pub readonly ledger: List<Line>,
  pub readonly offers: List<Offer>,
  // The proposal's floor, marked with the allowances that it fits.
  pub readonly pieces: List<Part>,
  pub readonly takings: List<Taking>,
}

spec fn Assessment.measurements(self) -> [Measurement] {
  @findings.map(finding => finding.measurement)
}

// Its claims are grouped by rule, in the order of README.md's account of what's proved.
pub fn check(rules: Rules, lot: Lot, proposal: Building) -> Assessment fails Invalid {
  // THE VERDICT. It's allowed just if every excess is protected.
  claim if succeeds {
    (result.verdict is :allowed) == every finding in result.findings {
      not finding.measurement.is_over() or finding.status is :protected
    }
  }

  // An excess that no permission covers makes the whole answer "prohibited".
  claim if succeeds {
    (result.verdict is :prohibited)
      == any finding in result.findings { finding.status is :prohibited }
  }

  // FLOOR IS COUNTED OR EXEMPTED ONCE. The ledger accounts for all of the proposal's floor.
  claim if succeeds {
    result.ledger.map(line => line.part) == proposal.parts
      and result.ledger.sum(line => line.counted) + result.ledger.sum(line => line.exempt)
        == total_area(proposal.parts)
  }

  // No exemption passes its cap.
  claim if succeeds { is_ledger_of(result.ledger, lot, proposal.parts) }

  // The ledger's counted total is what's judged, and so is the footprint.
  claim if succeeds {
    every finding in result.findings {
      has_its_total(finding.measurement, result.ledger, footprint(proposal.parts))
    }
  }

  // PROTECTION IS NEVER NEW OR LARGER. Floor that's marked as kept, which is all that can be
  // protected, was the older building's. The claims on `Finding` have the rest.
  claim if succeeds {
    marks_only_older_floor(result.measurements(), lot, result.offers, result.pieces)
  }

  // What a finding is weighed against is a measurement of the older building.
  claim if succeeds {
    every finding in result.findings { has_its_before(finding, lot) }
  }

  // The whole lot's floor area or coverage isn't protected if it would be unprotected with no
  // overlays, and nothing else is forfeit.
  claim if succeeds {
    every finding in result.findings { heeds_overlays(finding, lot, proposal, result.pieces) }
  }

  // A BONUS KEEPS TO ITS LIMIT AND ITS CAP. Each finding is judged by the table's limit and
  // ceiling, with the bonuses that name it. None of them lets land earn more coverage than its own
  // area.
  claim if succeeds {
    every finding in result.findings { has_its_limit(finding.measurement, lot, result.offers) }
  }

  // So no bonus passes its cap, or relaxes a limit that it doesn't name.
  claim if succeeds {
    every finding in result.findings { keeps_bonus_caps(finding.measurement, lot) }
  }

  // NO RULE IS SKIPPED. Floor area, coverage and the lot line are always judged.
  claim if succeeds { has_totals(result.measurements()) }

  // So is each row that holds a district to its own floor area or coverage.
  claim if succeeds { ratio_claims.has_quotas(result.measurements(), lot) }

  // So is every height, setback and use, for all of the floor. Protection shelters no new floor.
  claim if succeeds {
    skips_no_rule(result.measurements(), lot, result.offers, result.pieces)
  }

  // AN ALLOWANCE EXCUSES ONLY WHAT FITS IT. The pieces are just the proposal's floor. Only what
  // fits an allowance is marked with it, lowered to its roof, or has its ground taken.
  claim if succeeds {
    allowance_claims.are_pieces_of(result.pieces, rules.tables.allowances, proposal.parts)
      and allowance_claims.are_takings(result.takings, lot, result.pieces)
  }

  // An allowance changes only the rows that it names, by no more than its depth or its cap.
  claim if succeeds {
    every finding in result.findings {
      allowance_claims.keeps_allowances(finding.measurement, lot, result.takings)
    }
  }

  // So a table without allowances has everything measured as it's drawn.
  claim if succeeds and rules.tables.allowances.is_empty() {
    every finding in result.findings { finding.measurement.excuse is none }
  }

  // NEW FLOOR KEEPS BACK FROM THE STREET. None is allowed over 10 cm into a front setback, measured
  // from the street's line and after allowances.
  claim if succeeds and result.verdict is :allowed {
    keeps_off_streets(lot, result.offers, result.pieces)
  }

  // THE TOLERANCE LETS ONLY THE LOT LINE PASS. Floor that's beyond it is prohibited.
  claim if succeeds and any piece in result.pieces { passes_tolerance(lot, piece) } {
    result.verdict is :prohibited
  }

  // Floor that's within it escapes no height, setback or use.
  claim if succeeds and result.verdict is :allowed {
    every kind: Kind {
      kind is :floor_area | :coverage
        or keeps_rules_on_fringe(lot, result.offers, kind, result.pieces)
    }
  }

  // TWO MISTAKES ARE REFUSED. The lot's limits come from the table that it was read with, so no
  // other table gets an answer.
  claim if lot.rules != rules { fails }
  claim if succeeds { result.lot == lot and result.lot.rules == rules }

  // No street is left without a limit by falling between two rows.
  claim if succeeds { placement_claims.has_no_gap(lot) }

  if lot.rules != rules {
    fail Invalid { message: "the lot was read with a different rule table" }
  }

  proposal.require_known_names(rules)
  lot.refuse_skipped_widths()
  proposed = Figures(lot, proposal)
  found = weighing.weigh(lot, proposed)
  verdict = findings.verdict(found)
  proof harms_are_ruled_out(found, verdict, lot, proposed)
  Assessment {
    lot,
    verdict,
    warnings: warnings.about(lot, proposed.pieces, found),
    findings: found,
    ledger: proposed.ledger,
    offers: proposed.offers,
    pieces: proposed.pieces,
    takings: proposed.takings,
  }
}
