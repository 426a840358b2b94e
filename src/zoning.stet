// The library's front door. Read a `Rules`, a `Lot` and a `Building`, and then call `check`.
import ./bonuses { Offer }
import ./building { Building, total_area }
import ./findings { Finding }
import ./input { Invalid }
import ./ledger { Line }
import ./lot { Lot }
import ./rules { Rules, Verdict }
import ./survey { Survey }

// There's a finding for every limit that was measured, whether or not it's met.
pub data Assessment {
  verdict: Verdict,
  findings: List<Finding>,
  ledger: List<Line>,
  offers: List<Offer>,
}

pub fn check(rules: Rules, lot: Lot, proposal: Building) -> Assessment fails Invalid {
  // The lot's limits come from the table that it was read with, so no other table gets an answer.
  claim if lot.rules != rules { fails }

  // The ledger accounts for all of the proposal's floor, once.
  claim if succeeds {
    result.ledger.map(line => line.part) == proposal.parts
      and result.ledger.sum(line => line.counted) + result.ledger.sum(line => line.exempt)
        == total_area(proposal.parts)
  }

  // It's allowed just if every excess is protected.
  claim if succeeds {
    (result.verdict is :allowed) == every finding in result.findings {
      not finding.measurement.is_over() or finding.status is :protected
    }
  }

  if lot.rules != rules {
    fail Invalid { message: "the lot was read with a different rule table" }
  }

  proposal.require_known_names(rules)
  survey = Survey(rules, lot, proposal)
  found = survey.findings(rules, lot)
  Assessment {
    verdict: findings.verdict(found),
    findings: found,
    ledger: survey.ledger,
    offers: survey.offers,
  }
}
