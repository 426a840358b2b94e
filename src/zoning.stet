// The library's front door. Read a `Rules`, a `Lot` and a `Building`, and then call `check`.
import ./bonuses { Offer }
import ./building { Building, footprint }
import ./findings { Finding }
import ./input { Invalid }
import ./ledger { Line }
import ./lot { Lot }
import ./placement
import ./ratios
import ./rules { Rules, Verdict }

// There's a finding for every limit that was measured, whether or not it's met.
pub data Assessment {
  verdict: Verdict,
  findings: List<Finding>,
  ledger: List<Line>,
  offers: List<Offer>,
}

pub fn check(rules: Rules, lot: Lot, proposal: Building) -> Assessment fails Invalid {
  proposal.require_known_names(rules)
  offers = bonuses.offers(rules.tables.bonuses, lot, proposal)

  // No offers are passed, or a floor area bonus would raise the exemptions' caps too.
  base = ratios.allowance(lot, [], :floor_area).limit
  lines = ledger.tally(rules.tables.exemptions, proposal.parts, base)
  measurements = [
    ratios.allowance(lot, offers, :floor_area).against(ledger.counted(lines)),
    ratios.allowance(lot, offers, :coverage).against(footprint(proposal.parts)),
  ] + placement.measure(lot, offers, proposal.parts)
  found = measurements.map(measurement => findings.judge(measurement))
  Assessment { verdict: findings.verdict(found), findings: found, ledger: lines, offers }
}
