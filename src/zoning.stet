// The library's front door. Read a `Rules`, a `Lot` and a `Building`, and then call `check`.
import ./building { Building }
import ./findings { Finding }
import ./input { Invalid }
import ./lot { Lot }
import ./placement
import ./rules { Rules, Verdict }

// There's a finding for every limit that was measured, whether or not it's met.
pub data Assessment { verdict: Verdict, findings: List<Finding> }

pub fn check(rules: Rules, lot: Lot, proposal: Building) -> Assessment fails Invalid {
  rules.require_uses(proposal.parts.map(part => part.use))
  found = placement.measure(lot, proposal.parts).map(measurement => findings.judge(measurement))
  Assessment { verdict: findings.verdict(found), findings: found }
}
