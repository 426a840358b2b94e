// The library's front door. Read a `Rules`, a `Lot` and a `Building`, and then call `check`.
import ./building { Building, footprint }
import ./findings { Finding }
import ./input { Invalid }
import ./ledger { Line }
import ./lot { Lot }
import ./placement
import ./ratios
import ./rules { Rules, Verdict }

// There's a finding for every limit that was measured, whether or not it's met.
pub data Assessment { verdict: Verdict, findings: List<Finding>, ledger: List<Line> }

pub fn check(rules: Rules, lot: Lot, proposal: Building) -> Assessment fails Invalid {
  rules.require_uses(proposal.parts.map(part => part.use))
  floor_area = ratios.allowance(lot, :floor_area)
  lines = ledger.tally(rules.tables.exemptions, proposal.parts, floor_area.limit)
  measurements = [
    floor_area.against(ledger.counted(lines)),
    ratios.allowance(lot, :coverage).against(footprint(proposal.parts)),
  ] + placement.measure(lot, proposal.parts)
  found = measurements.map(measurement => findings.judge(measurement))
  Assessment { verdict: findings.verdict(found), findings: found, ledger: lines }
}
