// Turns a proposal's measurements into findings, by weighing each against the older building's.
import ./figures { Figures }
import ./findings { Finding, judge }
import ./input { Invalid }
import ./lot { Lot }
import ./overlays { heeds_overlays }
import ./scopes

// Whether a finding is weighed against the older building's measurement of the same thing, if
// there's one.
pub spec fn has_its_before(finding: Finding, lot: Lot) -> Bool {
  some(older) = lot.older else return finding.before is none
  Figures(lot, older.building) returns was
    and finding.before
      == was.all.first_where(earlier => earlier.subject == finding.measurement.subject)
}

pub fn weigh(lot: Lot, proposal: Figures) -> List<Finding> fails Invalid {
  claim if succeeds {
    result.map(finding => finding.measurement) == scopes.divided(proposal, lot)
  }

  claim if succeeds {
    every finding in result { has_its_before(finding, lot) }
  }

  claim if succeeds {
    every finding in result {
      heeds_overlays(finding, lot, proposal.building, proposal.pieces)
    }
  }

  measured = scopes.divided(proposal, lot)
  some(older) = lot.older else return measured.map(found => judge(found))
  was = Figures(lot, older.building)
  measured.map(found => {
    // Kept floor may need a finding for a street's line, or on the fringe, only because another
    // wing is pulled down. So it's weighed against the older building even where that had no
    // finding.
    finding = judge(found, was.all.first_where(earlier => earlier.subject == found.subject))
    overlays.reconsider(finding, lot, proposal)
  })
}
