// An overlay never protects an excess of the whole lot's floor area or coverage. It otherwise
// could, as when its strict row hides that a bonus was given up. So that limit is judged again with
// no overlays.
import ./additions
import ./bonuses
import ./building { Building, Part }
import ./figures { Figures }
import ./findings { Finding, judge }
import ./input { Invalid }
import ./lot { Lot }
import ./older { Older }
import ./rules { Kind }
import ./totals { Coverage, FloorArea }

// Takes just one of the two through the steps that `check` takes. The whole check would be much
// slower, and would be refused if the other had its limit only from an overlay.
fn judge_total(lot: Lot, older: Older, proposal: Building, pieces: [Part], kind: Kind) -> Finding
    fails Invalid {
  offers = bonuses.offers(lot.rules.tables.bonuses, lot, proposal)
  older_offers = bonuses.offers(lot.rules.tables.bonuses, lot, older.building)
  if kind is :floor_area {
    now = FloorArea(lot, offers, proposal)
    scoped = additions.kept_floor_area([now.total], lot, older, pieces, now.base)
    judge(scoped[0], FloorArea(lot, older_offers, older.building).total)
  } else {
    now = Coverage(lot, offers, proposal, pieces)
    portions = older.divide(pieces, (_, _) => true)
    scoped = additions.kept_coverage([now.total], lot, older, pieces, now.takings, portions)
    judge(scoped[0], Coverage(lot, older_offers, older.building, older.pieces).total)
  }
}

// Whether the whole lot's floor area or coverage would have an unprotected excess, if the site had
// no overlays.
fn is_unprotected_without_overlays(
  lot: Lot,
  proposal: Building,
  pieces: [Part],
  kind: Kind,
) -> Bool {
  finding = {
    bare = lot.without_overlays() else return false
    older = bare.older else panic("the site has an older building")
    judge_total(bare, older, proposal, pieces, kind)
  } catch Invalid(_) {
    return false  // Some land has this limit only from an overlay, so there'd be none to break.
  }

  finding.status is not :within | :protected
}

// Whether the whole lot's floor area or coverage is forfeit or protected just as it would stand
// with no overlays, and no other finding is forfeit.
pub spec fn heeds_overlays(finding: Finding, lot: Lot, proposal: Building, pieces: [Part]) -> Bool {
  subject = finding.measurement.subject
  if subject.kind is not :floor_area | :coverage or subject.district is not none {
    return not finding.is_forfeit
  }

  if not (finding.is_forfeit or finding.status is :protected) { return true }
  is_unprotected_without_overlays(lot, proposal, pieces, subject.kind) returns _
    and finding.is_forfeit == is_unprotected_without_overlays(lot, proposal, pieces, subject.kind)
}

// Takes the protection from a finding that would have none without the overlays.
pub fn reconsider(take finding: Finding, lot: Lot, proposal: Figures) -> Finding {
  proved require not finding.is_forfeit
  claim result.measurement == (old finding).measurement and result.before == (old finding).before
  claim heeds_overlays(result, lot, proposal.building, proposal.pieces)

  subject = finding.measurement.subject
  is_forfeit = subject.is_total()
    and finding.status is :protected
    and is_unprotected_without_overlays(lot, proposal.building, proposal.pieces, subject.kind)
  if is_forfeit { judge(finding.measurement, finding.before, is_forfeit) } else { finding }
}
