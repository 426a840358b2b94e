// Chooses the measurements that get a finding, by leaving out those that only repeat another.
import ../boundaries { street_margin }
import ../findings { Measurement }
import ../lot { Lot }
import ../placement_claims { has_excess, is_about_as_near, is_clearly_over }

// Whether a setback from a boundary makes the same row's setback from a street's line a repeat. The
// boundary fronts that street and is about as near to the floor, so the two are one line that was
// mapped twice. Each row has its own allowances, so each decides for itself.
fn stands_in_for(lot: Lot, front: Measurement, line: Measurement) -> Bool {
  claim if result { is_about_as_near(front, line) }

  front.subject.kind == line.subject.kind
    and front.subject.source == line.subject.source
    and front.limit == line.limit
    and front.measured <= line.measured + street_margin
    and front.subject.street is none
    and front.subject.boundary is some(number)
    and line.subject.street is some(street)
    and lot.boundaries[number - 1].fronts(street)
}

fn has_stand_in(lot: Lot, found: Measurement, others: [Measurement]) -> Bool {
  claim if result {
    any front in others { is_about_as_near(front, found) }
  }

  found.subject.street is not none and others.any(front => stands_in_for(lot, front, found))
}

// On the lot, every measurement gets a finding, except a street's line that a front stands in for.
pub fn needed_on_lot(lot: Lot, all: [Measurement]) -> List<Measurement> {
  claim every found in result { all.has(found) }
  claim every found in all {
    result.has(found) or any front in result { is_about_as_near(front, found) }
  }

  all.filter(found => not has_stand_in(lot, found, all))
}

fn is_worse(found: Measurement, on_lot: [Measurement]) -> Bool {
  claim if found.is_over() { result or has_excess(on_lot, found.subject.kind) }

  found.excess() > 0
    and not on_lot.any(
      other => other.subject.on_fringe() == found.subject and other.excess() >= found.excess()
    )
}

// Floor on the fringe is mostly the edge of a house, so it needs no finding unless it's further
// over a limit than the floor on the lot is. The house's fronts stand in for a street's line,
// whether its floor is nearest to them on the lot or on the fringe.
pub fn needed_on_fringe(lot: Lot, all: [Measurement], on_lot: [Measurement]) -> List<Measurement> {
  claim every found in result { all.has(found) }
  claim every found in all {
    if is_clearly_over(found) {
      has_excess(on_lot, found.subject.kind) or has_excess(result, found.subject.kind)
    }
  }

  all.filter(
    found => is_worse(found, on_lot)
      and not has_stand_in(lot, found, all)
      and not has_stand_in(lot, found, on_lot)
  )
}
