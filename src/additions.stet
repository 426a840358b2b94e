// Marks a floor area or a coverage as kept, if the proposal adds nothing there to the older
// building.
import ./allowance_claims { are_takings }
import ./building { Part, shadows }
import ./coverage { Taking }
import ./findings { Measurement }
import ./ledger
import ./lot { Lot }
import ./older { Older, Portions }
import ./ratio_claims
import ./rectangles { Rectangle }
import ./tracts { Extent }
import ./units { Amount }
import ./zoning_claims { divides, is_clear_of }

// Where the new floor that's counted stands. Exempt floor that changes its use is new, or a garage
// could become homes under the protection.
fn new_counted_floor(lot: Lot, older: Older, pieces: [Part], base: Amount) -> List<Rectangle> {
  claim every extent: Extent {
    if base == ratio_claims.pooled(lot, :floor_area, false)
        and every addition in result { is_clear_of(lot, addition, extent) } {
      zoning_claims.counts_no_new_floor(lot, older, pieces, extent)
    }
  }

  exemptions = lot.rules.tables.exemptions
  portions = older.divide(
    pieces,
    (earlier, part) => earlier.use == part.use or ledger.exemption_for(exemptions, earlier) is none,
  )
  prove divides(portions, lot, older, :floor_area, pieces)
  lines = ledger.tally(exemptions, portions.kept + portions.new, base)
  ledger.not_wholly_exempt(exemptions, lines, portions.new).map(part => part.rectangle)
}

// The ground that new floor stands over, and no kept floor does.
fn new_ground(portions: Portions) -> List<Rectangle> {
  claim zoning_claims.has_new_ground(result, portions)

  rectangles.uncovered(shadows(portions.new), shadows(portions.kept))
}

fn counts_in(lot: Lot, rectangle: Rectangle, extent: Extent) -> Bool {
  claim result or is_clear_of(lot, rectangle, extent)

  match extent {
    :whole_lot => true
    :district(name) => lot.has_ground_under(rectangle, name)
  }
}

// A ratio can't be taken apart, so it counts as kept only if nothing is added where it's measured.
fn kept_unless(whole: [Measurement], is_added_to: pure fn(Extent) -> Bool) -> List<Measurement> {
  claim result.map(found => Measurement { ..found, scope: :whole })
    == whole.map(found => Measurement { ..found, scope: :whole })
  claim every found in result { whole.has(found) or not is_added_to(found.subject.extent()) }

  whole.map(found => if is_added_to(found.subject.extent()) {
    found
  } else {
    Measurement { ..found, scope: :kept }
  })
}

// New floor that's counted ends protection.
pub fn kept_floor_area(
  whole: [Measurement],
  lot: Lot,
  older: Older,
  pieces: [Part],
  base: Amount,
) -> List<Measurement> {
  claim result.map(found => Measurement { ..found, scope: :whole })
    == whole.map(found => Measurement { ..found, scope: :whole })
  claim if base == ratio_claims.pooled(lot, :floor_area, false) {
    every found in result {
      whole.has(found)
        or zoning_claims.counts_no_new_floor(lot, older, pieces, found.subject.extent())
    }
  }

  additions = new_counted_floor(lot, older, pieces, base)
  kept_unless(whole, extent => additions.any(addition => counts_in(lot, addition, extent)))
}

// Whether new ground is in an extent, and isn't all taken there by these allowances.
fn adds_ground(lot: Lot, with_room: [Taking], addition: Rectangle, extent: Extent) -> Bool {
  claim every pieces: List<Part> {
    if not result and zoning_claims.have_room(with_room, lot, pieces) {
      zoning_claims.adds_no_ground(lot, pieces, addition, extent)
    }
  }

  counts_in(lot, addition, extent) and not coverage.is_taken(lot, with_room, addition, extent)
}

// New ground ends protection, unless an allowance takes it whose cap has room for all that it
// takes.
pub fn kept_coverage(
  whole: [Measurement],
  lot: Lot,
  older: Older,
  pieces: [Part],
  takings: [Taking],
  portions: Portions,
) -> List<Measurement> {
  proved require older.is_divided(pieces, (_, _) => true, portions)
  claim result.map(found => Measurement { ..found, scope: :whole })
    == whole.map(found => Measurement { ..found, scope: :whole })
  claim if are_takings(takings, lot, pieces) {
    every found in result {
      whole.has(found)
        or zoning_claims.covers_no_new_ground(lot, older, pieces, found.subject.extent())
    }
  }

  additions = new_ground(portions)
  prove every extent: Extent {
    if every addition in additions { zoning_claims.adds_no_ground(lot, pieces, addition, extent) } {
      zoning_claims.covers_no_new_ground(lot, older, pieces, extent)
    }
  } by {
    zoning_claims.ground_was_covered(lot, older, pieces, portions, additions, extent)
  }

  lapsed = coverage.lapsed(lot, older.pieces, pieces, takings)
  with_room = takings.filter(taking => taking.has_room())
  prove if are_takings(takings, lot, pieces) { zoning_claims.have_room(with_room, lot, pieces) }
  kept_unless(
    whole,
    extent => lapsed.any(tract => extent.has(tract))
      or additions.any(addition => adds_ground(lot, with_room, addition, extent)),
  )
}
