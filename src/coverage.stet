// The ground that allowances take, and how much of it they leave out of coverage.
import ./allowance_claims { are_takings, is_only_under, keeps_caps, names_rows_on }
import ./building { Part, is_roofed, shadows }
import ./findings { Measurement }
import ./fitting
import ./fraction { Fraction, Scale }
import ./lot { Lot }
import ./rectangles { Rectangle, uncovered, without_overlaps }
import ./rules { Allowance }
import ./tracts { Extent, Tract }
import ./units { Amount }

part proofs/coverage

// `tract` is what lies under the rectangle, of one tract of the lot's land or its fringe.
pub data Plot { rectangle: Rectangle, tract: Tract }

// The ground that one allowance takes. `allowance` is its position in the table.
pub data Taking { allowance: Size, cap: Amount?, plots: List<Plot> }
  where not plots.is_empty() and (cap else 0) >= 0

fn area_in(ground: [Tract], extent: Extent) -> Fraction {
  claim every scale: Scale {
    if scale.parts > 0 and ground.all(tract => tract.area.fits(scale.parts)) {
      result.fits(scale.parts)
        and result.parts(scale.parts)
          == ground.filter(tract => extent.has(tract)).sum(tract => tract.area.parts(scale.parts))
    }
  }

  fraction.total(ground.filter(tract => extent.has(tract)).map(tract => tract.area))
}

// The rectangles in which these takings have the ground of one tract's districts. Land and the
// fringe beside it have the same rows, so they go to the same allowance.
fn taken_of(tract: Tract, all: [Taking]) -> List<Rectangle> {
  all.flat_map(
    taking => taking.plots
      .filter(plot => plot.tract.districts == tract.districts)
      .map(plot => plot.rectangle)
  )
}

fn names_every_row(lot: Lot, allowance: Allowance, tract: Tract) -> Bool {
  claim if result { names_rows_on(tract.districts, allowance, lot) }

  lot.districts
    .filter(district => tract.districts.has(district.name))
    .all(district => district.rows(:coverage, lot.widest_street).all(row => allowance.names(row)))
}

// The ground where all the floor above fits the allowance at `at`.
fn only_under(at: Size, pieces: [Part]) -> List<Rectangle> {
  claim every rectangle in result { is_only_under(rectangle, at, pieces) }

  fitted = shadows(pieces.filter(piece => piece.fits.has(at)))
  others = shadows(pieces.filter(piece => not piece.fits.has(at)))
  tiles = without_overlaps(fitted)

  // These two steps make the proof quicker.
  prove every tile in tiles {
    every x: Int, y: Int {
      if tile.covers(x, y) { is_roofed(pieces, x, y) }
    }
  } by {
    prove rectangles.times_covered(tiles, x, y) > 0
  }

  prove every x: Int, y: Int {
    if is_roofed(allowance_claims.unfitted(pieces, at), x, y) {
      any other in others { other.covers(x, y) }
    }
  }

  uncovered(tiles, others)
}

fn plots_on(tract: Tract, all: [Rectangle]) -> List<Plot> {
  claim every plot in result {
    plot.tract.districts == tract.districts and all.has(plot.rectangle)
  }

  all.filter_map(rectangle => Plot { rectangle, tract: try tract.under(rectangle) })
}

// The ground that the allowance at `at` can take, and the `earlier` ones haven't.
fn plots_for(
  lot: Lot,
  allowance: Allowance,
  at: Size,
  pieces: [Part],
  earlier: [Taking],
) -> List<Plot> {
  claim every plot in result {
    names_rows_on(plot.tract.districts, allowance, lot)
      and is_only_under(plot.rectangle, at, pieces)
  }

  ground = lot.lands.filter(tract => names_every_row(lot, allowance, tract))
    + lot.fringe.filter(tract => names_every_row(lot, allowance, tract))
  if ground.is_empty() { return [] }
  free = only_under(at, pieces)
  ground.flat_map(tract => plots_on(tract, uncovered(free, taken_of(tract, earlier))))
}

// Ground goes to the first allowance that can take it, even if its cap is spent. `pieces` is a
// whole building's, from `fitting.pieces`.
pub fn takings(lot: Lot, pieces: [Part]) -> List<Taking> {
  claim are_takings(result, lot, pieces)

  var all = List<Taking>()
  for at, allowance in lot.rules.tables.allowances {
    invariant every taking in all { taking.allowance < at }

    plots = plots_for(lot, allowance, at, pieces, all)
    if plots.is_empty() { continue }
    all.push(Taking { allowance: at, cap: fitting.cap(allowance, at, pieces), plots })
  }

  all
}

pub fn Taking.has_room(self) -> Bool {
  not (@cap is some(most)
    and Fraction(most).is_below(area_in(@plots.map(plot => plot.tract), :whole_lot)))
}

// Where the cap runs out, every district has the same proportion of its taken ground left out.
fn Taking.left_out(self, extent: Extent) -> Fraction {
  claim if @cap is some(most) { result.top() <= most * result.bottom() }

  ground = @plots.map(plot => plot.tract)
  (own, all) = (area_in(ground, extent), area_in(ground, :whole_lot))
  proof part_is_no_larger(ground, extent, own, all)
  most = @cap else return own
  if not Fraction(most).is_below(all) { return own }
  scaled = own.times(Fraction(most))
  share = scaled.over(all)
  proof share_is_no_larger(own, all, most, scaled, share)
  share
}

// Leaves taken ground out of a measurement. `covered` is its measure before that was rounded up.
pub fn excuse(take found: Measurement, covered: Fraction, all: [Taking]) -> Measurement {
  claim Measurement { ..result, measured: (old found).measured, excuse: (old found).excuse }
    == old found
  claim if (old found).excuse is none { result.drawn() == (old found).measured }
  claim if (old found).excuse is none and covered.rounds_up_to((old found).measured) {
    keeps_caps(result, all)
  }

  extent = found.subject.extent()
  here = all.filter(taking => taking.plots.any(plot => extent.has(plot.tract)))
  prove every plot: Plot {
    allowance_claims.is_in(plot, found.subject.district) == extent.has(plot.tract)
  }

  prove here == all.filter(
    taking => taking.plots.any(plot => allowance_claims.is_in(plot, found.subject.district))
  )
  var counted = copy covered
  for at, taking in here {
    invariant at > 0 or counted == covered
    invariant if covered.rounds_up_to(found.measured) and here.all(each => each.cap is not none) {
      (found.measured - 1 - here[..at].sum(each => each.cap else 0)) * counted.bottom()
        < counted.top()
    }

    left_out = taking.left_out(extent)
    rest = counted.minus(left_out)
    proof stays_above(
      counted,
      found.measured - 1 - here[..at].sum(each => each.cap else 0),
      left_out,
      taking.cap else 0,
      rest,
    )
    counted = rest
  }

  found.excused(counted.ceil(), here.map(taking => taking.allowance))
}

// Whether these takings have all of a rectangle's ground that counts in an extent.
pub fn is_taken(lot: Lot, all: [Taking], rectangle: Rectangle, extent: Extent) -> Bool {
  claim if all.is_empty() { not result }

  taken = all.flat_map(taking => taking.plots.filter_map(plot => plot.tract.under(rectangle)))
  if taken.is_empty() { return false }
  whole = if extent is :whole_lot {
    Fraction(rectangle.area())
  } else {
    area_in(lot.ground_under(rectangle), extent)
  }

  not area_in(taken, extent).is_below(whole)
}

// The ground that an allowance took `before` and doesn't take `now`, though the proposal's `pieces`
// still cover it. The ground that's in `with_room` is left out.
fn no_longer_taken(
  before: [Taking],
  now: [Taking],
  with_room: [Taking],
  pieces: [Part],
) -> List<Tract> {
  before.flat_map(was => {
    covered = Set.of(shadows(pieces)).keys()
    excusing = now.filter(taking => taking.allowance == was.allowance) + with_room
    was.plots.flat_map(
      plot => uncovered([plot.rectangle], taken_of(plot.tract, excusing))
        .flat_map(rectangle => rectangle.split(covered).inside)
        .filter_map(rectangle => plot.tract.under(rectangle))
    )
  })
}

// The covered ground that an allowance took for an older building and no longer takes, with the
// lot's overlays or without them. Otherwise, a row that keeps the allowance from the older balcony
// would let it be walled in. `now` is the proposal's takings, and what they take with room in their
// caps is left out.
pub fn lapsed(lot: Lot, older: [Part], pieces: [Part], now: [Taking]) -> List<Tract> {
  with_room = now.filter(taking => taking.has_room())
  as_it_is = no_longer_taken(takings(lot, older), now, with_room, pieces)
  has_overlay_row = lot.districts.any(
    district => lot.rules.tables.overlays.has(district)
      and not district.rows(:coverage, lot.widest_street).is_empty()
  )
  if not has_overlay_row { return as_it_is }
  zoned = lot.ignoring_overlays()
  as_it_is + no_longer_taken(takings(zoned, older), takings(zoned, pieces), with_room, pieces)
}
