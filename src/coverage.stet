// The ground that allowances take, and how much of it they leave out of coverage.
import ./building { Part, shadows }
import ./findings { Measurement }
import ./fitting
import ./fraction { Fraction }
import ./lot { Land, Lot }
import ./rectangles { Rectangle, uncovered, without_overlaps }
import ./rules { Allowance }
import ./units { Amount }

// `land` is what lies under the rectangle, of one piece of the lot's land.
pub data Plot { rectangle: Rectangle, land: Land }

// The ground that one allowance takes. `allowance` is its position in the table.
pub data Taking { allowance: Size, cap: Amount?, plots: List<Plot> } where not plots.is_empty()

// With no district, it's the whole lot that's meant.
fn is_in(land: Land, district: Text?) -> Bool {
  name = district else return true
  land.districts.has(name)
}

// The rectangles in which these takings have one piece of the lot's land.
fn taken_of(land: Land, all: [Taking]) -> List<Rectangle> {
  all.flat_map(
    taking => taking.plots
      .filter(plot => plot.land.districts == land.districts)
      .map(plot => plot.rectangle)
  )
}

fn names_every_row(lot: Lot, allowance: Allowance, land: Land) -> Bool {
  lot.districts
    .filter(district => land.districts.has(district.name))
    .all(district => district.rows(:coverage, lot.widest_street).all(row => allowance.names(row)))
}

// The ground where all the floor above fits the allowance at `at`.
fn only_under(at: Size, pieces: [Part]) -> List<Rectangle> {
  fitted = shadows(pieces.filter(piece => piece.fits.has(at)))
  others = shadows(pieces.filter(piece => not piece.fits.has(at)))
  uncovered(without_overlaps(fitted), others)
}

// Ground goes to the first allowance that can take it, even if its cap is spent. `pieces` is a
// whole building's, from `fitting.pieces`.
pub fn takings(lot: Lot, pieces: [Part]) -> List<Taking> {
  var all = List<Taking>()
  for at, allowance in lot.rules.tables.allowances {
    lands = lot.lands.filter(land => names_every_row(lot, allowance, land))
    if lands.is_empty() { continue }
    ground = only_under(at, pieces)
    plots = lands.flat_map(
      land => uncovered(ground, taken_of(land, all))
        .filter_map(rectangle => Plot { rectangle, land: try land.under(rectangle) })
    )
    if plots.is_empty() { continue }
    all.push(Taking { allowance: at, cap: fitting.cap(allowance, at, pieces), plots })
  }

  all
}

fn Taking.area(self, district: Text? = none) -> Fraction {
  fraction.total(@plots.filter(plot => is_in(plot.land, district)).map(plot => plot.land.area))
}

// Where the cap runs out, every district has the same proportion of its taken ground left out.
fn Taking.left_out(self, district: Text?) -> Fraction {
  if @cap is some(most) and Fraction(most).is_below(@area()) {
    @area(district).times(Fraction(most)).over(@area())
  } else {
    @area(district)
  }
}

// Leaves taken ground out of a measurement. `covered` is its measure before that was rounded up.
pub fn excuse(take found: Measurement, covered: Fraction, all: [Taking]) -> Measurement {
  district = copy found.subject.district
  here = all.filter(taking => taking.plots.any(plot => is_in(plot.land, district)))
  left_out = fraction.total(here.map(taking => taking.left_out(district)))
  found.excused(covered.minus(left_out).ceil(), here.map(taking => taking.allowance))
}
