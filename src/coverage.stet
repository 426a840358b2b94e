// The ground that allowances take, and how much of it they leave out of coverage.
import ./building { Part, shadows }
import ./findings { Measurement }
import ./fitting
import ./fraction { Fraction }
import ./lot { Land, Lot }
import ./rectangles { Rectangle, uncovered, without_overlaps }
import ./rules { Allowance }
import ./units { Amount }

// `land` is what lies under the rectangle, of one piece of the lot's land.
pub data Plot { rectangle: Rectangle, land: Land }

// The ground that one allowance takes. `allowance` is its position in the table.
pub data Taking { allowance: Size, cap: Amount?, plots: List<Plot> } where not plots.is_empty()

// With no district, it's the whole lot that's meant.
pub fn is_in(land: Land, district: Text?) -> Bool {
  name = district else return true
  land.districts.has(name)
}

fn area_in(lands: [Land], district: Text?) -> Fraction {
  fraction.total(lands.filter(land => is_in(land, district)).map(land => land.area))
}

// The rectangles in which these takings have one piece of the lot's land.
fn taken_of(land: Land, all: [Taking]) -> List<Rectangle> {
  all.flat_map(
    taking => taking.plots
      .filter(plot => plot.land.districts == land.districts)
      .map(plot => plot.rectangle)
  )
}

fn names_every_row(lot: Lot, allowance: Allowance, land: Land) -> Bool {
  lot.districts
    .filter(district => land.districts.has(district.name))
    .all(district => district.rows(:coverage, lot.widest_street).all(row => allowance.names(row)))
}

// The ground where all the floor above fits the allowance at `at`.
fn only_under(at: Size, pieces: [Part]) -> List<Rectangle> {
  fitted = shadows(pieces.filter(piece => piece.fits.has(at)))
  others = shadows(pieces.filter(piece => not piece.fits.has(at)))
  uncovered(without_overlaps(fitted), others)
}

// Ground goes to the first allowance that can take it, even if its cap is spent. `pieces` is a
// whole building's, from `fitting.pieces`.
pub fn takings(lot: Lot, pieces: [Part]) -> List<Taking> {
  var all = List<Taking>()
  for at, allowance in lot.rules.tables.allowances {
    lands = lot.lands.filter(land => names_every_row(lot, allowance, land))
    if lands.is_empty() { continue }
    ground = only_under(at, pieces)
    plots = lands.flat_map(
      land => uncovered(ground, taken_of(land, all))
        .filter_map(rectangle => Plot { rectangle, land: try land.under(rectangle) })
    )
    if plots.is_empty() { continue }
    all.push(Taking { allowance: at, cap: fitting.cap(allowance, at, pieces), plots })
  }

  all
}

fn Taking.area(self, district: Text? = none) -> Fraction {
  area_in(@plots.map(plot => plot.land), district)
}

pub fn Taking.has_room(self) -> Bool {
  not (@cap is some(most) and Fraction(most).is_below(@area()))
}

// Where the cap runs out, every district has the same proportion of its taken ground left out.
fn Taking.left_out(self, district: Text?) -> Fraction {
  if @cap is some(most) and not @has_room() {
    @area(district).times(Fraction(most)).over(@area())
  } else {
    @area(district)
  }
}

// Leaves taken ground out of a measurement. `covered` is its measure before that was rounded up.
pub fn excuse(take found: Measurement, covered: Fraction, all: [Taking]) -> Measurement {
  district = copy found.subject.district
  here = all.filter(taking => taking.plots.any(plot => is_in(plot.land, district)))
  left_out = fraction.total(here.map(taking => taking.left_out(district)))
  found.excused(covered.minus(left_out).ceil(), here.map(taking => taking.allowance))
}

// Whether these takings have all of a rectangle's ground that's in a district. With no district,
// that's all of the rectangle, even what's off the lot.
pub fn is_taken(lot: Lot, all: [Taking], rectangle: Rectangle, district: Text?) -> Bool {
  taken = all.flat_map(taking => taking.plots.filter_map(plot => plot.land.under(rectangle)))
  if taken.is_empty() { return false }
  whole = if district is none {
    Fraction(rectangle.area())
  } else {
    area_in(lot.under(rectangle), district)
  }

  not area_in(taken, district).is_below(whole)
}

// The ground that an allowance took for an older building and no longer takes, though the
// proposal's `pieces` still cover it. Ground that's now taken by one whose cap has room is left
// out.
pub fn lapsed(before: [Taking], now: [Taking], pieces: [Part]) -> List<Land> {
  before.flat_map(was => {
    covered = Set.of(shadows(pieces)).keys()
    excusing = now.filter(taking => taking.allowance == was.allowance or taking.has_room())
    was.plots.flat_map(
      plot => uncovered([plot.rectangle], taken_of(plot.land, excusing))
        .flat_map(rectangle => rectangle.split(covered).inside)
        .filter_map(rectangle => plot.land.under(rectangle))
    )
  })
}
