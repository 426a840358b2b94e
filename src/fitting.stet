// Works out which floor fits each allowance.
import ./building { Part, Roof, footprint }
import ./rectangles { Rectangle }
import ./rules { Allowance, Limit, percent_of }
import ./units { Amount, Unit }

// The 1F floor that has an allowance's uses.
pub fn arcade(allowance: Allowance, parts: [Part]) -> List<Part> {
  parts.filter(part => part.level == 1 and allowance.uses.has(part.use))
}

// The ground over which all floor fits an allowance that's for arcades.
fn arcade_ground(allowance: Allowance, parts: [Part]) -> List<Rectangle> {
  least = allowance.arcade_height else return []
  arcade(allowance, parts)
    .filter(part => part.top - part.base >= least.units)
    .map(part => part.rectangle)
}

// Cuts a piece into what fits the allowance at `at`, and what doesn't. `ground` is its arcade's.
fn mark(take piece: Part, at: Size, allowance: Allowance, ground: [Rectangle]) -> List<Part> {
  if not piece.is_above_ground() { return [piece] }
  fits = piece.fits + [at]
  if allowance.arcade_height is none {
    return if allowance.uses.has(piece.use) { [Part { ..piece, fits }] } else { [piece] }
  }

  split = piece.rectangle.split(ground)
  split.inside.map(rectangle => Part { ..piece, rectangle, fits })
    + split.outside.map(rectangle => Part { ..piece, rectangle })
}

// Cuts a building's parts at the edges of its arcades, and marks each piece with what it fits.
fn cut(allowances: [Allowance], parts: [Part]) -> List<Part> {
  var all = copy parts
  for at, allowance in allowances {
    ground = arcade_ground(allowance, parts)
    all = all.flat_map(piece => mark(piece, at, allowance, ground))
  }

  all
}

// The most ground that the allowance at `at` may excuse, or none if it has no cap.
pub fn cap(allowance: Allowance, at: Size, marked: [Part]) -> Amount? {
  terms = try allowance.cap
  others = footprint(marked.filter(piece => not piece.fits.has(at)))
  max(percent_of(others, terms.percent), Unit.area.amount(terms.at_least))
}

// All the floor above the highest that doesn't fit an allowance, and how much of it is allowed.
pub data Rooftop { roof: Amount, rise: Amount, most_rise: Amount, area: Amount, cap: Amount? }

pub fn Rooftop.is_too_high(self) -> Bool { @rise > @most_rise }

pub fn Rooftop.is_too_large(self) -> Bool { @cap is some(most) and @area > most }

// Returns none if the allowance has no height, there's no roof, or nothing is above it.
pub fn rooftop(allowance: Allowance, at: Size, marked: [Part]) -> Rooftop? {
  height = try allowance.height
  others = marked.filter(piece => piece.is_above_ground() and not piece.fits.has(at))
  roof = try others.map(piece => piece.top).max()
  above = marked.filter(piece => piece.top > roof)
  top = try above.map(piece => piece.top).max()
  Rooftop {
    roof,
    rise: top - roof,
    most_rise: height.units,
    area: footprint(above),
    cap: cap(allowance, at, marked),
  }
}

// The roofs of the allowances that excuse what's above them.
fn roofs(allowances: [Allowance], marked: [Part]) -> List<Roof> {
  var all = List<Roof>()
  for at, allowance in allowances {
    if rooftop(allowance, at, marked) is some(found)
        and not found.is_too_high()
        and not found.is_too_large() {
      all.push(Roof { allowance: at, top: found.roof })
    }
  }

  all
}

// A whole building's floor, in pieces that know what they fit and which roofs they're above. So any
// portion of it can then be measured alone.
pub fn pieces(allowances: [Allowance], parts: [Part]) -> List<Part> {
  marked = cut(allowances, parts)
  all = roofs(allowances, marked)
  marked.map(piece => Part { ..piece, roofs: all.filter(roof => roof.top < piece.top) })
}

// The lowest of a piece's roofs whose allowance names a height row.
pub fn best_roof(allowances: [Allowance], row: Limit, piece: Part) -> Roof? {
  piece.roofs.filter(roof => allowances[roof.allowance].names(row)).min_by(roof => roof.top)
}

// How much further one allowance has its floor measured.
pub data Depth { allowance: Size, amount: Amount }

// The allowances that name a setback row, with the best first.
pub fn depths(allowances: [Allowance], row: Limit) -> List<Depth> {
  var all = List<Depth>()
  for at, allowance in allowances {
    if allowance.names(row) and allowance.depth is some(depth) {
      all.push(Depth { allowance: at, amount: depth.units })
    }
  }

  all.sorted_by(depth => -depth.amount)
}

// Allowances never add up, so a piece takes just the best that it fits.
pub fn best_depth(best_first: [Depth], piece: Part) -> Depth? {
  best_first.first_where(depth => piece.fits.has(depth.allowance))
}
