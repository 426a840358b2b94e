// Works out which floor fits each allowance.
import ./allowance_claims {
  are_pieces_of, is_alike, is_cap, is_marked, is_over_arcade, is_roof, is_same_floor,
}
import ./building { Part, Roof, footprint, is_footprint, is_roofed }
import ./rectangles { Rectangle }
import ./rules { Allowance, Limit, percent_of }
import ./units { Amount, Unit }

part proofs/fitting

// The 1F floor that has an allowance's uses.
pub fn arcade(allowance: Allowance, parts: [Part]) -> List<Part> {
  parts.filter(part => part.level == 1 and allowance.uses.has(part.use))
}

// The ground over which all floor fits an allowance that's for arcades.
fn arcade_ground(allowance: Allowance, parts: [Part]) -> List<Rectangle> {
  claim every x: Int, y: Int {
    (rectangles.times_covered(result, x, y) > 0) == is_over_arcade(allowance, parts, x, y)
  }

  least = allowance.arcade_height else return []
  arcade(allowance, parts)
    .filter(part => part.top - part.base >= least.units)
    .map(part => part.rectangle)
}

// Cuts a piece into what fits the allowance at `at`, and what doesn't. `ground` is its arcade's.
fn mark(take piece: Part, at: Size, allowance: Allowance, ground: [Rectangle]) -> List<Part> {
  claim is_same_floor(result, [old piece])
  claim every each in result {
    is_alike(each, old piece) and every x: Int, y: Int {
      if each.rectangle.covers(x, y) {
        is_fit = each.level > 0
          and if allowance.arcade_height is none {
            allowance.uses.has(each.use)
          } else {
            rectangles.times_covered(ground, x, y) > 0
          }

        (old piece).rectangle.covers(x, y)
          and each.fits == if is_fit { (old piece).fits + [at] } else { (old piece).fits }
      }
    }
  }

  if not piece.is_above_ground() { return [piece] }
  fits = piece.fits + [at]
  if allowance.arcade_height is none {
    return if allowance.uses.has(piece.use) { [Part { ..piece, fits }] } else { [piece] }
  }

  split = piece.rectangle.split(ground)
  split.inside.map(rectangle => Part { ..piece, rectangle, fits })
    + split.outside.map(rectangle => Part { ..piece, rectangle })
}

// Marks the pieces of a building's `parts` with the allowance at `at`, cutting them where needed.
fn mark_all(before: [Part], allowances: [Allowance], at: Size, parts: [Part]) -> List<Part> {
  require at < allowances.size
  claim is_same_floor(result, before)
  claim if every piece in before { is_marked(piece, allowances, at, parts) } {
    every piece in result { is_marked(piece, allowances, at + 1, parts) }
  }

  ground = arcade_ground(allowances[at], parts)
  var all = List<Part>()
  for done, piece in before {
    invariant is_same_floor(all, before[..done])
    invariant if every each in before { is_marked(each, allowances, at, parts) } {
      every each in all { is_marked(each, allowances, at + 1, parts) }
    }

    all.append(mark(piece, at, allowances[at], ground))
  }

  all
}

// Cuts a building's parts at the edges of its arcades, and marks each piece with what it fits.
fn cut(allowances: [Allowance], parts: [Part]) -> List<Part> {
  claim is_same_floor(result, parts)
  claim every piece in result { is_marked(piece, allowances, allowances.size, parts) }

  var all = parts.map(part => Part { ..part, fits: [] })
  for at in 0..allowances.size { all = mark_all(all, allowances, at, parts) }

  all
}

// The most ground that the allowance at `at` may excuse, or none if it has no cap.
pub fn cap(allowance: Allowance, at: Size, marked: [Part]) -> Amount? {
  claim is_cap(result, allowance, at, marked)

  terms = try allowance.cap
  others = footprint(marked.filter(piece => not piece.fits.has(at)))
  max(percent_of(others, terms.percent), Unit.area.amount(terms.at_least))
}

// All the floor above the highest that doesn't fit an allowance, and how much of it is allowed.
pub data Rooftop { roof: Amount, rise: Amount, most_rise: Amount, area: Amount, cap: Amount? }

pub fn Rooftop.is_too_high(self) -> Bool { @rise > @most_rise }

pub fn Rooftop.is_too_large(self) -> Bool { @cap is some(most) and @area > most }

// Returns none if the allowance has no height, there's no roof, or nothing is above it.
pub fn rooftop(allowance: Allowance, at: Size, marked: [Part]) -> Rooftop? {
  claim if result is some(found) {
    allowance.height is some(most)
      and found.most_rise == most.units
      and is_cap(found.cap, allowance, at, marked)
      and is_footprint(found.area, allowance_claims.higher_than(marked, found.roof))
      and any piece in marked {
        piece.level > 0 and piece.top == found.roof and not piece.fits.has(at)
      }
      and every piece in marked {
        if piece.level > 0 and piece.top > found.roof {
          piece.fits.has(at) and piece.top - found.roof <= found.rise
        }
      }
  }

  height = try allowance.height
  others = marked.filter(piece => piece.is_above_ground() and not piece.fits.has(at))
  roof = try others.map(piece => piece.top).max()
  above = marked.filter(piece => piece.top > roof)
  top = try above.map(piece => piece.top).max()
  Rooftop {
    roof,
    rise: top - roof,
    most_rise: height.units,
    area: footprint(above),
    cap: cap(allowance, at, marked),
  }
}

// The roofs of the allowances that excuse what's above them.
fn roofs(allowances: [Allowance], marked: [Part]) -> List<Roof> {
  claim every roof in result { is_roof(roof, allowances, marked) }

  var all = List<Roof>()
  for at, allowance in allowances {
    if rooftop(allowance, at, marked) is some(found)
        and not found.is_too_high()
        and not found.is_too_large() {
      all.push(Roof { allowance: at, top: found.roof })
    }
  }

  all
}

// A whole building's floor, in pieces that know what they fit and which roofs they're above. So any
// portion of it can then be measured alone.
pub fn pieces(allowances: [Allowance], parts: [Part]) -> List<Part> {
  claim are_pieces_of(result, allowances, parts)

  marked = cut(allowances, parts)
  all = roofs(allowances, marked)
  roofed = marked.map(piece => Part { ..piece, roofs: all.filter(roof => roof.top < piece.top) })
  prove every roof in all { is_roof(roof, allowances, roofed) } by {
    roof_holds(roof, allowances, marked, roofed)
  }

  prove is_same_floor(roofed, marked)
  prove every piece in roofed { is_marked(piece, allowances, allowances.size, parts) }
  roofed
}

// The lowest of a piece's roofs whose allowance names a height row.
pub fn best_roof(allowances: [Allowance], row: Limit, piece: Part) -> Roof? {
  claim if result is some(roof) {
    piece.roofs.has(roof)
      and allowances.get(roof.allowance) is some(allowance)
      and allowance.limits.has(row.id)
  }

  piece.roofs.filter(roof => allowances[roof.allowance].names(row)).min_by(roof => roof.top)
}

// How much further one allowance has its floor measured.
pub data Depth { allowance: Size, amount: Amount } where amount >= 0

// The allowances that name a setback row, with the best first.
pub fn depths(allowances: [Allowance], row: Limit) -> List<Depth> {
  claim every depth in result {
    allowances.get(depth.allowance) is some(allowance)
      and allowance.limits.has(row.id)
      and allowance.depth is some(most)
      and depth.amount == most.units
  }

  var all = List<Depth>()
  for at, allowance in allowances {
    if allowance.names(row) and allowance.depth is some(depth) {
      all.push(Depth { allowance: at, amount: depth.units })
    }
  }

  all.sorted_by(depth => -depth.amount)
}

// Allowances never add up, so a piece takes just the best that it fits.
pub fn best_depth(best_first: [Depth], piece: Part) -> Depth? {
  best_first.first_where(depth => piece.fits.has(depth.allowance))
}
