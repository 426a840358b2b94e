// Works out which floor fits each allowance.
import ./building { Part }
import ./rectangles { Rectangle }
import ./rules { Allowance, Limit }
import ./units { Amount }

// The 1F floor that has an allowance's uses.
fn arcade(allowance: Allowance, parts: [Part]) -> List<Part> {
  parts.filter(part => part.level == 1 and allowance.uses.has(part.use))
}

// The ground over which all floor fits an allowance that's for arcades.
fn arcade_ground(allowance: Allowance, parts: [Part]) -> List<Rectangle> {
  least = allowance.arcade_height else return []
  arcade(allowance, parts)
    .filter(part => part.top - part.base >= least.units)
    .map(part => part.rectangle)
}

// Cuts a piece into what fits the allowance at `at`, and what doesn't. `ground` is its arcade's.
fn mark(take piece: Part, at: Size, allowance: Allowance, ground: [Rectangle]) -> List<Part> {
  if not piece.is_above_ground() { return [piece] }
  fits = piece.fits + [at]
  if allowance.arcade_height is none {
    return if allowance.uses.has(piece.use) { [Part { ..piece, fits }] } else { [piece] }
  }

  split = piece.rectangle.split(ground)
  split.inside.map(rectangle => Part { ..piece, rectangle, fits })
    + split.outside.map(rectangle => Part { ..piece, rectangle })
}

// Cuts a building's parts at the edges of its arcades, and marks each piece with what it fits.
pub fn pieces(allowances: [Allowance], parts: [Part]) -> List<Part> {
  var all = copy parts
  for at, allowance in allowances {
    ground = arcade_ground(allowance, parts)
    all = all.flat_map(piece => mark(piece, at, allowance, ground))
  }

  all
}

// How much further one allowance has its floor measured.
pub data Depth { allowance: Size, amount: Amount }

// The allowances that name a setback row, with the best first.
pub fn depths(allowances: [Allowance], row: Limit) -> List<Depth> {
  var all = List<Depth>()
  for at, allowance in allowances {
    if allowance.names(row) and allowance.depth is some(depth) {
      all.push(Depth { allowance: at, amount: depth.units })
    }
  }

  all.sorted_by(depth => -depth.amount)
}

// Allowances never add up, so a piece takes just the best that it fits.
pub fn best_depth(best_first: [Depth], piece: Part) -> Depth? {
  best_first.first_where(depth => piece.fits.has(depth.allowance))
}
