// Works out which floor fits each allowance.
import ./building { Part }
import ./rectangles { Rectangle }
import ./rules { Allowance }

// The 1F floor that has an allowance's uses.
fn arcade(allowance: Allowance, parts: [Part]) -> List<Part> {
  parts.filter(part => part.level == 1 and allowance.uses.has(part.use))
}

// The ground over which all floor fits an allowance that's for arcades.
fn arcade_ground(allowance: Allowance, parts: [Part]) -> List<Rectangle> {
  least = allowance.arcade_height else return []
  arcade(allowance, parts)
    .filter(part => part.top - part.base >= least.units)
    .map(part => part.rectangle)
}

// Cuts a piece into what fits the allowance at `at`, and what doesn't. `ground` is its arcade's.
fn mark(take piece: Part, at: Size, allowance: Allowance, ground: [Rectangle]) -> List<Part> {
  if not piece.is_above_ground() { return [piece] }
  fits = piece.fits + [at]
  if allowance.arcade_height is none {
    return if allowance.uses.has(piece.use) { [Part { ..piece, fits }] } else { [piece] }
  }

  split = piece.rectangle.split(ground)
  split.inside.map(rectangle => Part { ..piece, rectangle, fits })
    + split.outside.map(rectangle => Part { ..piece, rectangle })
}

// Cuts a building's parts at the edges of its arcades, and marks each piece with what it fits.
pub fn pieces(allowances: [Allowance], parts: [Part]) -> List<Part> {
  var all = copy parts
  for at, allowance in allowances {
    ground = arcade_ground(allowance, parts)
    all = all.flat_map(piece => mark(piece, at, allowance, ground))
  }

  all
}
