// What allowances may excuse, for claims to name. None of this is built, and it mustn't share code
// with fitting.stet or coverage.stet, which it judges.
import ./building { Part, Roof, is_footprint, is_roofed }
import ./coverage { Plot, Taking }
import ./findings { Measurement }
import ./lot { Lot }
import ./rectangles { Rectangle }
import ./rules { Allowance, AllowanceCap }
import ./units { Amount }

pub spec fn is_over_arcade(allowance: Allowance, parts: [Part], x: Int, y: Int) -> Bool {
  any below in parts {
    below.level == 1
      and allowance.uses.has(below.use)
      and allowance.arcade_height is some(least)
      and below.top - below.base >= least.units
      and below.rectangle.covers(x, y)
  }
}

// Whether a square millimeter of a piece fits an allowance, in the building that has these parts.
pub spec fn fits(allowance: Allowance, parts: [Part], piece: Part, x: Int, y: Int) -> Bool {
  piece.level > 0
    and if allowance.arcade_height is none {
      allowance.uses.has(piece.use)
    } else {
      is_over_arcade(allowance, parts, x, y)
    }
}

// Whether two parts are the same floor of the same use, whatever they're marked with.
pub spec fn is_alike(piece: Part, like: Part) -> Bool {
  piece.level == like.level
    and piece.base == like.base
    and piece.top == like.top
    and piece.use == like.use
}

pub spec fn times_at(pieces: [Part], like: Part, x: Int, y: Int) -> Int {
  pieces.count(piece => is_alike(piece, like) and piece.rectangle.covers(x, y))
}

// No floor is lost, doubled or changed.
pub spec fn is_same_floor(pieces: [Part], parts: [Part]) -> Bool {
  every like: Part, x: Int, y: Int { times_at(pieces, like, x, y) == times_at(parts, like, x, y) }
}

// Whether a piece is marked with just those of the first `count` allowances that all of it fits.
pub spec fn is_marked(piece: Part, allowances: [Allowance], count: Int, parts: [Part]) -> Bool {
  every at in piece.fits { at < count } and every at, allowance in allowances {
    every x: Int, y: Int {
      if at < count and piece.rectangle.covers(x, y) {
        piece.fits.has(at) == fits(allowance, parts, piece, x, y)
      }
    }
  }
}

pub spec fn unfitted(pieces: [Part], at: Size) -> [Part] {
  pieces.filter(piece => not piece.fits.has(at))
}

pub spec fn higher_than(pieces: [Part], top: Int) -> [Part] {
  pieces.filter(piece => piece.top > top)
}

spec fn is_share_of(most: Int, terms: AllowanceCap, others: Int) -> Bool {
  most == max((others * terms.percent.units).floor_div(100_000), 1000 * terms.at_least.units)
}

// Whether it's the cap of the allowance at `at`, for the building that has these pieces.
pub spec fn is_cap(most: Amount?, allowance: Allowance, at: Size, pieces: [Part]) -> Bool {
  terms = allowance.cap else return most is none
  most is some(area) and any others: Amount {
    is_footprint(others, unfitted(pieces, at)) and is_share_of(area, terms, others)
  }
}

// A roof is the top of some floor that doesn't fit. All the floor above it fits, and keeps to the
// allowance's height and its cap.
pub spec fn is_roof(roof: Roof, allowances: [Allowance], pieces: [Part]) -> Bool {
  opaque
  allowance = allowances.get(roof.allowance) else return false
  height = allowance.height else return false
  any area: Amount, most: Amount? {
    is_footprint(area, higher_than(pieces, roof.top))
      and is_cap(most, allowance, roof.allowance, pieces)
      and area <= (most else area)
  }
    and any piece in pieces {
      piece.level > 0 and piece.top == roof.top and not piece.fits.has(roof.allowance)
    }
    and every piece in pieces {
      if piece.level > 0 and piece.top > roof.top {
        piece.fits.has(roof.allowance) and piece.top - roof.top <= height.units
      }
    }
}

// Whether the pieces are just a building's floor, and are marked truly.
pub spec fn are_pieces_of(pieces: [Part], allowances: [Allowance], parts: [Part]) -> Bool {
  opaque
  is_same_floor(pieces, parts) and every piece in pieces {
    is_marked(piece, allowances, allowances.size, parts)
      and every roof in piece.roofs { is_roof(roof, allowances, pieces) }
  }
}

// Whether an allowance names every coverage row that's in force in these districts.
pub spec fn names_rows_on(districts: [Text], allowance: Allowance, lot: Lot) -> Bool {
  every district in lot.districts {
    every row in district.limits {
      if districts.has(district.name) and row.applies(:coverage, lot.widest_street) {
        allowance.limits.has(row.id)
      }
    }
  }
}

// Whether there's floor above all of some ground, and it all fits the allowance at `at`.
pub spec fn is_only_under(ground: Rectangle, at: Size, pieces: [Part]) -> Bool {
  every x: Int, y: Int {
    if ground.covers(x, y) {
      is_roofed(pieces, x, y) and not is_roofed(unfitted(pieces, at), x, y)
    }
  }
}

pub spec fn is_taking(taking: Taking, lot: Lot, pieces: [Part]) -> Bool {
  opaque
  lot.rules.tables.allowances.get(taking.allowance) is some(allowance)
    and is_cap(taking.cap, allowance, taking.allowance, pieces)
    and every plot in taking.plots {
      names_rows_on(plot.tract.districts, allowance, lot)
        and is_only_under(plot.rectangle, taking.allowance, pieces)
    }
}

// No allowance has two, so none gets its cap twice.
pub spec fn are_takings(all: [Taking], lot: Lot, pieces: [Part]) -> Bool {
  every taking in all { is_taking(taking, lot, pieces) } and every j in 0..all.size {
    every i in 0..j { all[i].allowance < all[j].allowance }
  }
}

pub spec fn names(lot: Lot, at: Int, row: Text?) -> Bool {
  lot.rules.tables.allowances.get(at) is some(allowance)
    and any id in allowance.limits { row == id }
}

// Whether only allowances that name a height or a setback changed its measure, and a setback by no
// more than one of their depths. No other kind has an allowance here.
pub spec fn keeps_lengths(found: Measurement, lot: Lot) -> Bool {
  excuse = found.excuse else return true
  every at in excuse.allowances { names(lot, at, found.subject.source) }
    and match found.subject.kind {
      :height => not excuse.allowances.is_empty()
      :front_setback | :side_setback | :rear_setback => any at in excuse.allowances {
        lot.rules.tables.allowances.get(at)?.depth is some(depth)
          and found.measured - excuse.drawn <= depth.units
      }
      else => false
    }
}

pub spec fn is_in(plot: Plot, district: Text?) -> Bool {
  district is none or plot.tract.districts.any(name => district == name)
}

// Whether coverage leaves out only for allowances that take ground, and no more than their caps.
pub spec fn keeps_caps(found: Measurement, all: [Taking]) -> Bool {
  excuse = found.excuse else return true
  own = all.filter(taking => taking.plots.any(plot => is_in(plot, found.subject.district)))
  not own.is_empty()
    and excuse.allowances == own.map(taking => taking.allowance)
    and (own.any(taking => taking.cap is none)
      or excuse.drawn - found.measured <= own.sum(taking => taking.cap else 0))
}

pub spec fn keeps_allowances(found: Measurement, lot: Lot, all: [Taking]) -> Bool {
  if found.subject.kind is :coverage { keeps_caps(found, all) } else { keeps_lengths(found, lot) }
}
