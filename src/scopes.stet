// Gives each of a proposal's measurements its scope: the whole building, the floor that's kept of
// an older one, or the new floor. Only what's kept can be protected.
import ./additions
import ./building { Part }
import ./figures { Figures }
import ./findings { Measurement }
import ./lot { Lot }
import ./older { Older, Portions }
import ./placement
import ./rules { Kind }
import ./units { Amount }
import ./zoning_claims { divides, has_true_scopes, is_of, marks_only_older_floor }

// Whether these are the two portions' measurements, each marked as its own.
spec fn is_apart(proposal: Figures, all: [Measurement], lot: Lot, portions: Portions) -> Bool {
  every kind: Kind {
    own = all.filter(found => found.subject.kind == kind)
    is_of(own, :kept, lot, proposal.offers, kind, portions.kept)
      and is_of(own, :new, lot, proposal.offers, kind, portions.new)
  }
}

fn measure_apart(proposal: Figures, lot: Lot, portions: Portions) -> List<Measurement> {
  claim every covered: Amount { proposal.are_sound(result, lot, covered) }
  claim is_apart(proposal, result, lot, portions)

  placement.measure(lot, proposal.offers, portions.kept).to_judge
      .map(found => Measurement { ..found, scope: :kept })
    + placement.measure(lot, proposal.offers, portions.new).to_judge
      .map(found => Measurement { ..found, scope: :new })
}

spec fn has_subjects(all: [Measurement], wanted: [Measurement]) -> Bool {
  every each in wanted {
    any found in all { found.subject == each.subject }
  }
}

// The floor divided into kept and new, and the two portions' measurements.
data Division { portions: Portions, measurements: List<Measurement> }

fn still_fits(allowances: [Size], earlier: Part, part: Part) -> Bool {
  claim result == every at in allowances {
    if earlier.fits.has(at) { part.fits.has(at) }
  }

  allowances.all(at => part.fits.has(at) or not earlier.fits.has(at))
}

// Older floor that stops fitting an allowance that names a setback is new for all setbacks. Or a
// balcony that's protected in a setback could be walled in.
fn for_setbacks(proposal: Figures, lot: Lot, older: Older, plain: Division) -> Division {
  proved require is_apart(proposal, plain.measurements, lot, plain.portions)
  claim is_apart(proposal, result.measurements, lot, result.portions)
  claim every kind: Kind {
    if kind.is_setback() { divides(result.portions, lot, older, kind, proposal.pieces) }
  }

  claim every covered: Amount {
    if proposal.are_sound(plain.measurements, lot, covered) {
      proposal.are_sound(result.measurements, lot, covered)
    }
  }

  allowances = lot.rules.setback_allowances()
  portions = older.divide(proposal.pieces, (earlier, part) => still_fits(allowances, earlier, part))

  prove every earlier: Part, part: Part {
    still_fits(allowances, earlier, part) == zoning_claims.still_fits(lot, earlier, part)
  }

  prove every kind: Kind {
    if kind.is_setback() { divides(portions, lot, older, kind, proposal.pieces) }
  } by {
    zoning_claims.divides_by(
      (earlier, part) => still_fits(allowances, earlier, part),
      portions,
      lot,
      older,
      kind,
      proposal.pieces,
    )
  }

  // Measuring is slow, and usually nothing has stopped fitting.
  if portions == plain.portions { return plain }
  Division { measurements: measure_apart(proposal, lot, portions), portions }
}

// Measures kept floor apart from new floor, if this kind of limit is protected. `plain` has the
// floor divided whatever its uses.
fn with_scopes(
  proposal: Figures,
  lot: Lot,
  older: Older,
  kind: Kind,
  plain: Division,
  setbacks: Division,
) -> List<Measurement> {
  proved require lot.older == older
    and older.is_divided(proposal.pieces, (_, _) => true, plain.portions)
  proved require is_apart(proposal, plain.measurements, lot, plain.portions)
  proved require is_apart(proposal, setbacks.measurements, lot, setbacks.portions)
  proved require not kind.is_setback()
    or divides(setbacks.portions, lot, older, kind, proposal.pieces)
  claim every found in result { found.subject.kind == kind }
  claim every covered: Amount {
    if proposal.are_sound(proposal.to_judge, lot, covered)
        and proposal.are_sound(plain.measurements, lot, covered)
        and proposal.are_sound(setbacks.measurements, lot, covered) {
      proposal.are_sound(result, lot, covered)
    }
  }

  claim if kind is :floor_area | :coverage | :lot_line {
    has_subjects(result, of_kind(proposal.to_judge, kind))
  }

  claim if proposal.is_whole(lot) {
    has_true_scopes(result, lot, proposal.offers, kind, proposal.pieces)
  }

  whole = of_kind(proposal.to_judge, kind)
  if not older.protected.has(kind) { return whole }
  match kind {
    :floor_area => additions.kept_floor_area(whole, lot, older, proposal.pieces, proposal.base)
    :coverage =>
      additions.kept_coverage(whole, lot, older, proposal.pieces, proposal.takings, plain.portions)
    :height => {
      prove divides(plain.portions, lot, older, kind, proposal.pieces)
      of_kind(plain.measurements, kind)
    }
    :front_setback | :side_setback | :rear_setback => of_kind(setbacks.measurements, kind)
    :use => {
      portions = older.divide(proposal.pieces, (earlier, part) => earlier.use == part.use)
      proof zoning_claims.divides_by(
        (earlier, part) => earlier.use == part.use,
        portions,
        lot,
        older,
        kind,
        proposal.pieces,
      )
      of_kind(measure_apart(proposal, lot, portions), kind)
    }
    :lot_line => whole
  }
}

// The measurements to judge, in a list for each kind.
fn by_kind(proposal: Figures, lot: Lot) -> List<List<Measurement>> {
  claim result.size == Kind.all.size and every kind: Kind {
    every found in result[Int(kind)] { found.subject.kind == kind }
  }

  claim every kind: Kind {
    if proposal.is_whole(lot) {
      has_true_scopes(result[Int(kind)], lot, proposal.offers, kind, proposal.pieces)
    }
  } by {
    prove Kind.all[Int(kind)] == kind
  }

  claim every kind: Kind, covered: Amount {
    if proposal.are_sound(proposal.to_judge, lot, covered) {
      proposal.are_sound(result[Int(kind)], lot, covered)
    }
  }

  claim every kind: Kind {
    if kind is :floor_area | :coverage | :lot_line {
      has_subjects(result[Int(kind)], of_kind(proposal.to_judge, kind))
    }
  }

  prove every kind: Kind { Kind.all[Int(kind)] == kind }
  some(older) = lot.older else return Kind.all.map(kind => of_kind(proposal.to_judge, kind))
  portions = older.divide(proposal.pieces, (_, _) => true)
  plain = Division { measurements: measure_apart(proposal, lot, portions), portions }
  setbacks = for_setbacks(proposal, lot, older, plain)
  lists = Kind.all.map(kind => with_scopes(proposal, lot, older, kind, plain, setbacks))
  prove every kind: Kind {
    lists[Int(kind)] == with_scopes(proposal, lot, older, kind, plain, setbacks)
  }

  lists
}

// The measurements to judge, in the order of their kinds, and each marked with its scope.
pub fn divided(proposal: Figures, lot: Lot) -> List<Measurement> {
  claim every each in proposal.to_judge {
    if each.subject.kind is :floor_area | :coverage | :lot_line {
      any found in result { found.subject == each.subject }
    }
  }

  claim every covered: Amount {
    if proposal.are_sound(proposal.to_judge, lot, covered) {
      proposal.are_sound(result, lot, covered)
    }
  }

  claim if proposal.is_whole(lot) {
    marks_only_older_floor(result, lot, proposal.offers, proposal.pieces)
  }

  lists = by_kind(proposal, lot)
  all = in_order(lists)
  prove every each in proposal.to_judge {
    if each.subject.kind is :floor_area | :coverage | :lot_line {
      any found in all { found.subject == each.subject }
    }
  } by {
    prove of_kind(proposal.to_judge, each.subject.kind).has(each)
  }

  all
}

// Joins the measurements of each kind.
fn in_order(lists: [List<Measurement>]) -> List<Measurement> {
  proved require lists.size == Kind.all.size and every kind: Kind {
    every found in lists[Int(kind)] { found.subject.kind == kind }
  }

  claim every kind: Kind {
    result.filter(found => found.subject.kind == kind) == lists[Int(kind)]
  }

  claim every kind: Kind {
    every found in lists[Int(kind)] { result.has(found) }
  }

  claim every found in result { lists[Int(found.subject.kind)].has(found) }

  var all = List<Measurement>()
  for at, own in lists {
    invariant every kind: Kind {
      all.filter(found => found.subject.kind == kind)
        == if Int(kind) < at { lists[Int(kind)] } else { [] }
    }

    all.extend(own)
  }

  all
}

fn of_kind(measurements: [Measurement], kind: Kind) -> List<Measurement> {
  measurements.filter(found => found.subject.kind == kind)
}
