// Measures a whole building, and weighs it against the older one on its lot.
import ./allowance_claims { are_pieces_of, are_takings, keeps_allowances }
import ./bonuses { Offer }
import ./building { Building, Part, footprint, shadows }
import ./coverage { Taking }
import ./findings { Finding, Measurement, judge }
import ./fitting
import ./fraction { Fraction }
import ./input { Invalid }
import ./ledger { Line }
import ./lot { Lot }
import ./older { Older, Portions }
import ./placement { Readings }
import ./quotas
import ./ratio_claims { has_quotas }
import ./ratios
import ./rectangles { Rectangle }
import ./rules { Kind }
import ./tracts { Extent }
import ./units { Amount }
import ./zoning_claims {
  divides, has_true_scopes, is_of, marks_only_older_floor, has_its_limit, has_its_total, has_totals,
  is_ledger_of, is_clear_of,
}

// `base` is the floor area limit before any bonus, and `pieces` is the building's floor, marked
// with the allowances that it fits.
pub data Survey {
  offers: List<Offer>,
  base: Amount,
  ledger: List<Line>,
  pieces: List<Part>,
  takings: List<Taking>,
  readings: Readings,
  measurements: List<Measurement>,
}

// `covered` is the building's footprint.
pub spec fn Survey.are_sound(self, all: [Measurement], lot: Lot, covered: Int) -> Bool {
  every found in all {
    has_its_limit(found, lot, @offers)
      and has_its_total(found, @ledger, covered)
      and keeps_allowances(found, lot, @takings)
  }
}

// Whether it measures all of its pieces, with none marked as kept.
pub spec fn Survey.is_whole(self, lot: Lot) -> Bool {
  @base == ratio_claims.pooled(lot, :floor_area, false)
    and are_takings(@takings, lot, @pieces)
    and @measurements.all(found => found.scope is :whole)
    and every kind: Kind {
      kind is :floor_area | :coverage
        or is_of(
          @measurements.filter(found => found.subject.kind == kind),
          :whole,
          lot,
          @offers,
          kind,
          @pieces,
        )
    }
}

// The whole lot's coverage.
fn ground_covered(lot: Lot, offers: [Offer], building: Building, takings: [Taking]) -> Measurement
    fails Invalid {
  covered = footprint(building.parts)
  coverage.excuse(
    ratios.entitlement(lot, offers, :coverage).against(covered),
    Fraction(covered),
    takings,
  )
}

pub fn Survey.new(lot: Lot, building: Building) -> Survey fails Invalid {
  claim if succeeds { result.is_whole(lot) }
  claim if succeeds {
    are_pieces_of(result.pieces, lot.rules.tables.allowances, building.parts)
  }

  claim if succeeds {
    bonuses.are_offers(result.offers, lot.rules.tables.bonuses, building)
  }

  claim if succeeds {
    result.readings == placement.measure(lot, result.offers, result.pieces)
  }

  claim if succeeds { is_ledger_of(result.ledger, lot, building.parts) }
  claim if succeeds {
    has_totals(result.measurements) and has_quotas(result.measurements, lot)
  }

  claim if succeeds {
    result.are_sound(result.measurements, lot, footprint(building.parts))
  }

  offers = bonuses.offers(lot.rules.tables.bonuses, lot, building)

  // No offers are passed, or a floor area bonus would raise the exemptions' caps too.
  base = ratios.entitlement(lot, [], :floor_area).limit
  prove ratio_claims.earned(lot, [], :floor_area) == 0
  prove base == ratio_claims.pooled(lot, :floor_area, false)
  lines = ledger.tally(lot.rules.tables.exemptions, building.parts, base)
  pieces = fitting.pieces(lot.rules.tables.allowances, building.parts)
  takings = coverage.takings(lot, pieces)
  readings = placement.measure(lot, offers, pieces)
  measurements = [
    ratios.entitlement(lot, offers, :floor_area).against(ledger.counted(lines)),
    ground_covered(lot, offers, building, takings),
  ]
    + quotas.measure(lot, offers, lines, takings)
    + readings.to_judge
  Survey { offers, base, ledger: lines, pieces, takings, readings, measurements }
}

// Where the new floor that's counted stands. Exempt floor that changes its use is new, or a garage
// could become homes under the protection.
fn new_counted_floor(lot: Lot, older: Older, pieces: [Part], base: Amount) -> List<Rectangle> {
  claim every extent: Extent {
    if base == ratio_claims.pooled(lot, :floor_area, false)
        and every addition in result { is_clear_of(lot, addition, extent) } {
      zoning_claims.counts_no_new_floor(lot, older, pieces, extent)
    }
  }

  exemptions = lot.rules.tables.exemptions
  portions = older.divide(
    pieces,
    (earlier, part) => earlier.use == part.use or ledger.exemption_for(exemptions, earlier) is none,
  )
  prove divides(portions, lot, older, :floor_area, pieces)
  lines = ledger.tally(exemptions, portions.kept + portions.new, base)
  ledger.not_wholly_exempt(exemptions, lines, portions.new).map(part => part.rectangle)
}

// The ground that new floor stands over, and no kept floor does.
fn new_ground(portions: Portions) -> List<Rectangle> {
  claim zoning_claims.has_new_ground(result, portions)

  rectangles.uncovered(shadows(portions.new), shadows(portions.kept))
}

fn counts_in(lot: Lot, rectangle: Rectangle, extent: Extent) -> Bool {
  claim result or is_clear_of(lot, rectangle, extent)

  match extent {
    :whole_lot => true
    :district(name) => lot.has_ground_under(rectangle, name)
  }
}

// A ratio can't be taken apart, so it counts as kept only if nothing is added where it's measured.
fn kept_unless(whole: [Measurement], is_added_to: pure fn(Extent) -> Bool) -> List<Measurement> {
  claim result.map(found => Measurement { ..found, scope: :whole })
    == whole.map(found => Measurement { ..found, scope: :whole })
  claim every found in result { whole.has(found) or not is_added_to(found.subject.extent()) }

  whole.map(found => if is_added_to(found.subject.extent()) {
    found
  } else {
    Measurement { ..found, scope: :kept }
  })
}

// Whether new ground is in an extent, and isn't all taken there by these allowances.
fn adds_ground(lot: Lot, with_room: [Taking], addition: Rectangle, extent: Extent) -> Bool {
  claim every pieces: List<Part> {
    if not result and zoning_claims.have_room(with_room, lot, pieces) {
      zoning_claims.adds_no_ground(lot, pieces, addition, extent)
    }
  }

  counts_in(lot, addition, extent) and not coverage.is_taken(lot, with_room, addition, extent)
}

// New ground ends protection, unless an allowance takes it whose cap has room for all that it
// takes.
fn kept_coverage(
  whole: [Measurement],
  lot: Lot,
  older: Older,
  pieces: [Part],
  takings: [Taking],
  portions: Portions,
) -> List<Measurement> {
  proved require older.is_divided(pieces, (_, _) => true, portions)
  claim result.map(found => Measurement { ..found, scope: :whole })
    == whole.map(found => Measurement { ..found, scope: :whole })
  claim if are_takings(takings, lot, pieces) {
    every found in result {
      whole.has(found)
        or zoning_claims.covers_no_new_ground(lot, older, pieces, found.subject.extent())
    }
  }

  additions = new_ground(portions)
  prove every extent: Extent {
    if every addition in additions { zoning_claims.adds_no_ground(lot, pieces, addition, extent) } {
      zoning_claims.covers_no_new_ground(lot, older, pieces, extent)
    }
  } by {
    zoning_claims.ground_was_covered(lot, older, pieces, portions, additions, extent)
  }

  lapsed = coverage.lapsed(lot, older.pieces, pieces, takings)
  with_room = takings.filter(taking => taking.has_room())
  prove if are_takings(takings, lot, pieces) { zoning_claims.have_room(with_room, lot, pieces) }
  kept_unless(
    whole,
    extent => lapsed.any(tract => extent.has(tract))
      or additions.any(addition => adds_ground(lot, with_room, addition, extent)),
  )
}

// Whether these are the two portions' measurements, each marked as its own.
spec fn Survey.is_apart(self, all: [Measurement], lot: Lot, portions: Portions) -> Bool {
  every kind: Kind {
    own = all.filter(found => found.subject.kind == kind)
    is_of(own, :kept, lot, @offers, kind, portions.kept)
      and is_of(own, :new, lot, @offers, kind, portions.new)
  }
}

fn Survey.measure_apart(self, lot: Lot, portions: Portions) -> List<Measurement> {
  claim every covered: Amount { @are_sound(result, lot, covered) }
  claim @is_apart(result, lot, portions)

  placement.measure(lot, @offers, portions.kept).to_judge
      .map(found => Measurement { ..found, scope: :kept })
    + placement.measure(lot, @offers, portions.new).to_judge
      .map(found => Measurement { ..found, scope: :new })
}

spec fn has_subjects(all: [Measurement], wanted: [Measurement]) -> Bool {
  every each in wanted {
    any found in all { found.subject == each.subject }
  }
}

// The floor divided into kept and new, and the two portions' measurements.
data Shapes { portions: Portions, measurements: List<Measurement> }

fn still_fits(allowances: [Size], earlier: Part, part: Part) -> Bool {
  claim result == every at in allowances {
    if earlier.fits.has(at) { part.fits.has(at) }
  }

  allowances.all(at => part.fits.has(at) or not earlier.fits.has(at))
}

// Older floor that stops fitting an allowance that names a setback is new for all setbacks. Or a
// balcony that's protected in a setback could be walled in.
fn Survey.for_setbacks(self, lot: Lot, older: Older, shapes: Shapes) -> Shapes {
  proved require @is_apart(shapes.measurements, lot, shapes.portions)
  claim @is_apart(result.measurements, lot, result.portions)
  claim every kind: Kind {
    if kind.is_setback() { divides(result.portions, lot, older, kind, @pieces) }
  }

  claim every covered: Amount {
    if @are_sound(shapes.measurements, lot, covered) {
      @are_sound(result.measurements, lot, covered)
    }
  }

  for_setbacks = lot.rules.setback_allowances()
  portions = older.divide(@pieces, (earlier, part) => still_fits(for_setbacks, earlier, part))

  prove every earlier: Part, part: Part {
    still_fits(for_setbacks, earlier, part) == zoning_claims.still_fits(lot, earlier, part)
  }

  prove every kind: Kind {
    if kind.is_setback() { divides(portions, lot, older, kind, @pieces) }
  } by {
    zoning_claims.divides_by(
      (earlier, part) => still_fits(for_setbacks, earlier, part),
      portions,
      lot,
      older,
      kind,
      @pieces,
    )
  }

  // Measuring is slow, and usually nothing has stopped fitting.
  if portions == shapes.portions { return shapes }
  Shapes { measurements: @measure_apart(lot, portions), portions }
}

// Measures kept floor apart from new floor, if this kind of limit is protected. `shapes` has the
// floor divided whatever its uses.
fn Survey.with_scopes(
  self,
  lot: Lot,
  older: Older,
  kind: Kind,
  shapes: Shapes,
  setbacks: Shapes,
) -> List<Measurement> {
  proved require lot.older == older and older.is_divided(@pieces, (_, _) => true, shapes.portions)
  proved require @is_apart(shapes.measurements, lot, shapes.portions)
  proved require @is_apart(setbacks.measurements, lot, setbacks.portions)
  proved require not kind.is_setback() or divides(setbacks.portions, lot, older, kind, @pieces)
  claim every found in result { found.subject.kind == kind }
  claim every covered: Amount {
    if @are_sound(@measurements, lot, covered)
        and @are_sound(shapes.measurements, lot, covered)
        and @are_sound(setbacks.measurements, lot, covered) {
      @are_sound(result, lot, covered)
    }
  }

  claim if kind is :floor_area | :coverage | :lot_line {
    has_subjects(result, of_kind(@measurements, kind))
  }

  claim if @is_whole(lot) { has_true_scopes(result, lot, @offers, kind, @pieces) }

  whole = of_kind(@measurements, kind)
  if not older.protected.has(kind) { return whole }
  match kind {
    :floor_area => {
      additions = new_counted_floor(lot, older, @pieces, @base)
      kept_unless(whole, extent => additions.any(addition => counts_in(lot, addition, extent)))
    }
    :coverage => kept_coverage(whole, lot, older, @pieces, @takings, shapes.portions)
    :height => {
      prove divides(shapes.portions, lot, older, kind, @pieces)
      of_kind(shapes.measurements, kind)
    }
    :front_setback | :side_setback | :rear_setback => of_kind(setbacks.measurements, kind)
    :use => {
      portions = older.divide(@pieces, (earlier, part) => earlier.use == part.use)
      proof zoning_claims.divides_by(
        (earlier, part) => earlier.use == part.use,
        portions,
        lot,
        older,
        kind,
        @pieces,
      )
      of_kind(@measure_apart(lot, portions), kind)
    }
    :lot_line => whole
  }
}

// The measurements to judge, in a list for each kind.
fn Survey.by_kind(self, lot: Lot) -> List<List<Measurement>> {
  claim result.size == Kind.all.size and every kind: Kind {
    every found in result[Int(kind)] { found.subject.kind == kind }
  }

  claim every kind: Kind {
    if @is_whole(lot) {
      has_true_scopes(result[Int(kind)], lot, @offers, kind, @pieces)
    }
  } by {
    prove Kind.all[Int(kind)] == kind
  }

  claim every kind: Kind, covered: Amount {
    if @are_sound(@measurements, lot, covered) { @are_sound(result[Int(kind)], lot, covered) }
  }

  claim every kind: Kind {
    if kind is :floor_area | :coverage | :lot_line {
      has_subjects(result[Int(kind)], of_kind(@measurements, kind))
    }
  }

  prove every kind: Kind { Kind.all[Int(kind)] == kind }
  some(older) = lot.older else return Kind.all.map(kind => of_kind(@measurements, kind))
  portions = older.divide(@pieces, (_, _) => true)
  shapes = Shapes { measurements: @measure_apart(lot, portions), portions }
  setbacks = @for_setbacks(lot, older, shapes)
  lists = Kind.all.map(kind => @with_scopes(lot, older, kind, shapes, setbacks))
  prove every kind: Kind {
    lists[Int(kind)] == @with_scopes(lot, older, kind, shapes, setbacks)
  }

  lists
}

// The measurements to judge, in the order of their kinds.
fn Survey.to_judge(self, lot: Lot) -> List<Measurement> {
  claim every each in @measurements {
    if each.subject.kind is :floor_area | :coverage | :lot_line {
      any found in result { found.subject == each.subject }
    }
  }

  claim every covered: Amount {
    if @are_sound(@measurements, lot, covered) { @are_sound(result, lot, covered) }
  }

  claim if @is_whole(lot) { marks_only_older_floor(result, lot, @offers, @pieces) }

  by_kind = @by_kind(lot)
  all = in_order(by_kind)
  prove every each in @measurements {
    if each.subject.kind is :floor_area | :coverage | :lot_line {
      any found in all { found.subject == each.subject }
    }
  } by {
    prove of_kind(@measurements, each.subject.kind).has(each)
  }

  all
}

// Joins the measurements of each kind.
fn in_order(by_kind: [List<Measurement>]) -> List<Measurement> {
  proved require by_kind.size == Kind.all.size and every kind: Kind {
    every found in by_kind[Int(kind)] { found.subject.kind == kind }
  }

  claim every kind: Kind {
    result.filter(found => found.subject.kind == kind) == by_kind[Int(kind)]
  }

  claim every kind: Kind {
    every found in by_kind[Int(kind)] { result.has(found) }
  }

  claim every found in result { by_kind[Int(found.subject.kind)].has(found) }

  var all = List<Measurement>()
  for at, own in by_kind {
    invariant every kind: Kind {
      all.filter(found => found.subject.kind == kind)
        == if Int(kind) < at { by_kind[Int(kind)] } else { [] }
    }

    all.extend(own)
  }

  all
}

fn of_kind(measurements: [Measurement], kind: Kind) -> List<Measurement> {
  measurements.filter(found => found.subject.kind == kind)
}

// Whether a finding is weighed against the older building's measurement of the same thing, if
// there's one.
pub spec fn has_its_before(finding: Finding, lot: Lot) -> Bool {
  some(older) = lot.older else return finding.before is none
  Survey(lot, older.building) returns was
    and finding.before
      == (was.measurements + was.readings.on_lot + was.readings.on_fringe).first_where(
        earlier => earlier.subject == finding.measurement.subject
      )
}

// Judges just the whole lot's floor area, for an older building that has that right.
fn judge_floor_area(lot: Lot, older: Older, proposal: Building, pieces: [Part]) -> Finding
    fails Invalid {
  tables = lot.rules.tables
  base = ratios.entitlement(lot, [], :floor_area).limit
  [now, before] = [proposal, older.building].map(
    building => ratios.entitlement(lot, bonuses.offers(tables.bonuses, lot, building), :floor_area)
      .against(ledger.counted(ledger.tally(tables.exemptions, building.parts, base)))
  ) else panic("there are two")
  additions = new_counted_floor(lot, older, pieces, base)
  judge(kept_unless([now], _ => not additions.is_empty())[0], before)
}

// The same, for coverage.
fn judge_coverage(lot: Lot, older: Older, proposal: Building, pieces: [Part]) -> Finding
    fails Invalid {
  all = lot.rules.tables.bonuses
  takings = coverage.takings(lot, pieces)
  now = ground_covered(lot, bonuses.offers(all, lot, proposal), proposal, takings)
  before = ground_covered(
    lot,
    bonuses.offers(all, lot, older.building),
    older.building,
    coverage.takings(lot, older.pieces),
  )
  portions = older.divide(pieces, (_, _) => true)
  judge(kept_coverage([now], lot, older, pieces, takings, portions)[0], before)
}

// Whether the whole lot's floor area or coverage would have an unprotected excess, if the site had
// no overlays. A strict row can hide that a bonus was given up, for one.
fn is_unprotected_without_overlays(
  lot: Lot,
  proposal: Building,
  pieces: [Part],
  kind: Kind,
) -> Bool {
  finding = {
    bare = lot.without_overlays() else return false
    older = bare.older else panic("the site has an older building")
    if kind is :floor_area {
      judge_floor_area(bare, older, proposal, pieces)
    } else {
      judge_coverage(bare, older, proposal, pieces)
    }
  } catch Invalid(_) {
    return false  // Some land has this limit only from an overlay, so there'd be none to break.
  }

  finding.status is not :within | :protected
}

// Whether the whole lot's floor area or coverage is forfeit or protected just as it would stand
// with no overlays, and no other finding is forfeit.
pub spec fn heeds_overlays(finding: Finding, lot: Lot, proposal: Building, pieces: [Part]) -> Bool {
  subject = finding.measurement.subject
  if subject.kind is not :floor_area | :coverage or subject.district is not none {
    return not finding.is_forfeit
  }

  if not (finding.is_forfeit or finding.status is :protected) { return true }
  is_unprotected_without_overlays(lot, proposal, pieces, subject.kind) returns _
    and finding.is_forfeit == is_unprotected_without_overlays(lot, proposal, pieces, subject.kind)
}

fn Survey.weigh(
  self,
  lot: Lot,
  proposal: Building,
  found: Measurement,
  before: Measurement?,
) -> Finding {
  claim result.measurement == found and result.before == before
  claim heeds_overlays(result, lot, proposal, @pieces)

  is_forfeit = found.subject.is_total()
    and judge(found, before).status is :protected
    and is_unprotected_without_overlays(lot, proposal, @pieces, found.subject.kind)
  judge(found, before, is_forfeit)
}

// The survey has to be the proposal's.
pub fn Survey.findings(self, lot: Lot, proposal: Building) -> List<Finding> fails Invalid {
  claim if succeeds { result.map(finding => finding.measurement) == @to_judge(lot) }
  claim if succeeds {
    every finding in result { has_its_before(finding, lot) }
  }

  claim if succeeds {
    every finding in result { heeds_overlays(finding, lot, proposal, @pieces) }
  }

  all = @to_judge(lot)
  some(older) = lot.older else return all.map(found => judge(found))
  was = Survey(lot, older.building)

  // Kept floor may need a finding for a street's line, or on the fringe, only because another wing
  // is pulled down. So it's weighed against the older building even where that had no finding.
  earlier = was.measurements + was.readings.on_lot + was.readings.on_fringe
  var judged = List<Finding>()
  for at, found in all {
    invariant judged.map(finding => finding.measurement) == all[..at]
    invariant every finding in judged { has_its_before(finding, lot) }
    invariant every finding in judged { heeds_overlays(finding, lot, proposal, @pieces) }

    judged.push(
      @weigh(lot, proposal, found, earlier.first_where(each => each.subject == found.subject))
    )
  }

  judged
}
