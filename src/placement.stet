// Measures what depends on where each part of a building stands: height, setbacks, uses and the lot
// line. A district's rule reaches just the floor that's over or under that district's land,
// and apart from that, the floor in the lot's fringe beside it.
import ./allowance_claims { keeps_lengths }
import ./bonuses { Grant, Offer }
import ./boundaries { Boundary, Street, street_margin }
import ./building { Part }
import ./findings { Citation, Leeway, Measurement, Subject, excess }
import ./fitting { Depth, best_depth, best_roof }
import ./fraction { Fraction }
import ./geometry { Bounds, Segment }
import ./input { Name }
import ./lot { Lot }
import ./patches { Patch }
import ./placement_claims {
  Duty, governs, has_excess, has_lines, has_lines_on_land, holds_on_fringe, holds_on_land,
  is_about_as_near, is_by_district, is_by_row, is_by_table, is_by_use_rule, is_clearly_over,
  is_from_line, kind_for, passes_tolerance, reaches_top, street_for,
}
import ./rules { District, Kind, Limit, UseRule }
import ./tracts { Tract, area_of, has_tract_in }
import ./units { Amount }

// Parts that have the same rectangle, and the land under it. A tower has many parts and few stacks.
data Stack { parts: List<Part>, ground: List<Tract> }

spec fn has_patches(stacks: [Stack]) -> Bool {
  every stack in stacks {
    every tract in stack.ground { not tract.patches.is_empty() }
  }
}

// Whether a part is in one of the stacks, with some land under it.
spec fn is_among(stacks: [Stack], part: Part) -> Bool {
  any stack in stacks { stack.parts.has(part) and not stack.ground.is_empty() }
}

spec fn stands_in(stacks: [Stack], part: Part, district: District) -> Bool {
  any stack in stacks {
    stack.parts.has(part) and has_tract_in(stack.ground, district)
  }
}

// `ground` is the lot's land, or else its fringe.
fn stack_up(ground: [Tract], parts: [Part]) -> List<Stack> {
  claim has_patches(result)
  claim every part in parts {
    any stack in result {
      stack.parts.has(part)
        and tracts.under(ground, part.rectangle) returns _
        and stack.ground == tracts.under(ground, part.rectangle)
    }
  }

  parts
    .group_by(part => part.rectangle)
    .map((rectangle, alike) => Stack { parts: alike, ground: tracts.under(ground, rectangle) })
}

// Keeps the land that's in a district, and the stacks that have some.
fn standing_in(stacks: [Stack], district: District) -> List<Stack> {
  claim if has_patches(stacks) { has_patches(result) }
  claim every part: Part {
    if stands_in(stacks, part, district) { is_among(result, part) }
  }

  stacks.filter_map(stack => {
    ground = stack.ground.filter(tract => tract.districts.has(district.name))
    if ground.is_empty() { none } else { Stack { parts: stack.parts, ground } }
  })
}

fn above_ground(stacks: [Stack]) -> List<Stack> {
  claim if has_patches(stacks) { has_patches(result) }
  claim every part: Part {
    if is_among(stacks, part) and part.level > 0 { is_among(result, part) }
  }

  stacks.filter_map(stack => {
    parts = stack.parts.filter(part => part.is_above_ground())
    if parts.is_empty() { none } else { Stack { parts, ground: stack.ground } }
  })
}

fn Stack.area(self) -> Fraction {
  claim result.top() >= 0 and (@ground.is_empty() or result.top() > 0)

  area_of(@ground)
}

fn levels_of(parts: [Part]) -> List<Int> { Set.of(parts.map(part => part.level)).keys().sorted() }

// A row of a table, worked out in millimeters for one street, with its bonuses.
data Bound { row: Limit, citation: Citation, limit: Amount, leeway: Leeway, grants: List<Grant> }

spec fn Bound.is_for(self, district: District, street_width: Int, offers: [Offer]) -> Bool {
  @citation.names(district, @row)
    and placement_claims.sets(@row, street_width, offers, @limit, @leeway)
}

fn Bound.new(district: District, row: Limit, street_width: Amount, offers: [Offer]) -> Bound {
  claim result.row == row
  claim if row.kind.unit is :length { result.is_for(district, street_width, offers) }

  base = row.length(row.value, street_width)
  grants = bonuses.grants(offers, row, base)
  relief = bonuses.total(grants)
  limit = if row.kind.is_minimum { max(base - relief, 0) } else { base + relief }
  most = row.length(row.with_permission else row.value, street_width)
  Bound {
    row,
    citation: Citation { district: district.name, limit: row.id, cite: row.cite },
    limit,
    leeway: if excess(row.kind, most, limit) > 0 { :up_to(most) } else { :nothing },
    grants,
  }
}

// There's a bound for each row that applies, and for no other.
spec fn are_bounds(
  all: [Bound],
  district: District,
  offers: [Offer],
  kind: Kind,
  street_width: Int,
) -> Bool {
  all.map(bound => bound.row) == district.limits.filter(row => row.applies(kind, street_width))
    and every bound in all { bound.is_for(district, street_width, offers) }
}

fn bounds(district: District, offers: [Offer], kind: Kind, street_width: Amount) -> List<Bound> {
  claim if kind.unit is :length { are_bounds(result, district, offers, kind, street_width) }

  district.rows(kind, street_width).map(row => Bound(district, row, street_width, offers))
}

spec fn Bound.judges(self, found: Measurement, subject: Subject) -> Bool {
  found.subject == subject
    and found.scope is :whole
    and found.rules == [@citation]
    and found.limit == @limit
    and found.leeway == @leeway
}

fn Bound.subject(self, boundary: Int? = none, take street: Text? = none) -> Subject {
  Subject { kind: @row.kind, source: @row.id, boundary, street }
}

fn Bound.measurement(self, subject: Subject, measured: Amount, breaking: [Part]) -> Measurement {
  Measurement {
    subject,
    rules: [@citation],
    measured,
    limit: @limit,
    leeway: @leeway,
    grants: @grants,
    levels: levels_of(breaking),
  }
}

// Where a part is measured as ending, for a height row.
fn top_for(lot: Lot, row: Limit, part: Part) -> Amount {
  claim result == part.top or any roof in part.roofs {
    allowance_claims.names(lot, roof.allowance, row.id) and result == roof.top
  }

  best_roof(lot.rules.tables.allowances, row, part)?.top else part.top
}

fn height(lot: Lot, stacks: [Stack], bound: Bound) -> Measurement? {
  claim if result is some(found) { bound.judges(found, bound.subject()) }
  claim if result is some(found) and bound.row.kind is :height { keeps_lengths(found, lot) }
  claim every part: Part {
    if is_among(stacks, part) {
      result is some(found) and reaches_top(found, lot, bound.row, part)
    }
  }

  parts = stacks.flat_map(stack => stack.parts)
  drawn = try parts.map(part => part.top).max()
  top = try parts.map(part => top_for(lot, bound.row, part)).max()
  breaking = parts.filter(part => excess(:height, top_for(lot, bound.row, part), bound.limit) > 0)
  taken =
    parts.filter_map(part => best_roof(lot.rules.tables.allowances, bound.row, part)?.allowance)
  bound.measurement(bound.subject(), drawn, breaking).excused(top, Set.of(taken).keys().sorted())
}

// A patch under a stack, which is at least this far from a segment.
data Candidate { at_least: Amount, stack: Size, patch: read Patch }

// The patches under the stacks, with those that are likeliest to be near the segment first.
fn candidates_for(stacks: [Stack], segment: Segment) -> List<Candidate> {
  claim every part: Part {
    if has_patches(stacks) and is_among(stacks, part) { not result.is_empty() }
  }

  box = segment.bounds()
  var candidates = List<Candidate>()
  for at, stack in stacks {
    invariant if has_patches(stacks) and candidates.is_empty() {
      every done in stacks[..at] { done.ground.is_empty() }
    }

    for tract in stack.ground {
      for patch in tract.patches {
        candidates.push(Candidate { at_least: patch.bounds.least_distance(box), stack: at, patch })
      }
    }
  }

  candidates.sort_by(candidate => candidate.at_least)
  candidates
}

// A box around all the land that's under the stacks.
fn extent(stacks: [Stack]) -> Bounds? {
  var all: Bounds? = none
  for stack in stacks {
    for tract in stack.ground {
      for patch in tract.patches {
        all = geometry.enclose([all else patch.bounds, patch.bounds])
      }
    }
  }

  all
}

fn depth_for(depths: [Depth], part: Part) -> Amount { best_depth(depths, part)?.amount else 0 }

fn least_depth(depths: [Depth], parts: [Part]) -> Amount {
  claim any part in parts { result == depth_for(depths, part) }

  parts.map(part => depth_for(depths, part)).min() else panic("a stack has a part")
}

// Whether a distance is as drawn, or further by at most the depth that one of the parts takes.
spec fn is_moved_by_one(nearest: Nearest?, depths: [Depth], stacks: [Stack]) -> Bool {
  some(known) = nearest else return true
  known.drawn <= known.measured and any stack in stacks {
    any part in stack.parts { known.measured <= known.drawn + depth_for(depths, part) }
  }
}

// The least distances so far, as drawn and after allowances.
data Nearest { drawn: Amount, measured: Amount }

// Whether floor that's at least this far away, and takes at least this depth, can neither be the
// nearest nor break the limit.
fn is_too_far(at_least: Amount, depth: Amount, nearest: Nearest?, limit: Amount) -> Bool {
  nearest is some(known)
    and at_least >= known.drawn
    and at_least + depth >= max(known.measured, limit)
}

// Exact distances are slow, and a street's line may run on for kilometers. So this skips the
// segments and the patches that are too far to matter.
fn setback(
  lot: Lot,
  stacks: [Stack],
  line: [Segment],
  subject: Subject,
  bound: Bound,
) -> Measurement? {
  claim if result is some(found) { bound.judges(found, subject) }
  claim if result is some(found) and subject.kind.is_setback() and subject.source == bound.row.id {
    keeps_lengths(found, lot)
  }

  claim every part: Part {
    if has_patches(stacks) and is_among(stacks, part) and line.size > 0 { result is not none }
  }

  depths = fitting.depths(lot.rules.tables.allowances, bound.row)
  least_depths = stacks.map(stack => least_depth(depths, stack.parts))
  shallowest = try least_depths.min()
  var nearest: Nearest? = none
  var breaking = List<Part>()
  box = if line.size > 1 { extent(stacks) } else { none }  // One segment has nothing to skip.
  gaps = line.map(segment => (box?.least_distance(segment.bounds()) else 0, segment))
  for (gap, segment) in gaps.sorted_by(pair => pair.0) {
    invariant is_moved_by_one(nearest, depths, stacks)

    if is_too_far(gap, shallowest, nearest, bound.limit) { break }
    for tried, candidate in candidates_for(stacks, segment) {
      invariant tried == 0 or nearest is not none

      depth = least_depths[candidate.stack]
      if is_too_far(candidate.at_least, shallowest, nearest, bound.limit) { break }
      if is_too_far(candidate.at_least, depth, nearest, bound.limit) { continue }
      distance = candidate.patch.distance_to(segment)
      measured = distance + depth
      nearest = Nearest {
        drawn: min(nearest?.drawn else distance, distance),
        measured: min(nearest?.measured else measured, measured),
      }

      if measured < bound.limit {
        parts = stacks[candidate.stack].parts
        breaking.append(parts.filter(part => distance + depth_for(depths, part) < bound.limit))
      }
    }
  }

  Nearest { drawn, measured } = try nearest
  taken = depths.filter(
    depth => stacks.any(stack => stack.parts.any(part => best_depth(depths, part) == depth))
  )
  bound.measurement(subject, drawn, breaking)
    .excused(measured, taken.map(depth => depth.allowance).sorted())
}

fn setback_bounds(
  lot: Lot,
  district: District,
  offers: [Offer],
  boundary: Boundary,
) -> List<Bound> {
  claim are_bounds(
    result,
    district,
    offers,
    kind_for(lot, district, boundary),
    street_for(lot, boundary),
  )

  sides = bounds(district, offers, :side_setback, lot.widest_street)
  match boundary.role {
    :front(street) => bounds(district, offers, :front_setback, street.width)
    :side => sides
    :rear => {
      rears = bounds(district, offers, :rear_setback, lot.widest_street)
      if rears.is_empty() { sides } else { rears }
    }
  }
}

// Whether each of these parts of a stack has been added up, if its use is restricted.
spec fn are_added(
  parts: [Part],
  stack: Stack,
  rule: UseRule,
  areas: Map<Name, Fraction>,
  users: Map<Name, List<Part>>,
) -> Bool {
  stack.ground.is_empty() or every part in parts {
    if rule.restricts(part.use) {
      users.has(part.use) and areas.get(part.use) is some(area) and area.top() > 0
    }
  }
}

fn restricted_uses(stacks: [Stack], district: Text, rule: UseRule) -> List<Measurement> {
  claim every found in result {
    found.scope is :whole and found.excuse is none and is_by_use_rule(found, district, rule)
  }

  claim every part: Part {
    if is_among(stacks, part) and rule.restricts(part.use) {
      any found in result {
        found.subject.use is some(use) and use == part.use and found.measured > 0
      }
    }
  }

  var areas = Map<Name, Fraction>(), users = Map<Name, List<Part>>()
  for at, stack in stacks {
    invariant every done in stacks[..at] { are_added(done.parts, done, rule, areas, users) }
    invariant every _, area in areas { area.top() >= 0 }

    for part_at, part in stack.parts {
      invariant every done in stacks[..at] { are_added(done.parts, done, rule, areas, users) }
      invariant every _, area in areas { area.top() >= 0 }
      invariant are_added(stack.parts[..part_at], stack, rule, areas, users)
      invariant every use, _ in users { rule.restricts(use) }

      if rule.verdict(part.use) is :allowed { continue }
      edit area = areas.get_or_insert(part.use, Fraction(0))
      area = area.plus(stack.area())
      users.get_or_insert(part.use, []).push(part)
    }
  }

  users.map((use, parts) => Measurement {
    subject: Subject { kind: :use, source: district, use },
    rules: [Citation { district, limit: none, cite: rule.cite }],
    measured: areas[use].ceil(),
    limit: 0,
    leeway: if rule.verdict(use) is :prohibited { :nothing } else { :any_amount },
    levels: levels_of(parts),
  })
}

fn Stack.beyond_tolerance(self, lot: Lot, part: Part) -> Fraction {
  claim if passes_tolerance(lot, part) and @ground == lot.land_under(part.rectangle) {
    result.top() > 0
  }

  land = @area()
  outside = Fraction(part.rectangle.area()).minus(land)
  if outside.sign() == 0 { return outside }
  within = lot.fringe_area_under(part.rectangle)
  beyond = outside.minus(within)
  proof fraction.some_is_left(part.rectangle.area(), land, within, outside, beyond)
  prove if passes_tolerance(lot, part) and @ground == lot.land_under(part.rectangle) {
    land == area_of(lot.land_under(part.rectangle))
  }

  beyond
}

spec fn keep_to_tolerance(parts: [Part], stack: Stack, lot: Lot) -> Bool {
  every part in parts {
    not (passes_tolerance(lot, part)
      and lot.land_under(part.rectangle) returns _
      and stack.ground == lot.land_under(part.rectangle))
  }
}

fn beyond_lot_line(lot: Lot, stacks: [Stack]) -> Measurement {
  claim result.subject == Subject { kind: :lot_line } and result.scope is :whole
  claim result.limit == 0 and result.leeway is :nothing and result.excuse is none
  claim result.measured > 0 or every stack in stacks { keep_to_tolerance(stack.parts, stack, lot) }

  var area = Fraction(0), breaking = List<Part>()
  for at, stack in stacks {
    invariant area.top() > 0
      or (area.top() == 0
        and every done in stacks[..at] { keep_to_tolerance(done.parts, done, lot) })

    for part_at, part in stack.parts {
      invariant area.top() > 0
        or (area.top() == 0
          and keep_to_tolerance(stack.parts[..part_at], stack, lot)
          and every done in stacks[..at] { keep_to_tolerance(done.parts, done, lot) })

      beyond = stack.beyond_tolerance(lot, part)
      if beyond.sign() > 0 {
        area = area.plus(beyond)
        breaking.push(part)
      }
    }
  }

  Measurement {
    subject: Subject { kind: :lot_line },
    rules: [],
    measured: area.ceil(),
    limit: 0,
    levels: levels_of(breaking),
  }
}

fn heights(lot: Lot, district: District, offers: [Offer], raised: [Stack]) -> List<Measurement> {
  claim every found in result { keeps_lengths(found, lot) }
  claim every found in result {
    found.scope is :whole
      and any row in district.limits { is_by_row(found, lot, offers, district, row, none) }
  }

  claim every part: Part, row: Limit {
    if is_among(raised, part) and district.limits.has(row) and governs(lot, district, row, none) {
      any found in result {
        is_by_row(found, lot, offers, district, row, none) and reaches_top(found, lot, row, part)
      }
    }
  }

  bounds(district, offers, :height, lot.widest_street)
    .filter_map(bound => height(lot, raised, bound))
}

fn setbacks(
  lot: Lot,
  district: District,
  offers: [Offer],
  raised: [Stack],
  boundary: Boundary,
) -> List<Measurement> {
  claim every found in result { keeps_lengths(found, lot) }
  claim every found in result {
    found.scope is :whole
      and any row in district.limits { is_by_row(found, lot, offers, district, row, boundary) }
  }

  claim every part: Part, row: Limit {
    if has_patches(raised)
        and is_among(raised, part)
        and district.limits.has(row)
        and governs(lot, district, row, boundary) {
      any found in result { is_by_row(found, lot, offers, district, row, boundary) }
    }
  }

  setback_bounds(lot, district, offers, boundary).filter_map(
    bound => setback(lot, raised, [boundary.segment], bound.subject(boundary.number), bound)
  )
}

fn line_setbacks(
  lot: Lot,
  district: District,
  offers: [Offer],
  raised: [Stack],
  street: Street,
) -> List<Measurement> {
  claim every found in result { keeps_lengths(found, lot) }
  claim every found in result {
    found.scope is :whole
      and any row in district.limits { is_from_line(found, offers, district, row, street) }
  }

  claim every part: Part, row: Limit {
    if has_patches(raised)
        and is_among(raised, part)
        and street.line.size > 0
        and district.limits.has(row)
        and row.applies(:front_setback, street.width) {
      any found in result { is_from_line(found, offers, district, row, street) }
    }
  }

  bounds(district, offers, :front_setback, street.width).filter_map(
    bound => setback(lot, raised, street.line, bound.subject(street: street.name), bound)
  )
}

fn lines_in(lot: Lot, district: District, offers: [Offer], raised: [Stack]) -> List<Measurement> {
  claim every found in result { keeps_lengths(found, lot) }
  claim every found in result {
    found.scope is :whole
      and found.subject.kind is :front_setback
      and found.subject.street is not none
      and is_by_district(found, lot, offers, district)
  }

  claim every part: Part {
    if has_patches(raised) and is_among(raised, part) { has_lines(result, lot, offers, district) }
  }

  lot.streets.flat_map(street => line_setbacks(lot, district, offers, raised, street))
}

// Whether a setback from a boundary makes the same row's setback from a street's line a repeat. The
// boundary fronts that street and is about as near to the floor, so the two are one line that was
// mapped twice. Each row has its own allowances, so each decides for itself.
fn stands_in_for(lot: Lot, front: Measurement, line: Measurement) -> Bool {
  claim if result { is_about_as_near(front, line) }

  front.subject.kind == line.subject.kind
    and front.subject.source == line.subject.source
    and front.limit == line.limit
    and front.measured <= line.measured + street_margin
    and front.subject.street is none
    and front.subject.boundary is some(number)
    and line.subject.street is some(street)
    and lot.boundaries[number - 1].fronts(street)
}

fn has_stand_in(lot: Lot, found: Measurement, others: [Measurement]) -> Bool {
  claim if result {
    any front in others { is_about_as_near(front, found) }
  }

  found.subject.street is not none and others.any(front => stands_in_for(lot, front, found))
}

// On the lot, every measurement gets a finding, except a street's line that a front stands in for.
fn needed_on_lot(lot: Lot, all: [Measurement]) -> List<Measurement> {
  claim every found in result { all.has(found) }
  claim every found in all {
    result.has(found) or any front in result { is_about_as_near(front, found) }
  }

  all.filter(found => not has_stand_in(lot, found, all))
}

fn is_worse(found: Measurement, on_lot: [Measurement]) -> Bool {
  claim if found.is_over() { result or has_excess(on_lot, found.subject.kind) }

  found.excess() > 0
    and not on_lot.any(
      other => marked_on_fringe(other.subject) == found.subject and other.excess() >= found.excess()
    )
}

// Floor on the fringe is mostly the edge of a house, so it needs no finding unless it's further
// over a limit than the floor on the lot is. The house's fronts stand in for a street's line,
// whether its floor is nearest to them on the lot or on the fringe.
fn needed_on_fringe(lot: Lot, all: [Measurement], on_lot: [Measurement]) -> List<Measurement> {
  claim every found in result { all.has(found) }
  claim every found in all {
    if is_clearly_over(found) {
      has_excess(on_lot, found.subject.kind) or has_excess(result, found.subject.kind)
    }
  }

  all.filter(
    found => is_worse(found, on_lot)
      and not has_stand_in(lot, found, all)
      and not has_stand_in(lot, found, on_lot)
  )
}

fn marked_on_fringe(subject: Subject) -> Subject { Subject { ..subject, is_on_fringe: true } }

fn measure_in(lot: Lot, district: District, offers: [Offer], stacks: [Stack]) -> List<Measurement> {
  claim every found in result { keeps_lengths(found, lot) }
  claim every found in result {
    found.scope is :whole and is_by_district(found, lot, offers, district)
  }

  claim every part: Part, duty: Duty {
    if has_patches(stacks)
        and stands_in(stacks, part, district)
        and duty.district() == district
        and duty.is_for(lot, part) {
      any found in result { duty.is_checked_by(found, lot, offers, part) }
    }
  }

  claim every part: Part {
    if has_patches(stacks) and stands_in(stacks, part, district) and part.level > 0 {
      has_lines(result, lot, offers, district)
    }
  }

  standing = standing_in(stacks, district)
  raised = above_ground(standing)
  by_height = heights(lot, district, offers, raised)
  by_setback =
    lot.boundaries.flat_map(boundary => setbacks(lot, district, offers, raised, boundary))
  by_line = lines_in(lot, district, offers, raised)
  by_use = district.uses.map(rule => restricted_uses(standing, district.name, rule)) else []
  prove every part: Part, row: Limit, boundary: Boundary {
    if has_patches(raised)
        and is_among(raised, part)
        and district.limits.has(row)
        and lot.boundaries.has(boundary)
        and governs(lot, district, row, boundary) {
      any found in by_setback { is_by_row(found, lot, offers, district, row, boundary) }
    }
  }

  by_height + by_setback + by_line + by_use
}

spec fn is_owed(stacks: [Stack], lot: Lot, part: Part, duty: Duty) -> Bool {
  has_patches(stacks)
    and lot.districts.has(duty.district())
    and stands_in(stacks, part, duty.district())
    and duty.is_for(lot, part)
}

fn by_district(lot: Lot, offers: [Offer], stacks: [Stack]) -> List<Measurement> {
  claim every found in result { found.scope is :whole and is_by_table(found, lot, offers) }
  claim every found in result { keeps_lengths(found, lot) }
  claim every part: Part, duty: Duty {
    if is_owed(stacks, lot, part, duty) {
      any found in result { duty.is_checked_by(found, lot, offers, part) }
    }
  }

  claim every part: Part, district: District {
    if has_patches(stacks)
        and lot.districts.has(district)
        and part.level > 0
        and stands_in(stacks, part, district) {
      has_lines(result, lot, offers, district)
    }
  }

  all = lot.districts.flat_map(district => measure_in(lot, district, offers, stacks))
  prove every part: Part, duty: Duty {
    if is_owed(stacks, lot, part, duty) {
      any found in all { duty.is_checked_by(found, lot, offers, part) }
    }
  } by {
    prove any found in measure_in(lot, duty.district(), offers, stacks) {
      duty.is_checked_by(found, lot, offers, part)
    }
  }

  prove every part: Part, district: District {
    if has_patches(stacks)
        and lot.districts.has(district)
        and part.level > 0
        and stands_in(stacks, part, district) {
      has_lines(all, lot, offers, district)
    }
  } by {
    // The district's own measurements have every line,
    spec own = measure_in(lot, district, offers, stacks)
    prove has_lines(own, lot, offers, district)  // since the part stands in it,
    prove every line in own { all.has(line) }    // and they're all in the result.
  }

  all
}

fn measure_on_lot(lot: Lot, offers: [Offer], parts: [Part]) -> List<Measurement> {
  claim every found in result { found.scope is :whole and is_by_table(found, lot, offers) }
  claim every found in result { keeps_lengths(found, lot) }
  claim holds_on_land(result, lot, offers, parts)
  claim has_lines_on_land(result, lot, offers, parts)
  claim any found in result {
    found.subject == Subject { kind: :lot_line }
      and (found.is_over() or not any part in parts { passes_tolerance(lot, part) })
  }

  stacks = stack_up(lot.lands, parts)
  [beyond_lot_line(lot, stacks)] + by_district(lot, offers, stacks)
}

// Floor on the fringe stands on no land, and could otherwise be at any height, of any use or in a
// setback. So it's measured as if the fringe were the land.
fn measure_on_fringe(lot: Lot, offers: [Offer], parts: [Part]) -> List<Measurement> {
  claim every found in result { found.scope is :whole and is_by_table(found, lot, offers) }
  claim every found in result { keeps_lengths(found, lot) }
  claim holds_on_fringe(result, lot, offers, parts)

  by_district(lot, offers, stack_up(lot.fringe, parts))
    .map(found => Measurement { ..found, subject: marked_on_fringe(found.subject) })
}

// `on_lot` and `on_fringe` have every measurement. Some of them only repeat what another says, and
// `to_judge` has the rest, which get a finding.
pub data Readings {
  on_lot: List<Measurement>,
  on_fringe: List<Measurement>,
  to_judge: List<Measurement>,
}

// The parts have to come from `fitting.pieces`, or no allowance applies to them.
pub fn measure(lot: Lot, offers: [Offer], parts: [Part]) -> Readings {
  claim every found in result.to_judge { found.scope is :whole and is_by_table(found, lot, offers) }
  claim every found in result.to_judge { keeps_lengths(found, lot) }

  // The lot line is always judged, and floor that's beyond the tolerance breaks it.
  claim any found in result.to_judge { found.subject.kind is :lot_line }
  claim every part in parts {
    if passes_tolerance(lot, part) { has_excess(result.to_judge, :lot_line) }
  }

  // No rule or street is skipped, in any district that a part stands in or beside.
  claim holds_on_land(result.to_judge, lot, offers, parts)
  claim has_lines_on_land(result.on_lot, lot, offers, parts)
  claim holds_on_fringe(result.on_fringe, lot, offers, parts)

  // Leaving out the repeats hides no excess, except for up to 10 cm from a street's line.
  claim every found in result.on_lot {
    result.to_judge.has(found) or any front in result.to_judge { is_about_as_near(front, found) }
  }

  claim every found in result.on_fringe {
    if is_clearly_over(found) { has_excess(result.to_judge, found.subject.kind) }
  }

  on_lot = measure_on_lot(lot, offers, parts)
  on_fringe = measure_on_fringe(lot, offers, parts)
  needed = needed_on_lot(lot, on_lot)
  Readings { to_judge: needed + needed_on_fringe(lot, on_fringe, needed), on_lot, on_fringe }
}
