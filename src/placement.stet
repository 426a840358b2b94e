// Measures what depends on where each part of a building stands: height, setbacks, uses and the lot
// line. A district's rule reaches just the floor that's over or under that district's land,
// and apart from that, the floor in the lot's fringe beside it.
import ./allowance_claims { keeps_lengths }
import ./bonuses { Grant, Offer }
import ./boundaries { Boundary, Street, street_margin }
import ./building { Part }
import ./findings { Citation, Leeway, Measurement, Subject, excess }
import ./fitting { Depth, best_depth, best_roof }
import ./fraction { Fraction }
import ./geometry { Bounds, Segment }
import ./input { Name }
import ./lot { Lot }
import ./patches { Patch }
import ./placement_claims {
  Duty, governs, has_lines, is_by_district, is_by_row, is_by_table, is_by_use_rule, is_from_line,
  is_clearly_over, kind_for, passes_tolerance, reaches_top, street_for,
}
import ./rules { District, Kind, Limit, UseRule }
import ./tracts { Tract, area_of, has_tract_in }
import ./units { Amount }

// Parts that have the same rectangle, and the land under it. A tower has many parts and few stacks.
data Stack { parts: List<Part>, ground: List<Tract> }

spec fn has_patches(stacks: [Stack]) -> Bool {
  every stack in stacks {
    every tract in stack.ground { not tract.patches.is_empty() }
  }
}

// Whether a part is in one of the stacks, with some land under it.
spec fn is_among(stacks: [Stack], part: Part) -> Bool {
  any stack in stacks { stack.parts.has(part) and not stack.ground.is_empty() }
}

spec fn stands_in(stacks: [Stack], part: Part, district: District) -> Bool {
  any stack in stacks {
    stack.parts.has(part) and has_tract_in(stack.ground, district)
  }
}

fn stack_up(lot: Lot, parts: [Part]) -> List<Stack> {
  claim has_patches(result)
  claim every part in parts {
    any stack in result {
      stack.parts.has(part)
        and lot.land_under(part.rectangle) returns _
        and stack.ground == lot.land_under(part.rectangle)
    }
  }

  parts
    .group_by(part => part.rectangle)
    .map((rectangle, alike) => Stack { parts: alike, ground: lot.land_under(rectangle) })
}

// Keeps the land that's in a district, and the stacks that have some.
fn standing_in(stacks: [Stack], district: District) -> List<Stack> {
  claim if has_patches(stacks) { has_patches(result) }
  claim every part: Part {
    if stands_in(stacks, part, district) { is_among(result, part) }
  }

  stacks.filter_map(stack => {
    ground = stack.ground.filter(tract => tract.districts.has(district.name))
    if ground.is_empty() { none } else { Stack { parts: stack.parts, ground } }
  })
}

fn above_ground(stacks: [Stack]) -> List<Stack> {
  claim if has_patches(stacks) { has_patches(result) }
  claim every part: Part {
    if is_among(stacks, part) and part.level > 0 { is_among(result, part) }
  }

  stacks.filter_map(stack => {
    parts = stack.parts.filter(part => part.is_above_ground())
    if parts.is_empty() { none } else { Stack { parts, ground: stack.ground } }
  })
}

fn Stack.area(self) -> Fraction {
  claim result.top() >= 0 and (@ground.is_empty() or result.top() > 0)

  area_of(@ground)
}

fn levels_of(parts: [Part]) -> List<Int> { Set.of(parts.map(part => part.level)).keys().sorted() }

// A row of a table, worked out in millimeters for one street, with its bonuses.
data Bound { row: Limit, citation: Citation, limit: Amount, leeway: Leeway, grants: List<Grant> }

spec fn Bound.is_for(self, district: District, street_width: Int, offers: [Offer]) -> Bool {
  @citation.names(district, @row)
    and placement_claims.sets(@row, street_width, offers, @limit, @leeway)
}

fn Bound.new(district: District, row: Limit, street_width: Amount, offers: [Offer]) -> Bound {
  claim result.row == row
  claim if row.kind.unit is :length { result.is_for(district, street_width, offers) }

  base = row.length(row.value, street_width)
  grants = bonuses.grants(offers, row, base)
  relief = bonuses.total(grants)
  limit = if row.kind.is_minimum { max(base - relief, 0) } else { base + relief }
  most = row.length(row.with_permission else row.value, street_width)
  Bound {
    row,
    citation: Citation { district: district.name, limit: row.id, cite: row.cite },
    limit,
    leeway: if excess(row.kind, most, limit) > 0 { :up_to(most) } else { :nothing },
    grants,
  }
}

// There's a bound for each row that applies, and for no other.
spec fn are_bounds(
  all: [Bound],
  district: District,
  offers: [Offer],
  kind: Kind,
  street_width: Int,
) -> Bool {
  all.map(bound => bound.row) == district.limits.filter(row => row.applies(kind, street_width))
    and every bound in all { bound.is_for(district, street_width, offers) }
}

fn bounds(district: District, offers: [Offer], kind: Kind, street_width: Amount) -> List<Bound> {
  claim if kind.unit is :length { are_bounds(result, district, offers, kind, street_width) }

  district.rows(kind, street_width).map(row => Bound(district, row, street_width, offers))
}

spec fn Bound.judges(self, found: Measurement, subject: Subject) -> Bool {
  found.subject == subject
    and found.scope is :whole
    and found.rules == [@citation]
    and found.limit == @limit
    and found.leeway == @leeway
}

fn Bound.subject(self, boundary: Int? = none, take street: Text? = none) -> Subject {
  Subject { kind: @row.kind, source: @row.id, boundary, street }
}

fn Bound.measurement(self, subject: Subject, measured: Amount, breaking: [Part]) -> Measurement {
  Measurement {
    subject,
    rules: [@citation],
    measured,
    limit: @limit,
    leeway: @leeway,
    grants: @grants,
    levels: levels_of(breaking),
  }
}

// Where a part is measured as ending, for a height row.
fn top_for(lot: Lot, row: Limit, part: Part) -> Amount {
  claim result == part.top or any roof in part.roofs {
    allowance_claims.names(lot, roof.allowance, row.id) and result == roof.top
  }

  best_roof(lot.rules.tables.allowances, row, part)?.top else part.top
}

fn height(lot: Lot, stacks: [Stack], bound: Bound) -> Measurement? {
  claim if result is some(found) { bound.judges(found, bound.subject()) }
  claim if result is some(found) and bound.row.kind is :height { keeps_lengths(found, lot) }
  claim every part: Part {
    if is_among(stacks, part) {
      result is some(found) and reaches_top(found, lot, bound.row, part)
    }
  }

  parts = stacks.flat_map(stack => stack.parts)
  drawn = try parts.map(part => part.top).max()
  top = try parts.map(part => top_for(lot, bound.row, part)).max()
  breaking = parts.filter(part => excess(:height, top_for(lot, bound.row, part), bound.limit) > 0)
  taken =
    parts.filter_map(part => best_roof(lot.rules.tables.allowances, bound.row, part)?.allowance)
  bound.measurement(bound.subject(), drawn, breaking).excused(top, Set.of(taken).keys().sorted())
}

// A patch under a stack, which is at least this far from a segment.
data Candidate { at_least: Amount, stack: Size, patch: read Patch }

// The patches under the stacks, with those that are likeliest to be near the segment first.
fn candidates_for(stacks: [Stack], segment: Segment) -> List<Candidate> {
  claim every part: Part {
    if has_patches(stacks) and is_among(stacks, part) { not result.is_empty() }
  }

  box = segment.bounds()
  var candidates = List<Candidate>()
  for at, stack in stacks {
    invariant if has_patches(stacks) and candidates.is_empty() {
      every done in stacks[..at] { done.ground.is_empty() }
    }

    for tract in stack.ground {
      for patch in tract.patches {
        candidates.push(Candidate { at_least: patch.bounds.least_distance(box), stack: at, patch })
      }
    }
  }

  candidates.sort_by(candidate => candidate.at_least)
  candidates
}

// A box around all the land that's under the stacks.
fn extent(stacks: [Stack]) -> Bounds? {
  var all: Bounds? = none
  for stack in stacks {
    for tract in stack.ground {
      for patch in tract.patches {
        all = geometry.enclose([all else patch.bounds, patch.bounds])
      }
    }
  }

  all
}

fn depth_for(depths: [Depth], part: Part) -> Amount { best_depth(depths, part)?.amount else 0 }

fn least_depth(depths: [Depth], parts: [Part]) -> Amount {
  claim any part in parts { result == depth_for(depths, part) }

  parts.map(part => depth_for(depths, part)).min() else panic("a stack has a part")
}

// Whether a distance is as drawn, or further by at most the depth that one of the parts takes.
spec fn is_moved_by_one(nearest: Nearest?, depths: [Depth], stacks: [Stack]) -> Bool {
  some(known) = nearest else return true
  known.drawn <= known.measured and any stack in stacks {
    any part in stack.parts { known.measured <= known.drawn + depth_for(depths, part) }
  }
}

// The least distances so far, as drawn and after allowances.
data Nearest { drawn: Amount, measured: Amount }

// Whether floor that's at least this far away, and takes at least this depth, can neither be the
// nearest nor break the limit.
fn is_too_far(at_least: Amount, depth: Amount, nearest: Nearest?, limit: Amount) -> Bool {
  nearest is some(known)
    and at_least >= known.drawn
    and at_least + depth >= max(known.measured, limit)
}

// Exact distances are slow, and a street's line may run on for kilometers. So this skips the
// segments and the patches that are too far to matter.
fn setback(
  lot: Lot,
  stacks: [Stack],
  line: [Segment],
  subject: Subject,
  bound: Bound,
) -> Measurement? {
  claim if result is some(found) { bound.judges(found, subject) }
  claim if result is some(found) and subject.kind.is_setback() and subject.source == bound.row.id {
    keeps_lengths(found, lot)
  }

  claim every part: Part {
    if has_patches(stacks) and is_among(stacks, part) and line.size > 0 { result is not none }
  }

  depths = fitting.depths(lot.rules.tables.allowances, bound.row)
  least_depths = stacks.map(stack => least_depth(depths, stack.parts))
  shallowest = try least_depths.min()
  var nearest: Nearest? = none
  var breaking = List<Part>()
  box = if line.size > 1 { extent(stacks) } else { none }  // One segment has nothing to skip.
  gaps = line.map(segment => (box?.least_distance(segment.bounds()) else 0, segment))
  for (gap, segment) in gaps.sorted_by(pair => pair.0) {
    invariant is_moved_by_one(nearest, depths, stacks)

    if is_too_far(gap, shallowest, nearest, bound.limit) { break }
    for tried, candidate in candidates_for(stacks, segment) {
      invariant tried == 0 or nearest is not none

      depth = least_depths[candidate.stack]
      if is_too_far(candidate.at_least, shallowest, nearest, bound.limit) { break }
      if is_too_far(candidate.at_least, depth, nearest, bound.limit) { continue }
      distance = candidate.patch.distance_to(segment)
      measured = distance + depth
      nearest = Nearest {
        drawn: min(nearest?.drawn else distance, distance),
        measured: min(nearest?.measured else measured, measured),
      }

      if measured < bound.limit {
        parts = stacks[candidate.stack].parts
        breaking.append(parts.filter(part => distance + depth_for(depths, part) < bound.limit))
      }
    }
  }

  Nearest { drawn, measured } = try nearest
  taken = depths.filter(
    depth => stacks.any(stack => stack.parts.any(part => best_depth(depths, part) == depth))
  )
  bound.measurement(subject, drawn, breaking)
    .excused(measured, taken.map(depth => depth.allowance).sorted())
}

fn setback_bounds(
  lot: Lot,
  district: District,
  offers: [Offer],
  boundary: Boundary,
) -> List<Bound> {
  claim are_bounds(
    result,
    district,
    offers,
    kind_for(lot, district, boundary),
    street_for(lot, boundary),
  )

  sides = bounds(district, offers, :side_setback, lot.widest_street)
  match boundary.role {
    :front(street) => bounds(district, offers, :front_setback, street.width)
    :side => sides
    :rear => {
      rears = bounds(district, offers, :rear_setback, lot.widest_street)
      if rears.is_empty() { sides } else { rears }
    }
  }
}

// Whether each of these parts of a stack has been added up, if its use is restricted.
spec fn are_added(
  parts: [Part],
  stack: Stack,
  rule: UseRule,
  areas: Map<Name, Fraction>,
  users: Map<Name, List<Part>>,
) -> Bool {
  stack.ground.is_empty() or every part in parts {
    if rule.restricts(part.use) {
      users.has(part.use) and areas.get(part.use) is some(area) and area.top() > 0
    }
  }
}

fn restricted_uses(stacks: [Stack], district: Text, rule: UseRule) -> List<Measurement> {
  claim every found in result {
    found.scope is :whole and found.excuse is none and is_by_use_rule(found, district, rule)
  }

  claim every part: Part {
    if is_among(stacks, part) and rule.restricts(part.use) {
      any found in result {
        found.subject.use is some(use) and use == part.use and found.measured > 0
      }
    }
  }

  var areas = Map<Name, Fraction>(), users = Map<Name, List<Part>>()
  for at, stack in stacks {
    invariant every done in stacks[..at] { are_added(done.parts, done, rule, areas, users) }
    invariant every _, area in areas { area.top() >= 0 }

    for part_at, part in stack.parts {
      invariant every done in stacks[..at] { are_added(done.parts, done, rule, areas, users) }
      invariant every _, area in areas { area.top() >= 0 }
      invariant are_added(stack.parts[..part_at], stack, rule, areas, users)
      invariant every use, _ in users { rule.restricts(use) }

      if rule.verdict(part.use) is :allowed { continue }
      edit area = areas.get_or_insert(part.use, Fraction(0))
      area = area.plus(stack.area())
      users.get_or_insert(part.use, []).push(part)
    }
  }

  users.map((use, parts) => Measurement {
    subject: Subject { kind: :use, source: district, use },
    rules: [Citation { district, limit: none, cite: rule.cite }],
    measured: areas[use].ceil(),
    limit: 0,
    leeway: if rule.verdict(use) is :prohibited { :nothing } else { :any_amount },
    levels: levels_of(parts),
  })
}

fn Stack.beyond_tolerance(self, lot: Lot, part: Part) -> Fraction {
  claim if passes_tolerance(lot, part) and @ground == lot.land_under(part.rectangle) {
    result.top() > 0
  }

  land = @area()
  outside = Fraction(part.rectangle.area()).minus(land)
  if outside.sign() == 0 { return outside }
  within = lot.fringe_area_under(part.rectangle)
  beyond = outside.minus(within)
  proof fraction.some_is_left(part.rectangle.area(), land, within, outside, beyond)
  prove if passes_tolerance(lot, part) and @ground == lot.land_under(part.rectangle) {
    land == area_of(lot.land_under(part.rectangle))
  }

  beyond
}

spec fn keep_to_tolerance(parts: [Part], stack: Stack, lot: Lot) -> Bool {
  every part in parts {
    not (passes_tolerance(lot, part)
      and lot.land_under(part.rectangle) returns _
      and stack.ground == lot.land_under(part.rectangle))
  }
}

fn beyond_lot_line(lot: Lot, stacks: [Stack]) -> Measurement {
  claim result.subject.kind is :lot_line and result.scope is :whole
  claim result.limit == 0 and result.leeway is :nothing and result.excuse is none
  claim result.measured > 0 or every stack in stacks { keep_to_tolerance(stack.parts, stack, lot) }

  var area = Fraction(0), breaking = List<Part>()
  for at, stack in stacks {
    invariant area.top() > 0
      or (area.top() == 0
        and every done in stacks[..at] { keep_to_tolerance(done.parts, done, lot) })

    for part_at, part in stack.parts {
      invariant area.top() > 0
        or (area.top() == 0
          and keep_to_tolerance(stack.parts[..part_at], stack, lot)
          and every done in stacks[..at] { keep_to_tolerance(done.parts, done, lot) })

      beyond = stack.beyond_tolerance(lot, part)
      if beyond.sign() > 0 {
        area = area.plus(beyond)
        breaking.push(part)
      }
    }
  }

  Measurement {
    subject: Subject { kind: :lot_line },
    rules: [],
    measured: area.ceil(),
    limit: 0,
    levels: levels_of(breaking),
  }
}

fn heights(lot: Lot, district: District, offers: [Offer], raised: [Stack]) -> List<Measurement> {
  claim every found in result { keeps_lengths(found, lot) }
  claim every found in result {
    found.scope is :whole
      and any row in district.limits { is_by_row(found, lot, offers, district, row, none) }
  }

  claim every part: Part, row: Limit {
    if is_among(raised, part) and district.limits.has(row) and governs(lot, district, row, none) {
      any found in result {
        is_by_row(found, lot, offers, district, row, none) and reaches_top(found, lot, row, part)
      }
    }
  }

  bounds(district, offers, :height, lot.widest_street)
    .filter_map(bound => height(lot, raised, bound))
}

fn setbacks(
  lot: Lot,
  district: District,
  offers: [Offer],
  raised: [Stack],
  boundary: Boundary,
) -> List<Measurement> {
  claim every found in result { keeps_lengths(found, lot) }
  claim every found in result {
    found.scope is :whole
      and any row in district.limits { is_by_row(found, lot, offers, district, row, boundary) }
  }

  claim every part: Part, row: Limit {
    if has_patches(raised)
        and is_among(raised, part)
        and district.limits.has(row)
        and governs(lot, district, row, boundary) {
      any found in result { is_by_row(found, lot, offers, district, row, boundary) }
    }
  }

  setback_bounds(lot, district, offers, boundary).filter_map(
    bound => setback(lot, raised, [boundary.segment], bound.subject(boundary.number), bound)
  )
}

fn line_setbacks(
  lot: Lot,
  district: District,
  offers: [Offer],
  raised: [Stack],
  street: Street,
) -> List<Measurement> {
  claim every found in result { keeps_lengths(found, lot) }
  claim every found in result {
    found.scope is :whole
      and any row in district.limits { is_from_line(found, offers, district, row, street) }
  }

  claim every part: Part, row: Limit {
    if has_patches(raised)
        and is_among(raised, part)
        and street.line.size > 0
        and district.limits.has(row)
        and row.applies(:front_setback, street.width) {
      any found in result { is_from_line(found, offers, district, row, street) }
    }
  }

  bounds(district, offers, :front_setback, street.width).filter_map(
    bound => setback(lot, raised, street.line, bound.subject(street: street.name), bound)
  )
}

fn lines_in(lot: Lot, district: District, offers: [Offer], raised: [Stack]) -> List<Measurement> {
  claim every found in result { keeps_lengths(found, lot) }
  claim every found in result {
    found.scope is :whole
      and found.subject.kind is :front_setback
      and found.subject.street is not none
      and is_by_district(found, lot, offers, district)
  }

  claim every part: Part {
    if has_patches(raised) and is_among(raised, part) { has_lines(result, lot, offers, district) }
  }

  lot.streets.flat_map(street => line_setbacks(lot, district, offers, raised, street))
}

// Whether a finding breaks its limit whenever the setback from a line is over 10 cm short of it.
pub spec fn stands_in_for(found: Measurement, line: Measurement) -> Bool {
  found.subject.kind == line.subject.kind
    and found.limit == line.limit
    and found.measured <= line.measured + if found.subject.street is none { 100 } else { 0 }
}

// A street's line needs no finding of its own if a boundary on that street is about as near to the
// floor, since the two are then one line that was surveyed twice. Each row has its own allowances,
// so each decides for itself.
fn is_repeated(lot: Lot, line: Measurement, others: [Measurement]) -> Bool {
  claim if result {
    line.subject.street is not none and any found in others { stands_in_for(found, line) }
  }

  street = line.subject.street else return false
  others.any(
    found => found.subject.kind == line.subject.kind
      and found.subject.source == line.subject.source
      and found.limit == line.limit
      and found.measured <= line.measured + street_margin
      and found.subject.street is none
      and found.subject.boundary is some(number)
      and lot.boundaries[number - 1].fronts(street)
  )
}

fn measure_in(lot: Lot, district: District, offers: [Offer], stacks: [Stack]) -> List<Measurement> {
  claim every found in result { keeps_lengths(found, lot) }
  claim every found in result {
    found.scope is :whole and is_by_district(found, lot, offers, district)
  }

  claim every part: Part, duty: Duty {
    if has_patches(stacks)
        and stands_in(stacks, part, district)
        and duty.district() == district
        and duty.is_for(lot, part) {
      any found in result { duty.is_checked_by(found, lot, offers, part) }
    }
  }

  claim every line in lines_in(lot, district, offers, above_ground(standing_in(stacks, district))) {
    any found in result { stands_in_for(found, line) }
  }

  standing = standing_in(stacks, district)
  raised = above_ground(standing)
  by_height = heights(lot, district, offers, raised)
  by_setback =
    lot.boundaries.flat_map(boundary => setbacks(lot, district, offers, raised, boundary))
  by_line =
    lines_in(lot, district, offers, raised).filter(line => not is_repeated(lot, line, by_setback))
  by_use = district.uses.map(rule => restricted_uses(standing, district.name, rule)) else []
  prove every part: Part, row: Limit, boundary: Boundary {
    if has_patches(raised)
        and is_among(raised, part)
        and district.limits.has(row)
        and lot.boundaries.has(boundary)
        and governs(lot, district, row, boundary) {
      any found in by_setback { is_by_row(found, lot, offers, district, row, boundary) }
    }
  }

  by_height + by_setback + by_line + by_use
}

// The setbacks from every street's line, in every district.
fn lines_for(lot: Lot, offers: [Offer], stacks: [Stack]) -> List<Measurement> {
  claim every line in result {
    line.subject.kind is :front_setback and line.subject.street is not none
  }

  claim every line in result {
    any district in lot.districts {
      lines_in(lot, district, offers, above_ground(standing_in(stacks, district))).has(line)
    }
  }

  claim every part: Part, district: District {
    if has_patches(stacks)
        and lot.districts.has(district)
        and part.level > 0
        and stands_in(stacks, part, district) {
      has_lines(result, lot, offers, district)
    }
  }

  all = lot.districts.flat_map(
    district => lines_in(lot, district, offers, above_ground(standing_in(stacks, district)))
  )
  prove every part: Part, district: District {
    if has_patches(stacks)
        and lot.districts.has(district)
        and part.level > 0
        and stands_in(stacks, part, district) {
      has_lines(all, lot, offers, district)
    }
  } by {
    // The district's own measurements have every line,
    spec own = lines_in(lot, district, offers, above_ground(standing_in(stacks, district)))
    prove has_lines(own, lot, offers, district)  // since the part stands in it,
    prove every line in own { all.has(line) }    // and they're all in the result.
  }

  all
}

spec fn is_owed(stacks: [Stack], lot: Lot, part: Part, duty: Duty) -> Bool {
  has_patches(stacks)
    and lot.districts.has(duty.district())
    and stands_in(stacks, part, duty.district())
    and duty.is_for(lot, part)
}

fn by_district(lot: Lot, offers: [Offer], stacks: [Stack]) -> List<Measurement> {
  claim every found in result { found.scope is :whole and is_by_table(found, lot, offers) }
  claim every found in result { keeps_lengths(found, lot) }
  claim every part: Part, duty: Duty {
    if is_owed(stacks, lot, part, duty) {
      any found in result { duty.is_checked_by(found, lot, offers, part) }
    }
  }

  claim every line in lines_for(lot, offers, stacks) {
    any found in result { stands_in_for(found, line) }
  }

  all = lot.districts.flat_map(district => measure_in(lot, district, offers, stacks))
  prove every part: Part, duty: Duty {
    if is_owed(stacks, lot, part, duty) {
      any found in all { duty.is_checked_by(found, lot, offers, part) }
    }
  } by {
    prove any found in measure_in(lot, duty.district(), offers, stacks) {
      duty.is_checked_by(found, lot, offers, part)
    }
  }

  prove every district in lot.districts {
    every line in lines_in(lot, district, offers, above_ground(standing_in(stacks, district))) {
      any found in all { stands_in_for(found, line) }
    }
  } by {
    prove any found in measure_in(lot, district, offers, stacks) { stands_in_for(found, line) }
  }

  all
}

fn stack_on_fringe(lot: Lot, parts: [Part]) -> List<Stack> {
  claim has_patches(result)
  claim every part in parts {
    every district: District {
      if has_tract_in(lot.fringe_under(part.rectangle), district) {
        stands_in(result, part, district)
      }
    }
  }

  parts.group_by(part => part.rectangle).filter_map((rectangle, alike) => {
    ground = lot.fringe_under(rectangle)
    if ground.is_empty() { none } else { Stack { parts: alike, ground } }
  })
}

pub spec fn has_excess(all: [Measurement], kind: Kind) -> Bool {
  any found in all { found.subject.kind == kind and found.is_over() }
}

fn on_fringe(found: Measurement) -> Measurement {
  Measurement { ..found, subject: Subject { ..found.subject, is_on_fringe: true } }
}

fn is_worse(found: Measurement, others: [Measurement]) -> Bool {
  claim if found.is_over() { result or has_excess(others, found.subject.kind) }

  found.excess() > 0
    and not others.any(other => other.subject == found.subject and other.excess() >= found.excess())
}

// Floor that's within the tolerance stands on no land, and could otherwise be at any height, of any
// use or in a setback. It's mostly the edge of a house, so it needs no finding unless it's further
// over a limit than the floor on the lot is. The same house's fronts stand in for a street's line,
// whether its floor is nearest to them on the lot or off it.
fn worse_on_fringe(
  lot: Lot,
  offers: [Offer],
  parts: [Part],
  on_lot: [Measurement],
) -> List<Measurement> {
  claim every found in result { found.scope is :whole and is_by_table(found, lot, offers) }
  claim every found in result { keeps_lengths(found, lot) }
  claim every off in measure_on_fringe(lot, offers, parts) {
    if is_clearly_over(off) {
      has_excess(on_lot, off.subject.kind) or has_excess(result, off.subject.kind)
    }
  }

  all = by_district(lot, offers, stack_on_fringe(lot, parts))
  worse = all
    .filter(found => is_worse(found, on_lot) and not is_repeated(lot, found, on_lot))
    .map(found => on_fringe(found))
  prove every found in all {
    is_by_table(on_fringe(found), lot, offers) and keeps_lengths(on_fringe(found), lot)
  }

  prove every found in all {
    if is_clearly_over(found) {
      has_excess(on_lot, found.subject.kind) or has_excess(worse, found.subject.kind)
    }
  }

  worse
}

// The parts have to come from `fitting.pieces`, or no allowance reaches them.
pub fn measure(lot: Lot, offers: [Offer], parts: [Part]) -> List<Measurement> {
  claim every found in result { found.scope is :whole and is_by_table(found, lot, offers) }
  claim every found in result { keeps_lengths(found, lot) }

  claim any found in result { found.subject.kind is :lot_line }

  // No rule is skipped, in any district that a part stands in.
  claim every part in parts {
    every duty: Duty {
      if duty.falls_on(lot, part) {
        any found in result { duty.is_checked_by(found, lot, offers, part) }
      }
    }
  }

  claim every line in measure_to_lines(lot, offers, parts) {
    any found in result { stands_in_for(found, line) }
  }

  claim every part in parts {
    if passes_tolerance(lot, part) { has_excess(result, :lot_line) }
  }

  claim every off in measure_on_fringe(lot, offers, parts) {
    if is_clearly_over(off) { has_excess(result, off.subject.kind) }
  }

  stacks = stack_up(lot, parts)
  on_lot = by_district(lot, offers, stacks)
  worse = worse_on_fringe(lot, offers, parts, on_lot)
  [beyond_lot_line(lot, stacks)] + on_lot + worse
}

// The setbacks from every street's line, including those that `measure` leaves out.
pub fn measure_to_lines(lot: Lot, offers: [Offer], parts: [Part]) -> List<Measurement> {
  claim every line in result { line.subject.kind is :front_setback }
  claim every line in result {
    any district in lot.districts {
      lines_in(lot, district, offers, above_ground(standing_in(stack_up(lot, parts), district)))
        .has(line)
    }
  }

  // No street or row is skipped, in any district that has floor above the ground.
  claim every part in parts {
    every district in lot.districts {
      if part.level > 0 and has_tract_in(lot.land_under(part.rectangle), district) {
        has_lines(result, lot, offers, district)
      }
    }
  }

  lines_for(lot, offers, stack_up(lot, parts))
}

// The measurements of the floor that's within the tolerance, including those that `measure` leaves
// out.
pub fn measure_on_fringe(lot: Lot, offers: [Offer], parts: [Part]) -> List<Measurement> {
  claim every off in result {
    if is_clearly_over(off) {
      any found in by_district(lot, offers, stack_on_fringe(lot, parts)) {
        found.subject.kind == off.subject.kind and is_clearly_over(found)
      }
    }
  }

  // No rule or street is skipped, in any district that a part is beside.
  claim every part in parts {
    every duty: Duty {
      if duty.falls_beside(lot, part) {
        any found in result { duty.is_checked_by(found, lot, offers, part) }
      }
    }
  }

  claim every part in parts {
    every district in lot.districts {
      if part.level > 0 and has_tract_in(lot.fringe_under(part.rectangle), district) {
        has_lines(result, lot, offers, district)
      }
    }
  }

  stacks = stack_on_fringe(lot, parts)
  (found, lines) = (by_district(lot, offers, stacks), lines_for(lot, offers, stacks))
  all = found.map(each => on_fringe(each)) + lines.map(line => on_fringe(line))
  prove every part: Part, duty: Duty {
    every each in found {
      if duty.is_checked_by(each, lot, offers, part) {
        all.has(on_fringe(each)) and duty.is_checked_by(on_fringe(each), lot, offers, part)
      }
    }
  }

  prove every part in parts {
    every duty: Duty {
      if duty.falls_beside(lot, part) { is_owed(stacks, lot, part, duty) }
    }
  }

  prove every district in lot.districts {
    if has_lines(lines, lot, offers, district) { has_lines(all, lot, offers, district) }
  }

  all
}
