// Compares every number of `check` with the model in model.tests, on made-up worlds. A test that
// goes through fixed seeds also lists what they have to reach, so that it can't agree by never
// getting there.
import ./findings { Measurement, Status }
import ./model { Judged }
import ./rules { Kind }
import ./worlds { World, place_of }

const ratios: List<Kind> = [:floor_area, :coverage]
const setbacks: List<Kind> = [:front_setback, :side_setback, :rear_setback]
const lengths: List<Kind> = [Kind.height] + setbacks

fn with_every_status(kinds: [Kind]) -> List<(Kind, Status)> {
  kinds.flat_map(kind => Status.all.map(status => (kind, status)))
}

// The model doesn't say what order the findings or a ratio's rules come in.
fn in_order(all: [Judged]) -> List<Judged> {
  all
    .map(each => Judged {
      ..each,
      measurement: with_sorted_rules(each.measurement),
      before: each.before.map(earlier => with_sorted_rules(earlier)),
    })
    .sorted_by(each => place_of(each.measurement))
}

fn with_sorted_rules(found: Measurement) -> Measurement {
  Measurement { ..found, rules: found.rules.sorted_by(rule => rule.cite) }
}

// Returns the findings, on which the two agree.
fn compare_with_model(seed: i128) -> List<Judged> { compare_in(World(seed), seed) }

fn compare_in(world: World, seed: i128) -> List<Judged> {
  some(expected) = model.answer(world) else {
    expect world.findings() is none
    return []
  }

  assessment = world.assess()
  found = in_order(assessment.findings.map(finding => Judged {
    measurement: finding.measurement,
    before: finding.before,
    status: finding.status,
    excess: finding.measurement.excess(),
  }))

  // The seed is there for a failure to print.
  expect (seed, found.size) == (seed, expected.findings.size)
  for at, finding in in_order(expected.findings) { expect (seed, found[at]) == (seed, finding) }
  expect assessment.ledger.map(line => (line.counted, line.exempt)) == expected.spaces
  expect assessment.offers == expected.offers
  statuses = found.map(finding => finding.status)
  expect assessment.verdict
    == if statuses.has(:prohibited) {
      :prohibited
    } else if statuses.has(:needs_special_permission) {
      :needs_special_permission
    } else {
      :allowed
    }

  found
}

test "every number of every finding agrees with the model" (seed: u64) {
  _ = compare_with_model(seed)
}

test "the model agrees on worlds that reach every status, and two bonuses, for every limit" {
  set_time_limit(120s)
  var statuses = Set<(Kind, Status)>(), with_two_bonuses = Set<Kind>()
  var from_lines = Set<Status>(), in_districts = Set<(Kind, Status)>()
  for seed in 0..400 {
    for finding in compare_with_model(seed) {
      kind = finding.measurement.subject.kind
      statuses.add((kind, finding.status))
      if finding.measurement.subject.street is not none { from_lines.add(finding.status) }
      if finding.measurement.subject.district is not none {
        in_districts.add((kind, finding.status))
      }

      if finding.measurement.grants.count(grant => grant.amount > 0) > 1 {
        with_two_bonuses.add(kind)
      }
    }
  }

  // Floor outside the lot is never protected or permitted, and an allowed use has no finding.
  others: List<(Kind, Status)> = [
    (:use, :protected),
    (:use, :needs_special_permission),
    (:use, :prohibited),
    (:lot_line, :within),
    (:lot_line, :prohibited),
  ]
  expect statuses == Set.of(with_every_status(ratios + lengths) + others)
  expect from_lines == Set.of(Status.all)
  expect in_districts == Set.of(with_every_status(ratios))
  expect with_two_bonuses == Set.of(ratios + lengths)
}

test "the model agrees on worlds where a protection is forfeit" {
  set_time_limit(120s)
  var kinds = Set<Kind>()
  for seed in 0..1500 {
    world = World.converted(seed)
    forfeit = (world.findings() else []).filter(finding => finding.is_forfeit)
    kinds.extend(forfeit.map(finding => finding.measurement.subject.kind))
    if seed < 200 or not forfeit.is_empty() { _ = compare_in(world, seed) }
  }

  expect kinds == Set.of(ratios)
}

test "the model agrees on worlds where floor that's within the tolerance breaks each kind of limit" {
  set_time_limit(120s)
  var kinds = Set<Kind>(), statuses = Set<Status>()
  for seed in 0..200 {
    world = World.astray(seed, 0.1)
    if world.step != 2000 { continue }
    for finding in compare_in(world, seed).filter(each => each.measurement.subject.is_on_fringe) {
      kinds.add(finding.measurement.subject.kind)
      statuses.add(finding.status)
    }
  }

  expect kinds == Set.of(lengths + [Kind.use])

  // That floor gets a finding only for an excess.
  expect statuses == Set.of<Status>([:protected, :needs_special_permission, :prohibited])
}

test "the model agrees on worlds where allowances reach every status, for every limit they can" {
  set_time_limit(120s)
  var statuses = Set<(Kind, Status)>(), with_two = Set<Kind>()
  var from_lines = Set<Status>(), in_overlays = Set<Status>()
  for seed in 400..2500 {
    if World(seed).tables.allowances.size < 2 { continue }
    for finding in compare_with_model(seed) {
      subject = finding.measurement.subject
      excuse = finding.measurement.excuse else continue
      statuses.add((subject.kind, finding.status))
      if excuse.allowances.size > 1 { with_two.add(subject.kind) }
      if subject.street is not none { from_lines.add(finding.status) }
      if subject.district is not none { in_overlays.add(finding.status) }
    }
  }

  expect statuses == Set.of(with_every_status([Kind.coverage] + lengths))
  expect from_lines == Set.of(Status.all) and in_overlays == Set.of(Status.all)

  // All the floor that's excused from a height takes the same roof, so no height has two.
  expect with_two == Set.of([Kind.coverage] + setbacks)
}
