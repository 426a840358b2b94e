// Measures the floor whose use a district restricts.
import ../building { Part }
import ../findings { Citation, Measurement, Subject }
import ../fraction { Fraction }
import ../input { Name }
import ../placement_claims { is_by_use_rule }
import ../rules { UseRule }
import ./stacks { Stack, is_among, levels_of }

// Whether each of these parts of a stack has been added up, if its use is restricted.
spec fn are_added(
  parts: [Part],
  stack: Stack,
  rule: UseRule,
  areas: Map<Name, Fraction>,
  users: Map<Name, List<Part>>,
) -> Bool {
  stack.ground.is_empty() or every part in parts {
    if rule.restricts(part.use) {
      users.has(part.use) and areas.get(part.use) is some(area) and area.top() > 0
    }
  }
}

pub fn measure(stacks: [Stack], district: Text, rule: UseRule) -> List<Measurement> {
  claim every found in result {
    found.scope is :whole and found.excuse is none and is_by_use_rule(found, district, rule)
  }

  claim every part: Part {
    if is_among(stacks, part) and rule.restricts(part.use) {
      any found in result {
        found.subject.use is some(use) and use == part.use and found.measured > 0
      }
    }
  }

  var areas = Map<Name, Fraction>(), users = Map<Name, List<Part>>()
  for at, stack in stacks {
    invariant every done in stacks[..at] { are_added(done.parts, done, rule, areas, users) }
    invariant every _, area in areas { area.top() >= 0 }

    for part_at, part in stack.parts {
      invariant every done in stacks[..at] { are_added(done.parts, done, rule, areas, users) }
      invariant every _, area in areas { area.top() >= 0 }
      invariant are_added(stack.parts[..part_at], stack, rule, areas, users)
      invariant every use, _ in users { rule.restricts(use) }

      if rule.verdict(part.use) is :allowed { continue }
      edit area = areas.get_or_insert(part.use, Fraction(0))
      area = area.plus(stack.area())
      users.get_or_insert(part.use, []).push(part)
    }
  }

  users.map((use, parts) => Measurement {
    subject: Subject { kind: :use, source: district, use },
    rules: [Citation { district, limit: none, cite: rule.cite }],
    measured: areas[use].ceil(),
    limit: 0,
    leeway: if rule.verdict(use) is :prohibited { :nothing } else { :any_amount },
    levels: levels_of(parts),
  })
}
