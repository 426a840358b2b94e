// Accounts for every piece of floor as either counted or exempt.
import ./building { Part, total_area }
import ./rules { Exemption, percent_of }
import ./units { Amount }

// `exemption` is a position in the rule table's exemptions.
pub data Line { part: Part, exemption: Size?, counted: Amount, exempt: Amount }

fn is_for(exemption: Exemption, part: Part) -> Bool {
  claim result
    == (exemption.uses.has(part.use)
      and not (exemption.levels is :above_ground and part.level < 1)
      and not (exemption.levels is :below_ground and part.level >= 1))

  exemption.uses.has(part.use) and match exemption.levels {
    :all => true
    :above_ground => part.is_above_ground()
    :below_ground => not part.is_above_ground()
  }
}

// A space has one exemption at most, so that it can't be exempted twice.
pub fn exemption_for(exemptions: [Exemption], part: Part) -> Size? {
  exemptions.find_where(exemption => is_for(exemption, part))
}

// The spaces that share one cap: those of one exemption, on one floor if the cap is by the floor.
data Pot { exemption: Size, level: Int? }

fn pot_for(exemptions: [Exemption], part: Part) -> Pot? {
  at = try exemption_for(exemptions, part)
  Pot {
    exemption: at,
    level: if exemptions[at].cap is some(:percent_of_floor(_)) { part.level } else { none },
  }
}

// Returns none if there's no cap.
fn capacity(exemptions: [Exemption], parts: [Part], base: Amount, pot: Pot) -> Amount? {
  require base >= 0
  claim if result is some(most) { most >= 0 }

  match try exemptions[pot.exemption].cap {
    :percent_of_base(percent) => percent_of(base, percent)
    :percent_of_floor(percent) => {
      others = parts.filter(
        part => pot.level == part.level and exemption_for(exemptions, part) != pot.exemption
      )
      percent_of(others.sum(part => part.rectangle.area()), percent)
    }
  }
}

spec fn is_balanced(exemptions: [Exemption], line: Line) -> Bool {
  line.counted >= 0
    and line.exempt >= 0
    and line.counted + line.exempt == line.part.rectangle.area()
    and match line.exemption {
      some(at) => at < exemptions.size and is_for(exemptions[at], line.part)
      none => line.exempt == 0 and not exemptions.any(exemption => is_for(exemption, line.part))
    }
}

// `base` is the lot's floor area limit before any bonus. Where a cap runs out, the parts that come
// first get it.
pub fn tally(exemptions: [Exemption], parts: [Part], base: Amount) -> List<Line> {
  require base >= 0

  // Each part has one line, which divides just its area. Only an exemption for its use exempts any.
  claim result.map(line => line.part) == parts
  claim every line in result { is_balanced(exemptions, line) }

  // So the totals lose nothing, and have nothing twice.
  claim result.sum(line => line.counted) + result.sum(line => line.exempt) == total_area(parts)

  var lines = List<Line>(), left = Map<Pot, Amount?>()
  for part in parts {
    invariant every line in lines { is_balanced(exemptions, line) }
    invariant every _, room in left {
      if room is some(most) { most >= 0 }
    }

    area = part.rectangle.area()
    pot = pot_for(exemptions, part)
    var exempt: Amount = 0
    if pot is some(key) {
      room = if left.get(key) is some(known) {
        known
      } else {
        capacity(exemptions, parts, base, key)
      }

      exempt = if room is some(most) { min(area, most) } else { area }
      left[key] = room.map(most => most - exempt)
    }

    lines.push(Line { part, exemption: pot?.exemption, counted: area - exempt, exempt })
  }

  lines
}

pub fn counted(lines: [Line]) -> Amount { lines.sum(line => line.counted) }

pub fn exempt(lines: [Line]) -> Amount { lines.sum(line => line.exempt) }
