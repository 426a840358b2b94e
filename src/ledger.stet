// Accounts for every piece of floor as either counted or exempt.
import ./building { Part, total_area }
import ./fraction { Fraction }
import ./rules { Exemption, percent_of }
import ./units { Amount }

// `exemption` is a position in the rule table's exemptions.
pub data Line { part: Part, exemption: Size?, counted: Amount, exempt: Amount }

spec fn fits(exemption: Exemption, part: Part) -> Bool {
  exemption.uses.has(part.use)
    and not (exemption.levels is :above_ground and part.level < 1)
    and not (exemption.levels is :below_ground and part.level >= 1)
}

pub spec fn first_fit(exemptions: [Exemption], part: Part) -> Int? {
  exemptions.find_where(exemption => fits(exemption, part))
}

fn is_for(exemption: Exemption, part: Part) -> Bool {
  claim result == fits(exemption, part)

  exemption.uses.has(part.use) and match exemption.levels {
    :all => true
    :above_ground => part.is_above_ground()
    :below_ground => not part.is_above_ground()
  }
}

// A space has one exemption at most, so that it can't be exempted twice.
pub fn exemption_for(exemptions: [Exemption], part: Part) -> Size? {
  claim result == first_fit(exemptions, part)

  exemptions.find_where(exemption => is_for(exemption, part))
}

// The spaces that share one cap: those of one exemption, on one floor if the cap is by the floor.
data Pot { exemption: Size, level: Int? }

fn pot_for(exemptions: [Exemption], part: Part) -> Pot? {
  at = try exemption_for(exemptions, part)
  Pot {
    exemption: at,
    level: if exemptions[at].cap is some(:percent_of_floor(_)) { part.level } else { none },
  }
}

// The most that an exemption may take off the building, or off one floor if its cap is by the
// floor.
spec fn cap_of(exemptions: [Exemption], parts: [Part], base: Int, at: Int, level: Int?) -> Int? {
  others = parts.filter(part => level == part.level and first_fit(exemptions, part) != at)
  match try exemptions.get(at)?.cap {
    :percent_of_base(share) => base * share.units / 100_000
    :percent_of_floor(share) => total_area(others) * share.units / 100_000
  }
}

// Returns none if there's no cap.
fn capacity(exemptions: [Exemption], parts: [Part], base: Amount, pot: Pot) -> Amount? {
  require base >= 0
  claim if result is some(most) { most >= 0 }
  claim result == cap_of(exemptions, parts, base, pot.exemption, pot.level)

  match try exemptions[pot.exemption].cap {
    :percent_of_base(percent) => percent_of(base, percent)
    :percent_of_floor(percent) => {
      others = parts.filter(
        part => pot.level == part.level and exemption_for(exemptions, part) != pot.exemption
      )
      percent_of(others.sum(part => part.rectangle.area()), percent)
    }
  }
}

pub spec fn is_balanced(exemptions: [Exemption], line: Line) -> Bool {
  line.counted >= 0
    and line.exempt >= 0
    and line.counted + line.exempt == line.part.rectangle.area()
    and line.exemption == first_fit(exemptions, line.part)
    and match line.exemption {
      some(at) => at < exemptions.size and fits(exemptions[at], line.part)
      none => line.exempt == 0 and not exemptions.any(exemption => fits(exemption, line.part))
    }
}

spec fn Line.is_in(self, pot: Pot) -> Bool {
  @exemption == pot.exemption and (pot.level is none or pot.level == @part.level)
}

spec fn asked_of(lines: [Line], pot: Pot) -> Int {
  lines.sum(line => if line.is_in(pot) { line.part.rectangle.area() } else { 0 })
}

spec fn taken_from(lines: [Line], pot: Pot) -> Int {
  lines.sum(line => if line.is_in(pot) { line.exempt } else { 0 })
}

// A cap by the floor has a pot for each level, and any other exemption has one for the building.
spec fn is_pot(exemptions: [Exemption], pot: Pot) -> Bool {
  exemptions.get(pot.exemption) is some(exemption)
    and (exemption.cap is some(:percent_of_floor(_))) == (pot.level is not none)
}

// Each exemption takes off all the floor that's under it, or its cap if that's less.
pub spec fn keeps_caps(exemptions: [Exemption], parts: [Part], base: Int, lines: [Line]) -> Bool {
  every pot: Pot {
    if is_pot(exemptions, pot) {
      asked = asked_of(lines, pot)
      cap = cap_of(exemptions, parts, base, pot.exemption, pot.level)
      taken_from(lines, pot) == min(asked, cap else asked)
    }
  }
}

// `base` is the lot's floor area limit before any bonus. Where a cap runs out, the parts that come
// first get it.
pub fn tally(exemptions: [Exemption], parts: [Part], base: Amount) -> List<Line> {
  require base >= 0

  // Each part has one line, which divides just its area. Only an exemption for its use exempts any.
  claim result.map(line => line.part) == parts
  claim every line in result { is_balanced(exemptions, line) }

  claim keeps_caps(exemptions, parts, base, result)

  // So the totals lose nothing, and have nothing twice.
  claim result.sum(line => line.counted) + result.sum(line => line.exempt) == total_area(parts)

  var lines = List<Line>(), left = Map<Pot, Amount?>()
  for part in parts {
    invariant every line in lines { is_balanced(exemptions, line) }
    invariant every _, room in left {
      if room is some(most) { most >= 0 }
    }

    invariant every pot: Pot {
      if is_pot(exemptions, pot) {
        asked = asked_of(lines, pot)
        cap = cap_of(exemptions, parts, base, pot.exemption, pot.level)
        taken_from(lines, pot) == min(asked, cap else asked) and match left.get(pot) {
          some(room) => room
            == if cap is some(most) { some(most - taken_from(lines, pot)) } else { none }
          none => asked == 0 and (cap else 0) >= 0
        }
      }
    }

    area = part.rectangle.area()
    pot = pot_for(exemptions, part)
    var exempt: Amount = 0
    if pot is some(key) {
      room = if left.get(key) is some(known) {
        known
      } else {
        capacity(exemptions, parts, base, key)
      }

      exempt = if room is some(most) { min(area, most) } else { area }
      left[key] = room.map(most => most - exempt)
    }

    lines.push(Line { part, exemption: pot?.exemption, counted: area - exempt, exempt })
  }

  lines
}

pub fn counted(lines: [Line]) -> Amount { lines.sum(line => line.counted) }

pub fn exempt(lines: [Line]) -> Amount { lines.sum(line => line.exempt) }

// Parts that share a cap, or that have no exemption, and the proportion of their floor that's
// counted. Unlike a line, it doesn't depend on the order of the parts.
pub data Share { parts: List<Part>, counted: Fraction }

pub fn shares(exemptions: [Exemption], lines: [Line]) -> List<Share> {
  lines.group_by(line => pot_for(exemptions, line.part)).map((_, alike) => Share {
    parts: alike.map(line => line.part),
    counted: Fraction(counted(alike)).over(Fraction(counted(alike) + exempt(alike))),
  })
}

// Whether nothing is counted of the floor that shares a part's cap, or like it has no exemption.
pub spec fn has_room_for(exemptions: [Exemption], lines: [Line], part: Part) -> Bool {
  own = first_fit(exemptions, part)
  is_by_floor = own is some(at) and exemptions.get(at)?.cap is some(:percent_of_floor(_))
  every line in lines {
    if first_fit(exemptions, line.part) == own
        and (line.part.level == part.level or not is_by_floor) {
      line.counted <= 0
    }
  }
}

// Those of the parts that have no exemption, or whose cap runs out in these lines.
pub fn not_wholly_exempt(exemptions: [Exemption], lines: [Line], parts: [Part]) -> List<Part> {
  claim every part in parts { result.has(part) or has_room_for(exemptions, lines, part) }

  spent = Set.of(lines.filter(line => line.counted > 0).map(line => pot_for(exemptions, line.part)))
  parts.filter(part => spent.has(pot_for(exemptions, part)))
}
