// What public space earns.
import ./building { Building, shadows }
import ./fraction
import ./lot { Lot }
import ./rules { Bonus, Limit, percent_of }
import ./units { Amount, Unit }

pub type Area = Amount where it >= 0

// The public space that's offered for one bonus. Only what's on the lot and open to the sky counts.
pub data Offer { bonus: Bonus, area: Area }

fn open_area(lot: Lot, building: Building, bonus: Bonus) -> Area {
  roofs = shadows(building.parts)
  areas = building.public_spaces
    .filter(space => space.bonus == bonus.id)
    .flat_map(space => space.rectangle().split(roofs).outside)
    .flat_map(piece => lot.land_under(piece).map(land => land.area))
  fraction.total(areas).floor()
}

// There's one offer for each bonus that's asked for, so more plazas can't earn its cap again.
pub fn offers(bonuses: [Bonus], lot: Lot, building: Building) -> List<Offer> {
  claim are_offers(result, bonuses, building)

  bonuses
    .filter(bonus => building.public_spaces.any(space => space.bonus == bonus.id))
    .map(bonus => Offer { bonus, area: open_area(lot, building, bonus) })
}

// A bonus's cap, in millimeters or square millimeters.
spec fn cap(bonus: Bonus, unit: Unit, base: Int) -> Int {
  match bonus.cap {
    :percent(share) => base * share.units / 100_000
    :amount(most) => if unit is :area { most.units * 1000 } else { most.units }
  }
}

// Space that's large enough earns the whole of its rate, up to the cap.
spec fn Offer.worth(self, unit: Unit, base: Int) -> Int {
  at_rate = @area * @bonus.rate.units / if unit is :area { 1000 } else { 1_000_000 }
  if @area < @bonus.min_area.units * 1000 { 0 } else { min(at_rate, cap(@bonus, unit, base)) }
}

// `base` is the limit before any bonus.
fn Offer.earned(self, unit: Unit, base: Amount) -> Amount {
  require base >= 0

  claim result == @worth(unit, base)
  claim 0 <= result <= cap(@bonus, unit, base)

  if @area < Unit.area.amount(@bonus.min_area) { return 0 }
  most = match @bonus.cap {
    :percent(share) => percent_of(base, share)
    :amount(fixed) => unit.amount(fixed)
  }

  min(@area * unit.amount(@bonus.rate) / 1_000_000, most)
}

// How far the offers relax a row whose own limit is `base`.
pub spec fn relief(offered: [Offer], row: Limit, base: Int) -> Int {
  claim if base >= 0 { result >= 0 }

  offered
    .filter(offer => offer.bonus.relaxes == row.id)
    .sum(offer => offer.worth(row.kind.unit, base))
}

// The caps of the bonuses that name a row, added up. It's 0 for a row that none names.
pub spec fn caps(bonuses: [Bonus], row: Limit, base: Int) -> Int {
  bonuses.sum(bonus => if bonus.relaxes == row.id { cap(bonus, row.kind.unit, base) } else { 0 })
}

pub spec fn are_offers(offered: [Offer], bonuses: [Bonus], building: Building) -> Bool {
  offered.map(offer => offer.bonus)
    == bonuses.filter(bonus => building.public_spaces.any(space => space.bonus == bonus.id))
}

pub proof fn relief_is_capped(
  offered: [Offer],
  bonuses: [Bonus],
  building: Building,
  row: Limit,
  base: Int,
) {
  require are_offers(offered, bonuses, building), base >= 0
  claim relief(offered, row, base) <= caps(bonuses, row, base)

  prove caps(
    bonuses.filter(bonus => building.public_spaces.any(space => space.bonus == bonus.id)),
    row,
    base,
  ) <= caps(bonuses, row, base)
}

pub data Grant { bonus: Bonus, amount: Amount }

// What each bonus that names a row of the table takes off it.
pub fn grants(offered: [Offer], row: Limit, base: Amount) -> List<Grant> {
  require base >= 0

  // Only a bonus that names this very row relaxes it, once, and by no more than its cap.
  claim result.map(grant => grant.bonus)
    == offered.filter(offer => offer.bonus.relaxes == row.id).map(offer => offer.bonus)
  claim every grant in result {
    grant.bonus.relaxes == row.id and 0 <= grant.amount <= cap(grant.bonus, row.kind.unit, base)
  }

  // Each gives all that its space has earned.
  claim result.map(grant => grant.amount)
    == offered
      .filter(offer => offer.bonus.relaxes == row.id)
      .map(offer => offer.worth(row.kind.unit, base))
  claim result.sum(grant => grant.amount) == relief(offered, row, base)

  offered
    .filter(offer => offer.bonus.relaxes == row.id)
    .map(offer => Grant { bonus: offer.bonus, amount: offer.earned(row.kind.unit, base) })
}

pub fn total(granted: [Grant]) -> Amount {
  claim result == granted.sum(grant => grant.amount)

  granted.sum(grant => grant.amount)
}
