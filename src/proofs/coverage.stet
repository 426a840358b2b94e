// Why the ground that's left out, in fractions of a square millimeter, never passes a cap.
part of coverage

import ../tracts

proof fn part_is_no_larger(ground: [Tract], extent: Extent, own: Fraction, all: Fraction) {
  require ground.size <= Size.max_items()
  require area_in(ground, extent) returns _, own == area_in(ground, extent)
  require area_in(ground, :whole_lot) returns _, all == area_in(ground, :whole_lot)
  claim own.top() * all.bottom() <= all.top() * own.bottom()

  bottoms = ground.map(tract => tract.area.bottom())
  scale = Scale { parts: fraction.product(bottoms) }
  prove every tract in ground {
    tract.area.fits(scale.parts) and tract.area.parts(scale.parts) > 0
  } by {
    fraction.divides_product(bottoms, tract.area.bottom())
  }

  fraction.parts_compare(all, own, scale.parts)
}

proof fn share_is_no_larger(
  own: Fraction,
  all: Fraction,
  most: Int,
  scaled: Fraction,
  share: Fraction,
) {
  require most >= 0, all.top() > 0, own.top() * all.bottom() <= all.top() * own.bottom()
  require scaled.equals(own.top() * most, own.bottom())
  require share.equals(scaled.top() * all.bottom(), scaled.bottom() * all.top())
  claim share.top() <= most * share.bottom()

  prove scaled.top() * all.bottom() * own.bottom()
    <= most * scaled.bottom() * all.top() * own.bottom()
  prove scaled.top() * all.bottom() <= most * scaled.bottom() * all.top()
}

proof fn stays_above(before: Fraction, floor: Int, taken: Fraction, most: Int, after: Fraction) {
  require after.equals(
    before.top() * taken.bottom() - taken.top() * before.bottom(),
    before.bottom() * taken.bottom(),
  )
  claim if floor * before.bottom() < before.top() and taken.top() <= most * taken.bottom() {
    (floor - most) * after.bottom() < after.top()
  }

  prove if floor * before.bottom() < before.top() and taken.top() <= most * taken.bottom() {
    (floor - most) * before.bottom() * taken.bottom()
      < before.top() * taken.bottom() - taken.top() * before.bottom()
  }
}
