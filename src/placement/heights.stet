// Measures floor against a district's height rows.
import ../allowance_claims { keeps_lengths }
import ../bonuses { Offer }
import ../building { Part }
import ../findings { Measurement, excess }
import ../fitting { best_roof }
import ../lot { Lot }
import ../placement_claims { governs, is_by_row, reaches_top }
import ../rules { District, Limit }
import ../units { Amount }
import ./bounds { Bound, bounds_of }
import ./stacks { Stack, is_among }

// Where a part is measured as ending, for a height row.
fn top_for(lot: Lot, row: Limit, part: Part) -> Amount {
  claim result == part.top or any roof in part.roofs {
    allowance_claims.names(lot, roof.allowance, row.id) and result == roof.top
  }

  best_roof(lot.rules.tables.allowances, row, part)?.top else part.top
}

fn height(lot: Lot, stacks: [Stack], bound: Bound) -> Measurement? {
  claim if result is some(found) { bound.judges(found, bound.subject()) }
  claim if result is some(found) and bound.row.kind is :height { keeps_lengths(found, lot) }
  claim every part: Part {
    if is_among(stacks, part) {
      result is some(found) and reaches_top(found, lot, bound.row, part)
    }
  }

  parts = stacks.flat_map(stack => stack.parts)
  drawn = try parts.map(part => part.top).max()
  top = try parts.map(part => top_for(lot, bound.row, part)).max()
  breaking = parts.filter(part => excess(:height, top_for(lot, bound.row, part), bound.limit) > 0)
  taken =
    parts.filter_map(part => best_roof(lot.rules.tables.allowances, bound.row, part)?.allowance)
  bound.measurement(bound.subject(), drawn, breaking).excused(top, Set.of(taken).keys().sorted())
}

pub fn measure(
  lot: Lot,
  district: District,
  offers: [Offer],
  raised: [Stack],
) -> List<Measurement> {
  claim every found in result { keeps_lengths(found, lot) }
  claim every found in result {
    found.scope is :whole
      and any row in district.limits { is_by_row(found, lot, offers, district, row, none) }
  }

  claim every part: Part, row: Limit {
    if is_among(raised, part) and district.limits.has(row) and governs(lot, district, row, none) {
      any found in result {
        is_by_row(found, lot, offers, district, row, none) and reaches_top(found, lot, row, part)
      }
    }
  }

  bounds_of(district, offers, :height, lot.widest_street)
    .filter_map(bound => height(lot, raised, bound))
}
