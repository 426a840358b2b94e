// Telling each piece of its roofs changes nothing that they were worked out from.
part of fitting

spec fn differ_only_in_roofs(marked: [Part], roofed: [Part]) -> Bool {
  marked.size == roofed.size
    and every at in 0..marked.size { Part { ..roofed[at], roofs: marked[at].roofs } == marked[at] }
}

proof fn same_footprint(a: [Part], b: [Part]) {
  require every x: Int, y: Int { is_roofed(a, x, y) == is_roofed(b, x, y) }
  claim every area: Amount {
    if is_footprint(area, a) { is_footprint(area, b) }
  }
}

proof fn roof_holds(roof: Roof, allowances: [Allowance], marked: [Part], roofed: [Part]) {
  require differ_only_in_roofs(marked, roofed), is_roof(roof, allowances, marked)
  claim is_roof(roof, allowances, roofed)

  same_footprint(
    allowance_claims.unfitted(marked, roof.allowance),
    allowance_claims.unfitted(roofed, roof.allowance),
  )
  same_footprint(
    allowance_claims.higher_than(marked, roof.top),
    allowance_claims.higher_than(roofed, roof.top),
  )
}
