import ./building { Plan }
import ./fixtures {
  all_r3, by_river, edited, excesses, floors, lenient, measures, narrow_site, overhang, sample_with,
  shop_site, shophouse, space, with_balcony, with_river,
}
import ./sites { box, sample_site, with_older, with_overlay }

const body = space("home", 2, 3, 6, 14.5)

test "the ground under a balcony is left out, up to the cap" {
  shallow = with_balcony(body, 2, 1.5, 6, 1.5)
  expect measures(:coverage, narrow_site, shallow) == "87 (drawn 96, overhang)"
  expect excesses(narrow_site, shallow, lenient) == ""
  expect measures(:coverage, narrow_site, with_balcony(body, 2, 1, 6, 2))
    == "88.125 (drawn 99, overhang)"
}

test "a small house has the cap's least area, and a cap is rounded down" {
  expect measures(:coverage, narrow_site, with_balcony(space("home", 2, 3, 6, 5), 2, 1, 6, 2))
    == "34 (drawn 42, overhang)"
  odd = space("home", 2, 3, 6.001, 14.501)
  expect measures(:coverage, narrow_site, with_balcony(odd, 2, 1, 6, 2))
    == "88.142939 (drawn 99.020501, overhang)"
}

test "ground isn't taken if it has a room above it, or is off the lot" {
  var plan = with_balcony(body, 2, 1.5, 6, 1.5)
  plan.floors += floors(1, [body, space("home", 2, 1.5, 6, 1.5)])
  expect measures(:coverage, narrow_site, plan) == "96"
  expect measures(:coverage, narrow_site, with_balcony(body, 8, 5, 3, 1))
    == "88 (drawn 90, overhang)"
}

test "an arcade's ground is left out, if it's high enough" {
  expect measures(:coverage, shop_site, shophouse()) == "60 (drawn 78.2, walkway)"
  expect excesses(shop_site, shophouse(), lenient) == ""
  expect excesses(shop_site, shophouse(height: 3.3), lenient)
    == "prohibited coverage C2-coverage by 13.2; "
      + "prohibited front_setback C2-front #1 by 3.64 1F 2F 3F 4F"
  expect measures(:coverage, shop_site, shophouse(depth: 3)) == "63.2 (drawn 78.2, walkway)"
  expect excesses(shop_site, shophouse(depth: 3), lenient)
    == "prohibited front_setback C2-front #1 by 0.64 1F 2F 3F 4F"
}

test "ground goes to the first allowance that can take it, even if its cap is spent" {
  mean = edited(edited(overhang, "overhang", "mean"), `12.5, "at_least": 8`, `1`)
  plan = with_balcony(body, 2, 1.5, 6, 1.5)
  expect measures(:coverage, narrow_site, plan, sample_with([mean, overhang]))
    == "95.13 (drawn 96, mean)"
  expect measures(:coverage, narrow_site, plan, sample_with([overhang, mean]))
    == "87 (drawn 96, overhang)"
}

const riverside = by_river(sample_site(all_r3), 15)
const over_bank = with_balcony(space("home", 5, 4, 10, 10), 5, 14, 10, 2)
const with_bank = edited(overhang, `"R3-rear"`, `"R3-rear", "bank"`)

test "ground isn't taken where there's a coverage row that the allowance doesn't name" {
  tables = with_river(lenient)
  expect measures(:coverage, riverside, over_bank, tables) == "110 (drawn 120, overhang), 10"
  expect excesses(riverside, over_bank, tables) == "prohibited coverage bank in river by 10"
}

test "an overlay leaves out the same proportion of its taken ground" {
  tables = with_river(sample_with([with_bank]))
  expect measures(:coverage, riverside, over_bank, tables)
    == "107.5 (drawn 120, overhang), 3.75 (drawn 10, overhang)"
  expect excesses(riverside, over_bank, tables) == "prohibited coverage bank in river by 3.75"
}

// This covers 91 m², where 90 m² is allowed.
const too_wide = space("home", 1.5, 4.5, 7, 13)
const older_balcony = with_balcony(too_wide, 2, 3, 6, 1.5)

test "a building over its coverage may add a balcony, if the cap has room for all of it" {
  plot = with_older(narrow_site, [:coverage], Plan { floors: floors(2, [too_wide]) })
  expect measures(:coverage, plot, older_balcony) == "91 (drawn 100, overhang)"
  expect excesses(plot, older_balcony, lenient) == "protected coverage R3-coverage by 1"

  // The house shrinks by more than the cap leaves counted.
  expect excesses(plot, with_balcony(space("home", 1.5, 4.5, 7, 12.8), 2, 2.5, 6, 2), lenient)
    == "prohibited coverage R3-coverage by 0.4"
}

test "ground that a balcony was excused for can't get a room, even if as much is pulled down" {
  var proposal = with_balcony(space("home", 1.5, 4.5, 7, 11.7), 2, 3, 6, 1.5)
  proposal.floors += floors(1, [space("home", 2, 3, 6, 1.5)])
  plot = with_older(narrow_site, [:coverage], older_balcony)
  expect measures(:coverage, plot, proposal) == "90.9"
  expect excesses(plot, proposal, lenient) == "prohibited coverage R3-coverage by 0.9"
}

test "pulling down a balcony keeps the protection" {
  plot = with_older(narrow_site, [:coverage], older_balcony)
  expect excesses(plot, Plan { floors: floors(2, [too_wide]) }, lenient)
    == "protected coverage R3-coverage by 1"
}

test "ground may pass to another allowance, if that one's cap has room" {
  var proposal = with_balcony(space("home", 1.5, 4.5, 7, 12.9), 2, 3, 6, 1.5)
  proposal.floors[1].spaces[1].use = "stairs"
  (least, status, over) = each(("9", "protected", "0.3"), ("8.999", "prohibited", "0.301"))
  for_stairs = edited(edited(overhang, "overhang", "steps"), "balcony", "stairs")
  steps = edited(for_stairs, `12.5, "at_least": 8`, "0, \"at_least\": {least}")
  plot = with_older(narrow_site, [:coverage], older_balcony)
  expect excesses(plot, proposal, sample_with([overhang, steps]))
    == "{status} coverage R3-coverage by {over}"
}

test "a new balcony ends an overlay's protection just if some of it isn't taken there" {
  older = Plan { floors: floors(2, [space("home", 5, 6, 10, 10)]) }
  plot = with_older(riverside, [:coverage], older)
  proposal = with_balcony(space("home", 5, 6, 10, 9.5), 15, 14, 1, 2)
  expect excesses(plot, proposal, with_river(sample_with([with_bank])))
    == "protected coverage bank in river by 5"
  expect excesses(plot, proposal, with_river(lenient)) == "prohibited coverage bank in river by 6"
}
