import ./building { Plan }
import ./fixtures { all_r, floors, site, space, town }

test "a lot that was read with another rule table is refused" {
  loose = town.replace(`"value": 15, "with_permission": 18`, `"value": 20`)
  strict = Rules.read(town.replace(`"value": 15, "with_permission": 18`, `"value": 10`))
  plot = Lot.read(Rules.read(loose), site(all_r))
  house = Building(Plan { floors: floors(4, [space("home", 5, 5, 5, 5)]) })
  expect check(strict, plot, house) fails Invalid {
    message: "the lot was read with a different rule table",
  }

  expect check(strict, Lot.read(strict, site(all_r)), house).verdict == :prohibited

  // A second reading of the same table is as good as the first.
  expect check(Rules.read(loose), plot, house).verdict == :allowed
}
