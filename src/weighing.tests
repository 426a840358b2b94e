import ./building { Floor, Plan, PublicSpace }
import ./fixtures {
  all_c2, all_r, all_r3, assess, edited, excesses, floors, lenient, measures, narrow_site, overhang,
  sample_with, shophouse, space, with_stair_head,
}
import ./lot { Site }
import ./rules { Kind }
import ./sites { sample_site, town_site, with_older }

fn site_with(older: Plan, protected: Kind) -> Site {
  with_older(town_site(all_r), [protected], older)
}

fn after(protected: Kind, take older: List<Floor>, take proposal: List<Floor>) -> Text {
  excesses(site_with(Plan { floors: older }, protected), Plan { floors: proposal })
}

// This is 1 m from the street, where 3 m is needed.
const house = floors(2, [space("home", 5, 1, 5, 10)])
const protected_front = "protected front_setback R-front #1 by 2 1F 2F"

test "an older building may stay, and be extended within the rules" {
  extended = Plan {
    floors: floors(2, [space("home", 5, 1, 5, 20)]) + floors(1, [space("home", 5, 3, 5, 10)]),
  }

  lot = site_with(Plan { floors: house }, :front_setback)
  expect excesses(lot, extended) == protected_front
  expect assess(lot, extended).verdict == :allowed
}

test "only the listed kinds are protected" {
  expect after(:height, house, house) == "prohibited front_setback R-front #1 by 2 1F 2F"
}

test "a wall in the setback can't get nearer, longer or taller, or move" {
  also = "{protected_front}; prohibited front_setback R-front #1"
  expect after(:front_setback, house, floors(2, [space("home", 5, 0.5, 5, 10)]))
    == "{also} by 2.5 1F 2F"
  expect after(:front_setback, house, floors(2, [space("home", 5, 1, 6, 10)]))
    == "{also} by 2 1F 2F"
  expect after(:front_setback, house, house + house[..1]) == "{also} by 2 3F"
  expect after(:front_setback, house, floors(1, [space("home", 12, 2, 1, 5)]))
    == "prohibited front_setback R-front #1 by 1 1F"
}

test "a new wing beside a tall tower needs its own permission" {
  tower = floors(8, [space("home", 5, 5, 5, 5)])
  expect after(:height, tower, floors(6, [space("home", 5, 5, 10, 5)]) + tower[..2])
    == "protected height R-height by 9 6F 7F 8F; needs_special_permission height R-height by 3 6F"
}

test "a protected use can't spread, move or become another" {
  mill = floors(1, [space("factory", 5, 5, 5, 5), space("home", 10, 5, 5, 5)])
  expect after(:use, mill, mill) == "protected use R factory by 25 1F"
  expect after(:use, mill, floors(1, [space("factory", 5, 5, 6, 5)]))
    == "protected use R factory by 25 1F; prohibited use R factory by 5 1F"
  expect after(:use, mill, floors(1, [space("factory", 10, 5, 5, 5)]))
    == "prohibited use R factory by 25 1F"
  expect after(:use, mill, floors(1, [space("shop", 5, 5, 5, 5)]))
    == "needs_special_permission use R shop by 25 1F"
}

// This has 1,400 m², where 1,200 m² is allowed.
const block = floors(5, [space("home", 1, 3, 14, 20)])

test "a building over its floor area may shrink or add exempt floor, but not trade floor" {
  expect after(:floor_area, block, block[..4] + floors(1, [space("home", 1, 3, 14, 19)]))
    == "protected floor_area R-area by 186"
  expect after(:floor_area, block, floors(5, [
    space("home", 1, 3, 14, 20),
    space("stairs", 15, 3, 2, 5),
  ])) == "protected floor_area R-area by 200"
  expect after(:floor_area, block, floors(5, [space("home", 2, 3, 14, 19)]))
    == "prohibited floor_area R-area by 130"
}

test "a garage can't become homes, even if as much is pulled down" {
  older = Plan { floors: block, basements: floors(1, [space("parking", 1, 3, 14, 20)]) }
  expect excesses(site_with(older, :floor_area), Plan { floors: block[..4], basements: block[..1] })
    == "prohibited floor_area R-area by 200"
}

test "a building over its coverage may grow up, but not onto new ground" {
  shed = floors(1, [space("home", 1, 3, 17, 20)])
  expect after(:coverage, shed, shed + shed) == "protected coverage R-cover by 40"
  expect after(:coverage, shed, floors(1, [space("home", 2, 3, 17, 19)]))
    == "prohibited coverage R-cover by 23"
}

test "giving up the plaza that earned a bonus ends the protection" {
  older = Plan {
    floors: block,
    public_spaces: [PublicSpace { bonus: "plaza", x: 0, y: 0, width: 20, depth: 3 }],
  }

  expect excesses(site_with(older, :floor_area), older) == "protected floor_area R-area by 80"
  expect excesses(site_with(older, :floor_area), Plan { floors: block })
    == "prohibited floor_area R-area by 200"
}

const walled_in = floors(1, [space("home", 2, 1, 6, 12)])
const opened_up = floors(1, [space("home", 2, 3, 6, 10), space("balcony", 2, 1, 6, 2)])

test "a balcony that's protected in a setback can't be walled in, but a room can be opened up" {
  older = Plan { floors: walled_in + opened_up }
  plot = with_older(narrow_site, [:front_setback], older)
  kept = "protected front_setback R3-front #1 by"
  expect excesses(plot, older, lenient) == "{kept} 2 1F 2F"
  expect excesses(plot, Plan { floors: walled_in + walled_in }, lenient)
    == "{kept} 2 1F; prohibited front_setback R3-front #1 by 2 2F"
  open = Plan { floors: opened_up + opened_up }
  expect excesses(plot, open, lenient) == "{kept} 0.5 1F 2F"
  expect measures(:front_setback, plot, open) == "2.5 (drawn 1, overhang)"
}

test "a walled-in balcony is new for every setback, just if its allowance names one" {
  plot = with_older(narrow_site, [:front_setback], Plan { floors: opened_up })
  (rows, status) =
    each((`"R3-rear", `, "prohibited"), (`"C2-front", `, "prohibited"), ("", "protected"))
  tables = sample_with([edited(overhang, `"R3-front", "R3-rear", `, rows)])
  expect excesses(plot, Plan { floors: walled_in }, tables)
    == "{status} front_setback R3-front #1 by 2 1F"
}

test "the floor over an arcade is new once the arcade is walled in" {
  older = Plan { floors: shophouse(depth: 3).floors[..4] }
  plot = with_older(sample_site(all_c2), [:front_setback], older)
  expect excesses(plot, older, lenient) == "protected front_setback C2-front #1 by 0.64 1F 2F 3F 4F"
  var proposal = copy older
  proposal.floors[0].spaces[0].use = "shop"
  expect excesses(plot, proposal, lenient)
    == "protected front_setback C2-front #1 by 0.64 1F 2F 3F 4F; "
      + "prohibited front_setback C2-front #1 by 3.64 1F 2F 3F 4F"
}

test "a new stair head on a roof that's too high needs its own permission" {
  proposal = with_stair_head(6, 3)
  plot = with_older(sample_site(all_r3), [:height], Plan { floors: proposal.floors[..6] })
  expect excesses(plot, proposal, lenient)
    == "protected height R3-height by 3 6F; needs_special_permission height R3-height by 3 7F"
  expect measures(:height, plot, proposal) == "18, 18 (drawn 21, rooftop)"
}

test "an older stair head loses its protection if it becomes a room, or outgrows the cap" {
  older = with_stair_head(6, 3)
  plot = with_older(sample_site(all_r3), [:height], older)
  expect excesses(plot, older, lenient) == "protected height R3-height by 3 6F 7F"
  var proposal = copy older
  proposal.floors[6].spaces = each([space("home", 2, 4, 5, 5)], [space("stairs", 2, 4, 5, 6)])
  expect excesses(plot, proposal, lenient)
    .starts_with("needs_special_permission height R3-height by 6 6F 7F")
}
