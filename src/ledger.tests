import ./building { Building, Plan }
import ./fixtures { floors, space, town }
import ./rules { Rules }
import ./units { Unit }

// Each line as counted + exempt, on a lot whose base floor area is 1,200 m².
fn lines_of(plan: Plan) -> Text {
  tally(Rules.read(town).tables.exemptions, Building(plan).parts, 1_200_000_000)
    .map(line => "{Unit.area.number(line.counted)}+{Unit.area.number(line.exempt)}")
    .join(" ")
}

test "balconies share a tenth of their own floor, and the rest is counted" {
  home = space("home", 0, 0, 10, 10)
  balconies = [space("balcony", 0, 10, 6, 1), space("balcony", 0, -1, 7, 1)]
  plan = Plan { floors: floors(1, [home]) + floors(2, [balconies[0], home, balconies[1]]) }
  expect lines_of(plan) == "100+0 0+6 100+0 3+4 0+6 100+0 3+4"
}

test "a balcony can't earn its own exemption" {
  expect lines_of(Plan { floors: floors(1, [space("balcony", 0, 0, 10, 10)]) }) == "100+0"
}

test "a cap on the base is shared by all floors" {
  expect lines_of(Plan { floors: floors(4, [space("stairs", 0, 0, 5, 5)]) })
    == "0+25 0+25 15+10 25+0"
}

test "a space that two exemptions fit takes only the first" {
  parking = floors(1, [space("parking", 0, 0, 10, 10)])
  expect lines_of(Plan { floors: parking, basements: parking }) == "40+60 0+100"
  expect lines_of(Plan { floors: floors(1, [space("stairs", 0, 0, 5, 5)]), basements: parking })
    == "0+25 0+100"
}

test "a basement that no exemption fits is counted" {
  expect lines_of(Plan { floors: [], basements: floors(1, [space("shop", 0, 0, 5, 5)]) }) == "25+0"
}
