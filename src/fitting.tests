import ./building { Building, Floor, Plan, level_name }
import ./fixtures { floors, lenient, space }
import ./rules { Rules }
import ./units { Length, Unit }

// The floor that fits something, and what it fits.
fn fitted(plan: Plan) -> Text {
  allowances = Rules.read(lenient).tables.allowances
  pieces(allowances, Building(plan).parts)
    .filter(piece => not piece.fits.is_empty())
    .map(piece => {
      ids = piece.fits.map(at => allowances[at].id).join("+")
      "{level_name(piece.level)} {Unit.area.number(piece.rectangle.area())} {ids}"
    })
    .join(", ")
}

test "floor fits by its use, but not in a basement" {
  storey = floors(1, [space("home", 0, 0, 5, 5), space("balcony", 0, 5, 5, 1)])
  expect fitted(Plan { floors: storey + storey, basements: storey })
    == "1F 5 overhang, 2F 5 overhang"
}

fn over_arcade(height: Length) -> Plan {
  Plan {
    floors: [Floor { height, spaces: [space("arcade", 0, 0, 5, 3), space("shop", 0, 3, 5, 9)] }]
      + floors(1, [space("home", 0, 1, 5, 9)])
      + floors(1, [space("balcony", 4, 2, 3, 1), space("arcade", 0, 3, 5, 9)]),
    basements: floors(1, [space("arcade", 0, 0, 5, 3)]),
  }
}

test "an arcade fits with just the floor that's directly over it, whatever its use" {
  expect fitted(over_arcade(3.33))
    == "1F 15 walkway, 2F 10 walkway, 3F 1 overhang+walkway, 3F 2 overhang"
}

test "nothing fits over an arcade that's a millimeter too low" {
  expect fitted(over_arcade(3.329)) == "3F 3 overhang"
}
