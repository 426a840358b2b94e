import ./building { Floor, level_name }
import ./fixtures { floors, space, town }
import ./units { Unit }

fn older_house(protected: List<Kind>, use: Str) -> Older {
  building = Plan { floors: floors(2, [space(use, 0, 0, 10, 10)]) }
  Older(Rules.read(town), OlderPlan { protected, building })
}

fn areas(parts: [Part]) -> Text {
  parts.map(part => "{level_name(part.level)} {Unit.area.number(part.rectangle.area())}").join(", ")
}

fn divided(take stack: List<Floor>) -> (Text, Text) {
  parts = Building(Plan { floors: stack }).parts
  portions = older_house([], "home").divide(parts, (earlier, part) => earlier.use == part.use)
  (areas(portions.kept), areas(portions.new))
}

test "an extension and an added floor are new, however they're drawn" {
  expect divided(floors(3, [space("home", 0, 0, 10, 12)]))
    == ("1F 100, 2F 100", "1F 20, 2F 20, 3F 120")
}

test "a floor that's raised, or squeezed in, is new" {
  home = space("home", 0, 0, 10, 10)
  expect divided(floors(1, [home]) + [Floor { height: 3.001, spaces: [home] }])
    == ("1F 100", "2F 100")
  expect divided(List.filled(3, Floor { height: 2, spaces: [home] }))
    == ("1F 100", "2F 100, 3F 100")
}

test "a change of use can make floor new" {
  expect divided(floors(1, [space("shop", 0, 0, 10, 10)])) == ("", "1F 100")
}

test "mistakes in an older building are refused" {
  expect older_house([:lot_line], "home") fails Invalid { .. }
  expect older_house([:use], "mill") fails Invalid { .. }
}
