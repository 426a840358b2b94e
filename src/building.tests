import ./fixtures { edited }

const house = `
  {
    "floors": [
      {"height": 3.6, "spaces": [
        {"use": "shop", "x": 0, "y": 0, "width": 5, "depth": 4},
        {"use": "home", "x": 0, "y": 4, "width": 5, "depth": 6}]},
      {"height": 3, "spaces": [{"use": "home", "x": 0, "y": -1, "width": 5, "depth": 9}]}],
    "basements": [
      {"height": 2.5, "spaces": [{"use": "parking", "x": 0, "y": 0, "width": 20, "depth": 20}]}]
  }
  `

test "floors stack up from the ground, and basements go down" {
  places = Building.read(house).parts.map(part => "{level_name(part.level)} {part.base} {part.top}")
  expect places == ["1F 0 3600", "1F 0 3600", "2F 3600 6600", "B1 -2500 0"]
}

test "the footprint has overhangs and no basements" {
  expect footprint(Building.read(house).parts) == 55_000_000
}

fn refusal(from: Str, to: Str) -> Text {
  _ = Building.read(edited(house, from, to)) catch e { return e.message }
  "accepted"
}

test "mistakes are refused" {
  expect refusal(`"y": 4,`, `"y": 3.999,`) == "spaces 1 and 2 of 1F overlap"
  expect refusal(`"depth": 9`, `"depth": 0`)
    == "floors[1].spaces[0].depth: must be more than 0 and at most 10000000"
  expect refusal(`"depth": 9`, `"depth": 9.0001`)
    == "floors[1].spaces[0].depth: must have at most 3 digits after the point"
  expect refusal("basements", "basement").contains("Did you mean basements?")
}
