{
  "outline": [[302000, 2770000], [302008, 2770006], [301996, 2770022], [301988, 2770016]],
  "grid": {"origin": [302000, 2770000], "toward": [302008, 2770006]},
  "streets": [{"name": "青田街", "width": 8, "line": [[301960, 2769970], [302040, 2770030]]}],
  "zones": [{"name": "住三"}],
  "older": {
    "protected": ["front_setback"],
    "building": {"floors": [
      {"height": 3.5, "spaces": [{"use": "home", "x": 2, "y": 1, "width": 6, "depth": 10}]}
    ]}
  }
}
