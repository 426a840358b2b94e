{
  "floors": [
    {"height": 3.5, "spaces": [{"use": "home", "x": 2, "y": 1, "width": 6, "depth": 14}]},
    {"height": 3, "spaces": [{"use": "home", "x": 2, "y": 3, "width": 6, "depth": 12}]}
  ]
}
