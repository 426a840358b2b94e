{
  "floors": [
    {"height": 3.6, "spaces": [
      {"use": "arcade", "x": 0, "y": 0, "width": 5, "depth": 3.64},
      {"use": "shop", "x": 0, "y": 3.64, "width": 5, "depth": 12}
    ]},
    {"height": 3, "spaces": [
      {"use": "home", "x": 0, "y": 0, "width": 5, "depth": 15.64},
      {"use": "balcony", "x": 0, "y": 15.64, "width": 5, "depth": 1.2}
    ]},
    {"height": 3, "spaces": [{"use": "home", "x": 0, "y": 0, "width": 5, "depth": 15.64}]},
    {"height": 3, "spaces": [{"use": "home", "x": 0, "y": 0, "width": 5, "depth": 15.64}]},
    {"height": 6, "spaces": [{"use": "stairs", "x": 0, "y": 10, "width": 3, "depth": 4}]}
  ]
}
