{
  "floors": [
    {"height": 4.2, "spaces": [{"use": "restaurant", "x": 2, "y": 4, "width": 14, "depth": 13}]},
    {"height": 3.2, "spaces": [{"use": "home", "x": 2, "y": 4, "width": 14, "depth": 16}]},
    {"height": 3.2, "spaces": [
      {"use": "home", "x": 2, "y": 4, "width": 14, "depth": 16},
      {"use": "balcony", "x": 1, "y": 20, "width": 15, "depth": 2}
    ]}
  ],
  "basements": [
    {"height": 3, "spaces": [{"use": "parking", "x": 1, "y": 1, "width": 18, "depth": 25}]}
  ],
  "public_spaces": [{"bonus": "plaza", "x": 0, "y": 0, "width": 20, "depth": 4}]
}
