{
  "uses": ["home", "shop", "restaurant", "factory", "balcony", "stairs", "parking"],
  "zones": [
    {
      "name": "住三",
      "uses": {"cite": "Sample §5", "allowed": ["home", "shop", "balcony", "stairs", "parking"], "with_permission": ["restaurant"]},
      "limits": [
        {"id": "R3-area", "kind": "floor_area", "value": 225, "cite": "Sample §10"},
        {"id": "R3-coverage", "kind": "coverage", "value": 45, "cite": "Sample §10"},
        {"id": "R3-height", "kind": "height", "value": 15, "with_permission": 21, "cite": "Sample §11"},
        {"id": "R3-front", "kind": "front_setback", "value": 3, "street_from": 8, "cite": "Sample §14"},
        {"id": "R3-lane", "kind": "front_setback", "value": 4, "per_street_width": -0.5, "street_under": 8, "cite": "Sample §14"},
        {"id": "R3-side", "kind": "side_setback", "value": 1.5, "cite": "Sample §16"},
        {"id": "R3-rear", "kind": "rear_setback", "value": 2.5, "cite": "Sample §15"}
      ]
    },
    {
      "name": "商二",
      "uses": {"cite": "Sample §21", "prohibited": ["factory"]},
      "limits": [
        {"id": "C2-area", "kind": "floor_area", "value": 360, "cite": "Sample §25"},
        {"id": "C2-coverage", "kind": "coverage", "value": 65, "cite": "Sample §25"},
        {"id": "C2-height", "kind": "height", "value": 6, "per_street_width": 1.5, "cite": "Sample §26"},
        {"id": "C2-front", "kind": "front_setback", "value": 3.64, "cite": "Sample §27"}
      ]
    }
  ],
  "overlays": [
    {"name": "airport", "limits": [{"id": "airport-height", "kind": "height", "value": 24, "cite": "Sample §80"}]}
  ],
  "exemptions": [
    {"id": "garage", "uses": ["parking"], "levels": "below_ground", "cite": "Sample §60"},
    {"id": "balcony", "uses": ["balcony"], "cap": {"percent_of_floor": 10}, "cite": "Sample §61"},
    {"id": "services", "uses": ["stairs"], "cap": {"percent_of_base": 10}, "cite": "Sample §62"}
  ],
  "bonuses": [
    {"id": "plaza", "relaxes": "C2-area", "rate": 1.5, "cap": {"percent": 20}, "min_area": 40, "cite": "Sample §79"},
    {"id": "garden", "relaxes": "R3-height", "rate": 0.05, "cap": {"amount": 3}, "cite": "Sample §79"}
  ]
}
