{
  "uses": ["home", "shop", "factory", "arcade", "balcony", "stairs"],
  "zones": [
    {
      "name": "商二",
      "uses": {"cite": "Sample §21", "prohibited": ["factory"]},
      "limits": [
        {"id": "C2-area", "kind": "floor_area", "value": 360, "cite": "Sample §25"},
        {"id": "C2-coverage", "kind": "coverage", "value": 65, "cite": "Sample §25"},
        {"id": "C2-height", "kind": "height", "value": 6, "per_street_width": 1.5, "cite": "Sample §26"},
        {"id": "C2-front", "kind": "front_setback", "value": 3.64, "cite": "Sample §27"},
        {"id": "C2-rear", "kind": "rear_setback", "value": 4, "cite": "Sample §28"}
      ]
    }
  ],
  "allowances": [
    {"id": "overhang", "cite": "Sample §70", "uses": ["balcony"], "limits": ["C2-rear", "C2-coverage"], "depth": 1.5, "cap": {"percent": 12.5, "at_least": 8}},
    {"id": "walkway", "cite": "Sample §71", "uses": ["arcade"], "limits": ["C2-front", "C2-coverage"], "arcade_height": 3.33, "depth": 3.64},
    {"id": "rooftop", "cite": "Sample §72", "uses": ["stairs"], "limits": ["C2-height"], "height": 6, "cap": {"percent": 12.5, "at_least": 25}}
  ]
}
