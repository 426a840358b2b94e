{
  "outline": [[0, 0], [20, 0], [20, 30], [0, 28]],
  "streets": [
    {"name": "和平路", "width": 15, "line": [[-50, 0], [50, 0]]},
    {"name": "和平路12巷", "width": 6, "line": [[20, 0], [20, 80]]}
  ],
  "zones": [
    {"name": "商二", "outline": [[-50, 0], [50, 0], [50, 15], [-50, 15]]},
    {"name": "住三"}
  ],
  "overlays": [{"name": "airport"}]
}
