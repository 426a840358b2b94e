{
  "outline": [[0, 0], [5, 0], [5, 20], [0, 20]],
  "streets": [{"name": "迪化街", "width": 8, "line": [[-50, 0], [50, 0]]}],
  "zones": [{"name": "商二"}]
}
