import ../fixtures { all_r, edited, town }
import ../rules { Rules }
import ../sites { town_site }

test "the side setback also stands in for a rear one that's for other streets" {
  narrowed = Rules.read(edited(town, `"cite": "R 8"`, `"cite": "R 8", "street_from": 20`))
  plot = Lot(narrowed, town_site(all_r))
  expect setback_bounds(plot, plot.districts[0], [], plot.boundaries[2]).map(bound => bound.row.id)
    == ["R-side"]
}
