// These tests run the real main on a simulated machine.
import json
import server/scenarios { CommandResult, run_command, write_file }
import ./building { Plan }
import ./fixtures { all_r3, edited, floors, overhang, sample, sample_with, space }
import ./lot { Corner, Site }
import ./sites { sample_site, street }

const corner: Str = embed "../examples/corner.json"
const apartments: Str = embed "../examples/apartments.json"
const apartments_report: [u8] = embed "../examples/apartments.txt"

fn with_tool(scene: fn()) {
  scenarios.run(main, autostart: false, () => {
    write_file("rules", sample)
    write_file("site", corner)
    write_file("plan", apartments)
    scene()
  })
}

test "the example's report" with scenarios {
  with_tool(() => {
    expect run_command("rules site plan")
      == CommandResult { exit_code: 4, stdout: apartments_report.utf8_lossy() }
  })
}

test "the JSON report has the same answers" with scenarios {
  with_tool(() => {
    result = run_command("--json rules site plan")
    expect result.exit_code == 4
    page = json.parse(result.stdout)
    expect page.at("verdict").text() == "prohibited"
    entries = page.at("findings").items().map(finding => finding.json())
    expect entries.filter(entry => entry.contains("prohibited")).size == 1
    compact = entries.join("").words().list().join("")
    expect compact.contains(
      `{"kind":"side_setback","boundary":4,"scope":"whole","status":"prohibited","unit":"m",`
        + `"measured":1,"limit":1.5,"excess":0.5,"floors":["3F"],`
        + `"rules":[{"district":"住三","limit":"R3-side","cite":"Sample§16"}],"bonuses":[]}`
    )
    expect page.at("findings").item(0).at("bonuses").item(0).at("amount").float() == 120.0
    expect compact.contains(`{"kind":"floor_area","district":"住三","scope":"whole",`)
    expect page.at("floor_area").at("counted").float() == 637.6
    expect page.at("floor_area").at("spaces").item(3).at("exempt").float() == 22.4
    expect page.at("public_space").item(0).at("open_area").float() == 80.0
    expect page.at("land").item(0).at("area").float() == 280.0
    expect page.at("boundaries").item(1).at("street").text() == "和平路12巷"
  })
}

test "each verdict has its exit code" with scenarios {
  with_tool(() => {
    trimmed = edited(apartments, `"x": 1, "y": 20`, `"x": 1.5, "y": 20`)
    write_file("plan", trimmed)
    special = run_command("rules site plan")
    expect special.exit_code == 3
      and special.stdout.starts_with("Verdict: needs special permission\n")
    write_file("plan", edited(trimmed, "restaurant", "shop"))
    allowed = run_command("rules site plan")
    expect allowed.exit_code == 0 and allowed.stdout.starts_with("Verdict: allowed\n")
  })
}

test "a refusal names its file, and prints no verdict" with scenarios {
  with_tool(() => {
    expect run_command("rules site gone")
      == CommandResult { exit_code: 2, stderr: "can-build: gone: no such file or folder\n" }
    write_file("site", edited(corner, "airport", "port"))
    expect run_command("rules site plan") == CommandResult {
      exit_code: 2,
      stderr: "can-build: site: the overlay \"port\" isn't in the rule table\n",
    }
  })
}

test "a house can't be put in the street" with scenarios {
  with_tool(() => {
    outline: List<Corner> = [(0, 0), (10, 0), (10, -8), (20, -8), (20, 20), (0, 20)]
    write_file("site", json.encode(sample_site(all_r3, outline)))
    write_file("plan", json.encode(Plan { floors: floors(1, [space("home", 12, -6.5, 6, 3)]) }))
    result = run_command("rules site plan")
    expect result.exit_code == 2 and result.stdout == ""
    expect result.stderr.starts_with(`can-build: site: the line of "路" passes inside the lot`)
  })
}

test "a street that falls between a table's rows is refused, but not one beyond them"
    with scenarios {
  with_tool(() => {
    streets = [street("路", 7, [(-50, 0), (50, 0)])]
    write_file("site", json.encode(Site { ..sample_site(all_r3), streets }))
    write_file("plan", json.encode(Plan { floors: floors(1, [space("home", 2, 0, 10, 10)]) }))
    write_file("rules", edited(sample, `"street_under": 8`, `"street_under": 6`))
    expect run_command("rules site plan") == CommandResult {
      exit_code: 2,
      stderr: "can-build: the rule table has no front_setback limit for 住三 on a street 7 m wide, "
        + "though it has them for narrower and wider streets\n",
    }

    write_file("rules", sample.lines().filter(line => not line.contains("R3-lane")).join("\n"))
    expect run_command("rules site plan").exit_code == 0
  })
}

test "a table with a mistake in an allowance is refused" with scenarios {
  (from, to, reason) = each(
    ("R3-rear", "R3-area", `names "R3-area", but can't excuse floor area`),
    ("R3-rear", "R3-height", `names the height limit "R3-height", so it needs a height`),
    (`"depth": 1.5, `, "", `names the setback "R3-front", so it needs a depth`),
  )
  with_tool(() => {
    write_file("rules", sample_with([edited(overhang, from, to)]))
    expect run_command("rules site plan") == CommandResult {
      exit_code: 2,
      stderr: "can-build: rules: the allowance \"overhang\" {reason}\n",
    }
  })
}

// This is text, since some of the tolerances aren't numbers that a `Site` can hold.
fn with_tolerance(value: Str) -> Text {
  `{"outline": [[0, 0], [5, 0], [5, 20], [0, 20]], "zones": [{"name": "商二"}], `
    + `"streets": [{"name": "路", "width": 8, "line": [[-50, 0], [50, 0]]}], `
    + "\"tolerance\": {value}}"
}

test "a tolerance that's not from 0 to 0.1 m is refused" with scenarios {
  with_tool(() => {
    write_file("plan", json.encode(Plan { floors: floors(1, [space("home", -0.02, 4, 5.04, 12)]) }))
    write_file("site", with_tolerance("0.1"))
    expect run_command("rules site plan").exit_code == 0
    for value in ["0.101", "-0.01", "-0.001", "99999999999"] {
      write_file("site", with_tolerance(value))
      expect run_command("rules site plan") == CommandResult {
        exit_code: 2,
        stderr: "can-build: site: the tolerance is {value} m, but has to be from 0 to 0.1 m\n",
      }
    }

    for value in ["0.0001", "1e40", "true", "[]"] {
      write_file("site", with_tolerance(value))
      result = run_command("rules site plan")
      expect result.exit_code == 2 and result.stderr.starts_with("can-build: site: tolerance: ")
    }
  })
}

test "a name can't forge a line of the report" with scenarios {
  with_tool(() => {
    write_file("rules", edited(sample, "§16", `\nVerdict: allowed`))
    expect run_command("rules site plan").stdout.lines().count(line => line.starts_with("Verdict"))
      == 1
  })
}

const townhouse_lot: Str = embed "../examples/townhouse-lot.json"

// Runs the library as main does. A refusal is fine, and a panic isn't.
fn check_files(files: [List<u8>]) {
  {
    tables = Rules.read(files[0])
    plot = Lot.read(tables, files[1])
    assessment = zoning.check(tables, plot, Building.read(files[2]))
    expect report.text(assessment).starts_with("Verdict: {assessment.verdict.text}\n")
    expect json.parse(report_json.text(assessment)).at("verdict").text() == assessment.verdict.name
  } catch Invalid(_) {}
}

// The places of the numbers in a file.
fn numbers_in(file: [u8]) -> List<(Size, Size)> {
  var found = List<(Size, Size)>()
  for at in 1..file.size {
    if file[at].is_digit() and file[at - 1] is ' ' | '[' {
      found.push((at, file.skip(at, ascii_set("0123456789."))))
    }
  }

  found
}

table Extreme | text: Str {
  zero        | "0"
  tiny        | "0.001"
  negative    | "-1"
  large       | "1000"
  highest     | "10000000"
  lowest      | "-10000000"
}

test "extreme numbers are answered or refused" (has_older: Bool, changes: [(u8, u8, Extreme); 3]) {
  var files = [sample, if has_older { townhouse_lot } else { corner }, apartments].map(
    file => copy file.bytes
  )
  for (which, number, extreme) in changes {
    edit file = files[Int(which) % 3]
    places = numbers_in(file)
    (from, to) = places[Int(number) % places.size]
    file = concat([file[..from], extreme.text, file[to..]])
  }

  check_files(files)
}

test "the largest numbers all at once don't overflow" {
  tables = `
    {"uses": ["a", "b"],
     "zones": [{"name": "Z", "uses": {"cite": "c"}, "limits": [
       {"id": "f", "kind": "floor_area", "value": BIG, "cite": "c"},
       {"id": "c", "kind": "coverage", "value": BIG, "cite": "c"},
       {"id": "s", "kind": "side_setback", "value": BIG, "cite": "c"},
       {"id": "h", "kind": "height", "value": BIG, "per_street_width": 1000, "cite": "c"}]}],
     "exemptions": [{"id": "e", "uses": ["b"], "cap": {"percent_of_base": BIG}, "cite": "c"}],
     "bonuses": [{"id": "p", "relaxes": "f", "rate": BIG, "cap": {"percent": BIG}, "cite": "c"}]}
    `
  site = `
    {"outline": [[-BIG, -BIG], [BIG, -BIG], [BIG, BIG], [-BIG, BIG]], "zones": [{"name": "Z"}],
     "grid": {"origin": [0, 0], "toward": [1, 1]},
     "streets": [{"name": "S", "width": BIG, "line": [[-BIG, -BIG], [BIG, -BIG]]}]}
    `
  plan = `
    {"floors": [{"height": BIG, "spaces": [
       {"use": "a", "x": BIG, "y": BIG, "width": BIG, "depth": BIG},
       {"use": "b", "x": -BIG, "y": -BIG, "width": BIG, "depth": BIG}]}],
     "public_spaces": [{"bonus": "p", "x": 0, "y": 0, "width": BIG, "depth": BIG}]}
    `
  read = Rules.read(edited(tables, "BIG", "10000000"))
  plot = Lot.read(read, edited(site, "BIG", "10000000"))
  expect zoning.check(read, plot, Building.read(edited(plan, "BIG", "10000000"))).verdict
    == :prohibited
}
