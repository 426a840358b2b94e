import ./building { Plan }
import ./fixtures { all_r, floors, site, space, town }
import ./lot { Site }
import ./older { OlderPlan }
import ./rules { Kind }
import ./worlds { World }

test "a lot that was read with another rule table is refused" {
  loose = town.replace(`"value": 15, "with_permission": 18`, `"value": 20`)
  strict = Rules.read(town.replace(`"value": 15, "with_permission": 18`, `"value": 10`))
  plot = Lot.read(Rules.read(loose), site(all_r))
  house = Building(Plan { floors: floors(4, [space("home", 5, 5, 5, 5)]) })
  expect check(strict, plot, house) fails Invalid {
    message: "the lot was read with a different rule table",
  }

  expect check(strict, Lot.read(strict, site(all_r)), house).verdict == :prohibited

  // A second reading of the same table is as good as the first.
  expect check(Rules.read(loose), plot, house).verdict == :allowed
}

// Returns none for the few worlds that have land with no ratio.
fn findings_in(world: World) -> List<Finding>? {
  assessment = world.assess() catch Invalid(e) {
    expect e.message.starts_with("the rule table has no")
    return none
  }

  assessment.findings
}

fn with_older(world: World, take older: OlderPlan?) -> World {
  World { ..world, site: Site { ..world.site, older } }
}

test "a building with every right may stay just as it is" (seed: u64) {
  world = World(seed)
  protected = Kind.all.filter(kind => kind is not :lot_line)
  found =
    findings_in(with_older(world, OlderPlan { protected, building: world.proposal })) else return
  for finding in found.filter(finding => finding.measurement.subject.kind is not :lot_line) {
    expect finding.status is :within | :protected
  }
}

test "an older building excuses no excess that it didn't have, at least as large" (seed: u64) {
  world = World(seed)
  older = world.site.older else return
  found = findings_in(world) else return
  alone = with_older(world, none)
  now = findings_in(alone) else panic("the lot is the same")
  before =
    findings_in(World { ..alone, proposal: older.building }) else panic("the lot is the same")
  for excess in now.map(finding => finding.measurement).filter(each => each.excess() > 0) {
    is_reported = found.any(
      finding => finding.measurement.subject == excess.subject
        and finding.status is :prohibited | :needs_special_permission
    )
    was_there = before.any(
      finding => finding.measurement.subject == excess.subject
        and finding.measurement.excess() >= excess.excess()
    )
    expect is_reported or (was_there and older.protected.has(excess.subject.kind))
  }
}
