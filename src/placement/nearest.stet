// The search for the floor that's nearest to a boundary or a street's line.
import ../building { Part }
import ../fitting { Depth, best_depth }
import ../geometry { Bounds, Segment }
import ../patches { Patch }
import ../units { Amount }
import ./stacks { Stack, has_patches, is_among }

// A patch under a stack, which is at least this far from a segment.
data Candidate { at_least: Amount, stack: Size, patch: read Patch }

// The patches under the stacks, with those that are likeliest to be near the segment first.
fn candidates_for(stacks: [Stack], segment: Segment) -> List<Candidate> {
  claim every part: Part {
    if has_patches(stacks) and is_among(stacks, part) { not result.is_empty() }
  }

  box = segment.bounds()
  var candidates = List<Candidate>()
  for at, stack in stacks {
    invariant if has_patches(stacks) and candidates.is_empty() {
      every done in stacks[..at] { done.ground.is_empty() }
    }

    for tract in stack.ground {
      for patch in tract.patches {
        candidates.push(Candidate { at_least: patch.bounds.least_distance(box), stack: at, patch })
      }
    }
  }

  candidates.sort_by(candidate => candidate.at_least)
  candidates
}

// A box around all the ground that's under the stacks.
fn box_around(stacks: [Stack]) -> Bounds? {
  var all: Bounds? = none
  for stack in stacks {
    for tract in stack.ground {
      for patch in tract.patches {
        all = geometry.enclose([all else patch.bounds, patch.bounds])
      }
    }
  }

  all
}

pub fn depth_for(depths: [Depth], part: Part) -> Amount { best_depth(depths, part)?.amount else 0 }

fn least_depth(depths: [Depth], parts: [Part]) -> Amount {
  claim any part in parts { result == depth_for(depths, part) }

  parts.map(part => depth_for(depths, part)).min() else panic("a stack has a part")
}

// Whether a distance is as drawn, or further by at most the depth that one of the parts takes.
pub spec fn is_moved_by_one(nearest: Nearest?, depths: [Depth], stacks: [Stack]) -> Bool {
  some(known) = nearest else return true
  known.drawn <= known.measured and any stack in stacks {
    any part in stack.parts { known.measured <= known.drawn + depth_for(depths, part) }
  }
}

// The least distances, as drawn and after allowances.
pub data Nearest { drawn: Amount, measured: Amount }

// Whether floor that's at least this far away, and takes at least this depth, can neither be the
// nearest nor break the limit.
fn is_too_far(at_least: Amount, depth: Amount, nearest: Nearest?, limit: Amount) -> Bool {
  nearest is some(known)
    and at_least >= known.drawn
    and at_least + depth >= max(known.measured, limit)
}

// Returns how near the floor comes to a line, and the parts that are nearer than the limit. Exact
// distances are slow, and a street's line may run on for kilometers. So this skips the segments and
// the patches that are too far to matter.
pub fn search(
  stacks: [Stack],
  line: [Segment],
  depths: [Depth],
  limit: Amount,
) -> (Nearest, List<Part>)? {
  claim is_moved_by_one(result?.0, depths, stacks)
  claim every part: Part {
    if has_patches(stacks) and is_among(stacks, part) and line.size > 0 { result is not none }
  }

  least_depths = stacks.map(stack => least_depth(depths, stack.parts))
  shallowest = try least_depths.min()
  var nearest: Nearest? = none
  var breaking = List<Part>()
  box = if line.size > 1 { box_around(stacks) } else { none }  // One segment has nothing to skip.
  gaps = line.map(segment => (box?.least_distance(segment.bounds()) else 0, segment))
  for (gap, segment) in gaps.sorted_by(pair => pair.0) {
    invariant is_moved_by_one(nearest, depths, stacks)

    if is_too_far(gap, shallowest, nearest, limit) { break }
    for tried, candidate in candidates_for(stacks, segment) {
      invariant tried == 0 or nearest is not none

      depth = least_depths[candidate.stack]
      if is_too_far(candidate.at_least, shallowest, nearest, limit) { break }
      if is_too_far(candidate.at_least, depth, nearest, limit) { continue }
      distance = candidate.patch.distance_to(segment)
      measured = distance + depth
      nearest = Nearest {
        drawn: min(nearest?.drawn else distance, distance),
        measured: min(nearest?.measured else measured, measured),
      }

      if measured < limit {
        parts = stacks[candidate.stack].parts
        breaking.append(parts.filter(part => distance + depth_for(depths, part) < limit))
      }
    }
  }

  (try nearest, breaking)
}
