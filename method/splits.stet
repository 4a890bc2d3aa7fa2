// Splits up a crowded group of waiting cases, so that a newcomer is only compared with those that
// are near it.
//
// A split makes a group for every two bands of one measure, so a case's neighbors are in just two
// of its groups. Those may be split in turn. A split only directs the cases that come after it, so
// no case is ever moved.
import ./cases { Case }
import ./likeness { Measure, are_near }

part proofs/splits

// A group at the top, or a numbered part of the split that has this id.
pub type Group = top(Shared) | part(Size, Int)

// What the cases under a top group have in common. `hash` is of the facts that a partner has to
// have too. Unlike cases may get the same one, which only costs time. `side` tells a change's two
// categories apart, and is false for a number.
pub data Shared { hash: u64, side: Bool }

pub type Splits { by_group: Map<Group, Split> = Map() }
  // A part is split after the split that made it, so no route goes through a split twice.
  claim every group, split in @by_group { first_id(group) <= split.id < @by_group.size }

type Split { id: Size, measure: Measure }

// A group is split once this many are waiting in it. Fewer are quicker to go through than to split.
pub const crowd = 128

// A split's measure is chosen by this many of the group's members.
const sample_size = 32

pub fn Splits.new() -> Splits { Splits {} }

fn Split.part_with(self, band: Int) -> Group { :part(@id, band.floor_div(2)) }

// The group where a new case waits, and the way there.
pub fn Splits.home(self, top: Shared, case: Case) -> (Group, ProofOnly<List<Group>>) {
  claim @is_route(result.1, top, case, result.0)

  var group = Group.top(top)
  var route: ProofOnly<List<Group>> = proof_only([group])
  for _ in 0..@by_group.size {
    // The route is the way that it has come so far.
    invariant @is_route(route, top, case, group)

    split = @by_group.get(group) else break
    group = split.part_with(split.measure.band(case))
    route = proof_only(route + [group])
  }

  (group, route)
}

// The groups that could have a case that's near this one.
pub fn Splits.near(self, top: Shared, case: Case) -> List<Group> {
  claim @are_all_near(result, top, case)

  var found: List<Group> = [:top(top)], done = 0
  for level in 0..@by_group.size {
    // The groups that are done have had their near parts added.
    invariant every group in found[..done] { @has_near_parts(found, group, case) }

    // The rest are a level further down each time, so the last pass leaves none that's split.
    invariant every group in found[done..] { level <= first_id(group) }

    end = found.size
    if done == end { break }
    for at in done..end {
      invariant every group in found[..at] { @has_near_parts(found, group, case) }

      split = @by_group.get(found[at]) else continue
      band = split.measure.band(case)
      found.extend([split.part_with(band - 1), split.part_with(band + 1)])
    }

    done = end
  }

  found
}

// Splits this case's home, by the measure that best keeps its members apart. If every
// measure has been used on the way there, it's left as it is.
pub fn Splits.divide(
  edit self,
  top: Shared,
  case: Case,
  members: [Frozen<Case>],
  measures: [Measure],
) {
  claim if (old self).use_only(measures) { @use_only(measures) }
  claim @extends(old self)

  var group = Group.top(top), unused = copy measures
  for level in 0..@by_group.size {
    invariant level <= first_id(group) <= @by_group.size

    split = @by_group.get(group) else break
    unused.retain(measure => measure != split.measure)
    group = split.part_with(split.measure.band(case))
  }

  sample = members.last_items(sample_size)
  measure = unused.min_by(each => count_neighbors(each, sample)) else return
  @by_group[group] = Split { id: @by_group.size, measure }
}

// How many of these cases are near the one before, in this measure.
fn count_neighbors(measure: Measure, cases: [Frozen<Case>]) -> Int {
  found = cases.map(case => measure.band(case))
  var count = 0
  for at in 1..found.size {
    if (found[at] - found[at - 1]).abs() <= 1 { count += 1 }
  }

  count
}
