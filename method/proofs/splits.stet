// Proves that splitting a group never hides a case from one that's near it.
part of splits

// The lowest id that a split of this group could have.
spec fn first_id(group: Group) -> Int {
  if group is :part(id, _) { id + 1 } else { 0 }
}

pub spec fn Splits.use_only(self, measures: [Measure]) -> Bool {
  every _, split in @by_group { measures.has(split.measure) }
}

// Whether a case goes through these groups, from the top down to `end`.
pub spec fn Splits.is_route(self, route: [Group], top: Shared, case: Case, end: Group) -> Bool {
  route.size >= 1
    and route[0] == :top(top)
    and route[route.size - 1] == end
    and every at in 1..route.size {
      @by_group.get(route[at - 1]) is some(split)
        and route[at] == split.part_with(split.measure.band(case))
    }
}

// Whether every earlier split is as it was, so that every route still holds.
pub spec fn Splits.extends(self, earlier: Splits) -> Bool {
  every group, split in earlier.by_group { @by_group.get(group) == split }
}

pub spec fn Splits.are_all_near(self, groups: [Group], top: Shared, case: Case) -> Bool {
  groups.has(:top(top)) and every group in groups { @has_near_parts(groups, group, case) }
}

spec fn Splits.has_near_parts(self, groups: [Group], group: Group, case: Case) -> Bool {
  if @by_group.get(group) is some(split) {
    groups.has(split.part_with(split.measure.band(case) - 1))
      and groups.has(split.part_with(split.measure.band(case) + 1))
  }
}

// Wherever a case is waiting, it's in one of the groups that `near` gives for a case that's near
// it.
pub proof fn near_case_is_found(
  splits: Splits,
  measures: [Measure],
  top: Shared,
  route: [Group],
  waiting: Case,
  home: Group,
  groups: [Group],
  newcomer: Case,
) {
  require splits.use_only(measures), are_near(measures, waiting, newcomer)
  require splits.is_route(route, top, waiting, home), splits.are_all_near(groups, top, newcomer)
  claim groups.has(home)
  decreases route.size

  if route.size > 1 {
    (earlier, above) = (route[..route.size - 1], route[route.size - 2])
    near_case_is_found(splits, measures, top, earlier, waiting, above, groups, newcomer)
  }
}
