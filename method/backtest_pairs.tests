import ../tests/worlds { Scale, World, any_world, crowded_world }
import ./differences { Change }
import ./matcher { pairs_among }

// Leaves out every `stride`th case in turn, for each feature. Returns how often that made a new
// pair.
fn expect_same_as_pairing_again(world: World, change_of_category: Change, stride: Size) -> Int {
  past = world.past.sorted_by(case => (case.date, copy case.id)).map(case => Frozen.of(case))
  var knock_ons = 0
  for feature, each in world.features {
    change = if each.kind is :category { change_of_category } else { :one_more }
    difference = Difference { feature, change }
    pairing = Pairing.of(world.features, difference, past)
    for left_out in 0..past.size by stride {
      end = past.partition_point(case => case.date <= past[left_out].date)
      expected = pairs_among(world.features, difference, past[..left_out] + past[left_out + 1..end])
      expect pairing.without(world.features, past, left_out, end) == expected
      if expected.any(pair => not pairing.choices.any(choice => choice.pair == pair)) {
        knock_ons += 1
      }
    }
  }

  knock_ons
}

test "leaving a case out gives the pairs that pairing the others would" {
  scale = each(Scale.all)
  var knock_ons = 0
  for seed in 0..300 {
    knock_ons += expect_same_as_pairing_again(any_world(u64(seed), scale), :between("c0", "c1"), 1)
  }

  expect knock_ons >= 100
}

test "it does so though hundreds of cases share a date, and are waiting for a partner" {
  set_time_limit(120s)
  world = crowded_world(u64(each(0..4)), each(Scale.all))
  expect expect_same_as_pairing_again(world, :between("common", "rare"), 97) >= 1
}
