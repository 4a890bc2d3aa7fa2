// Makes up histories, subjects and options for the generated tests.
import comparables { Case, Fact, Feature, Options }
import random
import ./samples { day }

pub const largest = 1_000_000_000_000_000_000

pub data World { features: List<Feature>, past: List<Case>, subject: List<Fact>, options: Options }

// A small world has few choices of everything, so that ties and near misses are common. A wide one
// has tolerances over 100, where shares of them are rounded. An extreme one reaches the limits.
pub type Scale = small | wide | extreme

pub fn any_world(seed: u64, scale: Scale) -> World {
  var rng = random.new(seed), features = List<Feature>(), past = List<Case>()
  for at in 0..rng.below(4) {
    features.push(
      if rng.below(2) == 0 {
        Feature.category("f{at}")
      } else {
        Feature.number("f{at}", rng.below(4) * unit(scale))
      }
    )
  }

  for id in 0..rng.below(25) {
    known_value = any_value(edit rng, scale)
    past.push(Case {
      id: "{id}",
      date: day(rng.below(6)),
      known_value,
      facts: any_facts(edit rng, features, scale),
    })
  }

  min_cases = rng.between(1, 3)
  options = Options {
    min_cases,
    max_cases: min_cases + rng.below(4),
    max_adjustment_percent: rng.below(if scale is :extreme { 101 } else { 41 }),
    min_pairs: rng.between(1, 3),
  }

  World { subject: any_facts(edit rng, features, scale), features, past, options }
}

// Numbers and tolerances go up to about three of these.
table unit(scale: Scale) -> Int {
  :small   => 1
  :wide    => 1000
  :extreme => 333_333_333_333_333_333
}

fn any_value(edit rng: random.Rng, scale: Scale) -> Int {
  match scale {
    :small => rng.between(80, 120)
    :wide => rng.between(80_000, 120_000)
    :extreme => match rng.below(8) {
      0 => rng.below(2)
      1 | 2 => largest - rng.below(2)
      else => rng.between(largest / 2, largest)
    }
  }
}

fn any_number(edit rng: random.Rng, scale: Scale) -> Int {
  rough = rng.between(-3, 3) * unit(scale)
  match scale {
    :small => rough
    :wide => rough + rng.between(-15, 15)
    :extreme => rough + rng.between(-1, 1)
  }
}

fn any_facts(edit rng: random.Rng, features: [Feature], scale: Scale) -> List<Fact> {
  var facts = List<Fact>()
  for feature in features {
    facts.push(
      if feature.kind is :category {
        :category("c{rng.below(3)}")
      } else {
        :number(any_number(edit rng, scale))
      }
    )
  }

  facts
}
