// Makes up histories, subjects and options for the generated tests.
import comparables { Case, Fact, Feature, Options }
import random
import ./samples { day }

pub const largest = 1_000_000_000_000_000_000

pub data World { features: List<Feature>, past: List<Case>, subject: List<Fact>, options: Options }

// A small world has few choices of everything, so that ties and near misses are common. A wide one
// has tolerances over 100, where shares of them are rounded. An extreme one reaches the limits.
pub type Scale = small | wide | extreme

pub fn any_world(seed: u64, scale: Scale) -> World {
  var rng = random.new(seed), features = List<Feature>(), past = List<Case>()
  for at in 0..rng.below(4) {
    features.push(
      if rng.below(2) == 0 {
        Feature.category("f{at}")
      } else {
        Feature.number("f{at}", rng.below(4) * unit(scale))
      }
    )
  }

  for id in 0..rng.below(25) {
    known_value = any_value(edit rng, scale)
    past.push(Case {
      id: "{id}",
      date: day(rng.below(6)),
      known_value,
      facts: any_facts(edit rng, features, scale),
    })
  }

  min_cases = rng.between(1, 3)
  options = Options {
    min_cases,
    max_cases: min_cases + rng.below(4),
    max_adjustment_percent: rng.below(if scale is :extreme { 101 } else { 41 }),
    min_pairs: rng.between(1, 3),
  }

  World { subject: any_facts(edit rng, features, scale), features, past, options }
}

// Hundreds of cases that are mostly told apart by their measurements, so that many are waiting for
// a partner at once. The numbers come in coarse steps, so partners often tie or just miss.
pub fn crowded_world(seed: u64, scale: Scale) -> World {
  var rng = random.new(seed), features = List<Feature>(), past = List<Case>()
  steps = rng.between(3, 30)
  step = max(1, unit(scale) / 10)
  for at in 0..rng.between(2, 5) {
    features.push(Feature.number("f{at}", rng.between(1, 3) * step))
  }

  if rng.below(2) == 0 { features.push(Feature.category("kind")) }

  // The first feature seldom varies, and the second kind is rare, so few cases pair off for those.
  for id in 0..1000 {
    var facts = List<Fact>()
    for at, feature in features {
      is_odd = rng.below(6) == 0
      facts.push(match feature.kind {
        :category => :category(if is_odd { "rare" } else { "common" })
        :number(_) if at == 0 and not is_odd => :number(0)
        :number(_) => :number(rng.between(-steps, steps) * step)
      })
    }

    known_value = any_value(edit rng, scale)
    past.push(Case { id: "{id}", date: day(rng.below(6)), known_value, facts })
  }

  World { features, subject: past[0].facts, past, options: Options {} }
}

// Numbers and tolerances go up to about three of these.
table unit(scale: Scale) -> Int {
  :small   => 1
  :wide    => 1000
  :extreme => 333_333_333_333_333_333
}

fn any_value(edit rng: random.Rng, scale: Scale) -> Int {
  match scale {
    :small => rng.between(80, 120)
    :wide => rng.between(80_000, 120_000)
    :extreme => match rng.below(8) {
      0 => rng.below(2)
      1 | 2 => largest - rng.below(2)
      else => rng.between(largest / 2, largest)
    }
  }
}

fn any_number(edit rng: random.Rng, scale: Scale) -> Int {
  rough = rng.between(-3, 3) * unit(scale)
  match scale {
    :small => rough
    :wide => rough + rng.between(-15, 15)
    :extreme => rough + rng.between(-1, 1)
  }
}

fn any_facts(edit rng: random.Rng, features: [Feature], scale: Scale) -> List<Fact> {
  var facts = List<Fact>()
  for feature in features {
    facts.push(
      if feature.kind is :category {
        :category("c{rng.below(3)}")
      } else {
        :number(any_number(edit rng, scale))
      }
    )
  }

  facts
}
