// Makes up histories, subjects and options for the generated tests.
import comparables { Case, Fact, Feature, Gain, Guide, History, Options, Scope }
import random
import ./samples { day }

pub const largest = 1_000_000_000_000_000_000
pub const most_steps = 1_000_000_000_000_000

pub data World {
  features: List<Feature>,
  past: List<Case>,
  subject: List<Fact>,
  options: Options,
  guides: List<Guide> = [],
}

// A small world has few choices of everything, so that ties and near misses are common. A wide one
// has tolerances over 100, where shares of them are rounded. An extreme one reaches the limits.
pub type Scale = small | wide | extreme

pub fn any_world(seed: u64, scale: Scale) -> World {
  var rng = random.new(seed), features = List<Feature>(), past = List<Case>()
  for at in 0..rng.below(4) {
    features.push(
      if rng.below(2) == 0 {
        Feature.category("f{at}")
      } else {
        Feature.number("f{at}", rng.below(4) * unit(scale))
      }
    )
  }

  for id in 0..rng.below(25) {
    known_value = any_value(edit rng, scale)
    past.push(Case {
      id: "{id}",
      date: day(rng.below(6)),
      known_value,
      facts: any_facts(edit rng, features, scale),
    })
  }

  min_cases = rng.between(1, 3)
  options = Options {
    min_cases,
    max_cases: min_cases + rng.below(4),
    max_adjustment_percent: rng.below(if scale is :extreme { 101 } else { 41 }),
    min_pairs: rng.between(1, 3),
  }

  World { subject: any_facts(edit rng, features, scale), features, past, options }
}

// A world with a few editions of guides for most things, in no order. Some are dated after the
// estimates.
pub fn guided_world(seed: u64, scale: Scale) -> World {
  var world = any_world(seed, scale), rng = random.new(~seed), guides = List<Guide>()
  for feature in world.features {
    for on in 0..6 {
      for scope in any_scopes(edit rng, feature, scale) {
        if rng.below(4) > 0 { continue }
        gain = any_gain(edit rng, scale)
        guides.push(Guide {
          feature: feature.name,
          source: "g{guides.size}",
          date: day(on),
          gain,
          scope,
        })
      }
    }
  }

  // Extreme numbers are mostly further apart than any guide's span can be.
  if scale is :extreme and rng.below(4) > 0 {
    world.subject = world.subject.map(within_reach)
    for edit case in world.past { case.facts = case.facts.map(within_reach) }
    for edit feature in world.features {
      if feature.kind is :number(tolerance) { feature.kind = :number(tolerance / 1000) }
    }
  }

  rng.shuffle(edit guides)
  World { ..world, guides }
}

// A guided world whose step is sometimes much finer than its ranges, and sometimes coarser.
pub fn rounded_world(seed: u64, scale: Scale) -> World {
  var world = guided_world(seed, scale), rng = random.new(seed +% 1)
  world.options.rounding_step =
    rng.between(2, if scale is :extreme { most_steps } else { 40 * unit(scale) })
  world
}

fn within_reach(fact: Fact) -> Fact {
  if fact is :number(number) { :number(number / 1000) } else { fact }
}

// One for each thing that the feature has to price.
fn any_scopes(edit rng: random.Rng, feature: Feature, scale: Scale) -> List<Scope> {
  if feature.kind is :number(_) {
    widest = min(6 * unit(scale), most_steps)
    steps = if rng.below(8) == 0 { 1 } else { rng.between(1, widest) }
    return [:number(steps, rng.between(1, widest))]
  }

  [("c0", "c1"), ("c0", "c2"), ("c1", "c2")].map(((a, b)) => if rng.below(2) == 0 {
    Scope.category(a, b)
  } else {
    Scope.category(b, a)
  })
}

fn any_gain(edit rng: random.Rng, scale: Scale) -> Gain {
  (units, points) = match scale {
    :small => (10, 1000)
    :wide => (10_000, 1000)
    // The largest gains leave few cases close.
    :extreme => if rng.below(4) == 0 { (largest, 10_000) } else { (largest / 10, 1000) }
  }

  if rng.below(2) == 0 {
    :units(rng.between(-units, units))
  } else {
    :basis_points(rng.between(-points, points))
  }
}

// Hundreds of cases that are mostly told apart by their measurements, so that many are waiting for
// a partner at once. The numbers come in coarse steps, so partners often tie or just miss.
pub fn crowded_world(seed: u64, scale: Scale) -> World {
  var rng = random.new(seed), features = List<Feature>(), past = List<Case>()
  steps = rng.between(3, 30)
  step = max(1, unit(scale) / 10)
  for at in 0..rng.between(2, 5) {
    features.push(Feature.number("f{at}", rng.between(1, 3) * step))
  }

  if rng.below(2) == 0 { features.push(Feature.category("kind")) }

  // The first feature seldom varies, and the second kind is rare, so few cases pair off for those.
  for id in 0..1000 {
    var facts = List<Fact>()
    for at, feature in features {
      is_odd = rng.below(6) == 0
      facts.push(match feature.kind {
        :category => :category(if is_odd { "rare" } else { "common" })
        :number(_) if at == 0 and not is_odd => :number(0)
        :number(_) => :number(rng.between(-steps, steps) * step)
      })
    }

    known_value = any_value(edit rng, scale)
    past.push(Case { id: "{id}", date: day(rng.below(6)), known_value, facts })
  }

  World { features, subject: past[0].facts, past, options: Options {} }
}

const makes: List<(Text, Int)> = [("Alder", 0), ("Birch", 2500), ("Cedar", -1500)]

pub data Machine { facts: List<Fact>, true_value: Int }

// Hours go with age, as they do in real machines, so that a rate could be blamed on the wrong one.
pub fn any_machine(edit rng: random.Rng) -> Machine {
  age = rng.below(8)
  hours = 400 * age + rng.below(2500)
  (make, premium) = makes[rng.below(makes.size)]
  Machine {
    facts: [:number(age), :number(hours), :category(make)],
    true_value: 50_000 - 1500 * age - 3 * hours + premium,
  }
}

// A market in used machines, where each price is up to 1,000 from the true one.
pub fn market(edit rng: random.Rng, count: Size) -> History {
  var past = List<Case>()
  for at in 0..count {
    machine = any_machine(edit rng)
    known_value = machine.true_value + rng.between(-1000, 1000)
    past.push(Case { id: "{at}", date: day(at / 2), known_value, facts: machine.facts })
  }

  History.new([Feature.number("age"), Feature.number("hours", 200), Feature.category("make")], past)
}

// Numbers and tolerances go up to about three of these.
table unit(scale: Scale) -> Int {
  :small   => 1
  :wide    => 1000
  :extreme => 333_333_333_333_333_333
}

fn any_value(edit rng: random.Rng, scale: Scale) -> Int {
  match scale {
    :small => rng.between(80, 120)
    :wide => rng.between(80_000, 120_000)
    :extreme => match rng.below(8) {
      0 => rng.below(2)
      1 | 2 => largest - rng.below(2)
      else => rng.between(largest / 2, largest)
    }
  }
}

fn any_number(edit rng: random.Rng, scale: Scale) -> Int {
  rough = rng.between(-3, 3) * unit(scale)
  match scale {
    :small => rough
    :wide => rough + rng.between(-15, 15)
    :extreme => rough + rng.between(-1, 1)
  }
}

fn any_facts(edit rng: random.Rng, features: [Feature], scale: Scale) -> List<Fact> {
  var facts = List<Fact>()
  for feature in features {
    facts.push(
      if feature.kind is :category {
        :category("c{rng.below(3)}")
      } else {
        :number(any_number(edit rng, scale))
      }
    )
  }

  facts
}
