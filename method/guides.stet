// Rates that the caller takes from a price guide, for differences that the past cases can't price.
import time { Date }
import ./cases { Fact, Feature, Invalid, Number, Value }
import ./differences { Topic }
import ./rates { is_nearest }

part proofs/guides

// What a source said, as of a date, that a difference in one feature is worth.
pub data Guide { feature: Text, source: Text, date: Date, gain: Gain, scope: Scope }

// Whole units, or hundredths of a percent of the past case's own known value.
pub type Gain = units(Number) | basis_points(BasisPoints)
pub type BasisPoints = Int where -whole_value <= it <= whole_value
const whole_value = 10_000

// What the gain is for: so many steps more of a number, in differences up to a span, or a change
// from the first category to the second.
pub type Scope = number(GuideSteps, GuideSteps) | category(Text, Text)
pub type GuideSteps = Int where 1 <= it <= 1_000_000_000_000_000

// A guide that gives this gain for `per` more of a number, and prices no difference that's wider
// than its span.
pub fn Guide.number(
  feature: Str,
  gain: Gain,
  per: GuideSteps,
  span: GuideSteps,
  source: Str,
  date: Date,
) -> Guide {
  Guide { feature, source, date, gain, scope: :number(per, span) }
}

// A guide that gives this gain for a change of category, and the opposite for the way back.
pub fn Guide.category(
  feature: Str,
  gain: Gain,
  from: Str,
  to: Str,
  source: Str,
  date: Date,
) -> Guide {
  Guide { feature, source, date, gain, scope: :category(from, to) }
}

// What it's worth to go from one fact to another in a case of this value, to the nearest whole
// unit, with halves going away from zero. It's none if the guide isn't for that change, or if the
// difference is wider than its span.
pub fn Guide.price(self, from: Fact, to: Fact, known_value: Value) -> i128? {
  claim (result is none) == (steps_covered(@scope, from, to) is none)
  claim if result is some(price) { @gives(price, from, to, known_value) }

  (count, per): (Int, Int) = match (@scope, from, to) {
    (:number(steps, span), :number(start), :number(end)) if (end - start).abs() <= span =>
      (end - start, steps)
    (:category(a, b), :category(start), :category(end)) if start == a and end == b => (1, 1)
    (:category(a, b), :category(start), :category(end)) if start == b and end == a => (-1, 1)
    else => return none
  }

  // The span keeps these products within 10^37.
  (top, bottom) = match @gain {
    :units(gain) => (i128(count) * gain, i128(per))
    :basis_points(gain) => (i128(count) * gain * known_value, i128(per) * whole_value)
  }

  // A second use of `div_round` would stop it from being inlined for learned rates, which slows a
  // backtest even if it has no guides.
  size = (top.abs() + bottom / 2) / bottom
  if top < 0 { -size } else { size }
}

internal fn Guide.topic(self) -> Topic {
  Topic.of(@feature, if @scope is :category(from, to) { :between(from, to) } else { :one_more })
}

// Oldest first, and then by topic.
pub fn by_date(guides: [Guide]) -> List<Frozen<Guide>> {
  claim are_oldest_first(result) and is_permutation(result, guides.map(guide => Frozen.of(guide)))

  var shared = guides.map(guide => Frozen.of(guide))
  shared.sort_by(guide => (guide.date, guide.topic().sort_key()))
  shared
}

// What's wrong with a guide. `same_date_as` holds the index of an earlier one for the same thing.
pub type Flaw = unknown_feature | wrong_kind | empty_source | same_category | same_date_as(Size)

Flaw is Shown {
  fn text(self) -> Text {
    match self {
      :unknown_feature => "is for an unknown feature"
      :wrong_kind => "is of the wrong kind for its feature"
      :empty_source => "has an empty source"
      :same_category => "has the same category twice"
      :same_date_as(other) => "prices the same thing as the one at index {other}, on the same date"
    }
  }
}

pub fn check_guides(features: [Feature], guides: [Guide]) fails Invalid {
  claim succeeds == are_valid_guides(features, guides)

  // With two editions on one date, only their order could say which is in force.
  var editions = Map<(Date, Topic), Size>()
  for at, guide in guides {
    invariant every key: (Date, Topic) {
      editions.has(key) == any earlier in guides[..at] { (earlier.date, earlier.topic()) == key }
    }

    if flaw_in(guide, features) is some(flaw) { fail :guide(at, flaw) }
    edition = (guide.date, guide.topic())
    if editions.get(edition) is some(other) { fail :guide(at, :same_date_as(other)) }
    editions[edition] = at
  }
}

fn flaw_in(guide: Guide, features: [Feature]) -> Flaw? {
  feature = features.first_where(each => each.name == guide.feature) else return :unknown_feature
  if (guide.scope is :category(_, _)) != (feature.kind is :category) { return :wrong_kind }
  if guide.source.is_empty() { return :empty_source }
  if guide.scope is :category(from, to) and from == to { return :same_category }
  none
}
