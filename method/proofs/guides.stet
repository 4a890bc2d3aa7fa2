// Says what a valid guide is, what it's about, and what price it gives.
part of guides

pub spec fn are_oldest_first(guides: [Frozen<Guide>]) -> Bool {
  every later in 0..guides.size {
    every earlier in 0..later { guides[earlier].date <= guides[later].date }
  }
}

pub proof fn published_stay_in_order(guides: [Frozen<Guide>], on: Date) {
  require are_oldest_first(guides)
  claim are_oldest_first(guides.filter(guide => guide.date <= on))

  if not guides.is_empty() { published_stay_in_order(guides[..guides.size - 1], on) }
}

// Whether a guide is for this feature and this change, in either direction, whatever its span.
pub spec fn Guide.is_about(self, feature: Str, from: Fact, to: Fact) -> Bool {
  @feature == feature and match (@scope, from, to) {
    (:number(_, _), :number(_), :number(_)) => true
    (:category(a, b), :category(start), :category(end)) =>
      (start == a and end == b) or (start == b and end == a)
    else => false
  }
}

pub spec fn are_valid_guides(features: [Feature], guides: [Guide]) -> Bool {
  guides.all_distinct(guide => (guide.date, guide.topic()))
    and every guide in guides { flaw_in(guide, features) is none }
}

// Whether a difference is within the guide's scope, and this amount is its price, rounded once.
pub spec fn Guide.gives(self, amount: Int, from: Fact, to: Fact, known_value: Int) -> Bool {
  count = steps_covered(@scope, from, to) else return false
  per = if @scope is :number(steps, _) { steps } else { 1 }
  match @gain {
    :units(gain) => is_nearest(amount, count * gain, per)
    :basis_points(gain) => is_nearest(amount, count * gain * known_value, per * 10_000)
  }
}

spec fn steps_covered(scope: Scope, from: Fact, to: Fact) -> Int? {
  match (scope, from, to) {
    (:number(_, span), :number(start), :number(end)) if start - span <= end <= start + span =>
      end - start
    (:category(a, b), :category(start), :category(end)) if (start, end) == (a, b) => 1
    (:category(a, b), :category(start), :category(end)) if (end, start) == (a, b) => -1
    else => none
  }
}
