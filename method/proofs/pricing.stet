// Says what a difference is worth, and what its line has to rest on.
part of pricing

// A difference's price, or 0 if it has no rate or guide and is small enough to do without.
internal spec fn Prices.worth(
  self,
  feature: Feature,
  from: Fact,
  to: Fact,
  known_value: Value,
) -> Int? {
  if @price_of(feature, from, to, known_value) is some(price) {
    price
  } else if feature.are_alike(from, to) and not @has_any_rate(feature, from, to) {
    0
  } else {
    none
  }
}

internal spec fn Prices.price_of(
  self,
  feature: Feature,
  from: Fact,
  to: Fact,
  known_value: Value,
) -> Int? {
  if @learned_price(feature.name, from, to) is some(price) { return price }
  guide = try @guides.guide_for(feature.name, from, to)
  guide.price(from, to, known_value)
}

spec fn Prices.learned_price(self, feature: Str, from: Fact, to: Fact) -> Int? {
  rate = try @first_rate(feature, from, to)
  if is_wider(rate, from, to) { none } else { rate.price(from, to) }
}

spec fn Prices.first_rate(self, feature: Str, from: Fact, to: Fact) -> Frozen<Rate>? {
  @learned.rates.first_where(rate => rate.feature == feature and rate.price(from, to) is not none)
}

// Whether a rate was learned or a guide is in force for a difference, however narrow its span.
internal spec fn Prices.has_any_rate(self, feature: Feature, from: Fact, to: Fact) -> Bool {
  @first_rate(feature.name, from, to) is not none
    or @guides.guide_for(feature.name, from, to) is not none
}

spec fn is_wider(rate: Rate, from: Fact, to: Fact) -> Bool {
  (rate.span, from, to) is (some(span), :number(start), :number(end))
    and (end > start + span or end < start - span)
}

// What a line is for and what prices it, which don't depend on its case's value.
internal spec data Terms { from: Fact, to: Fact, rate: Frozen<Rate>?, guide: Frozen<Guide>? }

internal spec fn Adjustment.terms(self) -> Terms {
  Terms { from: @from, to: @to, rate: @rate, guide: @guide }
}

internal spec fn Prices.terms_for(self, feature: Feature, from: Fact, to: Fact) -> Terms {
  if @learned_price(feature.name, from, to) is none {
    Terms { from, to, rate: none, guide: @guides.guide_for(feature.name, from, to) }
  } else {
    Terms { from, to, rate: @first_rate(feature.name, from, to), guide: none }
  }
}

// Whether a line's amount is the price that its own rate or guide gives, within that one's span, or
// is 0 if it has neither.
internal spec fn Adjustment.is_priced_as_listed(self, known_value: Int) -> Bool {
  match (@rate, @guide) {
    (some(rate), none) => rate.feature == @feature
      and rate.price(@from, @to) is some(price)
      and price == @amount
      and not is_wider(rate, @from, @to)
    (none, some(guide)) =>
      guide.feature == @feature and guide.gives(@amount, @from, @to, known_value)
    (none, none) => @amount == 0
    (some(_), some(_)) => false
  }
}

// Whether a line's rate is one of these, or its guide is the one in force and was needed, or it has
// neither and no guide is in force.
internal spec fn Adjustment.comes_from(self, prices: Prices) -> Bool {
  in_force = prices.guides.guide_for(@feature, @from, @to)
  (if @rate is some(rate) { prices.learned.rates.has(rate) })
    and (@is_priced() or in_force is none)
    and if @guide is some(guide) {
      in_force == some(guide) and prices.learned_price(@feature, @from, @to) is none
    }
}

// Whether the guide that a line cites is the latest of these for its difference. If it has no
// price, none of them can be about it.
internal spec fn Adjustment.cites_latest_of(self, guides: [Frozen<Guide>]) -> Bool {
  if @guide is some(guide) {
    is_latest(guide, guides, @feature, @from, @to)
  } else if @rate is none {
    every guide in guides { not guide.is_about(@feature, @from, @to) }
  }
}

// Whether a line is for no wider a difference than the pairs that it lists span.
internal spec fn Adjustment.is_within_evidence(self, features: [Feature]) -> Bool {
  if (@rate, @from, @to) is (some(rate), :number(from), :number(to)) {
    any at, feature in features {
      feature.name == @feature and reach_across(rate.pairs, at, (to - from).abs())
    }
  }
}
