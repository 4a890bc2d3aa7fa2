// Finds the learned rate for a difference, without going through one for each of thousands of
// categories.
import ./cases { Fact }
import ./differences { Topic }
import ./rates { Rate }

// A short list is quicker to go through than to index, so it has no places.
pub type RateIndex { pub readonly rates: List<Frozen<Rate>>, places: Map<Topic, Size>? }
  claim if @places is some(places) {
    every topic: Topic {
      places.get(topic) == @rates.find_where(rate => rate.topic() == topic)
    }
  }

const short = 32

pub fn RateIndex.of(rates: [Frozen<Rate>]) -> RateIndex {
  claim identical(result.rates, rates)

  if rates.size <= short { return RateIndex { rates, places: none } }

  var places = Map<Topic, Size>()
  for at, rate in rates { _ = places.get_or_insert(rate.topic(), at) }

  RateIndex { rates, places }
}

// The first rate that's for this difference, whether or not its span is wide enough.
pub fn RateIndex.rate_for(self, feature: Str, from: Fact, to: Fact) -> read Frozen<Rate>? {
  proved require from != to

  claim result
    == @rates.first_where(rate => rate.feature == feature and rate.price(from, to) is not none)

  prove every rate in @rates {
    (Topic.between(feature, from, to) == some(rate.topic()))
      == (rate.feature == feature and rate.price(from, to) is not none)
  }

  places = @places
    else return @rates.first_where(rate => rate.feature == feature and rate.is_for(from, to))
  @rates[try places.get(try Topic.between(feature, from, to))]
}
