import ../tests/samples { blue_book, day, dealer }

fn source_for(given: [Guide], feature: Str, from: Fact, to: Fact) -> Text? {
  InForce.of(given.map(guide => Frozen.of(guide))).guide_for(feature, from, to)?.source
}

test "the latest edition is in force, for a change and for its way back" {
  newer = Guide { ..dealer, source: "Auction", date: day(1), scope: :category("closed", "open") }
  expect source_for([dealer], "cab", :category("closed"), :category("open")) == "Dealer"
  expect source_for([dealer, newer], "cab", :category("open"), :category("closed")) == "Auction"
  expect source_for([blue_book, dealer, newer], "hours", :number(5), :number(0)) == "Blue Book"
}

test "a guide isn't used for another feature, or by way of a third category" {
  canopy = Guide { ..dealer, scope: :category("open", "canopy") }
  expect source_for([dealer, canopy], "cab", :category("closed"), :category("canopy")) is none
  expect source_for([dealer], "roof", :category("open"), :category("closed")) is none
  expect source_for([blue_book], "age", :number(0), :number(5)) is none
  expect source_for([], "hours", :number(0), :number(5)) is none
}
