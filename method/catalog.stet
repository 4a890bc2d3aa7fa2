// Finds the cases that bear on a difference, without going through all the others.
import ./cases { Case }
import ./differences { Difference }

part proofs/catalog

// Cases in the order that they were given, and where to find those that have each category.
pub type Catalog {
  pub readonly cases: List<Frozen<Case>> = [],
  places: Map<Category, List<Size>> = Map(),
}
  claim every category: Category {
    (@places.get(category) else []) == places_in(@cases, category)
  }

data Category { feature: Size, name: Text }

pub fn Catalog.of(cases: [Frozen<Case>]) -> Catalog {
  claim identical(result.cases, cases)

  var catalog = Catalog {}
  for case in cases { catalog.add(case) }
  catalog
}

fn Catalog.add(edit self, case: Frozen<Case>) {
  claim identical(@cases, old @cases + [case])

  for feature, fact in case.facts {
    invariant every category: Category {
      (@places.get(category) else [])
        == places_in(@cases, category)
          + if category.feature < feature and is_in(case, category) { [@cases.size] } else { [] }
    }

    if fact is :category(name) {
      @places.get_or_insert(Category { feature, name }, []).push(@cases.size)
    }
  }

  prove every category: Category {
    places_in(@cases + [case], category)
      == places_in(@cases, category) + if is_in(case, category) { [@cases.size] } else { [] }
  } by {
    one_more_place(@cases, case, category)
  }

  @cases.push(case)
}

// The cases that could be in a pair for this difference, in their order.
pub fn Catalog.bearing_on(self, difference: Difference) -> List<Frozen<Case>> {
  claim identical(result, @cases.filter(case => difference.concerns(case)))

  :between(from, to) = difference.change else return copy @cases
  (first, second) = (
    Category { feature: difference.feature, name: from },
    Category { feature: difference.feature, name: to },
  )
  var found = @places_of(first)
  if to != from { found.append(@places_of(second)) }

  spec wanted = places_for(@cases, difference, @cases.size)
  prove is_permutation(found, wanted) by {
    places_combine(@cases, difference, first, second, @cases.size)
  }

  found.sort()
  prove found == wanted by { permutation_sorted(found, wanted, (a, b) => a < b) }
  proof places_give_cases(@cases, difference, @cases.size)
  found.map(at => @cases[at])
}

fn Catalog.places_of(self, category: Category) -> List<Size> {
  claim result == places_in(@cases, category)

  @places.get(category) else []
}

// How many cases have this category.
pub fn Catalog.count(self, feature: Size, name: Str) -> Size {
  @places.get(Category { feature, name })?.size else 0
}
