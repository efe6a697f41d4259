// Generic code is only proved for the types and closures that it's given. An importer that has
// claims of its own proves some of this package's again, so these calls stand in for an importer's.

import earley { Forest }

pub data TooDeep {}

// The context owns memory, and the closures fail, print and change a variable.
pub fn shallow_trees(forest: Forest) -> Forest? {
  var asked = 0
  forest.filter_in_context(
    List<Text>(),
    (heads, place) => if heads.size > 99 { fail TooDeep {} } else { heads + ["{place.head}"] },
    (heads, phrase) => {
      asked += 1
      Console.print("{asked}: {phrase.head}")
      heads.size < 9
    },
  )
}

pub fn cheapest_trees(forest: Forest) -> Forest {
  var asked = 0
  kept = forest.keep_cheapest(phrase => {
    asked += 1
    Console.print("{asked}: {phrase.head}")
    if asked > 99 { fail TooDeep {} } else { phrase.rule }
  })

  kept.forest
}
