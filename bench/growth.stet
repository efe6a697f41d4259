// Runs one stage at a time, for test/growth.py to count the work that each does.

import earley { Forest }
import ./families { Family, by_width }

// Each stage but the first two starts from the forest.
type Stage =
  | feed
  | forest
  | filter
  | context
  | precedence
  | first_tree
  | first_ranked
  | first_tied
  | cheapest
  | phrase_costs
  | count

// Runs a stage and those that it needs. It returns a size, so that no work can be left out.
pub fn run(family: Family, stage: Stage, repeats: Size) -> Size {
  var parser = family.parser()
  parser.feed_all(family.input(repeats))
  if stage == :feed { return parser.token_count() }

  forest = parser.forest() else panic("the input is a sentence")
  match stage {
    :feed | :forest => forest.node_count()
    :filter => size_of(forest.filter(phrase => (phrase.start, phrase.end) != (1, 3)))
    :context => size_of(forest.filter_in_context(true, (_, place) => place.is_last, (_, _) => true))
    :precedence => size_of(forest.filter_by_precedence(family.levels()))
    :first_tree => forest.trees().first()?.phrases().size else 0
    :first_ranked => forest.trees_by_cost(by_width).first()?.tree.phrases().size else 0
    :first_tied => forest.trees_by_cost(_ => 0).first()?.tree.phrases().size else 0
    :cheapest => forest.keep_cheapest(_ => 1).forest.node_count()
    :phrase_costs => forest.phrases_by_cost(by_width).size
    :count => if forest.count() is :finite(count) { count.bit_length() } else { 0 }
  }
}

fn size_of(kept: Forest?) -> Size { kept?.node_count() else panic("some tree should be left") }
