// Compares the three calls on costs with the models, for arbitrary costs and filters.

import big { Nat }
import earley { Forest, NegativeCost }
import random
import ./arbitrary { Arbitrary }
import ./compare { derivation_of, described, listed, parse, walk }
import ./cost_model { PhraseKey, Score, key_of, scores_kept, summarize }
import ./model { Derivation, Model }
import ./notation { forest_of }
import ./priced { first_ranked }
import ./samples { awkward_grammars, large_sample, random_grammar }

// Small prices make ties and free cycles common.
fn Arbitrary.price(self, key: PhraseKey) -> Int {
  [0, 0, 1, 2, 7][@pick(5, [9, key.0, key.1, key.2])]
}

fn keys_in(tree: Derivation) -> List<PhraseKey> {
  var keys: List<PhraseKey> = [(tree.start, tree.end, tree.rule)]
  for child in tree.children {
    if child is some(inner) { keys.append(keys_in(inner)) }
  }

  keys
}

fn Arbitrary.score(self, tree: Derivation) -> Score {
  (keys_in(tree).sum(key => @price(key)), tree.weight())
}

fn small(cost: Nat) -> Int {
  cost.to_integer().to_int() else panic("these costs are small")
}

// `trees` has all of the forest's trees that have no more than `budget` phrases.
fn check_trees(
  forest: Forest,
  costs: Arbitrary,
  trees: [Derivation],
  budget: Int,
  is_tree: fn(Derivation) -> Bool,
) {
  limit = if budget > 100 { 101 } else { 30 }
  ranked = first_ranked(forest, limit, phrase => costs.price(key_of(phrase)))
  given = ranked.map(each => derivation_of(each.tree))
  scores = given.map(tree => costs.score(tree))
  seen = Set.of(described(given))
  expect given.all(is_tree) and seen.size == given.size
  expect ranked.map(each => small(each.cost)) == scores.map(score => score.0)
  expect scores.is_sorted()
  for tree in trees.filter(each => not seen.has(each.describe())) {
    expect given.size == limit and costs.score(tree) >= scores[limit - 1]
  }

  least = scores[0].0
  kept = forest.keep_cheapest(phrase => costs.price(key_of(phrase)))
  expect small(kept.cost) == least
  expect described(walk(kept.forest, budget))
    == described(trees.filter(tree => costs.score(tree).0 == least))
  expect listed(kept.forest, 30).all(tree => is_tree(tree) and costs.score(tree).0 == least)
}

fn check_summary(forest: Forest, costs: Arbitrary) {
  wanted = summarize(forest, key => costs.price(key))
  ranked = first_ranked(forest, scores_kept, phrase => costs.price(key_of(phrase)))
  expect ranked.map(each => (small(each.cost), Int(each.tree.phrases().size))) == wanted.scores

  var asked = List<PhraseKey>()
  phrases = forest.phrases_by_cost(phrase => {
    asked.push(key_of(phrase))
    costs.price(key_of(phrase))
  })

  expect asked.sorted() == wanted.phrases.keys().sorted()
  expect phrases.map(each => (small(each.cost), key_of(each.phrase)))
    == wanted.phrases.map((key, cost) => (cost, key)).sorted()

  // The forest of the cheapest trees has just the phrases that are listed at the least cost.
  kept = forest.keep_cheapest(phrase => costs.price(key_of(phrase)))
  expect small(kept.cost) == wanted.scores[0].0
  expect kept.forest.phrases_by_cost(phrase => costs.price(key_of(phrase)))
    == phrases.filter(each => each.cost == kept.cost)

  // Taking 1 off each price makes the free phrases negative.
  first = asked.filter(key => costs.price(key) == 0).min()
  expect refused(() => {
    _ = forest.trees_by_cost(phrase => costs.price(key_of(phrase)) - 1)
  }) == first

  expect refused(() => {
    _ = forest.keep_cheapest(phrase => costs.price(key_of(phrase)) - 1)
  }) == first

  expect refused(() => {
    _ = forest.phrases_by_cost(phrase => costs.price(key_of(phrase)) - 1)
  }) == first
}

fn refused(call: fn() fails NegativeCost) -> PhraseKey? {
  call() catch problem { return (problem.start, problem.end, problem.rule) }
  none
}

fn check_costs(grammar: Str, input: Str, seed: Int) {
  forest = parse(grammar, input) else return
  (slow, arbitrary) = (Model.new(grammar, input), Arbitrary { seed })
  budget = slow.budget()
  trees = slow.derivations(budget)
  check_trees(forest, arbitrary, trees, budget, tree => slow.has(tree))
  check_summary(forest, arbitrary)

  // The cheapest trees can be ranked again by other costs.
  cheapest = forest.keep_cheapest(phrase => arbitrary.price(key_of(phrase))).forest
  check_summary(cheapest, Arbitrary { seed: seed + 1 })

  filtered = arbitrary.apply(forest) else return
  allowed = trees.filter(tree => arbitrary.allows(0, tree))
  check_trees(
    filtered,
    arbitrary,
    allowed,
    budget,
    tree => slow.has(tree) and arbitrary.allows(0, tree),
  )
  check_summary(filtered, arbitrary)
}

test "the calls on costs agree with the models, in awkward grammars" (seed: u32, length: u8) {
  for grammar in awkward_grammars { check_costs(grammar, "?".repeat(length % 5), seed) }
}

test "the calls on costs agree with the models, in random grammars" (seed: u32) {
  for length in 0..=4 { check_costs(random_grammar(seed), "?".repeat(length), seed) }
}

test "the calls on costs agree with the model on long sentences" (seed: u32) {
  set_time_limit(120s)  // The model is slow on the most ambiguous of them.
  var rng = random.new(seed)
  (grammar, sentence) = large_sample(edit rng)
  check_summary(forest_of(grammar, sentence), Arbitrary { seed })
}
