import earley { Phrase, Place }
import ./arbitrary { Arbitrary }
import ./compare { described, listed, parse, walk }
import ./model { Derivation, Model }
import ./notation { forest_of, written }
import ./samples { awkward_grammars, random_grammar }
import ./stop { Stop }

test "a filter removes each tree that has a phrase that it rejects" {
  sums = forest_of("E -> E+E; E -> n", "n+n+n+n")
  kept = try sums.filter(phrase => (phrase.start, phrase.end) != (0, 3))
  expect "{sums.count()}" == "5" and "{kept.count()}" == "3"
  expect sums.filter(phrase => phrase.start != 2) is none
}

test "a filter can remove a cycle, or a cycle's only way out" {
  looped = forest_of("again: S -> S; out: S -> a; S -> A; A -> a", "a")
  expect "{(try looped.filter(phrase => phrase.label != "again")).count()}" == "2"
  expect looped.filter(phrase => phrase.label != "out" and phrase.head != "A") is none
}

test "a context can limit the depth of an infinite family" {
  looped = forest_of("S -> S; S -> a", "a")
  shallow = try looped.filter_in_context(1, (depth, _) => depth + 1, (depth, _) => depth <= 3)
  expect "{shallow.count()}" == "3"
}

fn is_before_else(parent_is: Bool, place: Place) -> Bool {
  if place.is_last { parent_is } else { place.label == "if_else" }
}

test "a context gives each else to the nearest if, however deep that is" {
  input = "iixeixex"
  statements = forest_of("if: S -> iS; if_else: S -> iSeS; S -> x", input)
  kept = try statements.filter_in_context(false, is_before_else, (before_else, phrase) => {
    not (before_else and phrase.label == "if")
  })

  tree = try kept.only_tree()
  expect written(tree, input) == "(S i (S i (S x) e (S i (S x) e (S x))))"
}

test "a node that two trees share can pass in one's context and fail in the other's" {
  forest = forest_of("S -> A; S -> B; A -> X; B -> X; X -> a", "a")
  expect "{forest.count()}" == "2"

  kept = try forest.filter_in_context(
    false,
    (_, place) => place.head == "B",
    (is_in_b, phrase) => is_in_b or phrase.head != "X",
  )

  expect written(try kept.only_tree(), "a") == "(S (B (X a)))"
}

test "a filter passes its closure's failure on" {
  expect forest_of("S -> a", "a").filter(_ => fail Stop {}) fails Stop { .. }
}

fn check_filters(grammar: Str, input: Str, seed: Int) {
  slow = Model.new(grammar, input)
  budget = slow.budget()
  var found = parse(grammar, input), wanted = slow.derivations(budget)

  // The second filter is given what the first has made.
  for round in 0..2 {
    filter = Arbitrary { seed: seed * 2 + round }
    found = filter.apply(found)
    wanted.retain(tree => filter.allows(0, tree))
    expect described(walk(found, budget)) == described(wanted)

    forest = found else return
    trees = listed(forest, 30)
    expect trees.all(tree => slow.has(tree) and filter.allows(0, tree))
    expect Set.of(described(trees)).size == trees.size
    expect forest.is_ambiguous() == (trees.size > 1)
    if trees.size < 30 { expect "{forest.count()}" == "{trees.size}" }
  }
}

test "filters keep exactly the trees that pass, in awkward grammars" (seed: u32, length: u8) {
  for grammar in awkward_grammars { check_filters(grammar, "?".repeat(length % 5), seed) }
}

test "filters keep exactly the trees that pass, in random grammars" (seed: u32) {
  for length in 0..=4 {
    check_filters(random_grammar(seed), "?".repeat(length), seed)
  }
}
