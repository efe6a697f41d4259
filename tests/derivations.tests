// Checks that a forest has each of the model's derivations once, and nothing else.

import ./compare { described, listed, parse, walk }
import ./model { Model }
import ./samples { all_inputs, awkward_grammars, random_grammar }

const most_trees = 50

fn check_forest(grammar: Str, input: Str, off: Str = "") {
  slow = Model.new(grammar, input, off)
  found = parse(grammar, input, off)
  expect described(walk(found, slow.budget())) == described(slow.derivations(slow.budget()))
  expect (found is none) == (slow.count() == 0)

  forest = found else return
  expect "{forest.count()}"
    == if slow.count() is some(count) { "{count}" } else { "infinitely many" }
  expect forest.is_ambiguous() == (slow.count() != 1)

  // The iterator gives real derivations, none of them twice, and doesn't stop early.
  trees = listed(forest, most_trees)
  expect trees.all(tree => slow.has(tree))
  expect Set.of(described(trees)).size == trees.size
  expect trees.size == min(slow.count() else most_trees, most_trees)
}

test "an awkward grammar's forests have exactly its derivations" {
  grammar = awkward_grammars[each(0..awkward_grammars.size)]
  for input in all_inputs("ab", 4) { check_forest(grammar, input) }
  check_forest(grammar, "?????")
}

// A ? matches any terminal, so one input of them covers every sentence of that length.
test "a random grammar's forests have exactly its derivations" (seed: u32) {
  grammar = random_grammar(seed)
  for input in ["", "?", "??", "???", "????", "?????", "a?b", "ba?a"] {
    check_forest(grammar, input)
  }
}

test "an awkward grammar's dialects have exactly the derivations that use nothing that's off" {
  grammar = awkward_grammars[each(0..awkward_grammars.size)]
  off = each("a", "b", "ab")
  for input in all_inputs("ab?", 3) { check_forest(grammar, input, off) }
  check_forest(grammar, "?????", off)
}

test "a random grammar's dialects have exactly the derivations that use nothing that's off" (
  seed: u32,
) {
  grammar = random_grammar(seed)
  for off in ["a", "b", "ab"] {
    for size in 0..=5 { check_forest(grammar, "?".repeat(size), off) }
  }
}
