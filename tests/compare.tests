// Helps to compare a forest with the model.

import earley { Alternative, Forest, NodeId, Parser, Tree }
import ./model { Derivation }
import ./notation { fits, grammar_of }

pub fn parse(grammar: Str, input: Str, off: Str = "") -> Forest? {
  var parser = Parser.new(grammar_of(grammar), fits, off.char_list())
  parser.feed_all(input.char_list()) catch _ { return none }
  parser.forest()
}

// Repeats are kept, so that a comparison notices them.
pub fn described(derivations: [Derivation]) -> List<Text> {
  derivations.map(each => each.describe()).sorted()
}

// Walks a forest as a user would, and returns each tree that uses no more than `budget` rules.
pub fn walk(found: Forest?, budget: Int) -> List<Derivation> {
  forest = found else return []
  walk_node(forest, forest.root(), budget)
}

fn walk_node(forest: Forest, id: NodeId, budget: Int) -> List<Derivation> {
  if budget <= 0 { return [] }
  forest.alternatives(id).flat_map(alternative => {
    phrase = forest.phrase(id, alternative)
    bare = Derivation { rule: phrase.rule, start: phrase.start, end: phrase.end, children: [] }
    add_children(forest, bare, alternative, budget)
  })
}

fn add_children(
  forest: Forest,
  bare: Derivation,
  alternative: Alternative,
  budget: Int,
) -> List<Derivation> {
  beginnings = if alternative.prefix is some(prefix) {
    forest.alternatives(prefix).flat_map(each => add_children(forest, bare, each, budget))
  } else {
    [bare].list()
  }

  last = alternative.last else return beginnings
  if forest.node(last).kind is :token { return beginnings.map(each => each.with_child(none)) }
  beginnings.flat_map(so_far => {
    walk_node(forest, last, budget - so_far.weight()).map(child => so_far.with_child(child))
  })
}

// Returns the forest's first trees, as its iterator gives them.
pub fn listed(forest: Forest, limit: Size) -> List<Derivation> {
  var found = List<Derivation>()
  for tree in forest.trees() {
    if found.size == limit { break }
    found.push(derivation_of(tree))
  }

  found
}

pub fn derivation_of(tree: Tree) -> Derivation {
  root: Derivation? = tree.fold(
    _ => none,
    (phrase, children) => {
      Derivation { rule: phrase.rule, start: phrase.start, end: phrase.end, children }
    },
  )

  root else panic("a tree's root is a phrase")
}
