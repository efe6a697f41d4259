// A short way for tests to write levels, and to read what precedence keeps.

import earley { Associativity, Forest, Level, NodeId, Tree }
import ../notation { forest_of }

// Each operator's label is its own character. ~ and - are prefix operators, and ! is postfix.
pub const operators = "+: E -> E+E; *: E -> E*E; ^: E -> E^E; <: E -> E<E; ~: E -> ~E; -: E -> -E; "
  + "!: E -> E!; E -> (E); E -> n"

// Each character is a label.
pub fn level(associativity: Associativity, labels: Str) -> Level {
  Level { associativity, labels: labels.char_list().map(label => "{label}") }
}

// Returns each tree that's kept, with brackets around each phrase that has several parts. A
// part that covers no tokens doesn't count.
pub fn groupings(grammar: Str, input: Str, levels: [Level], off: Str = "") -> List<Text> {
  kept = forest_of(grammar, input, off).filter_by_precedence(levels) else return []
  if kept.count() is :infinite { return ["infinitely many"] }
  kept.trees().map(tree => grouping(tree, input)).sorted()
}

pub fn grouping(tree: Tree, input: Str) -> Text {
  tree.fold(
    at => "{input[at..at + 1]}",
    (_, parts) => {
      if parts.count(part => not part.is_empty()) > 1 {
        "[{parts.join("")}]"
      } else {
        parts.join("")
      }
    },
  )
}

// Returns the different groupings that are kept, without listing the trees, since there may be
// infinitely many.
pub fn distinct_groupings(grammar: Str, input: Str, levels: [Level]) -> Set<Text> {
  kept = forest_of(grammar, input).filter_by_precedence(levels) else return Set()

  // For each node, the lists of parts that it can have, apart from those that cover no tokens.
  var found = List.filled_by(kept.node_count(), _ => Set<List<Text>>())
  loop {
    before = found.sum(each => each.size)
    for number in reverse 0..found.size {
      for parts in parts_of(kept, NodeId(number), input, found) { found[number].add(parts) }
    }

    if found.sum(each => each.size) == before { break }
  }

  Set.of(found[Int(kept.root())].map(parts => parts.join("")))
}

fn parts_of(forest: Forest, id: NodeId, input: Str, found: [Set<List<Text>>]) -> List<List<Text>> {
  node = forest.node(id)
  if node.kind is :token { return [[input[node.start..node.end]]] }

  forest.alternatives(id).flat_map(alternative => {
    lasts = parts_found(alternative.last, found)
    parts_found(alternative.prefix, found).flat_map(prefix => lasts.map(last => {
      parts = prefix + last
      if node.kind is :nonterminal and parts.size > 1 {
        ["[{parts.join("")}]"].list()
      } else {
        parts
      }
    }))
  })
}

fn parts_found(child: NodeId?, found: [Set<List<Text>>]) -> List<List<Text>> {
  if child is some(id) { found[Int(id)].keys() } else { [[]] }
}
