// A short way for tests to write levels, and to read what precedence keeps.

import earley { Associativity, Level, Tree }
import ./notation { forest_of }

// Each character is a label.
pub fn level(associativity: Associativity, labels: Str) -> Level {
  Level { associativity, labels: labels.char_list().map(label => "{label}") }
}

// Returns each tree that's kept, with brackets around each phrase that has several parts. A
// part that covers no tokens doesn't count.
pub fn groupings(grammar: Str, input: Str, levels: [Level], off: Str = "") -> List<Text> {
  kept = forest_of(grammar, input, off).filter_by_precedence(levels) else return []
  if kept.count() is :infinite { return ["infinitely many"] }
  kept.trees().map(tree => grouping(tree, input)).sorted()
}

pub fn grouping(tree: Tree, input: Str) -> Text {
  tree.fold(
    at => "{input[at..at + 1]}",
    (_, parts) => {
      if parts.count(part => not part.is_empty()) > 1 {
        "[{parts.join("")}]"
      } else {
        parts.join("")
      }
    },
  )
}
