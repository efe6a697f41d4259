// Decides which trees respect their operators' precedence and associativity.
//
// Comparing a rule with its parent isn't enough. If `not` is looser than `+` and `*`, that would
// leave both `a * not (b + c)` and `(a * not b) + c`. So each phrase is compared with the operators
// that stand on either side of it, however far up the tree they are.

part proofs/precedence

import graph { Graph }
import ./forest { Place }
import ./tables { Rule, Symbol, Tables }

// With `neither`, two operators of the level can't be chained, as in `a < b < c`.
pub type Associativity = left | right | neither

// The labels of rules that bind equally tightly.
pub data Level { associativity: Associativity, labels: List<Text> }

pub type BadLevels = unknown_label(Text) | ranked_twice(Text)

BadLevels is Shown {
  fn text(self) -> Text {
    match self {
      :unknown_label(label) => "no rule has the label \"{label}\""
      :ranked_twice(label) => "the label \"{label}\" is ranked twice"
    }
  }
}

data Rank { level: Size, associativity: Associativity }

// A rule's first symbol is an operand if it can itself begin with the rule's head, and its last is
// one if it can end with it. Only there can another operator compete for the same tokens.
internal type Operator { rank: Rank?, has_left_operand: Bool, has_right_operand: Bool }

// The ranks of the operators whose operands begin or end where a phrase does.
internal type Neighbors { left: Rank?, right: Rank? }

internal fn Neighbors.new() -> Neighbors { Neighbors { left: none, right: none } }

// Returns an Operator for each of the grammar's rules. Later levels bind more tightly.
internal fn operators_of(grammar: Tables, levels: [Level]) -> List<Operator> fails BadLevels {
  ranks = ranks_of(grammar, levels)
  left_recursive = recursive_rules(grammar, rule => rule.body.first())
  right_recursive = recursive_rules(grammar, rule => rule.body.last())

  List.filled_by(grammar.rules.size, number => {
    rule = grammar.rules[number]
    Operator {
      // A rule of one symbol only renames it, and has no operator to rank.
      rank: if rule.body.size > 1 { ranks.get(rule.label) } else { none },
      has_left_operand: left_recursive[number],
      has_right_operand: right_recursive[number],
    }
  })
}

fn ranks_of(grammar: Tables, levels: [Level]) -> Map<Text, Rank> fails BadLevels {
  labels = Set.of(grammar.rules.map(rule => rule.label))
  var ranks = Map<Text, Rank>()
  for number, level in levels {
    for label in level.labels {
      if not labels.has(label) { fail :unknown_label(label) }
      if ranks.has(label) { fail :ranked_twice(label) }
      ranks[label] = Rank { level: number, associativity: level.associativity }
    }
  }

  ranks
}

// Says for each rule whether following the symbols at one end of the rules leads back to its head.
fn recursive_rules(grammar: Tables, symbol_at_end: fn(Rule) -> Symbol?) -> List<Bool> {
  targets: List<u32?> = grammar.rules.map(rule => {
    if symbol_at_end(rule) is some(:nonterminal(number)) { number } else { none }
  })

  var successors = List.filled(grammar.nonterminals.size, List<u32>())
  for number, rule in grammar.rules {
    if targets[number] is some(target) { successors[rule.head].push(target) }
  }

  component = Graph.of_u32_lists(successors).strongly_connected_components().labels
  List.filled_by(targets.size, number => {
    targets[number] is some(target) and component[target] == component[grammar.rules[number].head]
  })
}

// Says whether this operator wins its operands from the neighbors that compete for them.
internal fn Operator.fits(self, neighbors: Neighbors) -> Bool {
  own = @rank else return true
  if @has_left_operand and neighbors.left is some(other) and winner(other, own) != :right {
    return false
  }

  not (@has_right_operand and neighbors.right is some(other) and winner(own, other) != :left)
}

// Says which of two operators gets the operand between them.
fn winner(left: Rank, right: Rank) -> Associativity {
  if left.level == right.level { return left.associativity }
  if left.level > right.level { :left } else { :right }
}

// Returns the neighbors of one of this operator's children, given its own.
internal fn Operator.neighbors_of(self, child: Place, own: Neighbors) -> Neighbors {
  is_first = child.position == 0
  var neighbors = Neighbors.new()
  if is_first and @has_left_operand {
    neighbors.left = own.left
    if not child.is_last { neighbors.right = @rank }
  }

  if child.is_last and @has_right_operand {
    neighbors.right = own.right
    if not is_first { neighbors.left = @rank }
  }

  neighbors
}

// Of the two ways to group `a x b y c`, the tighter operator's is kept. Between equals it's the one
// that their associativity names. So both are never kept, and both are lost only under `neither`.
pub proof fn one_grouping_is_kept(x: Operator, y: Operator, first: Place, last: Place) {
  require x.has_left_operand, x.has_right_operand, y.has_left_operand, y.has_right_operand
  require first.position == 0, not first.is_last, last.position > 0, last.is_last

  spec x_inside = x.fits(y.neighbors_of(first, Neighbors.new()))
  spec y_inside = y.fits(x.neighbors_of(last, Neighbors.new()))
  claim if x.rank is some(a) and y.rank is some(b) {
    x_inside == (a.level > b.level or (a.level == b.level and a.associativity == :left))
      and y_inside == (b.level > a.level or (a.level == b.level and a.associativity == :right))
  }
}

// A phrase is only ever rejected for an operand that a ranked neighbor competes for.
pub proof fn no_rejection_without_a_rival(x: Operator, neighbors: Neighbors) {
  claim if not x.fits(neighbors) {
    x.rank is not none
      and ((x.has_left_operand and neighbors.left is not none)
        or (x.has_right_operand and neighbors.right is not none))
  }
}
