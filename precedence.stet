// Decides which trees respect their operators' precedence and associativity.
//
// Comparing a rule with its parent isn't enough. If `not` is looser than `+` and `*`, that would
// leave both `a * not (b + c)` and `(a * not b) + c`. So each phrase is compared with the operators
// that stand on either side of it, however far up the tree they are.

part proofs/precedence

import graph { Graph }
import ./forest { Place }
import ./tables { Rule, Symbol, Tables }

// With `neither`, two operators of the level can't be chained, as in `a < b < c`.
pub type Associativity = left | right | neither

// The labels of rules that bind equally tightly.
pub data Level { associativity: Associativity, labels: List<Text> }

pub type BadLevels = unknown_label(Text) | ranked_twice(Text)

BadLevels is Shown {
  fn text(self) -> Text {
    match self {
      :unknown_label(label) => "no rule has the label \"{label}\""
      :ranked_twice(label) => "the label \"{label}\" is ranked twice"
    }
  }
}

data Rank { level: Size, associativity: Associativity }

// A rule's first symbol is an operand if it can itself begin with the rule's head, and its last is
// one if it can end with it. Only there can another operator compete for the same tokens.
internal type Operator { rank: Rank?, head: u32, left: Operand?, right: Operand? }

// A neighbor only competes for an operand if the grammar would let its whole phrase be there
// instead. `rivals` has the heads of such phrases.
data Operand { rivals: Set<u32> }

// A ranked operator whose operand begins or ends where a phrase does.
data Neighbor { rank: Rank, head: u32 }
internal type Neighbors { left: Neighbor?, right: Neighbor? }

internal fn Neighbors.new() -> Neighbors { Neighbors { left: none, right: none } }

// Returns an Operator for each of the grammar's rules. Later levels bind more tightly.
internal fn operators_of(grammar: Tables, levels: [Level]) -> List<Operator> fails BadLevels {
  ranks = ranks_of(grammar, levels)
  first = End.new(grammar, rule => rule.body.first())
  last = End.new(grammar, rule => rule.body.last())
  layers = Layers.new(grammar)

  grammar.rules.map(rule => {
    // A rule of one symbol only renames it, and has no operator to rank.
    rank = if rule.body.size > 1 { ranks.get(rule.label) } else { none }
    var left = first.recursive_symbol(rule.head, rule.body.first())
    var right = last.recursive_symbol(rule.head, rule.body.last())

    // `Right -> E` only leads back at one end, but E is between both of Right's neighbors.
    if rule.body.size == 1 and not layers.is_layer[rule.head] {
      left = left else right
      right = left
    }

    Operator {
      rank,
      head: rule.head,
      left: left.map(symbol => layers.operand(symbol, last, rank)),
      right: right.map(symbol => layers.operand(symbol, first, rank)),
    }
  })
}

fn ranks_of(grammar: Tables, levels: [Level]) -> Map<Text, Rank> fails BadLevels {
  labels = Set.of(grammar.rules.map(rule => rule.label))
  var ranks = Map<Text, Rank>()
  for number, level in levels {
    for label in level.labels {
      if not labels.has(label) { fail :unknown_label(label) }
      if ranks.has(label) { fail :ranked_twice(label) }
      ranks[label] = Rank { level: number, associativity: level.associativity }
    }
  }

  ranks
}

// Has an edge from each rule's head to the symbol that's picked from it, if that's a nonterminal.
// Like the parser, it leaves out the rules that can never be finished.
fn graph_of(grammar: Tables, pick: fn(Rule) -> Symbol?) -> Graph {
  Graph.of(grammar.nonterminals, (edit edges, head) => {
    for slot in head.first_slots {
      rule = grammar.rules[grammar.slots[slot].rule]
      if pick(rule) is some(:nonterminal(target)) { edges.add(target) }
    }
  })
}

// Says which nonterminals each one can have at one of its ends.
type End { steps: Graph, component: List<u32> }

fn End.new(grammar: Tables, symbol_at_end: fn(Rule) -> Symbol?) -> End {
  steps = graph_of(grammar, symbol_at_end)
  End { component: steps.strongly_connected_components().labels, steps }
}

// Returns the symbol at this end of a rule, if it leads back to the rule's head.
fn End.recursive_symbol(self, head: u32, symbol: Symbol?) -> u32? {
  :nonterminal(number) = try symbol else return none
  if @component[number] == @component[head] { number } else { none }
}

// Rules that only rename link nonterminals into a family. After `Sum -> Term`, a Term can stand for
// a Sum, but not the other way round. One with an infix rule of its own, such as
// `Sum -> Sum + Term`, is a layer. Any other is just a name for what it's renamed to.
type Layers { renames: Graph, family: List<u32>, is_layer: List<Bool> }

fn Layers.new(grammar: Tables) -> Layers {
  renames = graph_of(grammar, rule => if rule.body is [only] { only } else { none })
  family = renames.connected_components().labels
  is_layer = grammar.nonterminals.map(head => {
    head.first_slots.any(slot => {
      rule = grammar.rules[grammar.slots[slot].rule]
      rule.body is [:nonterminal(first), .., :nonterminal(last)]
        and family[first] == family[rule.head]
        and family[last] == family[rule.head]
    })
  })

  Layers { renames, family, is_layer }
}

// A rival could be at the operand's end that faces its operator, and isn't of a looser layer. A
// head from another family may be one part of an operator that has several rules, so it counts.
fn Layers.operand(self, symbol: u32, facing: End, rank: Rank?) -> Operand {
  // An operator with no rank never asks who its rivals are.
  if rank is none { return Operand { rivals: Set<u32>() } }

  // allow(slow-guard): the list that's checked has one item
  (at_end, can_stand_for) = (facing.steps.reachable([symbol]), @renames.reached([symbol]))
  rivals = at_end.filter(head => can_stand_for[head] or @family[head] != @family[symbol])
  Operand { rivals: Set.of(rivals) }
}

// Says whether this operator wins its operands from the neighbors that compete for them.
internal fn Operator.fits(self, neighbors: Neighbors) -> Bool {
  own = @rank else return true
  if rival(@left, neighbors.left) is some(other) and winner(other, own) != :right { return false }
  not (rival(@right, neighbors.right) is some(other) and winner(own, other) != :left)
}

// Returns the neighbor's rank, if there's an operand on its side that it could be instead.
fn rival(operand: Operand?, neighbor: Neighbor?) -> Rank? {
  Neighbor { rank, head } = try neighbor
  if (try operand).rivals.has(head) { rank } else { none }
}

// Says which of two operators gets the operand between them.
fn winner(left: Rank, right: Rank) -> Associativity {
  if left.level == right.level { return left.associativity }
  if left.level > right.level { :left } else { :right }
}

// Returns the neighbors of one of this operator's children, given its own.
internal fn Operator.neighbors_of(self, child: Place, own: Neighbors) -> Neighbors {
  is_first = child.position == 0
  itself = @rank.map(rank => Neighbor { rank, head: @head })
  var neighbors = Neighbors.new()
  if is_first and @left is not none {
    neighbors.left = own.left
    if not child.is_last { neighbors.right = itself }
  }

  if child.is_last and @right is not none {
    neighbors.right = own.right
    if not is_first { neighbors.left = itself }
  }

  neighbors
}

// Of the two ways to group `a x b y c`, the tighter operator's is kept. Between equals it's the one
// that their associativity names. So both are never kept, and both are lost only under `neither`.
pub proof fn one_grouping_is_kept(x: Operator, y: Operator, first: Place, last: Place) {
  require x.can_hold(y), y.can_hold(x)
  require first.position == 0, not first.is_last, last.position > 0, last.is_last

  spec x_inside = x.fits(y.neighbors_of(first, Neighbors.new()))
  spec y_inside = y.fits(x.neighbors_of(last, Neighbors.new()))
  claim if x.rank is some(a) and y.rank is some(b) {
    x_inside == (a.level > b.level or (a.level == b.level and a.associativity == :left))
      and y_inside == (b.level > a.level or (a.level == b.level and a.associativity == :right))
  }
}

// Whether it's infix, and the other operator is a rival for both its operands.
spec fn Operator.can_hold(self, other: Operator) -> Bool {
  @left is some(left)
    and @right is some(right)
    and left.rivals.has(other.head)
    and right.rivals.has(other.head)
}

// A phrase is only ever rejected for an operand that a ranked neighbor competes for.
pub proof fn no_rejection_without_a_rival(x: Operator, neighbors: Neighbors) {
  claim if not x.fits(neighbors) {
    x.rank is not none
      and ((x.left is some(operand)
          and neighbors.left is some(other)
          and operand.rivals.has(other.head))
        or (x.right is some(operand)
          and neighbors.right is some(other)
          and operand.rivals.has(other.head)))
  }
}
