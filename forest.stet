// A shared packed parse forest.
//
// A node stands for all the ways that something derives a span of tokens, and has an alternative
// for each way to begin. An alternative has at most two children, however long its rule is, which
// is what keeps the forest's size cubic. A tree is a choice of one alternative at each node that
// it reaches.

part costs
part filters
part layout
part listing
part meaning
part ranking
part selection
part variations
part proofs/ambiguity
part proofs/copies
part proofs/costs
part proofs/filters
part proofs/forest

import big { Integer, Nat }
import graph { Graph }
import ./horn
import ./knuth
import ./language { Derivation }
import ./numbering { has_no_repeats, number_of }
import ./precedence { BadLevels, Child, Level }
import ./tables { Tables }
import ./tree { Tree }

// `Int(id)` is below the forest's `node_count()`. An id means nothing to any other forest.
pub type NodeId = index of Layout.nodes

// A prefix is the first so many symbols of a rule, and never all of them.
pub type NodeKind = token | nonterminal | prefix(u32)

// It covers the tokens from `start` up to, but not including, `end`.
pub data Node { kind: NodeKind, start: u32, end: u32 }

// `rule` is a position in the list that the grammar was made from. `last` is the node for the last
// of the symbols, and `prefix` is for those before it. Each is none if there are no such symbols.
pub data Alternative { rule: u32, prefix: NodeId?, last: NodeId? }

// A use of a rule, over the tokens from `start` up to, but not including, `end`.
pub data Phrase { rule: Size, head: Str, label: Str, start: Size, end: Size }

// Every node is part of some whole tree, so a forest has at least one. That follows from its claim,
// as `every_node_is_in_a_tree` shows.
pub type Forest { internal readonly tables: Frozen<Tables>, internal readonly layout: Layout }
  claim @layout.is_forest()

internal fn Forest.new(take tables: Frozen<Tables>, take layout: Layout) -> Forest {
  proved require layout.is_forest()
  claim identical(result.tables, tables), identical(result.layout, layout)

  Forest { tables, layout }
}

// Returns the node for the start symbol and all the tokens.
pub fn Forest.root(self) -> NodeId {
  claim Int(result) == 0

  NodeId(0)
}

pub fn Forest.node_count(self) -> Size { @layout.nodes.size }
pub fn Forest.alternative_count(self) -> Size { @layout.packed.size }
pub fn Forest.node(self, id: NodeId) -> Node { @layout.nodes[id] }

// A token has no alternatives, and any other node has at least one. Those of one rule are together.
pub fn Forest.alternatives(self, id: NodeId) -> [Alternative] {
  claim result == @layout.row(Int(id))

  @layout.alternatives(id)
}

// Describes one of the alternatives of a nonterminal's node.
pub fn Forest.phrase(self, id: NodeId, alternative: Alternative) -> Phrase {
  require @node(id).kind is :nonterminal

  phrase_of(@tables, alternative.rule, @node(id).start, @node(id).end)
}

internal fn phrase_of(tables: Tables, rule: u32, start: u32, end: u32) -> Phrase {
  head = tables.nonterminals[tables.rules[rule].head].name[..]
  Phrase { rule, head, label: tables.rules[rule].label, start, end }
}

// Says whether there's more than one tree, without counting them.
pub fn Forest.is_ambiguous(self) -> Bool {
  claim result == @layout.has_two(0)

  proof any_choice_is_ambiguous(@layout)
  @layout.packed.size > @layout.nodes.count(node => node.kind is not :token)
}

pub type TreeCount = finite(Nat) | infinite

TreeCount is Shown {
  fn text(self) -> Text {
    match self {
      :finite(count) => count.decimal()
      :infinite => "infinitely many"
    }
  }
}

// Counts the trees exactly, without listing them.
pub fn Forest.count(self) -> TreeCount {
  // Every node is part of some tree, so any cycle can be gone round any number of times.
  children = @as_graph()
  var children_first = children.reverse_toposort() catch _ { return :infinite }

  // A count can be as long as the input, so each is dropped after its last use. Going from left to
  // right brings that soon, and a stable sort still has each child before its parents.
  children_first.sort_by_int(number => @node(NodeId(number)).end)
  var uses_left = List.filled(@node_count(), 0)
  for child in children.targets { uses_left[child] += 1 }

  one = Nat.from_u64(1)
  var counts = SideTable<NodeId, Nat>.filled(@layout.nodes, one)
  for number in children_first {
    id = NodeId(number)
    if @node(id).kind is :token { continue }

    var total = Nat.zero()
    for Alternative { prefix, last, .. } in @alternatives(id) {
      prefixes = if prefix is some(child) { counts[child] } else { one }
      lasts = if last is some(child) { counts[child] } else { one }
      total = total.add(prefixes.mul(lasts))
    }

    counts[id] = total
    for child in children.successors(number) {
      uses_left[child] -= 1
      if uses_left[child] == 0 { counts[NodeId(child)] = Nat.zero() }
    }
  }

  :finite(counts[@root()])
}

fn Forest.as_graph(self) -> Graph {
  Graph.filled_by(@layout.nodes.size, (edit edges, number) => {
    for alternative in @alternatives(NodeId(number)) {
      if alternative.prefix is some(child) { edges.add(Int(child)) }
      if alternative.last is some(child) { edges.add(Int(child)) }
    }
  })
}
