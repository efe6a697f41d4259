// Decides which trees respect their operators' precedence and associativity.
//
// Comparing a rule with its parent isn't enough. If `not` is looser than `+` and `*`, that would
// leave both `a * not (b + c)` and `(a * not b) + c`. So each phrase is compared with the operators
// that stand on either side of it, however far up the tree they are.
//
// A rule with optional symbols at its ends stands for several operators. Each phrase is judged as
// the one that's left when those that cover no tokens are struck out.

part optional
part proofs/precedence

import graph { Components, Graph }
import ./tables { Rule, Symbol, Tables, start_symbol }

// With `neither`, two operators of the level can't be chained, as in `a < b < c`.
pub type Associativity = left | right | neither

// The labels of rules that bind equally tightly.
pub data Level { associativity: Associativity, labels: List<Text> }

pub type BadLevels = unknown_label(Text) | ranked_twice(Text) | no_operands(Text)

BadLevels is Shown {
  fn text(self) -> Text {
    match self {
      :unknown_label(label) => "no rule has the label \"{label}\""
      :ranked_twice(label) => "the label \"{label}\" is ranked twice"
      :no_operands(label) => {
        "the label \"{label}\" is on no rule with an operand, "
          + "so label the rule that has the operands"
      }
    }
  }
}

data Rank { level: Size, associativity: Associativity }

// A rule's first symbol is an operand if it can itself begin with the rule's head, and its last is
// one if it can end with it. Only there can another operator compete for the same tokens.
internal type Operator { rank: Rank?, head: u32, left: Operand?, right: Operand? }

// A neighbor only competes for an operand if the grammar would let its whole phrase be there
// instead. `rivals` has the heads of such phrases.
data Operand { rivals: Frozen<Set<u32>> }

// A ranked operator whose operand begins or ends where a phrase does.
data Neighbor { rank: Rank, head: u32 }
internal type Neighbors { left: Neighbor?, right: Neighbor? }

fn Neighbors.new() -> Neighbors { Neighbors { left: none, right: none } }

// Where a child stands among its operator's symbols.
internal data Place { is_first: Bool, is_last: Bool }

// The operators that one rule stands for. It has a role for each of the rule's symbols.
internal type Forms { rank: Rank?, head: u32, is_in_layer: Bool, core: Core, roles: List<Role> }

// The operand that one of a rule's symbols is when it comes first, and when it comes last.
data Role { left: Operand?, right: Operand? }

// Returns the forms of each of the grammar's rules. Later levels bind more tightly.
internal fn forms_of(grammar: Tables, levels: [Level]) -> List<Forms> fails BadLevels {
  ranks = ranks_of(grammar, levels)
  used = Used.new(grammar)
  Outline { cores, first, last, layers, .. } = Outline.without_optional_symbols(grammar, used)
  is_layer = used.has_rule((number, rule) => layers.makes_a_layer(rule, cores[number]))

  List.filled_by(grammar.rules.size, number => {
    (rule, core) = (grammar.rules[number], cores[number])
    rank = ranks.get(rule.label)
    roles = List.filled_by(rule.body.size, at => {
      left = first.recursive_symbol(rule, core, at)
      right = last.recursive_symbol(rule, core, at)
      Role {
        left: left.map(symbol => layers.operand(symbol, last, rank)),
        right: right.map(symbol => layers.operand(symbol, first, rank)),
      }
    })

    Forms { rank, head: rule.head, is_in_layer: is_layer[rule.head], core, roles }
  })
}

// Fails for the first label that's bad, even if what's bad is that it's listed again later.
fn ranks_of(grammar: Tables, levels: [Level]) -> Map<Text, Rank> fails BadLevels {
  var has_operands = Map<Text, Bool>(), times_listed = Map<Text, Int>()
  for rule in grammar.rules {
    edit found = has_operands.get_or_insert(rule.label, false)
    found = found or can_have_operands(rule)
  }

  for level in levels {
    for label in level.labels { times_listed.increment(label) }
  }

  var ranks = Map<Text, Rank>()
  for number, level in levels {
    for label in level.labels {
      can_be_ranked = has_operands.get(label) else fail :unknown_label(label)
      if not can_be_ranked { fail :no_operands(label) }
      if times_listed[label] > 1 { fail :ranked_twice(label) }
      ranks[label] = Rank { level: number, associativity: level.associativity }
    }
  }

  ranks
}

// It goes by the rule's shape, and not by whether its ends lead back, so that levels can rank an
// operator such as `Comparison -> Sum < Sum` that the grammar has already settled.
fn can_have_operands(rule: Rule) -> Bool {
  rule.body is [first, .., last] and (first is :nonterminal(_) or last is :nonterminal(_))
}

// For each end of a rule, the position of the outermost symbol that isn't looked past when it's
// empty. If there's none, `first` is past the rule's end, or `last` is before its start.
data Core { first: Int, last: Int }

type Side = first | last

fn Core.new(rule: Rule, is_looked_past: fn(Side, Size) -> Bool) -> Core {
  var first = 0, last = rule.body.size - 1
  while first < rule.body.size and is_looked_past(:first, first) { first += 1 }
  while last >= 0 and is_looked_past(:last, last) { last -= 1 }
  Core { first, last }
}

fn Core.can_be_at(self, side: Side, at: Int) -> Bool {
  if side == :first { at <= @first } else { at >= @last }
}

// Says whether the symbol at this position can be all that's left of its rule.
fn Core.can_be_alone(self, at: Int) -> Bool { @last <= at <= @first }

// `by_head` has the numbers of each nonterminal's rules, apart from those that no sentence can use,
// because they can never be finished or the start symbol never reaches them.
type Used { rules: [Rule], by_head: List<List<u32>> }

fn Used.new(grammar: Tables) -> Used {
  by_head = grammar.nonterminals.map(head => head.first_slots.map(slot => grammar.slots[slot].rule))
  var used = Used { rules: grammar.rules, by_head }

  // allow(slow-guard): the list that's checked has one item
  is_reached = used.graph((_, _) => true).reached([start_symbol])
  for head, edit numbers in used.by_head {
    if not is_reached[head] { numbers.clear() }
  }

  used
}

// Has an edge from each rule's head to the nonterminals that are picked, by their rule's number and
// their position in it.
fn Used.graph(self, pick: fn(u32, Int) -> Bool) -> Graph {
  Graph.of(@by_head, (edit edges, numbers) => {
    for number in numbers {
      for at, symbol in @rules[number].body {
        if pick(number, at) and symbol is :nonterminal(target) { edges.add(target) }
      }
    }
  })
}

// Says of each nonterminal whether one of its rules passes the test, which gets its number too.
fn Used.has_rule(self, passes: fn(u32, Rule) -> Bool) -> List<Bool> {
  @by_head.map(numbers => numbers.any(number => passes(number, @rules[number])))
}

// Returns the numbers of these heads' rules.
fn Used.rules_of(self, heads: [Bool]) -> List<u32> {
  var found = List<u32>()
  for head, numbers in @by_head {
    if heads[head] { found.extend(numbers) }
  }

  found
}

// What leads to what in a grammar, given a core for each of its rules. `ends` has the steps of both
// `first` and `last`.
type Outline { cores: List<Core>, first: End, last: End, ends: Graph, layers: Layers }

fn Outline.new(used: Used, take cores: List<Core>) -> Outline {
  (first, last) = (End.new(used, cores, :first), End.new(used, cores, :last))
  ends = used.graph((number, at) => Side.all.any(side => cores[number].can_be_at(side, at)))
  layers = Layers.new(
    used.graph((number, at) => cores[number].can_be_alone(at)),
    ends.ancestors(first.heads_with_operands()),
    ends.ancestors(last.heads_with_operands()),
  )

  Outline { cores, first, last, ends, layers }
}

// Says which nonterminals each one can have at one of its ends.
type End { side: Side, steps: Graph, components: Components }

fn End.new(used: Used, cores: [Core], side: Side) -> End {
  steps = used.graph((number, at) => cores[number].can_be_at(side, at))
  End { side, components: steps.strongly_connected_components(), steps }
}

// Returns the symbol at this position, if it can be at this end and leads back to the rule's head.
fn End.recursive_symbol(self, rule: Rule, core: Core, at: Size) -> u32? {
  if not core.can_be_at(@side, at) { return none }
  :nonterminal(number) = rule.body[at] else return none
  if @components.labels[number] == @components.labels[rule.head] { number } else { none }
}

// Says of each nonterminal whether one of its rules has an operand at this end.
fn End.heads_with_operands(self) -> List<Bool> {
  List.filled_by(@steps.node_count, head => @steps.is_on_cycle(@components, head))
}

// Rules that only rename, or do when the rest is empty, link nonterminals into a family. After
// `Sum -> Term`, a Term can stand for a Sum, but not the other way round.
//
// Sharing a name for identifiers says nothing about two heads. So a symbol with no operator at its
// ends links nothing, just as a terminal wouldn't. `close_family` isn't linked by a dotted name
// either, or by any symbol whose operators all face one way, and so have nothing to settle.
type Layers { renames: Graph, family: List<u32>, close_family: List<u32> }

// The flags say which nonterminals can have an operator with a left operand at one of their ends,
// and which can have one with a right operand.
fn Layers.new(take renames: Graph, has_left: [Bool], has_right: [Bool]) -> Layers {
  Layers {
    family: linked_by(renames, symbol => has_left[symbol] or has_right[symbol]),
    close_family: linked_by(renames, symbol => has_left[symbol] and has_right[symbol]),
    renames,
  }
}

fn linked_by(renames: Graph, is_link: fn(Size) -> Bool) -> List<u32> {
  renames.filter_edges((_, edge) => is_link(edge.target)).connected_components().labels
}

fn Layers.is_in_family(self, symbol: Symbol, head: u32) -> Bool {
  symbol is :nonterminal(number) and @family[number] == @family[head]
}

// Says whether the symbol can be a phrase of this head, and nothing more.
fn Layers.can_be(self, symbol: Symbol, head: u32) -> Bool {
  :nonterminal(number) = symbol else return false
  if number == head { return true }

  // allow(slow-guard): the list that's checked has one item
  @is_in_family(symbol, head) and @renames.reached([number])[head]
}

// A layer has a rule such as `Sum -> Sum + Term`, with itself at one end and one of its family at
// the other. Any other nonterminal is just a name for what it's renamed to.
fn Layers.makes_a_layer(self, rule: Rule, core: Core) -> Bool {
  for last, right in rule.body {
    if not (core.can_be_at(:last, last) and @is_in_family(right, rule.head)) { continue }
    for first, left in rule.body[..last] {
      if not (core.can_be_at(:first, first) and @is_in_family(left, rule.head)) { continue }
      if @can_be(left, rule.head) or @can_be(right, rule.head) { return true }
    }
  }

  false
}

// A rival could be at the operand's end that faces its operator, and isn't of a looser layer. A
// head from another family may be one part of an operator that has several rules, so it counts.
fn Layers.operand(self, symbol: u32, facing: End, rank: Rank?) -> Operand {
  // An operator with no rank never asks who its rivals are.
  if rank is none { return Operand { rivals: Frozen.of(Set<u32>()) } }

  // allow(slow-guard): the list that's checked has one item
  (at_end, can_stand_for) = (facing.steps.reachable([symbol]), @renames.reached([symbol]))
  rivals =
    at_end.filter(head => can_stand_for[head] or @close_family[head] != @close_family[symbol])
  Operand { rivals: Frozen.of(Set.of(rivals)) }
}

// Returns the operator that's left when just the symbols from `first` to `last` are there.
fn Forms.written_out(self, first: Size, last: Size) -> Operator {
  (left, right) = (@roles[first].left, @roles[last].right)
  if first < last { return Operator { rank: @rank, head: @head, left, right } }

  // A rule of one symbol only renames it, and has no operator to rank.
  if @is_in_layer { return Operator { rank: none, head: @head, left, right } }

  // `Right -> E` only leads back at one end, but E is between both of Right's neighbors.
  Operator { rank: none, head: @head, left: left else right, right: left else right }
}

// What a node of the forest has to know of the tree above it. A phrase's symbols are met from right
// to left, and `last` is the position of the first one that wasn't struck out.
internal type Context { neighbors: Neighbors, last: u32? }

internal fn Context.new() -> Context { Context { neighbors: Neighbors.new(), last: none } }

// One of a phrase's children. `is_at_start` says that those before it cover no tokens.
internal data Child { position: Size, is_empty: Bool, is_at_start: Bool }

internal fn Forms.has_optional_end(self) -> Bool { @core.first > 0 or @core.last < @roles.size - 1 }

// Returns the contexts of the symbols before this child and of the child itself, or none if the
// phrase turns out not to fit between its neighbors.
internal fn Forms.judge(self, child: Child, context: Context) -> (Context, Context)? {
  Context { neighbors, last: found } = context
  stops_first = child.position == @core.first and child.is_at_start
  stops_last = child.position == @core.last and found is none
  if child.is_empty and not (stops_first or stops_last) { return (context, Context.new()) }

  is_first = child.is_at_start and @core.can_be_at(:first, child.position)
  place = Place { is_first, is_last: found is none }
  last = found else u32(child.position)
  operator = @written_out(if is_first { child.position } else { 0 }, last)

  // It's judged as soon as both ends are known. Until then, its left end makes no difference here.
  is_known = if @core.first > 0 { place.is_first } else { place.is_last }
  if is_known and not operator.fits(neighbors) { return none }

  inner = Context { neighbors: operator.neighbors_of(place, neighbors), last: none }
  (Context { neighbors, last }, inner)
}

// Says whether this operator wins its operands from the neighbors that compete for them.
fn Operator.fits(self, neighbors: Neighbors) -> Bool {
  own = @rank else return true
  if rival(@left, neighbors.left) is some(other) and winner(other, own) != :right { return false }
  not (rival(@right, neighbors.right) is some(other) and winner(own, other) != :left)
}

// Returns the neighbor's rank, if there's an operand on its side that it could be instead.
fn rival(operand: Operand?, neighbor: Neighbor?) -> Rank? {
  Neighbor { rank, head } = try neighbor
  if (try operand).rivals.has(head) { rank } else { none }
}

// Says which of two operators gets the operand between them.
fn winner(left: Rank, right: Rank) -> Associativity {
  if left.level == right.level { return left.associativity }
  if left.level > right.level { :left } else { :right }
}

// Returns the neighbors of one of this operator's children, given its own.
fn Operator.neighbors_of(self, child: Place, own: Neighbors) -> Neighbors {
  itself = @rank.map(rank => Neighbor { rank, head: @head })
  var neighbors = Neighbors.new()
  if child.is_first and @left is not none {
    neighbors.left = own.left
    if not child.is_last { neighbors.right = itself }
  }

  if child.is_last and @right is not none {
    neighbors.right = own.right
    if not child.is_first { neighbors.left = itself }
  }

  neighbors
}

// Of the two ways to group `a x b y c`, the tighter operator's is kept. Between equals it's the one
// that their associativity names. So both are never kept, and both are lost only under `neither`.
pub proof fn one_grouping_is_kept(x: Operator, y: Operator, first: Place, last: Place) {
  require x.can_hold(y), y.can_hold(x)
  require first.is_first, not first.is_last, not last.is_first, last.is_last

  spec x_inside = x.fits(y.neighbors_of(first, Neighbors.new()))
  spec y_inside = y.fits(x.neighbors_of(last, Neighbors.new()))
  claim if x.rank is some(a) and y.rank is some(b) {
    x_inside == (a.level > b.level or (a.level == b.level and a.associativity == :left))
      and y_inside == (b.level > a.level or (a.level == b.level and a.associativity == :right))
  }
}

// Whether it's infix, and the other operator is a rival for both its operands.
spec fn Operator.can_hold(self, other: Operator) -> Bool {
  @left is some(left)
    and @right is some(right)
    and left.rivals.has(other.head)
    and right.rivals.has(other.head)
}

// A phrase is only ever rejected for an operand that a ranked neighbor competes for.
pub proof fn no_rejection_without_a_rival(x: Operator, neighbors: Neighbors) {
  claim if not x.fits(neighbors) {
    x.rank is not none
      and ((x.left is some(operand)
          and neighbors.left is some(other)
          and operand.rivals.has(other.head))
        or (x.right is some(operand)
          and neighbors.right is some(other)
          and operand.rivals.has(other.head)))
  }
}
