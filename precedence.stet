// Decides which trees respect their operators' precedence and associativity.
//
// Comparing a rule with its parent isn't enough. If `not` is looser than `+` and `*`, that would
// leave both `a * not (b + c)` and `(a * not b) + c`. So each phrase is compared with the operators
// that stand on either side of it, however far up the tree they are.
//
// A rule with optional symbols at its ends stands for several operators. Each phrase is judged as
// the one that's left when those that cover no tokens are struck out.
//
// This file judges phrases. Before that, levels.stet checks the levels, and the grammar is
// analyzed: outline.stet finds the operands, optional.stet the optional symbols, and layers.stet
// the operators that compete for each operand. `forms_of` collects their answers for each rule.

part layers
part levels
part optional
part outline
part proofs/precedence

import graph { Components, Graph }
import ./tables { Rule, Symbol, Tables, start_symbol }

// A rule as it's used in one phrase. It has an operand at each end whose symbol leads back.
internal type Operator { rank: Rank?, head: u32, left: Operand?, right: Operand? }

// A neighbor only competes for an operand if the grammar would let its whole phrase be there
// instead. `rivals` has the heads of such phrases.
data Operand { rivals: Frozen<Set<u32>> }

// A ranked operator whose operand begins or ends where a phrase does.
data Neighbor { rank: Rank, head: u32 }
internal type Neighbors { left: Neighbor?, right: Neighbor? }

fn Neighbors.new() -> Neighbors { Neighbors { left: none, right: none } }

// Which of its operator's ends a child is at. That can be both, or neither.
internal data AtEnds { is_first: Bool, is_last: Bool }

// The operators that one rule stands for. It has a role for each of the rule's symbols.
internal type Forms { rank: Rank?, head: u32, is_in_layer: Bool, core: Core, roles: List<Role> }

// The operand that one of a rule's symbols is when it comes first, and when it comes last.
data Role { left: Operand?, right: Operand? }

// Returns the forms of each of the grammar's rules.
internal fn forms_of(grammar: Tables, levels: [Level]) -> List<Forms> fails BadLevels {
  ranks = ranks_of(grammar, levels)
  used = Used.new(grammar)
  Outline { cores, first, last, layers, .. } = Outline.without_optional_symbols(grammar, used)
  is_layer = used.has_rule((number, rule) => layers.makes_a_layer(rule, cores[number]))

  List.filled_by(grammar.rules.size, number => {
    (rule, core) = (grammar.rules[number], cores[number])
    rank = ranks.get(rule.label)
    roles = List.filled_by(rule.body.size, at => {
      left = first.recursive_symbol(rule, core, at)
      right = last.recursive_symbol(rule, core, at)
      Role {
        left: left.map(symbol => layers.operand(symbol, last, rank)),
        right: right.map(symbol => layers.operand(symbol, first, rank)),
      }
    })

    Forms { rank, head: rule.head, is_in_layer: is_layer[rule.head], core, roles }
  })
}

// Returns the operator that's left when just the symbols from `first` to `last` are there. If
// `first` is none, it's before `last` but isn't known yet, and nor is the left operand.
fn Forms.written_out(self, first: Size?, last: Size) -> Operator {
  left = if first is some(at) { @roles[at].left } else { none }
  right = @roles[last].right
  if first != last { return Operator { rank: @rank, head: @head, left, right } }

  // A rule of one symbol only renames it, and has no operator to rank.
  if @is_in_layer { return Operator { rank: none, head: @head, left, right } }

  // `Right -> E` only leads back at one end, but E is between both of Right's neighbors.
  Operator { rank: none, head: @head, left: left else right, right: left else right }
}

// What a node of the forest has to know of the tree above it. A phrase's symbols are met from right
// to left, and `last` is the position of the first one that wasn't struck out.
internal type Context { neighbors: Neighbors, last: u32? }

internal fn Context.new() -> Context { Context { neighbors: Neighbors.new(), last: none } }

// One of a phrase's children. `is_at_start` says that those before it cover no tokens.
internal data Child { position: Size, is_empty: Bool, is_at_start: Bool }

fn Forms.has_optional_start(self) -> Bool { @core.first > 0 }

// Says whether the rule has an optional symbol at either end.
internal fn Forms.has_optional_end(self) -> Bool {
  @has_optional_start() or @core.last < @roles.size - 1
}

// Returns the contexts of the symbols before this child and of the child itself, or none if the
// phrase turns out not to fit between its neighbors.
internal fn Forms.judge(self, child: Child, context: Context) -> (Context, Context)? {
  if @is_struck_out(child, context) { return (context, Context.new()) }

  neighbors = context.neighbors
  (first, last) = (@first_position(child), context.last else u32(child.position))
  at_ends = AtEnds { is_first: first == child.position, is_last: context.last is none }
  operator = @written_out(first, last)

  // A phrase is judged once, as soon as both of its ends are known. Its left end isn't needed any
  // sooner, since only the first child's neighbors depend on it.
  is_judged_here = if @has_optional_start() { at_ends.is_first } else { at_ends.is_last }
  if is_judged_here and not operator.fits(neighbors) { return none }

  inner = Context { neighbors: operator.neighbors_of(at_ends, neighbors), last: none }
  (Context { neighbors, last }, inner)
}

// Returns the position of the phrase's first symbol that isn't struck out, given a child that
// isn't. If the rule begins with an optional symbol, that's only known once it's this child.
fn Forms.first_position(self, child: Child) -> Size? {
  if not @has_optional_start() { return 0 }
  if child.is_at_start and @core.can_be_at(:first, child.position) { child.position } else { none }
}

// A child that covers no tokens is struck out, unless it's a missing operand, as Value is in
// `E -> return Value`. Such a child is at one end of the core, with nothing left outside it.
fn Forms.is_struck_out(self, child: Child, context: Context) -> Bool {
  is_left_operand = child.position == @core.first and child.is_at_start
  is_right_operand = child.position == @core.last and context.last is none
  child.is_empty and not (is_left_operand or is_right_operand)
}

// Says whether this operator wins its operands from the neighbors that compete for them.
fn Operator.fits(self, neighbors: Neighbors) -> Bool {
  own = @rank else return true
  if rival(@left, neighbors.left) is some(other) and winner(other, own) != :right { return false }
  not (rival(@right, neighbors.right) is some(other) and winner(own, other) != :left)
}

// Returns the neighbor's rank, if there's an operand on its side that it could be instead.
fn rival(operand: Operand?, neighbor: Neighbor?) -> Rank? {
  Neighbor { rank, head } = try neighbor
  if (try operand).rivals.has(head) { rank } else { none }
}

// Says which of two operators gets the operand between them.
fn winner(left: Rank, right: Rank) -> Associativity {
  if left.level == right.level { return left.associativity }
  if left.level > right.level { :left } else { :right }
}

// Returns the neighbors of one of this operator's children, given its own.
fn Operator.neighbors_of(self, child: AtEnds, own: Neighbors) -> Neighbors {
  itself = @rank.map(rank => Neighbor { rank, head: @head })
  var neighbors = Neighbors.new()
  if child.is_first and @left is not none {
    neighbors.left = own.left
    if not child.is_last { neighbors.right = itself }
  }

  if child.is_last and @right is not none {
    neighbors.right = own.right
    if not child.is_first { neighbors.left = itself }
  }

  neighbors
}

// Of the two ways to group `a x b y c`, the tighter operator's is kept. Between equals it's the one
// that their associativity names. So both are never kept, and both are lost only under `neither`.
pub proof fn one_grouping_is_kept(x: Operator, y: Operator, first: AtEnds, last: AtEnds) {
  require x.can_hold(y), y.can_hold(x)
  require first.is_first, not first.is_last, not last.is_first, last.is_last

  spec x_inside = x.fits(y.neighbors_of(first, Neighbors.new()))
  spec y_inside = y.fits(x.neighbors_of(last, Neighbors.new()))
  claim if x.rank is some(a) and y.rank is some(b) {
    x_inside == (a.level > b.level or (a.level == b.level and a.associativity == :left))
      and y_inside == (b.level > a.level or (a.level == b.level and a.associativity == :right))
  }
}

// Whether it's infix, and the other operator is a rival for both its operands.
spec fn Operator.can_hold(self, other: Operator) -> Bool {
  @left is some(left)
    and @right is some(right)
    and left.rivals.has(other.head)
    and right.rivals.has(other.head)
}

// A phrase is only ever rejected for an operand that a ranked neighbor competes for.
pub proof fn no_rejection_without_a_rival(x: Operator, neighbors: Neighbors) {
  claim if not x.fits(neighbors) {
    x.rank is not none
      and ((x.left is some(operand)
          and neighbors.left is some(other)
          and operand.rivals.has(other.head))
        or (x.right is some(operand)
          and neighbors.right is some(other)
          and operand.rivals.has(other.head)))
  }
}
