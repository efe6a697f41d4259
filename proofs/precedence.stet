// What precedence does to a whole expression of infix operators, however long it is, where they're
// all like one `pattern` but for their ranks, and so are each other's rivals.

part of precedence

// One way to group some operands and the operators between them.
spec type Grouping = operand | infix(Grouping, Rank, Grouping)

spec fn Grouping.operators(self) -> [Rank] {
  :infix(left, rank, right) = self else return []
  left.operators() + [rank] + right.operators()
}

// Whether the filter keeps it. `first` and `last` say where an operator's two operands are.
spec fn Grouping.is_kept(
  self,
  pattern: Operator,
  neighbors: Neighbors,
  first: AtEnds,
  last: AtEnds,
) -> Bool {
  :infix(left, rank, right) = self else return true
  operator = Operator { ..pattern, rank }
  operator.fits(neighbors)
    and left.is_kept(pattern, operator.neighbors_of(first, neighbors), first, last)
    and right.is_kept(pattern, operator.neighbors_of(last, neighbors), first, last)
}

// The textbook's rule: an operand has only tighter operators in it, or equal ones that associate to
// its side.
spec fn Grouping.is_proper(self) -> Bool {
  :infix(left, rank, right) = self else return true
  left.is_proper()
    and right.is_proper()
    and left.can_be_inside(rank, :left)
    and right.can_be_inside(rank, :right)
}

spec fn Grouping.can_be_inside(self, outer: Rank?, side: Associativity) -> Bool {
  rank = outer else return true
  every inner in @operators() {
    inner.level > rank.level or (inner.level == rank.level and rank.associativity == side)
  }
}

// Whether each operator has its level's associativity.
spec fn Grouping.is_ranked_by(self, levels: [Associativity]) -> Bool {
  :infix(left, rank, right) = self else return true
  rank.is_among(levels) and left.is_ranked_by(levels) and right.is_ranked_by(levels)
}

spec fn Rank.is_among(self, levels: [Associativity]) -> Bool {
  levels.get(@level) == @associativity
}

// The filter keeps a grouping exactly when the textbook does.
pub proof fn proper_groupings_are_kept(
  grouping: Grouping,
  pattern: Operator,
  levels: [Associativity],
  first: AtEnds,
  last: AtEnds,
) {
  require grouping.is_ranked_by(levels), pattern.can_hold(pattern)
  require first.is_first, not first.is_last, not last.is_first, last.is_last
  claim grouping.is_kept(pattern, Neighbors.new(), first, last) == grouping.is_proper()

  kept_between(grouping, pattern, Neighbors.new(), levels, first, last)
}

// The same, with any operator on either side.
proof fn kept_between(
  grouping: Grouping,
  pattern: Operator,
  neighbors: Neighbors,
  levels: [Associativity],
  first: AtEnds,
  last: AtEnds,
) {
  require grouping.is_ranked_by(levels), pattern.can_hold(pattern)
  require first.is_first, not first.is_last, not last.is_first, last.is_last
  require if neighbors.left is some(other) {
    other.head == pattern.head and other.rank.is_among(levels)
  }

  require if neighbors.right is some(other) {
    other.head == pattern.head and other.rank.is_among(levels)
  }

  claim grouping.is_kept(pattern, neighbors, first, last)
    == (grouping.is_proper()
      and grouping.can_be_inside(neighbors.left?.rank, :right)
      and grouping.can_be_inside(neighbors.right?.rank, :left))

  if grouping is :infix(left, rank, right) {
    spec root = Neighbor { rank, head: pattern.head }
    kept_between(left, pattern, Neighbors { ..neighbors, right: root }, levels, first, last)
    kept_between(right, pattern, Neighbors { ..neighbors, left: root }, levels, first, last)
  }
}

// So an expression is never left with two readings.
pub proof fn no_two_groupings_are_proper(a: Grouping, b: Grouping, levels: [Associativity]) {
  require a.is_ranked_by(levels), b.is_ranked_by(levels)
  require a.is_proper(), b.is_proper(), a.operators() == b.operators()
  claim a == b

  if a is :infix(a_left, a_rank, a_right) and b is :infix(b_left, b_rank, b_right) {
    // If the two had different roots, each root would be inside the other's operand.
    prove a_left.operators().size == b_left.operators().size
    no_two_groupings_are_proper(a_left, b_left, levels)
    no_two_groupings_are_proper(a_right, b_right, levels)
  }
}

// Nor is it left with none, unless a level forbids chaining.
pub proof fn some_grouping_is_proper(operators: [Rank], levels: [Associativity]) {
  require every rank in operators { rank.is_among(levels) and rank.associativity != :neither }
  claim any grouping: Grouping {
    grouping.operators() == operators and grouping.is_ranked_by(levels) and grouping.is_proper()
  }

  grouped_is_proper(operators, levels)
}

spec fn grouped(operators: [Rank]) -> Grouping {
  claim result.operators() == operators

  last = operators.last() else return :operand
  grouped(operators[..operators.size - 1]).followed_by(last)
}

spec fn Grouping.followed_by(self, next: Rank) -> Grouping {
  claim result.operators() == @operators() + [next]

  if self is :infix(left, rank, right) and winner(rank, next) == :right {
    return :infix(left, rank, right.followed_by(next))
  }

  :infix(self, next, :operand)
}

proof fn grouped_is_proper(operators: [Rank], levels: [Associativity]) {
  require every rank in operators { rank.is_among(levels) and rank.associativity != :neither }
  claim grouped(operators).is_ranked_by(levels), grouped(operators).is_proper()

  if operators.last() is some(last) {
    grouped_is_proper(operators[..operators.size - 1], levels)
    followed_is_proper(grouped(operators[..operators.size - 1]), last, levels)
  }
}

proof fn followed_is_proper(grouping: Grouping, next: Rank, levels: [Associativity]) {
  require grouping.is_ranked_by(levels), grouping.is_proper()
  require next.is_among(levels), next.associativity != :neither
  claim grouping.followed_by(next).is_ranked_by(levels), grouping.followed_by(next).is_proper()

  if grouping is :infix(_, _, right) { followed_is_proper(right, next, levels) }
}
