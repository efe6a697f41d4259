// What it means for costs to be the least that some clauses allow.

part of knuth

// No clause makes anything cheaper.
internal spec fn is_closed(clauses: [Clause], costs: [Nat?]) -> Bool {
  every clause in clauses {
    if clause.is_ready(costs) { is_at_most(costs, clause.conclusion, clause.total(costs)) }
  }
}

// Each cost is that of a finite argument, so none is too low.
internal spec fn is_justified(clauses: [Clause], costs: [Nat?]) -> Bool {
  every fact: u32 {
    if is_known(costs, fact) { can_cost(clauses, fact, value_at(costs, fact)) }
  }
}

// A clause and an argument for each of its premises, or nothing for a premise that's left out.
internal spec type Argument = nothing | step(Clause, Argument, Argument)

internal spec fn Argument.shows(self, clauses: [Clause], fact: u32?) -> Bool {
  match self {
    :nothing => fact is none
    :step(clause, first, second) => {
      clauses.has(clause)
        and fact == clause.conclusion
        and first.shows(clauses, clause.first)
        and second.shows(clauses, clause.second)
    }
  }
}

internal spec fn Argument.cost(self) -> Int {
  match self {
    :nothing => 0
    :step(clause, first, second) => clause.price + first.cost() + second.cost()
  }
}

internal spec fn can_cost(clauses: [Clause], fact: u32?, cost: Int) -> Bool {
  opaque
  any argument: Argument { argument.shows(clauses, fact) and argument.cost() == cost }
}

internal spec fn is_known(costs: [Nat?], premise: u32?) -> Bool {
  fact = premise else return true
  fact < costs.size and costs[fact] is not none
}

internal spec fn value_at(costs: [Nat?], premise: u32?) -> Int {
  claim result >= 0

  if premise is some(fact) and fact < costs.size and costs[fact] is some(cost) {
    cost.value()
  } else {
    0
  }
}

internal spec fn is_at_most(costs: [Nat?], fact: u32, limit: Int) -> Bool {
  is_known(costs, fact) and value_at(costs, fact) <= limit
}

internal spec fn Clause.is_ready(self, costs: [Nat?]) -> Bool {
  is_known(costs, @first) and is_known(costs, @second)
}

internal spec fn Clause.total(self, costs: [Nat?]) -> Int {
  @price + value_at(costs, @first) + value_at(costs, @second)
}

spec fn Clause.needs(self, fact: Int) -> Bool {
  (@first is some(premise) and premise == fact) or (@second is some(premise) and premise == fact)
}

proof fn clause_can_be_used(clauses: [Clause], clause: Clause, costs: [Nat?]) {
  require clauses.has(clause), clause.is_ready(costs), is_justified(clauses, costs)

  spec goal = can_cost(clauses, clause.conclusion, clause.total(costs))
  claim goal

  prove Argument.nothing.shows(clauses, none) and Argument.nothing.cost() == 0
  prove can_cost(clauses, clause.first, value_at(costs, clause.first))
  prove can_cost(clauses, clause.second, value_at(costs, clause.second))
  prove every first: Argument {
    every second: Argument {
      if first.shows(clauses, clause.first) and second.shows(clauses, clause.second) {
        can_cost(clauses, clause.conclusion, clause.price + first.cost() + second.cost())
      }
    }
  } by {
    whole = Argument.step(clause, first, second)
    prove whole.shows(clauses, clause.conclusion)
      and whole.cost() == clause.price + first.cost() + second.cost()
  }
}
