// Finds the least that it costs to derive each fact from Horn clauses that have prices.
//
// This is Knuth's generalization of Dijkstra's algorithm. No price is negative, so a fact costs at
// least as much as its premises do, and facts can be settled from the cheapest up, cycles or not.

import big { Nat }

// The conclusion follows for `price` more than both premises cost. One that's none is left out.
internal data Clause { conclusion: u32, price: u64, first: u32? = none, second: u32? = none }

// Returns the least cost of each fact that follows, and none for each that doesn't.
internal fn solve(fact_count: Size, clauses: [Clause]) -> List<Nat?> {
  var agenda = Agenda.new(fact_count)
  var due = List.filled_by(clauses.size, index => Size(index))

  // A clause waits for one premise at a time, so it's looked at three times at most.
  var waiting = List.filled(fact_count, List<Size>())
  loop {
    if due.pop() is some(index) {
      clause = clauses[index]
      if clause.missing_premise(agenda.costs) is some(premise) {
        waiting[premise].push(index)
      } else {
        agenda.offer(clause.conclusion, clause.cost(agenda.costs))
      }
    } else {
      fact = agenda.settle_next() else return agenda.costs
      due = waiting[fact].take()
    }
  }
}

fn Clause.missing_premise(self, costs: [Nat?]) -> u32? {
  if @first is some(premise) and costs[premise] is none { return premise }
  if @second is some(premise) and costs[premise] is none { return premise }
  none
}

// Returns its price plus the costs of its premises, which have to be known.
internal fn Clause.cost(self, costs: [Nat?]) -> Nat {
  var total = Nat.from_u64(@price)
  if @first is some(premise) { total = total.add(known_cost(costs, premise)) }
  if @second is some(premise) { total = total.add(known_cost(costs, premise)) }
  total
}

internal fn known_cost(costs: [Nat?], fact: u32) -> read Nat {
  costs[fact] else panic("the fact has been derived")
}

// Collects offers of facts at various costs, and settles the facts from the cheapest up.
internal type Agenda {
  internal readonly costs: List<Nat?>,  // A fact has none until it's settled.
  best_offers: List<Nat?>,
  offers: Heap<Offer> = Heap(),
}

data Offer { fact: u32, cost: Nat }

fn is_cheaper(a: Offer, b: Offer) -> Bool { a.cost.compare(b.cost) < 0 }

internal fn Agenda.new(fact_count: Size) -> Agenda {
  Agenda { costs: List.filled(fact_count, none), best_offers: List.filled(fact_count, none) }
}

internal fn Agenda.offer(edit self, fact: u32, cost: Nat) {
  if @best_offers[fact] is some(best) and best.compare(cost) <= 0 { return }
  @best_offers[fact] = cost
  @offers.push(Offer { fact, cost }, is_cheaper)
}

// Takes the cheapest offer of a fact that isn't settled yet, and returns that fact.
internal fn Agenda.settle_next(edit self) -> u32? {
  loop {
    Offer { fact, cost } = try @offers.pop(is_cheaper)
    if @costs[fact] is none {
      @costs[fact] = cost
      return fact
    }
  }
}
