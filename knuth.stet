// Finds the least that it costs to derive each fact from Horn clauses that have prices.
//
// This is Knuth's generalization of Dijkstra's algorithm. No price is negative, so a fact costs at
// least as much as its premises do, and facts can be settled from the cheapest up, cycles or not.

part proofs/knuth

import big { Nat }

// The conclusion follows for `price` more than both premises cost. One that's none is left out.
internal data Clause { conclusion: u32, price: u64, first: u32? = none, second: u32? = none }

// Returns the least cost of each fact that follows, and none for each that doesn't.
internal fn solve(fact_count: Size, clauses: [Clause]) -> List<Nat?> {
  claim result.size == fact_count
  claim is_closed(clauses, result), is_justified(clauses, result)

  var agenda = Agenda.new(fact_count)
  var due = List.filled_by(clauses.size, index => Size(index))

  // A clause waits for one premise at a time, so it's looked at three times at most.
  var waiting = List.filled(fact_count, List<Size>())
  loop {
    invariant is_justified(clauses, agenda.best_offers)

    // A clause that hasn't made its offer is due, or waits for a premise that isn't settled.
    invariant every at, clause in clauses {
      (clause.is_ready(agenda.costs)
          and is_at_most(agenda.best_offers, clause.conclusion, clause.total(agenda.costs)))
        or due.has(at)
        or (clause.first is some(fact)
          and fact < fact_count
          and agenda.costs[fact] is none
          and waiting[fact].has(at))
        or (clause.second is some(fact)
          and fact < fact_count
          and agenda.costs[fact] is none
          and waiting[fact].has(at))
    }

    // A clause that's due needs the fact that was settled last, so it can't undercut any.
    invariant every at in due {
      at < clauses.size and clauses[at].total(agenda.costs) >= agenda.floor.value()
    }

    invariant every fact in 0..fact_count {
      every at in waiting[fact] { at < clauses.size and clauses[at].needs(fact) }
    }

    if due.pop() is some(index) {
      clause = clauses[index]
      if clause.missing_premise(agenda.costs) is some(premise) {
        waiting[premise].push(index)
      } else {
        proof clause_can_be_used(clauses, clause, agenda.costs)
        agenda.offer(clause.conclusion, clause.cost(agenda.costs))
      }
    } else {
      fact = agenda.settle_next() else return agenda.costs
      due = waiting[fact].take()
    }
  }
}

fn Clause.missing_premise(self, costs: [Nat?]) -> u32? {
  if @first is some(premise) and costs[premise] is none { return premise }
  if @second is some(premise) and costs[premise] is none { return premise }
  none
}

// Returns its price plus the costs of its premises, which have to be known.
internal fn Clause.cost(self, costs: [Nat?]) -> Nat {
  claim result.value() == @total(costs)

  var total = Nat.from_u64(@price)
  if @first is some(premise) { total = total.add(known_cost(costs, premise)) }
  if @second is some(premise) { total = total.add(known_cost(costs, premise)) }
  total
}

internal fn known_cost(costs: [Nat?], fact: u32) -> read Nat {
  costs[fact] else panic("the fact has been derived")
}

// Collects offers of facts at various costs, and settles the facts from the cheapest up.
internal type Agenda {
  internal readonly costs: List<Nat?>,  // A fact has none until it's settled.
  best_offers: List<Nat?>,
  offers: Heap<Offer> = Heap(),
  internal readonly floor: ProofOnly<Nat> = proof_only(Nat.zero()),  // The last cost settled.
}
  claim @costs.size == @best_offers.size, is_heap(@offers.items(), is_cheaper)
  claim every offer in @offers.items() {
    offer.cost.value() >= @floor.value()
      and is_at_most(@best_offers, offer.fact, offer.cost.value())
  }
  claim every fact in 0..@costs.size {
    if @costs[fact] is some(cost) {
      @best_offers[fact] is some(best) and best.value() == cost.value() <= @floor.value()
    } else if @best_offers[fact] is some(best) {
      any offer in @offers.items() { offer.fact == fact and offer.cost.value() == best.value() }
    } else {
      true
    }
  }

data Offer { fact: u32, cost: Nat }

fn is_cheaper(a: Offer, b: Offer) -> Bool { a.cost.compare(b.cost) < 0 }

internal fn Agenda.new(fact_count: Size) -> Agenda {
  claim result.costs.size == fact_count, result.floor.value() == 0
  claim every best in result.best_offers { best is none }

  Agenda { costs: List.filled(fact_count, none), best_offers: List.filled(fact_count, none) }
}

internal fn Agenda.offer(edit self, fact: u32, cost: Nat) {
  proved require cost.value() >= @floor.value()
  claim @costs == old @costs, @floor == old @floor
  claim is_at_most(@best_offers, fact, cost.value())
  claim if is_at_most(old @best_offers, fact, cost.value()) {
    @best_offers == old @best_offers
  } else {
    fact < @costs.size and @best_offers == (old @best_offers).with_item_at(fact, cost)
  }

  if @best_offers[fact] is some(best) and best.compare(cost) <= 0 { return }
  @best_offers[fact] = cost
  @offers.push(Offer { fact, cost }, is_cheaper)
}

// Takes the cheapest offer of a fact that isn't settled yet, and returns that fact.
internal fn Agenda.settle_next(edit self) -> u32? {
  claim @best_offers == old @best_offers
  claim if result is some(fact) {
    fact < @costs.size
      and (old @costs)[fact] is none
      and @costs == (old @costs).with_item_at(fact, @floor)
  } else {
    @costs == old @costs and @offers.size == 0
  }

  loop {
    invariant @costs == old @costs

    Offer { fact, cost } = try @offers.pop(is_cheaper)
    if @costs[fact] is none {
      @floor = proof_only(cost)
      @costs[fact] = cost
      return fact
    }
  }
}
