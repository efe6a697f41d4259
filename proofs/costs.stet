// Why the solver finds each node's least cost, and why taking just the cheapest alternatives keeps
// just the cheapest trees.

part of forest

// A prefix has no price of its own, since its phrase is paid for at the nonterminal's node.
spec fn own_price(layout: Layout, prices: Prices, id: Int, rule: u32) -> Int {
  node = layout.nodes.get(id) else return 0
  if node.kind is :nonterminal { price_of(prices, rule, node.start, node.end) } else { 0 }
}

spec fn cost_at(layout: Layout, prices: Prices, id: Int, derivation: Derivation) -> Int {
  opaque
  node = layout.nodes.get(id) else return 0
  own_price(layout, prices, id, derivation.rule()) + cost_inside(derivation, prices, node.start)
}

// The two parts that `joined` puts together. Either means nothing if the derivation lacks it.
spec fn prefix_part(derivation: Derivation) -> Derivation {
  if derivation is :token(before) | :phrase(before, _) { before } else { derivation }
}

spec fn last_part(derivation: Derivation) -> Derivation {
  if derivation is :phrase(_, inner) { inner } else { derivation }
}

spec fn child_cost(layout: Layout, prices: Prices, child: NodeId?, derivation: Derivation) -> Int {
  if premise_for(layout, child) is some(id) { cost_at(layout, prices, id, derivation) } else { 0 }
}

proof fn cost_splits(
  layout: Layout,
  prices: Prices,
  id: Int,
  alternative: Alternative,
  whole: Derivation,
) {
  require layout.is_well_formed(), layout.row(id).has(alternative), layout.gives(alternative, whole)

  spec before = prefix_part(whole)
  spec inner = last_part(whole)
  claim if premise_for(layout, alternative.prefix) is some(child) {
    layout.has(child, before) and before.weight() < whole.weight()
  }

  claim if premise_for(layout, alternative.last) is some(child) {
    layout.has(child, inner) and inner.weight() < whole.weight()
  }

  claim cost_at(layout, prices, id, whole)
    == own_price(layout, prices, id, alternative.rule)
      + child_cost(layout, prices, alternative.prefix, before)
      + child_cost(layout, prices, alternative.last, inner)

  if alternative.prefix is some(prefix) { covers_its_span(layout, Int(prefix), before) }
}

spec fn stands_for(
  layout: Layout,
  prices: Prices,
  clause: knuth.Clause,
  alternative: Alternative,
) -> Bool {
  clause.price == own_price(layout, prices, clause.conclusion, alternative.rule)
    and clause.first == premise_for(layout, alternative.prefix)
    and clause.second == premise_for(layout, alternative.last)
}

spec fn is_priced_clause(layout: Layout, prices: Prices, clause: knuth.Clause) -> Bool {
  any alternative in layout.row(clause.conclusion) {
    stands_for(layout, prices, clause, alternative)
  }
}

spec fn has_clause_for(
  layout: Layout,
  prices: Prices,
  clauses: [knuth.Clause],
  id: Int,
  alternative: Alternative,
) -> Bool {
  any clause in clauses {
    clause.conclusion == id and stands_for(layout, prices, clause, alternative)
  }
}

// Whether there's a clause for each alternative, and no other.
spec fn are_priced_clauses(layout: Layout, prices: Prices, clauses: [knuth.Clause]) -> Bool {
  (every clause in clauses { is_priced_clause(layout, prices, clause) })
    and every id in 0..layout.nodes.size {
      every alternative in layout.row(id) {
        has_clause_for(layout, prices, clauses, id, alternative)
      }
    }
}

spec fn least_at(least: [Nat?], id: Int) -> Int {
  if 0 <= id < 1 << 32 { knuth.value_at(least, u32(id)) } else { 0 }
}

spec fn has_tree_at(layout: Layout, prices: Prices, id: Int, cost: Int) -> Bool {
  any whole: Derivation {
    layout.has(id, whole) and cost_at(layout, prices, id, whole) == cost
  }
}

// Whether each node but a token has a tree at the cost that's given for it, and none for less.
spec fn are_least(layout: Layout, prices: Prices, least: [Nat?]) -> Bool {
  opaque
  every id in 0..layout.nodes.size {
    (layout.is_token(id) or has_tree_at(layout, prices, id, least_at(least, id)))
      and every whole: Derivation {
        if layout.has(id, whole) { cost_at(layout, prices, id, whole) >= least_at(least, id) }
      }
  }
}

proof fn finds_the_least(layout: Layout, prices: Prices, clauses: [knuth.Clause], least: [Nat?]) {
  require layout.is_forest(), are_priced_clauses(layout, prices, clauses)
  require knuth.is_closed(clauses, least), knuth.is_justified(clauses, least)
  claim are_least(layout, prices, least)

  prove every id in 0..layout.nodes.size {
    every whole: Derivation {
      if layout.has(id, whole) {
        knuth.is_at_most(least, u32(id), cost_at(layout, prices, id, whole))
      }
    }
  } by {
    no_tree_is_cheaper(layout, prices, clauses, least, u32(id), whole)
  }

  prove every id in 0..layout.nodes.size {
    if not layout.is_token(id) { has_tree_at(layout, prices, id, least_at(least, id)) }
  } by {
    prove every argument: knuth.Argument {
      if argument.shows(clauses, u32(id)) { has_tree_at(layout, prices, id, argument.cost()) }
    } by {
      argument_gives_a_tree(layout, prices, clauses, u32(id), argument)
    }
  }
}

proof fn no_tree_is_cheaper(
  layout: Layout,
  prices: Prices,
  clauses: [knuth.Clause],
  least: [Nat?],
  id: u32,
  whole: Derivation,
) {
  require layout.is_well_formed(), are_priced_clauses(layout, prices, clauses)
  require knuth.is_closed(clauses, least), layout.has(id, whole)
  decreases whole.weight()

  spec goal = knuth.is_at_most(least, id, cost_at(layout, prices, id, whole))
  claim goal

  prove every alternative in layout.row(id) {
    if layout.gives(alternative, whole) { goal }
  } by {
    cost_splits(layout, prices, id, alternative, whole)
    if premise_for(layout, alternative.prefix) is some(child) {
      no_tree_is_cheaper(layout, prices, clauses, least, child, prefix_part(whole))
    }

    if premise_for(layout, alternative.last) is some(child) {
      no_tree_is_cheaper(layout, prices, clauses, least, child, last_part(whole))
    }
  }
}

proof fn argument_gives_a_tree(
  layout: Layout,
  prices: Prices,
  clauses: [knuth.Clause],
  id: u32,
  argument: knuth.Argument,
) {
  require layout.is_well_formed(),
    are_priced_clauses(layout, prices, clauses),
    argument.shows(clauses, id)

  spec goal = has_tree_at(layout, prices, id, argument.cost())
  claim goal

  if argument is :step(clause, first, second) {
    if clause.first is some(child) { argument_gives_a_tree(layout, prices, clauses, child, first) }
    if clause.second is some(child) {
      argument_gives_a_tree(layout, prices, clauses, child, second)
    }

    prove every alternative in layout.row(id) {
      if stands_for(layout, prices, clause, alternative) { goal }
    } by {
      children_give_a_tree(layout, prices, id, alternative, first.cost(), second.cost())
    }
  }
}

spec fn child_can_cost(layout: Layout, prices: Prices, child: NodeId?, cost: Int) -> Bool {
  if premise_for(layout, child) is some(id) {
    has_tree_at(layout, prices, id, cost)
  } else {
    cost == 0
  }
}

spec fn is_child_tree(
  layout: Layout,
  prices: Prices,
  child: NodeId?,
  derivation: Derivation,
  cost: Int,
) -> Bool {
  opaque
  child_has(layout, child, derivation) and child_cost(layout, prices, child, derivation) == cost
}

proof fn children_give_a_tree(
  layout: Layout,
  prices: Prices,
  id: Int,
  alternative: Alternative,
  first: Int,
  second: Int,
) {
  require layout.is_well_formed(), layout.row(id).has(alternative)
  require child_can_cost(layout, prices, alternative.prefix, first),
    child_can_cost(layout, prices, alternative.last, second)

  spec goal = has_tree_at(
    layout,
    prices,
    id,
    own_price(layout, prices, id, alternative.rule) + first + second,
  )
  claim goal

  prove every before: Derivation {
    every inner: Derivation {
      if is_child_tree(layout, prices, alternative.prefix, before, first)
          and is_child_tree(layout, prices, alternative.last, inner, second) {
        goal
      }
    }
  } by {
    cost_splits(layout, prices, id, alternative, joined(layout, alternative, before, inner))
  }
}

// Whether one of a node's cheapest trees begins with this alternative.
spec fn Costs.is_cheapest(self, id: Int, alternative: Alternative) -> Bool {
  opaque
  least_at(@least, id)
    == own_price(@layout, @prices, id, alternative.rule)
      + knuth.value_at(@least, premise_for(@layout, alternative.prefix))
      + knuth.value_at(@least, premise_for(@layout, alternative.last))
}

spec fn are_cheapest_ones(
  costs: Costs,
  id: Int,
  chosen: [Alternative],
  all: [Alternative],
) -> Bool {
  is_selection(chosen, all) and every alternative in all {
    chosen.has(alternative) == costs.is_cheapest(id, alternative)
  }
}

spec fn is_cheapest_copy(costs: Costs, kept: Layout, origins: [NodeId]) -> Bool {
  is_copy(costs.layout, kept, origins) and every id, origin in origins {
    are_cheapest_ones(
      costs,
      Int(origin),
      original_row(kept, origins, id),
      costs.layout.row(Int(origin)),
    )
  }
}

spec fn Costs.is_cheapest_tree(self, id: Int, whole: Derivation) -> Bool {
  @layout.has(id, whole) and cost_at(@layout, @prices, id, whole) == least_at(@least, id)
}

proof fn just_the_cheapest_are_kept(costs: Costs, kept: Layout, origins: [NodeId]) {
  require is_cheapest_copy(costs, kept, origins), kept.is_connected(), Int(origins[0]) == 0
  claim kept.is_forest(), kept.nodes[0] == costs.layout.nodes[0]
  claim every whole: Derivation {
    spec excess = cost_of(whole, costs.prices, kept.nodes[0].start) - least_at(costs.least, 0)
    if costs.layout.has(0, whole) {
      excess >= 0 and kept.has(0, whole) == (excess == 0)
    } else {
      not kept.has(0, whole)
    }
  }

  copy_has_no_more(costs.layout, kept, origins)
  prove every id in 0..origins.size {
    every whole: Derivation {
      kept.has(id, whole) == costs.is_cheapest_tree(Int(origins[id]), whole)
    }
  } by {
    copy_has_the_cheapest(costs, kept, origins, id, whole)
  }

  // There are no dead ends, since every node has a tree at its least cost.
  prove every id in 0..origins.size { kept.is_token(id) or kept.is_alive(id) } by {
    origin = Int(origins[id])

    // The node that it's a copy of has such a tree.
    prove costs.layout.is_token(origin)
      or has_tree_at(costs.layout, costs.prices, origin, least_at(costs.least, origin))
  }

  prove every whole: Derivation {
    if costs.layout.has(0, whole) {
      cost_of(whole, costs.prices, kept.nodes[0].start)
        == cost_at(costs.layout, costs.prices, 0, whole)
        >= least_at(costs.least, 0)
    }
  } by {
    covers_its_span(costs.layout, 0, whole)
  }
}

// A tree is one of the cheapest exactly when its alternative is, and so are its children's trees.
proof fn cheapest_splits(costs: Costs, id: Int, alternative: Alternative, whole: Derivation) {
  spec layout = costs.layout

  require layout.row(id).has(alternative), layout.gives(alternative, whole)

  claim costs.is_cheapest_tree(id, whole)
    == (costs.is_cheapest(id, alternative)
      and (if premise_for(layout, alternative.prefix) is some(child) {
        costs.is_cheapest_tree(child, prefix_part(whole))
      })
      and (if premise_for(layout, alternative.last) is some(child) {
        costs.is_cheapest_tree(child, last_part(whole))
      }))

  first = knuth.value_at(costs.least, premise_for(layout, alternative.prefix))
  second = knuth.value_at(costs.least, premise_for(layout, alternative.last))
  cost_splits(layout, costs.prices, id, alternative, whole)
  prove least_at(costs.least, id)
      <= own_price(layout, costs.prices, id, alternative.rule) + first + second by {
    children_give_a_tree(layout, costs.prices, id, alternative, first, second)
  }
}

proof fn copy_has_the_cheapest(
  costs: Costs,
  kept: Layout,
  origins: [NodeId],
  id: Int,
  whole: Derivation,
) {
  require is_cheapest_copy(costs, kept, origins), 0 <= id < origins.size
  decreases whole.weight()

  spec origin = Int(origins[id])
  spec is_cheapest = costs.is_cheapest_tree(origin, whole)
  claim kept.has(id, whole) == is_cheapest

  source = costs.layout
  row = kept.row(id)
  prove every at in 0..row.size {
    kept.gives(row[at], whole) == (is_cheapest and source.gives(original(origins, row[at]), whole))
  } by {
    alternative = original(origins, row[at])
    alternative_is_copied(source, kept, origins, id, at)
    alternative_fits(source, origin, alternative)
    if source.gives(alternative, whole) { cheapest_splits(costs, origin, alternative, whole) }
    if whole is :token(before) | :phrase(before, _) and row[at].prefix is some(prefix) {
      copy_has_the_cheapest(costs, kept, origins, Int(prefix), before)
    }

    if whole is :phrase(_, inner) and row[at].last is some(last) {
      copy_has_the_cheapest(costs, kept, origins, Int(last), inner)
    }
  }

  prove every alternative in source.row(origin) {
    if is_cheapest and source.gives(alternative, whole) { kept.has(id, whole) }
  } by {
    cheapest_splits(costs, origin, alternative, whole)
    prove original_row(kept, origins, id).has(alternative)
  }
}
