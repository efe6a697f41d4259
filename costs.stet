// Puts the user's costs on a forest's phrases, and finds what its cheapest trees cost.
//
// Here a *price* is what the user's function gives for one phrase, and a cost is a sum of prices.
// Empty phrases can double at each level of a tree, so no fixed width would hold every cost.

part of forest

// The user's function gave this phrase a cost below zero.
pub data NegativeCost { rule: Size, head: Text, label: Text, start: Size, end: Size }

NegativeCost is Shown {
  fn text(self) -> Text {
    name = if @label.is_empty() { "{@head}" } else { "{@head}, labeled {@label}" }
    "rule {@rule} ({name}) has a negative cost from token {@start} up to {@end}"
  }
}

// The least cost of any tree, and a forest of all the trees that have it.
pub data Cheapest { cost: Nat, forest: Forest }

// Keeps every tree that has the least cost, which is the sum of `cost` over each use of a phrase.
// It fails if any of the forest's phrases costs less than 0.
pub fn Forest.keep_cheapest<E>(self, cost: fn(Phrase) -> Int fails E) -> Cheapest
    fails NegativeCost | E {
  claim if succeeds { result.forest.is_part_of(self) }

  @cheapest_at(@prices(cost))
}

// A tree is among the cheapest exactly when it takes one of the cheapest alternatives at each node.
fn Forest.cheapest_at(self, take prices: Prices) -> Cheapest {
  claim result.forest.is_part_of(self)
  claim every derivation: Derivation {
    if @has(derivation) {
      spec cost = cost_of(derivation, old prices, @layout.nodes[0].start)
      cost >= result.cost.value() and result.forest.has(derivation) == (cost == result.cost.value())
    }
  }

  costs = Costs.new(@layout, prices)
  kept = @layout.select((id, alternative) => costs.extra_cost(id, alternative).is_zero())

  // Every node keeps its cheapest tree, so unlike other filters this leaves no dead ends.
  proof just_the_cheapest_are_kept(costs, kept.layout, kept.origins)
  Cheapest { cost: costs.least_of(@root()), forest: Forest.new(@tables, take kept.layout) }
}

// A phrase, and the cost of the cheapest whole tree that uses it.
pub data RankedPhrase { phrase: Phrase, cost: Nat }

// Lists each of the forest's phrases once, with the cost of the cheapest whole tree that uses it.
// They're in order of that cost, then start, then end, then rule. It fails if any of them costs
// less than 0.
pub fn Forest.phrases_by_cost<E>(self, cost: fn(Phrase) -> Int fails E) -> List<RankedPhrase>
    fails NegativeCost | E {
  var entries = Costs.new(@layout, @prices(cost)).least_with_each_phrase().entry_list()
  entries.sort_with((a, b) => {
    by_cost = a.value.compare(b.value)
    by_cost < 0 or (by_cost == 0 and reading_order(a.key) < reading_order(b.key))
  })

  entries.map(entry => RankedPhrase { phrase: @phrase_for(entry.key), cost: entry.value })
}

// This is Dijkstra's algorithm, from the root down. A node is settled at the cost of the cheapest
// whole tree that goes through it, and taking an alternative there adds its extra cost.
fn Costs.least_with_each_phrase(self) -> Map<tree.Use, Nat> {
  var found = Map<tree.Use, Nat>(), agenda = knuth.Agenda.new(@layout.nodes.size)
  agenda.offer(0, @least_of(NodeId(0)))
  while agenda.settle_next() is some(number) {
    id = NodeId(number)
    for alternative in @layout.alternatives(id) {
      cost = knuth.known_cost(agenda.costs, number).add(@extra_cost(id, alternative))
      if @layout.premise(alternative.prefix) is some(child) { agenda.offer(child, cost) }
      if @layout.premise(alternative.last) is some(child) { agenda.offer(child, cost) }

      use = @layout.use_of(id, alternative) else continue
      if found.get(use) is some(least) and least.compare(cost) <= 0 { continue }
      found[use] = cost
    }
  }

  found
}

// A filter may have copied a node, so a phrase is known by its rule and span, and not by its node.
type Prices = Map<tree.Use, Int>

// Asks once about each of the forest's phrases.
fn Forest.prices<E>(self, cost: fn(Phrase) -> Int fails E) -> Prices fails NegativeCost | E {
  var prices = Prices()
  for id: NodeId, _ in @layout.nodes {
    for alternative in @alternatives(id) {
      use = @layout.use_of(id, alternative) else continue
      if not prices.has(use) { prices[use] = cost(@phrase_for(use)) }
    }
  }

  negative = prices.filter_map((use, price) => if price < 0 { use } else { none })
  if negative.min_by(reading_order) is some(first) {
    Phrase { rule, head, label, start, end } = @phrase_for(first)
    fail NegativeCost { rule, head, label, start, end }
  }

  prices
}

fn reading_order(use: tree.Use) -> (u32, u32, u32) { (use.start, use.end, use.rule) }

fn Forest.phrase_for(self, use: tree.Use) -> Phrase {
  phrase_of(@tables, use.rule, use.start, use.end)
}

// Returns the phrase that an alternative makes, or none if its node is only a prefix.
fn Layout.use_of(self, id: NodeId, alternative: Alternative) -> tree.Use? {
  Node { kind, start, end } = @nodes[id]
  if kind is :nonterminal { tree.Use { rule: alternative.rule, start, end } } else { none }
}

// `least` has the cost of each node's cheapest tree, and none for a token.
type Costs { layout: read Layout, prices: Prices, least: List<Nat?> }
  claim @layout.is_forest(), are_least(@layout, @prices, @least)

fn Costs.new(layout: Layout, take prices: Prices) -> Costs {
  proved require layout.is_forest()
  claim identical(result.layout, layout), identical(result.prices, old prices)

  clauses = layout.priced_clauses(prices)
  least = knuth.solve(layout.nodes.size, clauses)
  proof finds_the_least(layout, prices, clauses, least)
  Costs { layout, prices, least }
}

fn Costs.least_of(self, id: NodeId) -> read Nat { knuth.known_cost(@least, u32(id)) }

// Returns how much dearer a node's cheapest tree gets if it has to begin with this alternative.
fn Costs.extra_cost(self, id: NodeId, alternative: Alternative) -> Nat {
  claim (result.value() == 0) == @is_cheapest(Int(id), alternative)

  clause = @layout.priced_clause(id, alternative, @layout.price(@prices, id, alternative))
  clause.cost(@least).checked_sub(@least_of(id)) else panic("nothing is cheaper than the least")
}

fn Layout.price(self, prices: Prices, id: NodeId, alternative: Alternative) -> u64 {
  claim result == own_price(self, prices, Int(id), alternative.rule)

  if @use_of(id, alternative) is some(use) { u64(prices[use]) } else { 0 }
}

fn Layout.priced_clauses(self, prices: Prices) -> List<knuth.Clause> {
  claim are_priced_clauses(self, prices, result)

  var clauses = List<knuth.Clause>()
  for id: NodeId, _ in @nodes {
    for done, alternative in @alternatives(id) {
      // Each clause so far stands for an alternative, at its price.
      invariant every clause in clauses { is_priced_clause(self, prices, clause) }

      // Each of this node's alternatives so far has a clause.
      invariant every at in 0..done {
        has_clause_for(self, prices, clauses, Int(id), @row(Int(id))[at])
      }

      clauses.push(@priced_clause(id, alternative, @price(prices, id, alternative)))
    }
  }

  clauses
}

fn Layout.priced_clause(self, id: NodeId, alternative: Alternative, price: u64) -> knuth.Clause {
  (first, second) = (@premise(alternative.prefix), @premise(alternative.last))
  knuth.Clause { conclusion: u32(id), price, first, second }
}
