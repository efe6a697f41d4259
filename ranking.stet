// Lists a forest's trees from the cheapest up, and then from the smallest up.
//
// Each tree is a variation of one other, as variations.stet explains. Here a node's usual
// alternative begins its best tree, so no variation is better than its base, and the search can go
// best first. Only finitely many trees have any one size, so each next tree arrives even if a cycle
// is free.
//
// A tree may have as many variations as the forest has alternatives, so they aren't all queued.
// Each waits until the one before it has been listed, and a tree adds three to the queue at most.

part of forest

pub data RankedTree { tree: Tree, cost: Nat }

// How much worse something is than the best: its extra cost, and then its extra phrases. It can
// only have fewer phrases if it's dearer.
data Excess { cost: Nat, phrases: Integer }

fn Excess.zero() -> Excess { Excess { cost: Nat.zero(), phrases: Integer.from_int(0) } }

fn Excess.add(self, other: Excess) -> Excess {
  Excess { cost: @cost.add(other.cost), phrases: @phrases.add(other.phrases) }
}

fn Excess.is_below(self, other: Excess) -> Bool {
  by_cost = @cost.compare(other.cost)
  by_cost < 0 or (by_cost == 0 and @phrases.compare(other.phrases) < 0)
}

// An alternative that isn't its node's usual one, and what taking it adds to a tree.
data Detour { alternative: Size, excess: Excess }

// A variation that hasn't been listed. It takes detour number `detour` of the node `id`.
data Candidate { base: Size, visit: Size, id: NodeId, detour: Size, excess: Excess }

fn is_better(a: Candidate, b: Candidate) -> Bool { a.excess.is_below(b.excess) }

// An iterator. Its memory is proportional to the forest's, plus a few numbers for each tree.
pub type RankedTrees {
  variations: Variations,
  costs: Costs,
  sizes: List<Nat?>,  // The fewest phrases in any of a node's cheapest trees.
  detours: SideTable<NodeId, List<Detour>>,  // A node's are sorted once a listed tree reaches it.
  listed: List<Excess> = [],
  candidates: Heap<Candidate> = Heap(),
}

// Returns the trees one at a time, cheapest first, and those with fewer phrases first among equals.
// A tree's cost is the sum of `cost` over each use of a phrase. It fails if any of the forest's
// phrases costs less than 0.
//
// If there are infinitely many trees, the loop has to stop itself, and a cycle that costs nothing
// keeps dearer trees from ever coming.
pub fn Forest.trees_by_cost<E>(self, cost: fn(Phrase) -> Int fails E) -> RankedTrees
    fails NegativeCost | E {
  RankedTrees.new(self, @prices(cost))
}

fn RankedTrees.new(source: Forest, take prices: Prices) -> RankedTrees {
  layout = source.layout
  costs = Costs.new(layout, prices)
  sizes = costs.fewest_phrases()

  // Every cycle has a phrase in it, so the smallest of the cheapest trees goes round none.
  var usual = SideTable<NodeId, Size?>.new()
  for id: NodeId, _ in layout.nodes {
    best = layout.alternatives(id).find_where(alternative => {
      costs.extra_cost(id, alternative).is_zero()
        and layout.extra_phrases(sizes, id, alternative).is_zero()
    })

    usual.push(best.map(at => layout.position(id, at)))
  }

  RankedTrees {
    variations: Variations { source, usual },
    costs,
    sizes,
    detours: SideTable.filled(layout.nodes, List<Detour>()),
  }
}

// This is the same search as for costs, among the cheapest alternatives and at 1 for each phrase.
fn Costs.fewest_phrases(self) -> List<Nat?> {
  var clauses = List<knuth.Clause>()
  for id: NodeId, _ in @layout.nodes {
    for alternative in @layout.alternatives(id) {
      if not @extra_cost(id, alternative).is_zero() { continue }
      clauses.push(@layout.priced_clause(id, alternative, @layout.own_size(id)))
    }
  }

  knuth.solve(@layout.nodes.size, clauses)
}

// Returns the number of phrases that a node adds to those of its children.
fn Layout.own_size(self, id: NodeId) -> u64 {
  if @nodes[id].kind is :nonterminal { 1 } else { 0 }
}

// Returns how many phrases a node's best tree gains if it has to begin with this alternative.
fn Layout.extra_phrases(self, sizes: [Nat?], id: NodeId, alternative: Alternative) -> Integer {
  size = @priced_clause(id, alternative, @own_size(id)).cost(sizes)
  size.to_integer().sub(knuth.known_cost(sizes, u32(id)).to_integer())
}

pub RankedTrees is Iterator {
  fn next(edit self) -> RankedTree? {
    number = @listed.size
    if number == 0 {
      @listed.push(Excess.zero())
    } else {
      Candidate { base, visit, id, detour, excess } = try @candidates.pop(is_better)
      @variations.add(Variation { base, visit, alternative: @detours[id][detour].alternative })
      @listed.push(excess)
      if detour + 1 < @detours[id].size { @queue(base, visit, id, detour + 1) }
      if detour == 0 {
        @queue_next_visit(base, @variations.visits(base), after: visit)
      }
    }

    visits = @variations.visits(number)
    for visit in visits { @sort_detours(visit.id) }
    @queue_next_visit(number, visits, after: none)

    cost = @costs.least_of(@variations.source.root()).add(@listed[number].cost)
    RankedTree { tree: @variations.tree_of(visits), cost }
  }
}

fn RankedTrees.sort_detours(edit self, id: NodeId) {
  layout = @costs.layout
  if layout.alternatives(id).size < 2 or not @detours[id].is_empty() { return }

  for at, alternative in layout.alternatives(id) {
    position = layout.position(id, at)
    if position == @variations.usual[id] { continue }
    cost = @costs.extra_cost(id, alternative)
    phrases = layout.extra_phrases(@sizes, id, alternative)
    @detours[id].push(Detour { alternative: position, excess: Excess { cost, phrases } })
  }

  @detours[id].sort_with((a, b) => a.excess.is_below(b.excess))
}

// The visits at which a tree can be varied are taken in order of their best detours, and then of
// their numbers. This queues the best detour of the one that follows `after`, or else of the first.
fn RankedTrees.queue_next_visit(edit self, base: Size, visits: [Visit], after: Size?) {
  var next: Size? = none
  for visit in @variations.first_free_visit(base)..visits.size {
    if @detours[visits[visit].id].is_empty() { continue }
    if after is some(taken) and not @is_varied_before(visits, taken, visit) { continue }
    if next is some(best) and not @is_varied_before(visits, visit, best) { continue }
    next = visit
  }

  if next is some(visit) { @queue(base, visit, visits[visit].id, 0) }
}

fn RankedTrees.is_varied_before(self, visits: [Visit], a: Size, b: Size) -> Bool {
  at_a = @detours[visits[a].id][0].excess
  at_b = @detours[visits[b].id][0].excess
  if a < b { not at_b.is_below(at_a) } else { at_a.is_below(at_b) }
}

fn RankedTrees.queue(edit self, base: Size, visit: Size, id: NodeId, detour: Size) {
  excess = @listed[base].add(@detours[id][detour].excess)
  @candidates.push(Candidate { base, visit, id, detour, excess }, is_better)
}
