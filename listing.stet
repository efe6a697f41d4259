// Lists a forest's trees, each once, in an order that reaches every one even if they never end.
//
// Each node has a usual alternative, chosen so that always taking it gives a finite tree. Any other
// tree is known by the visits at which it departs from the usual. Dropping its last departure gives
// exactly one simpler tree, so the trees themselves form a tree, which is searched breadth first.

part of forest

// The tree that's the same as tree number `base` until visit number `visit`, takes `alternative`
// there, and from then on does what's usual. Tree 0 is the usual one, and variation n is tree
// n + 1.
data Variation { base: Size, visit: Size, alternative: Size }

// An alternative is a position in the layout's `packed`. A token has none.
data Visit { id: NodeId, alternative: Size? }

// An iterator, whose memory grows by a few words for each tree.
pub type Trees {
  source: read Forest,
  usual: SideTable<NodeId, Size?>,
  variations: List<Variation> = [],
  listed: Size = 0,
  varied: Size = 0,  // The trees before this one have had their variations added.
}

// Returns the trees one at a time. If there are infinitely many, the loop has to stop itself.
pub fn Forest.trees(self) -> Trees {
  Trees { source: self, usual: @layout.finishing_alternatives() }
}

// Returns the tree if there's just one, and none if the forest is ambiguous.
pub fn Forest.only_tree(self) -> Tree? {
  if @is_ambiguous() { none } else { @trees().first() }
}

pub Trees is Iterator {
  fn next(edit self) -> Tree? {
    while @listed > @variations.size {
      if @varied == @listed { return none }
      @add_variations(@varied)
      @varied += 1
    }

    @listed += 1
    @source.tree_of(@source.visits(@usual, @variations, @listed - 1))
  }
}

fn Trees.add_variations(edit self, base: Size) {
  visits = @source.visits(@usual, @variations, base)
  for visit in first_free_visit(@variations, base)..visits.size {
    node = Int(visits[visit].id)
    for alternative in @source.layout.offsets[node]..@source.layout.offsets[node + 1] {
      if alternative != visits[visit].alternative {
        @variations.push(Variation { base, visit, alternative })
      }
    }
  }
}

// A tree is only varied after its last departure.
fn first_free_visit(variations: [Variation], tree_number: Size) -> Size {
  if tree_number == 0 { 0 } else { variations[tree_number - 1].visit + 1 }
}

// Returns the nodes that a tree goes through, from the top down and from right to left.
fn Forest.visits(
  self,
  usual: SideTable<NodeId, Size?>,
  variations: [Variation],
  tree_number: Size,
) -> List<Visit> {
  var departures = List<Variation>(), number = tree_number
  while number > 0 {
    departures.push(variations[number - 1])
    number = variations[number - 1].base
  }

  var visits = List<Visit>(), pending: List<NodeId> = [@root()]
  while pending.pop() is some(id) {
    is_departure = departures.last()?.visit == visits.size
    alternative = if is_departure { departures.pop()?.alternative } else { usual[id] }
    visits.push(Visit { id, alternative })

    taken = @layout.packed[alternative else continue]
    if taken.prefix is some(child) { pending.push(child) }
    if taken.last is some(child) { pending.push(child) }
  }

  visits
}

fn Forest.tree_of(self, visits: [Visit]) -> Tree {
  var steps = List<tree.Step>()
  for visit in reverse visits {
    Node { kind, start, end } = @node(visit.id)
    match (kind, visit.alternative) {
      (:prefix(_), _) => {}
      (_, none) => steps.push(:token(start))
      (_, some(taken)) =>
        steps.push(:phrase(tree.Use { rule: @layout.packed[taken].rule, start, end }))
    }
  }

  Tree { tables: @tables, steps }
}
