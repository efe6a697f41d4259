// Lists a forest's trees, each once, in an order that reaches every one even if they never end.
// The order is that of a breadth-first search of their variations.

part of forest

// An iterator, whose memory grows by a few words for each tree.
pub type Trees {
  variations: Variations,
  listed: Size = 0,
  varied: Size = 0,  // The trees before this one have had their variations added.
}

// Returns the trees one at a time. If there are infinitely many, the loop has to stop itself.
pub fn Forest.trees(self) -> Trees {
  Trees { variations: Variations { source: self, usual: @layout.finishing_alternatives() } }
}

// Returns the tree if there's just one, and none if the forest is ambiguous.
pub fn Forest.only_tree(self) -> Tree? {
  if @is_ambiguous() { none } else { @trees().first() }
}

pub Trees is Iterator {
  fn next(edit self) -> Tree? {
    while @listed >= @variations.tree_count() {
      if @varied == @listed { return none }
      @add_variations(@varied)
      @varied += 1
    }

    @listed += 1
    @variations.tree_of(@variations.visits(@listed - 1))
  }
}

fn Trees.add_variations(edit self, base: Size) {
  layout = @variations.source.layout
  visits = @variations.visits(base)
  for visit in @variations.first_free_visit(base)..visits.size {
    Visit { id, alternative: taken } = visits[visit]
    for at in 0..layout.alternatives(id).size {
      alternative = layout.position(id, at)
      if alternative != taken { @variations.add(Variation { base, visit, alternative }) }
    }
  }
}
