// Names each of a forest's trees in a few words, for listing.stet and ranking.stet to list them by.
//
// Each node has a usual alternative, chosen so that always taking it gives a finite tree. Any other
// tree is known by the visits at which it departs from the usual. Dropping its last departure gives
// exactly one simpler tree, its base, so the trees themselves form a tree that can be searched.

part of forest

// The trees that have been found so far. Tree 0 is the usual one, and `found[n]` is tree n + 1. An
// alternative is known here by its `Layout.position`, and a token has none.
type Variations {
  source: read Forest,
  usual: SideTable<NodeId, Size?>,
  found: List<Variation> = [],
}

// The tree that's the same as tree number `base` until visit number `visit`, takes `alternative`
// there, and from then on does what's usual.
data Variation { base: Size, visit: Size, alternative: Size }

data Visit { id: NodeId, alternative: Size? }

fn Variations.tree_count(self) -> Int { @found.size + 1 }

// The new tree gets the next number.
fn Variations.add(edit self, variation: Variation) { @found.push(variation) }

// A tree is only varied after its last departure.
fn Variations.first_free_visit(self, tree_number: Size) -> Size {
  if tree_number == 0 { 0 } else { @found[tree_number - 1].visit + 1 }
}

// Returns the nodes that a tree goes through, from the top down and from right to left.
fn Variations.visits(self, tree_number: Size) -> List<Visit> {
  var departures = List<Variation>(), number = tree_number
  while number > 0 {
    departures.push(@found[number - 1])
    number = @found[number - 1].base
  }

  layout = @source.layout
  var visits = List<Visit>(), pending: List<NodeId> = [@source.root()]
  while pending.pop() is some(id) {
    is_departure = departures.last()?.visit == visits.size
    alternative = if is_departure { departures.pop()?.alternative } else { @usual[id] }
    visits.push(Visit { id, alternative })

    taken = layout.packed[alternative else continue]
    if taken.prefix is some(child) { pending.push(child) }
    if taken.last is some(child) { pending.push(child) }
  }

  visits
}

fn Variations.tree_of(self, visits: [Visit]) -> Tree {
  layout = @source.layout
  var steps = List<tree.Step>()
  for visit in reverse visits {
    Node { kind, start, end } = layout.nodes[visit.id]
    match (kind, visit.alternative) {
      (:prefix(_), _) => {}
      (_, none) => steps.push(:token(start))
      (_, some(taken)) =>
        steps.push(:phrase(tree.Use { rule: layout.packed[taken].rule, start, end }))
    }
  }

  Tree { tables: @source.tables, steps }
}
