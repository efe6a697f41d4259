// Makes a forest of some of another's trees.
//
// One node can be shared by a tree that's kept and a tree that isn't, so deleting alternatives in
// place would lose too much. Instead a node is copied once for each context that it's reached in.
// A tree decides the context of each of its nodes, so it has one copy at most.

part of forest

// Where a child stands in its parent's rule. `position` counts the rule's symbols from 0.
pub data Place { rule: Size, head: Str, label: Str, position: Size, is_last: Bool }

// Keeps the trees whose phrases all pass the test. Returns none if that leaves no tree.
pub fn Forest.filter<E>(self, keep: fn(Phrase) -> Bool fails E) -> Forest? fails E {
  @filter_in_context(true, (_, _) => true, (_, phrase) => keep(phrase))
}

// Like `filter`, for a test that depends on what's above a phrase. The root's context is `top`, and
// `child_context` works out a child's from its parent's.
//
// The forest can grow by as many times as there are contexts. If it has cycles, there must be only
// finitely many contexts in which `keep` passes, or this never ends.
pub fn Forest.filter_in_context<Context: Key + Copy + Owned, E>(
  self,
  top: Context,
  child_context: fn(Context, Place) -> Context fails E,
  keep: fn(Context, Phrase) -> Bool fails E,
) -> Forest? fails E {
  copies = grow(@tables, (@root(), top), ((id, context), edit builder) => {
    node = @nodes[id]
    for of_one_rule in @alternatives(id).chunks_by(alternative => alternative.rule) {
      first = of_one_rule[0]
      if node.kind is :nonterminal and not keep(context, @phrase(id, first)) { continue }

      // A token has no phrase to test, so one copy of it serves every context.
      has_phrase = first.last is some(last) and @nodes[last].kind is :nonterminal
      inner = if has_phrase { child_context(context, @last_place(node, first.rule)) } else { top }
      for Alternative { rule, prefix, last } in of_one_rule {
        builder.add(rule, prefix.map(child => (child, context)), last.map(child => (child, inner)))
      }
    }

    node
  })

  copies.without_dead_ends()
}

// Keeps the trees that respect these levels, which go from the loosest to the tightest. It works
// for infix, prefix and postfix operators, and never rejects a rule whose label isn't listed.
pub fn Forest.filter_by_precedence(self, levels: [Level]) -> Forest? fails BadLevels {
  operators = precedence.operators_of(@tables, levels)
  @filter_in_context(
    Neighbors.new(),
    (neighbors, place) => operators[place.rule].neighbors_of(place, neighbors),
    (neighbors, phrase) => operators[phrase.rule].fits(neighbors),
  )
}

// Returns the place of the last symbol that a node covers. The rule can't be empty.
fn Forest.last_place(self, node: Node, rule: u32) -> Place {
  Phrase { head, label, .. } = phrase_of(@tables, rule, node.start, node.end)
  size = @tables.rules[rule].body.size
  covered = if node.kind is :prefix(length) { Int(length) } else { size }
  Place { rule, head, label, position: covered - 1, is_last: covered == size }
}

// Drops whatever is part of no whole tree, such as a cycle that has lost its way out.
fn Forest.without_dead_ends(self) -> Forest? {
  finishing = @finishing_alternatives()
  if finishing[@root()] is none { return none }

  grow(@tables, @root(), (id, edit builder) => {
    for Alternative { rule, prefix, last } in @alternatives(id) {
      if @has_tree(prefix, finishing) and @has_tree(last, finishing) {
        builder.add(rule, prefix, last)
      }
    }

    @nodes[id]
  })
}

fn Forest.has_tree(self, child: NodeId?, finishing: SideTable<NodeId, Size?>) -> Bool {
  number = @premise(child) else return true
  finishing[NodeId(number)] is not none
}
