// Makes a forest of some of another's trees.
//
// One node can be shared by a tree that's kept and a tree that isn't, so deleting alternatives in
// place would lose too much. Instead a node is copied once for each context that it's reached in.
// A tree decides the context of each of its nodes, so it has one copy at most.

part of forest

// Where a child stands in its parent's rule. `position` counts the rule's symbols from 0.
pub data Place { rule: Size, head: Str, label: Str, position: Size, is_last: Bool }

// Keeps the trees whose phrases all pass the test. Returns none if that leaves no tree.
pub fn Forest.filter<E>(self, keep: fn(Phrase) -> Bool fails E) -> Forest? fails E {
  claim if succeeds and result is some(kept) { kept.is_part_of(self) }

  @filter_in_context(true, (_, _) => true, (_, phrase) => keep(phrase))
}

// Like `filter`, for a test that depends on what's above a phrase. The root's context is `top`, and
// `child_context` works out a child's from its parent's.
//
// The forest can grow by as many times as there are contexts. If it has cycles, there must be only
// finitely many contexts in which `keep` passes, or this never ends.
pub fn Forest.filter_in_context<Context: Key + Copy + Owned, E>(
  self,
  top: Context,
  child_context: fn(Context, Place) -> Context fails E,
  keep: fn(Context, Phrase) -> Bool fails E,
) -> Forest? fails E {
  claim if succeeds and result is some(kept) { kept.is_part_of(self) }

  @filter_alternatives(
    top,
    _ => false,
    (context, id, alternative) => {
      node = @node(id)
      if node.kind is :nonterminal and not keep(context, @phrase(id, alternative)) { return none }

      // A token has no phrase to test, so one copy of it serves every context.
      has_phrase = alternative.last is some(child) and @node(child).kind is :nonterminal
      last = if has_phrase {
        child_context(context, @last_place(node, alternative.rule))
      } else {
        top
      }

      Children { prefix: context, last }
    },
  )
}

// The contexts of an alternative's two children.
data Children<Context: Owned> { prefix: Context, last: Context }

// Keeps the trees in which `judge` gives contexts for the children of every alternative. A node's
// alternatives of one rule only differ in where they split its tokens, so unless that matters for
// the rule, `judge` is only asked about the first.
fn Forest.filter_alternatives<Context: Key + Copy + Owned, E>(
  self,
  top: Context,
  split_matters: fn(u32) -> Bool,
  judge: fn(Context, NodeId, Alternative) -> Children<Context>? fails E,
) -> Forest? fails E {
  claim if succeeds and result is some(kept) { kept.is_part_of(self) }

  var builder = Builder.new((@root(), top))
  while builder.next_key() is some((id, context)) {
    invariant builder.root().0 == @root(), builder.ways.size == 0

    // Each node so far has some of its original's alternatives, and none of them twice.
    invariant every row in builder.rows { is_copied_row(@layout, row, key => key.0) }

    spec before = builder
    node = @node(id)

    var settled: u32? = none, verdict: Children<Context>? = none
    for done, alternative in @alternatives(id) {
      invariant builder.is_at_same_node(before)
      invariant is_selection(originals(builder.ways, key => key.0), @layout.row(Int(id))[..done])

      proof is_new_alternative(@layout, Int(id), done)
      Alternative { rule, prefix, last } = alternative
      if rule != settled {
        verdict = judge(context, id, alternative)
        if not split_matters(rule) { settled = rule }
      }

      if verdict is some(inner) {
        builder.add(
          rule,
          prefix.map(child => (child, inner.prefix)),
          last.map(child => (child, inner.last)),
        )
      }
    }

    prove is_copied_row(@layout, Row { key: (id, context), node, ways: builder.ways }, key => key.0)
    builder.end_node(node)
  }

  spec rows = builder.rows
  copies = builder.finish()
  proof rows_make_a_copy(@layout, rows, copies, key => key.0)
  proof copy_has_no_more(@layout, copies, rows.map(row => row.key.0))
  Forest.new(@tables, try copies.without_dead_ends())
}

// Keeps the trees that respect these levels, which go from the loosest to the tightest. It works
// for infix, prefix and postfix operators, and never rejects a rule whose label isn't listed. It
// fails for a label that's unknown, listed twice, or only on rules that have no operands.
pub fn Forest.filter_by_precedence(self, levels: [Level]) -> Forest? fails BadLevels {
  claim if succeeds and result is some(kept) { kept.is_part_of(self) }

  forms = precedence.forms_of(@tables, levels)
  top = precedence.Context.new()
  @filter_alternatives(
    top,
    rule => forms[rule].has_optional_end(),
    (context, id, alternative) => {
      last = alternative.last else return Children { prefix: top, last: top }
      (node, symbol) = (@node(id), @node(last))
      child = Child {
        position: @last_place(node, alternative.rule).position,
        is_empty: symbol.start == symbol.end,
        is_at_start: symbol.start == node.start,
      }

      (prefix, inner) = try forms[alternative.rule].judge(child, context)
      Children { prefix, last: inner }
    },
  )
}

// Returns the place of the last symbol that a node covers. The rule can't be empty.
fn Forest.last_place(self, node: Node, rule: u32) -> Place {
  Phrase { head, label, .. } = phrase_of(@tables, rule, node.start, node.end)
  size = @tables.rules[rule].body.size
  covered = if node.kind is :prefix(length) { Int(length) } else { size }
  Place { rule, head, label, position: covered - 1, is_last: covered == size }
}

// Drops whatever is part of no whole tree, such as a cycle that has lost its way out.
fn Layout.without_dead_ends(self) -> Layout? {
  proved require @is_well_formed(), @nodes[0].kind is :nonterminal
  claim (result is not none) == @is_alive(0)
  claim if result is some(kept) {
    kept.is_forest()
      and kept.nodes[0] == @nodes[0]
      and every derivation: Derivation { kept.has(0, derivation) == @has(0, derivation) }
  }

  finishing = @finishing_alternatives()
  if finishing[NodeId(0)] is none { return none }

  kept = @select((_, alternative) => {
    @has_tree(alternative.prefix, finishing) and @has_tree(alternative.last, finishing)
  })

  proof pruning_loses_nothing(self, kept.layout, kept.origins)
  take kept.layout
}

fn Layout.has_tree(self, child: NodeId?, finishing: SideTable<NodeId, Size?>) -> Bool {
  claim if marks_what_is_alive(self, finishing.items) { result == is_live_child(self, child) }

  number = @premise(child) else return true
  finishing[NodeId(number)] is not none
}
