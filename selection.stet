// Keeps some of each node's alternatives. That's how a filter drops its dead ends, and how the
// cheapest trees are kept.

part of forest

// Each node of `layout` is a copy of the one that `origins` gives for it.
type Selection { layout: Layout, origins: ProofOnly<List<NodeId>> }

// Returns what the root leads to by the alternatives that pass, in the order that they had. A node
// may be left with none.
fn Layout.select(self, passes: fn(NodeId, Alternative) -> Bool) -> Selection {
  proved require @is_well_formed()
  claim is_copy(self, result.layout, result.origins), result.layout.is_connected()
  claim Int(result.origins[0]) == 0
  claim every id, origin in result.origins {
    are_passing_ones(
      original_row(result.layout, result.origins, id),
      @row(Int(origin)),
      origin,
      passes,
    )
  }

  var builder = Builder.new(NodeId(0))
  while builder.next_key() is some(id) {
    invariant builder.root() == NodeId(0), builder.ways.size == 0
    invariant every row in builder.rows {
      is_copied_row(self, row, same_node) and is_selected_row(self, row, passes)
    }

    @add_passing_alternatives(id, passes, edit builder)
    node = @nodes[id]
    builder.end_node(node)
  }

  spec rows = builder.rows
  layout = builder.finish()
  proof rows_make_a_copy(self, rows, layout, same_node)
  Selection { layout, origins: proof_only(rows.map(row => row.key)) }
}

fn Layout.add_passing_alternatives(
  self,
  id: NodeId,
  passes: fn(NodeId, Alternative) -> Bool,
  edit builder: Builder<NodeId>,
) {
  proved require @is_well_formed(), builder.ways.size == 0
  claim builder.is_at_same_node(old builder)
  claim are_passing_ones(originals(builder.ways, same_node), @row(Int(id)), id, passes)

  for done, alternative in @alternatives(id) {
    spec chosen = originals(builder.ways, same_node)

    // Of the alternatives so far, just those that pass have been added.
    invariant are_passing_ones(chosen, @row(Int(id))[..done], id, passes)

    proof chooses_one_more(self, id, done, chosen, passes)
    if ask(passes, id, alternative) {
      builder.add(alternative.rule, alternative.prefix, alternative.last)
    }
  }
}

// A claim can say that a call of a named function returned, which it can't of a closure's.
fn ask(passes: fn(NodeId, Alternative) -> Bool, id: NodeId, alternative: Alternative) -> Bool {
  passes(id, alternative)
}
