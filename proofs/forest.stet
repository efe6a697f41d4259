// What follows from the way that a forest is laid out.

part of forest

proof fn is_drawn<K: Key + Copy + Owned>(layout: Layout, keys: [K], rows: [Row<K>]) {
  require rows.size == layout.nodes.size, keys.size == rows.size
  require every at, row in rows {
    row.key == keys[at]
      and row.node == layout.nodes[at]
      and layout.offsets[at + 1] == layout.offsets[at] + row.ways.size
  }

  require every at, row in rows { are_ways(keys, layout.packed, layout.offsets[at], row.ways) }
  claim layout.is_drawn_from(rows)

  prove keys_of(rows) == keys
  prove every id in 0..rows.size {
    layout.row(id) == layout.packed[layout.offsets[id]..layout.offsets[id + 1]]
  } by {
    unfold layout.row(id)
  }
}

proof fn mentioned_are_connected(layout: Layout) {
  require every id in 1..layout.nodes.size { is_mentioned(layout.packed, layout.offsets[id], id) }
  claim layout.is_connected()

  prove every id in 1..layout.nodes.size { layout.has_parent(id) } by {
    prove every at in 0..layout.offsets[id] {
      if layout.packed[at].has_child(id) { layout.has_parent(id) }
    } by {
      parent = owner(layout, at, id)
      prove layout.row(parent)[at - layout.offsets[parent]] == layout.packed[at]
      unfold layout.has_parent(id)
    }
  }
}

// The node whose alternative is at this position in `packed`. It's known to be below `limit`.
spec fn owner(layout: Layout, at: Int, limit: Int) -> Int {
  require 0 <= limit <= layout.nodes.size, 0 <= at < layout.offsets[limit]
  claim 0 <= result < limit, layout.offsets[result] <= at < layout.offsets[result + 1]

  if layout.offsets[limit - 1] <= at { limit - 1 } else { owner(layout, at, limit - 1) }
}

// No two alternatives of a node give the same derivation. So whatever derivation a forest has,
// there's only one choice at each step down from the root, and it's just one of the trees.
pub proof fn no_derivation_is_repeated(
  layout: Layout,
  id: Int,
  a: Int,
  b: Int,
  derivation: Derivation,
) {
  require layout.is_well_formed(), 0 <= id < layout.nodes.size, 0 <= a < b < layout.row(id).size
  claim not (layout.gives(layout.row(id)[a], derivation)
    and layout.gives(layout.row(id)[b], derivation))

  alternative_fits(layout, id, layout.row(id)[a])
  alternative_fits(layout, id, layout.row(id)[b])
  prove layout.differ(layout.row(id)[a], layout.row(id)[b]) by {
    unfold layout.is_well_formed_at(id)
  }

  if derivation is :phrase(_, inner) {
    if layout.row(id)[a].last is some(last) { covers_its_span(layout, Int(last), inner) }
    if layout.row(id)[b].last is some(last) { covers_its_span(layout, Int(last), inner) }
  }
}

// A node's derivations are as long as its span.
proof fn covers_its_span(layout: Layout, id: Int, derivation: Derivation) {
  require layout.is_well_formed()
  decreases derivation.weight()

  spec goal = layout.nodes.get(id) is some(node) and node.start + derivation.length() == node.end
  claim if layout.has(id, derivation) { goal }

  prove every alternative in layout.row(id) {
    if layout.gives(alternative, derivation) { goal }
  } by {
    alternative_fits(layout, id, alternative)
    if derivation is :token(before) | :phrase(before, _) and alternative.prefix is some(prefix) {
      covers_its_span(layout, Int(prefix), before)
    }

    if derivation is :phrase(_, inner) and alternative.last is some(last) {
      covers_its_span(layout, Int(last), inner)
    }
  }
}

internal proof fn alternative_fits(layout: Layout, id: Int, alternative: Alternative) {
  require layout.is_well_formed(), layout.row(id).has(alternative)
  claim 0 <= id < layout.nodes.size,
    not layout.is_token(id),
    layout.fits(layout.nodes[id], alternative)
  claim if alternative.last is some(last) and layout.is_token(Int(last)) {
    layout.nodes[last].end == layout.nodes[last].start + 1 and layout.row(Int(last)).is_empty()
  }

  prove 0 <= id < layout.nodes.size by { unfold layout.row(id) }
  prove layout.is_well_formed_at(id)

  unfold layout.is_well_formed_at(id)
  if alternative.last is some(last) {
    prove layout.is_well_formed_at(Int(last))
    unfold layout.is_well_formed_at(Int(last))
  }
}
