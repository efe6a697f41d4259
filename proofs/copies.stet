// Why a copy of a forest never adds or repeats a derivation.
//
// In a copy, each node stands for one of the source's, and has some of that one's alternatives,
// none of them twice. A filter makes one as it tells contexts apart. `Layout.select` makes one
// too, both to drop a filter's dead ends and to keep the cheapest trees.

part of forest

spec fn is_selection(chosen: [Alternative], all: [Alternative]) -> Bool {
  has_no_repeats(chosen) and every alternative in chosen { all.has(alternative) }
}

// The source's alternatives that these ways stand for. `origin` gives the node that a key copies.
spec fn originals<K: Key + Copy + Owned>(ways: [Way<K>], origin: fn(K) -> NodeId) -> [Alternative] {
  ways.map(way => Alternative {
    rule: way.rule,
    prefix: if way.prefix is some(key) { origin(key) } else { none },
    last: if way.last is some(key) { origin(key) } else { none },
  })
}

spec fn is_copied_row<K: Key + Copy + Owned>(
  source: Layout,
  row: Row<K>,
  origin: fn(K) -> NodeId,
) -> Bool {
  source.nodes.get(Int(origin(row.key))) == row.node
    and is_selection(originals(row.ways, origin), source.row(Int(origin(row.key))))
}

proof fn is_new_alternative(source: Layout, id: Int, at: Int) {
  require source.is_well_formed(), 0 <= id < source.nodes.size, 0 <= at < source.row(id).size
  claim not source.row(id)[..at].has(source.row(id)[at])
}

spec fn original(origins: [NodeId], alternative: Alternative) -> Alternative {
  Alternative {
    rule: alternative.rule,
    prefix: if alternative.prefix is some(id) { origins.get(Int(id)) } else { none },
    last: if alternative.last is some(id) { origins.get(Int(id)) } else { none },
  }
}

spec fn original_row(copies: Layout, origins: [NodeId], id: Int) -> [Alternative] {
  copies.row(id).map(alternative => original(origins, alternative))
}

// Whether each node is a copy of the one that `origins` gives for it.
spec fn is_copy(source: Layout, copies: Layout, origins: [NodeId]) -> Bool {
  source.is_well_formed()
    and origins.size == copies.nodes.size
    and (every id, origin in origins { source.nodes.get(Int(origin)) == copies.nodes[id] })
    and every id in 0..origins.size { is_copy_at(source, copies, origins, id) }
}

spec fn is_copy_at(source: Layout, copies: Layout, origins: [NodeId], id: Int) -> Bool {
  opaque
  origin = origins.get(id) else return false
  is_selection(original_row(copies, origins, id), source.row(Int(origin)))
    and every alternative in copies.row(id) { has_children_below(alternative, origins.size) }
}

spec fn has_children_below(alternative: Alternative, limit: Int) -> Bool {
  (if alternative.prefix is some(id) { Int(id) < limit })
    and (if alternative.last is some(id) { Int(id) < limit })
}

proof fn rows_make_a_copy<K: Key + Copy + Owned>(
  source: Layout,
  rows: [Row<K>],
  copies: Layout,
  origin: fn(K) -> NodeId,
) {
  require source.is_well_formed(), copies.is_drawn_from(rows)
  require every row in rows { is_copied_row(source, row, origin) }

  spec origins = rows.map(row => origin(row.key))
  claim is_copy(source, copies, origins)
  claim every id in 0..rows.size {
    original_row(copies, origins, id) == originals(rows[id].ways, origin)
  }

  prove every id in 0..rows.size {
    original_row(copies, origins, id) == originals(rows[id].ways, origin)
      and is_copy_at(source, copies, origins, id)
  }
}

proof fn alternative_is_copied(
  source: Layout,
  copies: Layout,
  origins: [NodeId],
  id: Int,
  at: Int,
) {
  require is_copy(source, copies, origins), 0 <= id < origins.size, 0 <= at < copies.row(id).size

  spec alternative = copies.row(id)[at]
  claim has_children_below(alternative, origins.size),
    source.row(Int(origins[id])).has(original(origins, alternative))
  claim every earlier in 0..at {
    original(origins, copies.row(id)[earlier]) != original(origins, alternative)
  }
}

proof fn copy_has_no_more(source: Layout, copies: Layout, origins: [NodeId]) {
  require is_copy(source, copies, origins)
  claim copies.is_well_formed()
  claim every derivation: Derivation {
    if copies.has(0, derivation) { source.has(Int(origins[0]), derivation) }
  }

  prove every id in 0..origins.size { copies.is_well_formed_at(id) } by {
    copy_is_well_formed(source, copies, origins, id)
  }

  prove every derivation: Derivation {
    if copies.has(0, derivation) { source.has(Int(origins[0]), derivation) }
  } by {
    source_has_it_too(source, copies, origins, 0, derivation)
  }
}

proof fn copy_is_well_formed(source: Layout, copies: Layout, origins: [NodeId], id: Int) {
  require is_copy(source, copies, origins), 0 <= id < origins.size
  claim copies.is_well_formed_at(id)

  row = copies.row(id)
  origin = Int(origins[id])
  prove every at in 0..row.size {
    not copies.is_token(id) and copies.fits(copies.nodes[id], row[at])
  } by {
    alternative_is_copied(source, copies, origins, id, at)
    alternative_fits(source, origin, original(origins, row[at]))
    if row[at].prefix is some(prefix) {
      prove every inner in 0..copies.row(Int(prefix)).size {
        copies.row(Int(prefix))[inner].rule == row[at].rule
      } by {
        alternative_is_copied(source, copies, origins, Int(prefix), inner)
      }
    }
  }

  prove every later in 0..row.size {
    every earlier in 0..later { copies.differ(row[earlier], row[later]) }
  } by {
    alternative_is_copied(source, copies, origins, id, later)
    alternatives_differ(
      source,
      origin,
      original(origins, row[earlier]),
      original(origins, row[later]),
    )
  }
}

proof fn alternatives_differ(layout: Layout, id: Int, a: Alternative, b: Alternative) {
  require layout.is_well_formed(),
    0 <= id < layout.nodes.size,
    layout.row(id).has(a),
    layout.row(id).has(b),
    a != b
  claim layout.differ(a, b)
}

proof fn source_has_it_too(
  source: Layout,
  copies: Layout,
  origins: [NodeId],
  id: Int,
  derivation: Derivation,
) {
  require is_copy(source, copies, origins), 0 <= id < origins.size, copies.has(id, derivation)
  decreases derivation.weight()
  claim source.has(Int(origins[id]), derivation)

  row = copies.row(id)
  prove every at in 0..row.size {
    if copies.gives(row[at], derivation) { source.has(Int(origins[id]), derivation) }
  } by {
    alternative_is_copied(source, copies, origins, id, at)
    if derivation is :token(before) | :phrase(before, _)
        and row[at].prefix is some(prefix)
        and row[at].last is not none {
      source_has_it_too(source, copies, origins, Int(prefix), before)
    }

    if derivation is :phrase(_, inner) and row[at].last is some(last) {
      source_has_it_too(source, copies, origins, Int(last), inner)
    }
  }
}

// `Layout.select` copies a node just once, for filters and costs alike, so its key is its old id.
spec fn same_node(key: NodeId) -> NodeId { key }

// Whether just those of a node's alternatives were chosen that pass.
spec fn are_passing_ones(
  chosen: [Alternative],
  all: [Alternative],
  id: NodeId,
  passes: fn(NodeId, Alternative) -> Bool,
) -> Bool {
  is_selection(chosen, all) and every alternative in all {
    ask(passes, id, alternative) returns _
      and chosen.has(alternative) == ask(passes, id, alternative)
  }
}

proof fn chooses_one_more(
  source: Layout,
  id: NodeId,
  done: Int,
  chosen: [Alternative],
  passes: fn(NodeId, Alternative) -> Bool,
) {
  spec row = source.row(Int(id))

  require source.is_well_formed(), Int(id) < source.nodes.size, 0 <= done < row.size
  require are_passing_ones(chosen, row[..done], id, passes)

  claim if ask(passes, id, row[done]) returns verdict {
    are_passing_ones(
      if verdict { chosen + [row[done]] } else { chosen },
      row[..done + 1],
      id,
      passes,
    )
  }
}

spec fn is_selected_row(
  source: Layout,
  row: Row<NodeId>,
  passes: fn(NodeId, Alternative) -> Bool,
) -> Bool {
  are_passing_ones(originals(row.ways, same_node), source.row(Int(row.key)), row.key, passes)
}
