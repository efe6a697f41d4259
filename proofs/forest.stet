// What follows from the way that a forest is laid out.

part of forest

proof fn is_drawn<K: Key + Copy + Owned>(layout: Layout, keys: [K], rows: [Row<K>]) {
  require rows.size == layout.nodes.size, keys.size == rows.size
  require every at, row in rows {
    row.key == keys[at]
      and row.node == layout.nodes[at]
      and layout.offsets[at + 1] == layout.offsets[at] + row.ways.size
  }

  require every at, row in rows { are_ways(keys, layout.packed, layout.offsets[at], row.ways) }
  claim layout.is_drawn_from(rows)
}

proof fn mentioned_are_connected(layout: Layout) {
  require every id in 1..layout.nodes.size { is_mentioned(layout.packed, layout.offsets[id], id) }
  claim layout.is_connected()

  prove every id in 1..layout.nodes.size { layout.has_parent(id) } by {
    prove every at in 0..layout.offsets[id] {
      if layout.packed[at].has_child(id) { layout.has_parent(id) }
    } by {
      parent = owner(layout, at, id)
      prove layout.row(parent)[at - layout.offsets[parent]] == layout.packed[at]
      unfold layout.has_parent(id)
    }
  }
}

// The node whose alternative is at this position in `packed`. It's known to be below `limit`.
spec fn owner(layout: Layout, at: Int, limit: Int) -> Int {
  require 0 <= limit <= layout.nodes.size, 0 <= at < layout.offsets[limit]
  claim 0 <= result < limit, layout.offsets[result] <= at < layout.offsets[result + 1]

  if layout.offsets[limit - 1] <= at { limit - 1 } else { owner(layout, at, limit - 1) }
}

// No two alternatives of a node give the same derivation. So whatever derivation a forest has,
// there's only one choice at each step down from the root, and it's just one of the trees.
pub proof fn no_derivation_is_repeated(
  layout: Layout,
  id: Int,
  a: Int,
  b: Int,
  derivation: Derivation,
) {
  require layout.is_well_formed(), 0 <= id < layout.nodes.size, 0 <= a < b < layout.row(id).size
  claim not (layout.gives(layout.row(id)[a], derivation)
    and layout.gives(layout.row(id)[b], derivation))

  if derivation is :phrase(_, inner) {
    if layout.row(id)[a].last is some(last) { covers_its_span(layout, Int(last), inner) }
    if layout.row(id)[b].last is some(last) { covers_its_span(layout, Int(last), inner) }
  }
}

// A node's derivations are as long as its span.
proof fn covers_its_span(layout: Layout, id: Int, derivation: Derivation) {
  require layout.is_well_formed()
  decreases derivation.weight()

  spec goal = layout.nodes.get(id) is some(node) and node.start + derivation.length() == node.end
  claim if layout.has(id, derivation) { goal }

  prove every alternative in layout.row(id) {
    if layout.gives(alternative, derivation) { goal }
  } by {
    if derivation is :token(before) | :phrase(before, _) and alternative.prefix is some(prefix) {
      covers_its_span(layout, Int(prefix), before)
    }

    if derivation is :phrase(_, inner) and alternative.last is some(last) {
      covers_its_span(layout, Int(last), inner)
    }
  }
}

internal proof fn alternative_fits(layout: Layout, id: Int, alternative: Alternative) {
  require layout.is_well_formed(), layout.row(id).has(alternative)
  claim 0 <= id < layout.nodes.size,
    not layout.is_token(id),
    layout.fits(layout.nodes[id], alternative)
  claim if alternative.last is some(last) and layout.is_token(Int(last)) {
    layout.nodes[last].end == layout.nodes[last].start + 1 and layout.row(Int(last)).is_empty()
  }
}

// Whether a child needs no tree of its own, or has one.
spec fn is_live_child(layout: Layout, child: NodeId?) -> Bool {
  id = child else return true
  layout.is_token(Int(id)) or layout.is_alive(Int(id))
}

spec fn is_live(layout: Layout, alternative: Alternative) -> Bool {
  is_live_child(layout, alternative.prefix) and is_live_child(layout, alternative.last)
}

// The derivation that an alternative gives, if its children give these. Either is ignored if the
// alternative has no use for it.
spec fn joined(
  layout: Layout,
  alternative: Alternative,
  before: Derivation,
  inner: Derivation,
) -> Derivation {
  last = alternative.last else return :begin(alternative.rule)
  begun: Derivation = if alternative.prefix is none { :begin(alternative.rule) } else { before }
  if layout.is_token(Int(last)) { :token(begun) } else { :phrase(begun, inner) }
}

spec fn child_has(layout: Layout, child: NodeId?, derivation: Derivation) -> Bool {
  id = child else return true
  layout.is_token(Int(id)) or layout.has(Int(id), derivation)
}

proof fn gives_joined(
  layout: Layout,
  id: Int,
  alternative: Alternative,
  before: Derivation,
  inner: Derivation,
) {
  require layout.is_well_formed(), layout.row(id).has(alternative)
  require child_has(layout, alternative.prefix, before), child_has(layout, alternative.last, inner)

  spec whole = joined(layout, alternative, before, inner)
  claim layout.gives(alternative, whole), layout.has(id, whole)
}

// An alternative whose children have trees has one too.
proof fn live_alternative_gives(layout: Layout, id: Int, alternative: Alternative) {
  require layout.is_well_formed(), layout.row(id).has(alternative), is_live(layout, alternative)

  spec goal = any whole: Derivation { layout.gives(alternative, whole) and layout.has(id, whole) }
  claim goal

  prove every before: Derivation {
    every inner: Derivation {
      if child_has(layout, alternative.prefix, before)
          and child_has(layout, alternative.last, inner) {
        goal
      }
    }
  } by {
    gives_joined(layout, id, alternative, before, inner)
  }
}

spec fn premise_for(layout: Layout, child: NodeId?) -> u32? {
  id = Int(try child)
  if id >= layout.nodes.size or layout.is_token(id) { none } else { u32(id) }
}

spec fn clause_for(layout: Layout, id: Int, alternative: Alternative) -> horn.Clause {
  require 0 <= id < layout.nodes.size

  horn.Clause {
    conclusion: u32(id),
    first: premise_for(layout, alternative.prefix),
    second: premise_for(layout, alternative.last),
  }
}

// Whether there's a clause for each alternative of the first `done` nodes, and no other.
spec fn are_clauses_of(layout: Layout, done: Int, clauses: [horn.Clause]) -> Bool {
  every clause: horn.Clause {
    clauses.has(clause)
      == (clause.conclusion < min(done, layout.nodes.size)
        and any alternative in layout.row(clause.conclusion) {
          clause == clause_for(layout, clause.conclusion, alternative)
        })
  }
}

spec fn marks_what_is_alive(layout: Layout, marks: [Size?]) -> Bool {
  marks.size == layout.nodes.size
    and every id, mark in marks { (mark is not none) == layout.is_alive(id) }
}

proof fn finds_what_is_alive(layout: Layout, clauses: [horn.Clause], reasons: [horn.Reason?]) {
  require layout.is_well_formed(), are_clauses_of(layout, layout.nodes.size, clauses)
  require horn.is_closed(clauses, reasons),
    horn.is_justified(clauses, reasons),
    reasons.size == layout.nodes.size
  claim every id in 0..reasons.size { (reasons[id] is not none) == layout.is_alive(id) }

  prove every id in 0..reasons.size {
    if reasons[id] is not none { layout.is_alive(id) }
  } by {
    found_is_alive(layout, clauses, reasons, id)
  }

  prove every id in 0..reasons.size {
    every derivation: Derivation {
      if layout.has(id, derivation) { reasons[id] is not none }
    }
  } by {
    alive_is_found(layout, clauses, reasons, id, derivation)
  }
}

proof fn found_is_alive(layout: Layout, clauses: [horn.Clause], reasons: [horn.Reason?], id: Int) {
  require layout.is_well_formed(), are_clauses_of(layout, layout.nodes.size, clauses)
  require horn.is_justified(clauses, reasons), 0 <= id < reasons.size, reasons[id] is not none
  decreases reasons[id]?.step else 0
  claim layout.is_alive(id)

  if reasons[id] is some(reason) {
    clause = clauses[reason.clause]
    if clause.first is some(premise) { found_is_alive(layout, clauses, reasons, premise) }
    if clause.second is some(premise) { found_is_alive(layout, clauses, reasons, premise) }
    prove every alternative in layout.row(id) {
      if clause == clause_for(layout, id, alternative) { layout.is_alive(id) }
    } by {
      live_alternative_gives(layout, id, alternative)
    }
  }
}

proof fn alive_is_found(
  layout: Layout,
  clauses: [horn.Clause],
  reasons: [horn.Reason?],
  id: Int,
  derivation: Derivation,
) {
  require are_clauses_of(layout, layout.nodes.size, clauses), horn.is_closed(clauses, reasons)
  require layout.is_well_formed(), reasons.size == layout.nodes.size, layout.has(id, derivation)
  decreases derivation.weight()

  spec goal = 0 <= id < reasons.size and reasons[id] is not none
  claim goal

  prove every alternative in layout.row(id) {
    if layout.gives(alternative, derivation) { goal }
  } by {
    prove clauses.has(clause_for(layout, id, alternative))
    if derivation is :token(before) | :phrase(before, _) and alternative.prefix is some(prefix) {
      alive_is_found(layout, clauses, reasons, Int(prefix), before)
    }

    if derivation is :phrase(_, inner) and alternative.last is some(last) {
      alive_is_found(layout, clauses, reasons, Int(last), inner)
    }
  }
}
