// Why dropping a filter's dead ends loses no derivation, and leaves none behind. copies.stet shows
// that a filter never adds or repeats one.

part of forest

// Whether just those alternatives were chosen whose children have trees.
spec fn are_live_ones(source: Layout, chosen: [Alternative], all: [Alternative]) -> Bool {
  is_selection(chosen, all)
    and every alternative in all { chosen.has(alternative) == is_live(source, alternative) }
}

spec fn is_pruned(source: Layout, kept: Layout, origins: [NodeId]) -> Bool {
  is_copy(source, kept, origins) and every id, origin in origins {
    are_live_ones(source, original_row(kept, origins, id), source.row(Int(origin)))
  }
}

proof fn pruning_loses_nothing(source: Layout, kept: Layout, origins: [NodeId]) {
  require is_pruned(source, kept, origins), kept.is_connected()
  require Int(origins[0]) == 0, source.is_alive(0)
  claim kept.is_well_formed(), kept.has_no_dead_ends()
  claim every derivation: Derivation { kept.has(0, derivation) == source.has(0, derivation) }

  copy_has_no_more(source, kept, origins)
  prove every id in 0..origins.size {
    every derivation: Derivation {
      if source.has(Int(origins[id]), derivation) { kept.has(id, derivation) }
    }
  } by {
    pruned_has_it_too(source, kept, origins, id, derivation)
  }

  prove every id in 1..origins.size { is_live_child(source, origins[id]) } by {
    prove every parent in 0..id {
      every at in 0..kept.row(parent).size {
        if kept.row(parent)[at].has_child(id) { is_live_child(source, origins[id]) }
      }
    } by {
      prove is_live(source, original_row(kept, origins, parent)[at])
    }
  }
}

proof fn pruned_has_it_too(
  source: Layout,
  kept: Layout,
  origins: [NodeId],
  id: Int,
  derivation: Derivation,
) {
  require is_pruned(source, kept, origins),
    0 <= id < origins.size,
    source.has(Int(origins[id]), derivation)
  decreases derivation.weight()
  claim kept.has(id, derivation)

  row = kept.row(id)
  prove every at in 0..row.size {
    if source.gives(original(origins, row[at]), derivation) { kept.gives(row[at], derivation) }
  } by {
    alternative_is_copied(source, kept, origins, id, at)
    if derivation is :token(before) | :phrase(before, _)
        and row[at].prefix is some(prefix)
        and row[at].last is not none {
      pruned_has_it_too(source, kept, origins, Int(prefix), before)
    }

    if derivation is :phrase(_, inner) and row[at].last is some(last) {
      pruned_has_it_too(source, kept, origins, Int(last), inner)
    }
  }

  prove every alternative in source.row(Int(origins[id])) {
    if source.gives(alternative, derivation) { kept.has(id, derivation) }
  } by {
    alternative_fits(source, Int(origins[id]), alternative)
    prove original_row(kept, origins, id).has(alternative)
  }
}
