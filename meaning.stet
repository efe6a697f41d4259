// Says which derivations a forest has and what they cost, which is what its claims are about. None
// of it runs.

part of forest

// A node's alternatives.
internal spec fn Layout.row(self, id: Int) -> [Alternative] {
  opaque
  if 0 <= id < @nodes.size { @packed[@offsets[id]..@offsets[id + 1]] } else { [] }
}

// Whether one of the forest's trees is this derivation.
internal spec fn Forest.has(self, derivation: Derivation) -> Bool { @layout.has(0, derivation) }

// Whether the root's span is all of so many tokens. The other nodes' spans follow from it.
internal spec fn Layout.covers(self, token_count: Int) -> Bool {
  @nodes[0].start == 0 and @nodes[0].end == token_count
}

// Whether the other forest has each of this one's derivations, over the same tokens.
internal spec fn Forest.is_part_of(self, other: Forest) -> Bool {
  identical(@tables, other.tables)
    and @layout.nodes[0] == other.layout.nodes[0]
    and every derivation: Derivation {
      if @has(derivation) { other.has(derivation) }
    }
}

internal spec fn Layout.has(self, id: Int, derivation: Derivation) -> Bool {
  decreases (derivation.weight(), 1)

  any alternative in @row(id) { @gives(alternative, derivation) }
}

// Whether a tree that begins with this alternative is this derivation.
internal spec fn Layout.gives(self, alternative: Alternative, derivation: Derivation) -> Bool {
  decreases (derivation.weight(), 0)

  if alternative.rule != derivation.rule() { return false }
  last = alternative.last else return derivation is :begin(_)
  match derivation {
    :begin(_) => false
    :token(before) => {
      @is_token(Int(last))
        and if alternative.prefix is some(prefix) {
          @has(Int(prefix), before)
        } else {
          before is :begin(_)
        }
    }
    :phrase(before, inner) => {
      @has(Int(last), inner)
        and if alternative.prefix is some(prefix) {
          @has(Int(prefix), before)
        } else {
          before is :begin(_)
        }
    }
  }
}

internal spec fn Layout.is_token(self, id: Int) -> Bool { @nodes.get(id)?.kind == :token }

internal spec fn Layout.is_forest(self) -> Bool {
  @is_well_formed() and @is_connected() and @has_no_dead_ends() and @nodes[0].kind is :nonterminal
}

// Whether the nodes fit together, so that any tree is a derivation and its nodes have their spans.
internal spec fn Layout.is_well_formed(self) -> Bool {
  every id in 0..@nodes.size { @is_well_formed_at(id) }
}

internal spec fn Layout.is_well_formed_at(self, id: Int) -> Bool {
  opaque
  node = @nodes.get(id) else return false
  if node.kind is :token { return node.end == node.start + 1 and @row(id).is_empty() }
  (every alternative in @row(id) { @fits(node, alternative) }) and every later in 0..@row(id).size {
    every earlier in 0..later { @differ(@row(id)[earlier], @row(id)[later]) }
  }
}

// Whether an alternative's children cover its node's tokens, one after the other.
internal spec fn Layout.fits(self, node: Node, alternative: Alternative) -> Bool {
  last_id = alternative.last
    else return alternative.prefix is none and node.kind is :nonterminal and node.start == node.end

  last = @nodes.get(Int(last_id)) else return false
  if last.kind is :prefix(_) or last.end != node.end { return false }

  prefix_id = alternative.prefix else return last.start == node.start
  prefix = @nodes.get(Int(prefix_id)) else return false
  prefix.kind is :prefix(_)
    and prefix.start == node.start
    and prefix.end == last.start
    and every inner in @row(Int(prefix_id)) { inner.rule == alternative.rule }
}

// Whether two alternatives have different rules, or their last symbols begin at different tokens.
internal spec fn Layout.differ(self, a: Alternative, b: Alternative) -> Bool {
  a.rule != b.rule
    or (a.last is some(x)
      and b.last is some(y)
      and @nodes.get(Int(x))?.start != @nodes.get(Int(y))?.start)
}

// Whether the root leads to every node.
internal spec fn Layout.is_connected(self) -> Bool {
  every id in 1..@nodes.size { @has_parent(id) }
}

internal spec fn Layout.has_parent(self, id: Int) -> Bool {
  opaque
  any parent in 0..id {
    any alternative in @row(parent) { alternative.has_child(id) }
  }
}

internal spec fn Alternative.has_child(self, id: Int) -> Bool {
  (@prefix is some(prefix) and Int(prefix) == id) or (@last is some(last) and Int(last) == id)
}

// Whether every node but a token has a finite tree of its own.
internal spec fn Layout.has_no_dead_ends(self) -> Bool {
  every id in 0..@nodes.size { @is_token(id) or @is_alive(id) }
}

internal spec fn Layout.is_alive(self, id: Int) -> Bool {
  any derivation: Derivation { @has(id, derivation) }
}

spec fn Layout.has_two(self, id: Int) -> Bool {
  any a: Derivation {
    any b: Derivation { @has(id, a) and @has(id, b) and a != b }
  }
}

// Whether one of the root's trees has this node in it.
spec fn Layout.is_in_a_tree(self, target: Int) -> Bool {
  any derivation: Derivation { @has(0, derivation) and @goes_through(0, derivation, target) }
}

// Whether a node's tree for this derivation has the target in it.
spec fn Layout.goes_through(self, id: Int, derivation: Derivation, target: Int) -> Bool {
  decreases derivation.weight()

  id == target or any alternative in @row(id) {
    @gives(alternative, derivation)
      and (alternative.has_child(target)
        or (derivation is :token(before) | :phrase(before, _)
          and alternative.prefix is some(prefix)
          and @goes_through(Int(prefix), before, target))
        or (derivation is :phrase(_, inner)
          and alternative.last is some(last)
          and @goes_through(Int(last), inner, target)))
  }
}

// What a whole derivation costs if it begins at token `start`: the price of each phrase in it.
spec fn cost_of(derivation: Derivation, prices: Prices, start: Int) -> Int {
  decreases (derivation.weight(), 1)

  price_of(prices, derivation.rule(), start, start + derivation.length())
    + cost_inside(derivation, prices, start)
}

spec fn cost_inside(derivation: Derivation, prices: Prices, start: Int) -> Int {
  decreases (derivation.weight(), 0)

  match derivation {
    :begin(_) => 0
    :token(before) => cost_inside(before, prices, start)
    :phrase(before, inner) => {
      cost_inside(before, prices, start) + cost_of(inner, prices, start + before.length())
    }
  }
}

// The code panics where a price is missing, so the 0 here is never relied on.
spec fn price_of(prices: Prices, rule: u32, start: Int, end: Int) -> Int {
  if not (0 <= start < 1 << 32 and 0 <= end < 1 << 32) { return 0 }
  prices.get(tree.Use { rule, start: u32(start), end: u32(end) }) else 0
}
