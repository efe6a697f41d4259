// Finds the groupings that a grammar has already settled with layers, such as
// `Sum -> Sum + Term | Term`, so that levels don't overrule them.

part of precedence

// Rules that only rename, or do when the rest is empty, link nonterminals into a family. After
// `Sum -> Term`, a Term can stand for a Sum, but not the other way round.
//
// Sharing a name for identifiers says nothing about two heads. So a symbol with no operator at its
// ends links nothing, just as a terminal wouldn't. `close_family` isn't linked by a dotted name
// either, or by any symbol whose operators all face one way, and so have nothing to settle.
type Layers { renames: Graph, family: List<u32>, close_family: List<u32> }

// The flags say which nonterminals can have an operator with a left operand at one of their ends,
// and which can have one with a right operand.
fn Layers.new(take renames: Graph, has_left: [Bool], has_right: [Bool]) -> Layers {
  Layers {
    family: linked_by(renames, symbol => has_left[symbol] or has_right[symbol]),
    close_family: linked_by(renames, symbol => has_left[symbol] and has_right[symbol]),
    renames,
  }
}

fn linked_by(renames: Graph, is_link: fn(Size) -> Bool) -> List<u32> {
  renames.filter_edges((_, edge) => is_link(edge.target)).connected_components().labels
}

fn Layers.is_in_family(self, symbol: Symbol, head: u32) -> Bool {
  symbol is :nonterminal(number) and @family[number] == @family[head]
}

// Says whether the symbol can be a phrase of this head, and nothing more.
fn Layers.can_be(self, symbol: Symbol, head: u32) -> Bool {
  :nonterminal(number) = symbol else return false
  if number == head { return true }

  // allow(slow-guard): the list that's checked has one item
  @is_in_family(symbol, head) and @renames.reached([number])[head]
}

// A layer has a rule such as `Sum -> Sum + Term`, with itself at one end and one of its family at
// the other. Any other nonterminal is just a name for what it's renamed to.
fn Layers.makes_a_layer(self, rule: Rule, core: Core) -> Bool {
  for last, right in rule.body {
    if not (core.can_be_at(:last, last) and @is_in_family(right, rule.head)) { continue }
    for first, left in rule.body[..last] {
      if not (core.can_be_at(:first, first) and @is_in_family(left, rule.head)) { continue }
      if @can_be(left, rule.head) or @can_be(right, rule.head) { return true }
    }
  }

  false
}

// A rival could be at the operand's end that faces its operator, and isn't of a looser layer. A
// head from another family may be one part of an operator that has several rules, so it counts.
fn Layers.operand(self, symbol: u32, facing: Reach, rank: Rank?) -> Operand {
  // An operator with no rank never asks who its rivals are.
  if rank is none { return Operand { rivals: Frozen.of(Set<u32>()) } }

  // allow(slow-guard): the list that's checked has one item
  (at_end, can_stand_for) = (facing.steps.reachable([symbol]), @renames.reached([symbol]))
  rivals =
    at_end.filter(head => can_stand_for[head] or @close_family[head] != @close_family[symbol])
  Operand { rivals: Frozen.of(Set.of(rivals)) }
}
