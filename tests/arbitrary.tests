// An arbitrary filter, to apply to a forest and to the models' trees alike.

import earley { Forest }
import ./model { Derivation }

// It has three contexts, and rejects about one phrase in `odds`. If that's 0, it has one context
// and rejects nothing.
pub data Arbitrary { seed: Int, odds: Int = 10 }

// Returns a number below `choices`, which is always the same for the same facts.
pub fn Arbitrary.pick(self, choices: Int, facts: [Int]) -> Int {
  var mixed = u64(@seed)
  for fact in facts {
    mixed = ((mixed +% u64(fact)) *% 0x9e37_79b9_7f4a_7c15) >> 20
  }

  Int(mixed) % choices
}

pub fn Arbitrary.context_count(self) -> Int {
  if @odds == 0 { 1 } else { 3 }
}

pub fn Arbitrary.inner(self, context: Int, rule: Int, position: Int, is_last: Bool) -> Int {
  @pick(@context_count(), [context, rule, position, Int(is_last)])
}

pub fn Arbitrary.keeps(self, context: Int, rule: Int, start: Int, end: Int) -> Bool {
  @odds == 0 or @pick(@odds, [context, rule, start, end]) > 0
}

pub fn Arbitrary.apply(self, found: Forest?) -> Forest? {
  (try found).filter_in_context(
    0,
    (context, place) => @inner(context, place.rule, place.position, place.is_last),
    (context, phrase) => @keeps(context, phrase.rule, phrase.start, phrase.end),
  )
}

// The same filter, on one tree.
pub fn Arbitrary.allows(self, context: Int, tree: Derivation) -> Bool {
  for position, child in tree.children {
    inner = @inner(context, tree.rule, position, is_last: position == tree.children.size - 1)
    if child is some(subtree) and not @allows(inner, subtree) { return false }
  }

  @keeps(context, tree.rule, tree.start, tree.end)
}
