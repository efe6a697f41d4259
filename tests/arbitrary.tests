import earley { Forest }
import random
import ./model { Derivation }

// An arbitrary filter with three contexts, which rejects about one phrase in ten.
pub data Arbitrary { seed: Int }

pub fn Arbitrary.pick(self, choices: Int, facts: [Int]) -> Int {
  var mixed = i128(@seed)
  for fact in facts { mixed = mixed * 16 + fact }
  var rng = random.new(mixed)
  rng.below(choices)
}

pub fn Arbitrary.apply(self, found: Forest?) -> Forest? {
  (try found).filter_in_context(
    0,
    (context, place) => @pick(3, [context, place.rule, place.position, Int(place.is_last)]),
    (context, phrase) => @pick(10, [context, phrase.rule, phrase.start, phrase.end]) > 0,
  )
}

// The same filter, on one tree.
pub fn Arbitrary.allows(self, context: Int, tree: Derivation) -> Bool {
  for position, child in tree.children {
    is_last = position == tree.children.size - 1
    inner = @pick(3, [context, tree.rule, position, Int(is_last)])
    if child is some(subtree) and not @allows(inner, subtree) { return false }
  }

  @pick(10, [context, tree.rule, tree.start, tree.end]) > 0
}
