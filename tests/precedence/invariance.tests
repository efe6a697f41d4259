// Compares precedence with itself on random grammars, before and after a change that should make
// no difference.

import earley { Forest, Tree }
import random
import ../compare { derivation_of, described, parse, walk }
import ../notation { forest_of }
import ./grammars {
  Sample, list_or_clause, mixed_sample, named_sample, plain_sample, sample_with_missing,
}
import ./groupings { distinct_groupings, groupings }

fn Sample.groupings_of(self, input: Str) -> List<Text> { groupings(@grammar, input, @levels) }

test "naming operands never changes the groupings that are kept" (seed: u32) {
  var rng = random.new(seed)
  for _ in 0..3 {
    sample = plain_sample(edit rng).layered(edit rng)
    named = sample.with_names(edit rng)
    for input in sample.sentences(edit rng) {
      expect named.groupings_of(input) == sample.groupings_of(input)
    }
  }
}

test "a name for identifiers never changes the groupings, even if it has brackets" (seed: u32) {
  var rng = random.new(seed)
  for more in ["", "; N -> <E>", "; N -> <T>; N -> m"] {
    sample = mixed_sample(edit rng)
    named = sample.with_named_atoms(edit rng, more)
    for input in sample.sentences(edit rng) {
      expect named.groupings_of(input) == sample.groupings_of(input)
    }
  }
}

// A dotted name has the shape of a layer, so these grammars have no other rules of one symbol.
test "sharing a dotted name never changes the groupings" (seed: u32) {
  var rng = random.new(seed)
  for more in ["; N -> N.n", "; N -> n.N"] {
    sample = plain_sample(edit rng)
    named = sample.with_named_atoms(edit rng, more)
    for input in sample.sentences(edit rng) {
      expect named.groupings_of(input) == sample.groupings_of(input)
    }
  }
}

test "rules that the start symbol never reaches never change the groupings" (seed: u32) {
  var rng = random.new(seed)
  for _ in 0..3 {
    sample = mixed_sample(edit rng)
    padded = sample.with_unreached_rules(edit rng)
    for input in sample.sentences(edit rng) {
      expect padded.groupings_of(input) == sample.groupings_of(input)
    }
  }
}

test "rules that can never be used change nothing that levels keep" (seed: u32) {
  var rng = random.new(seed)
  sample = plain_sample(edit rng)
  padded = sample.with_unfinished_rules(edit rng)
  for input in ["???", "????", "?????"] {
    if parse(sample.grammar, input) is none { continue }
    expect padded.groupings_of(input) == sample.groupings_of(input)
  }
}

test "optional symbols keep the groupings that the rules would if written out" (seed: u32) {
  var rng = random.new(seed)
  (short, long) = mixed_sample(edit rng).with_optional_symbols(edit rng)
  for input in long.sentences(edit rng) {
    // Two optional symbols that are alike can give one grouping in two ways.
    expect Set.of(short.groupings_of(input)) == Set.of(long.groupings_of(input))
  }
}

test "an optional list or clause keeps the groupings that writing its rule twice does" (seed: u32) {
  var rng = random.new(seed)
  sample = if rng.chance(0.3) { sample_with_missing(edit rng) } else { named_sample(edit rng) }
  var (short, long) = sample.with_optional_symbols(edit rng, before: "AO", after: "AOO")
  rules = list_or_clause(edit rng)
  short.grammar.add(rules)
  long.grammar.add(rules)
  for input in long.sentences(edit rng) {
    if input.size > 5 { continue }
    expect distinct_groupings(short.grammar, input, sample.levels)
      == distinct_groupings(long.grammar, input, sample.levels)
  }
}

// Keeps the trees that are made of this tree's phrases, which is mostly just that one.
fn narrowed_to(found: Forest?, tree: Tree) -> Forest? {
  phrases = tree.phrases()
  (try found).filter(phrase => phrases.has(phrase))
}

fn has_tree(found: Forest?, tree: Tree) -> Bool {
  wanted = derivation_of(tree)
  described(walk(narrowed_to(found, tree), wanted.weight())).has(wanted.describe())
}

test "whether a tree is kept doesn't depend on the forest's other trees" (seed: u32) {
  var rng = random.new(seed)
  (sample, _) = mixed_sample(edit rng).with_optional_symbols(edit rng)
  for input in sample.sentences(edit rng) {
    forest = forest_of(sample.grammar, input)
    kept = forest.filter_by_precedence(sample.levels)
    for index in 0..5 {
      tree = forest.trees().get(index) else break
      alone = (try narrowed_to(forest, tree)).filter_by_precedence(sample.levels)
      expect has_tree(alone, tree) == has_tree(kept, tree)
    }
  }
}

test "switching off the terminals that a sentence lacks never changes its groupings" (seed: u32) {
  var rng = random.new(seed)
  var sample = mixed_sample(edit rng)
  if rng.chance(0.5) { sample = sample.with_optional_symbols(edit rng).0 }
  for input in sample.sentences(edit rng) {
    off = ["+", "*", "~", "!", "a", "b", "c", "d"].filter(sign => not input.contains(sign)).join("")
    expect groupings(sample.grammar, input, sample.levels, off) == sample.groupings_of(input)
  }
}
