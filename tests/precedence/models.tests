// Compares precedence with its two models, on random levels, expressions and grammars.

import earley { Associativity, Level }
import random
import ../compare { described, parse, walk }
import ../notation { rules_of }
import ./grammars { plain_sample }
import ./groupings { grouping, groupings, level, operators }
import ./judge { Judge }
import ./yard { yard_groupings }

fn random_levels(edit rng: random.Rng) -> List<Level> {
  var levels = List.filled_by(
    4,
    _ => level([Associativity.left, :left, :right, :right, :neither][rng.below(5)], ""),
  )
  for operator in "+*^<~-!".chars { levels[rng.below(4)].labels.push("{operator}") }
  levels
}

fn random_expression(edit rng: random.Rng) -> Text {
  var input = ""
  for operand in 0..=rng.below(6) {
    if operand > 0 { input.add(["+", "*", "^", "<"][rng.below(4)]) }
    while rng.chance(0.3) { input.add(["~", "-"][rng.below(2)]) }
    input.add("n")
    while rng.chance(0.2) { input.add("!") }
  }

  input
}

test "any levels leave just the tree that a shunting yard builds" (seed: u32) {
  var rng = random.new(seed)
  for _ in 0..20 {
    levels = random_levels(edit rng)
    input = random_expression(edit rng)
    expect groupings(operators, input, levels) == yard_groupings(input, levels)
  }
}

// Writes a grammar that has a layer for each level's infix operators, from A to D. Its prefix and
// postfix operators are innermost and take a whole expression, so only they are ambiguous.
fn layered_grammar(edit rng: random.Rng, levels: [Level]) -> Text {
  var grammar = ""
  for at, Level { associativity, labels } in levels {
    (own, inner) = ("ABCDE"[at..at + 1], "ABCDE"[at + 1..at + 2])
    head = if rng.chance(0.5) { own } else { "PQRS"[at..at + 1] }
    grammar.add("{own} -> {inner}; ")
    if head != own { grammar.add("{own} -> {head}; ") }

    left = if associativity == :left { own } else { inner }
    right = if associativity == :right { own } else { inner }
    for label in labels.filter(is_infix) {
      grammar.add("{label}: {head} -> {left}{label}{right}; ")
    }
  }

  grammar + "~: E -> ~A; -: E -> -A; !: E -> A!; E -> n"
}

fn is_infix(label: Str) -> Bool { label is not "~" | "-" | "!" }

// Makes the prefix and postfix operators the loosest, and leaves the others as they are.
fn with_loose_affixes(levels: [Level]) -> List<Level> {
  [level(:right, "~-"), level(:left, "!")].list()
    + levels.map(each => Level { ..each, labels: each.labels.filter(is_infix) })
}

fn check_against_yard(grammar: Str, input: Str, given: [Level], meant: [Level]) {
  kept: List<Text> = if parse(grammar, input) is none {
    []
  } else {
    groupings(grammar, input, given)
  }

  expect kept == yard_groupings(input, meant)
}

test "in a layered grammar, levels settle just what the layers leave open" (seed: u32) {
  var rng = random.new(seed)
  for _ in 0..10 {
    layers = random_levels(edit rng)
    grammar = layered_grammar(edit rng, layers)
    input = random_expression(edit rng)
    check_against_yard(grammar, input, layers, layers)

    // These levels disagree with the layers.
    others = random_levels(edit rng)
    check_against_yard(grammar, input, with_loose_affixes(others), with_loose_affixes(layers))

    // Whatever the levels are, they only choose between readings. But if < can't be chained, a
    // loose ~ has to refuse ~n<n<n, as the yard does above, though the grammar allows (~n<n)<n.
    can_chain = layers.all(each => each.associativity != :neither)
    if can_chain and parse(grammar, input)?.only_tree() is some(tree) {
      expect groupings(grammar, input, others) == [grouping(tree, input)]
    }
  }
}

test "in a plain grammar, precedence keeps just the trees that the model does" (seed: u32) {
  var rng = random.new(seed)
  for _ in 0..3 {
    sample = plain_sample(edit rng)
    judge = Judge { rules: rules_of(sample.grammar), levels: sample.levels }
    for input in ["???", "????", "?????"] {
      forest = parse(sample.grammar, input) else continue
      wanted = walk(forest, 100).filter(tree => judge.keeps(tree))
      expect described(walk(forest.filter_by_precedence(sample.levels), 100)) == described(wanted)
    }
  }
}
